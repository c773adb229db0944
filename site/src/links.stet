// How a brush and a replay's crews are written in the page's address.
import ./plans { CrewPlan, Pace, StartDay }
import ./regions { Span }

// It counts from 1, as in "floors=3-6".
pub fn write_span(span: Span) -> Text { "{span.first + 1}-{span.end}" }

pub fn read_span(text: Str) -> Span? {
  (low, some(high)) = text.cut('-') else return none
  first = try Size.of(try low.to_int())
  last = try Size.of(try high.to_int())
  if 1 <= first <= last { Span { first: first - 1, end: last } } else { none }
}

// Each crew has its start and its days a floor, as in "0x3-7x3-11x3-17x3-25x3-29x4".
pub fn write_crews(crews: [CrewPlan]) -> Text {
  crews.map(crew => "{crew.start}x{crew.days_per_floor}").join("-")
}

pub fn read_crews(text: Str) -> [CrewPlan; 6]? {
  parts = text.split('-').list()
  var crews = [CrewPlan { start: 0, days_per_floor: 1 }; 6]
  if parts.size != crews.size { return none }
  for index, part in parts { crews[index] = try read_crew(part) }
  crews
}

fn read_crew(text: Str) -> CrewPlan? {
  (start, some(pace)) = text.cut('x') else return none
  CrewPlan {
    start: try StartDay.of(try start.to_int()),
    days_per_floor: try Pace.of(try pace.to_int()),
  }
}

expect ["", "3", "0-2", "5-4", "-1-2", "1-99999999999999999999"].all(
  text => read_span(text) is none
)

test "a span reads back" (one: u16, other: u16) {
  span = Span.between(one, other)
  expect read_span(write_span(span)) == span
}

test "crews read back" (crews: [CrewPlan; 6]) { expect read_crews(write_crews(crews)) == crews }

test "crews that the sliders couldn't give aren't read" {
  last = each("", "-", "-0", "-0x0", "-0x10", "-101x1", "--1x1", "-0x1-0x1", "-0x1x1")
  expect read_crews("0x1-0x1-0x1-0x1-0x1{last}") is none
}
