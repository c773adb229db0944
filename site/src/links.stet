// How a brush is written in the page's address, as in "floors=3-6", counting from 1.
import ./regions { Span }

pub fn write_span(span: Span) -> Text { "{span.first + 1}-{span.end}" }

pub fn read_span(text: Str) -> Span? {
  (low, some(high)) = text.cut('-') else return none
  first = try Size.of(try low.to_int())
  last = try Size.of(try high.to_int())
  if 1 <= first <= last { Span { first: first - 1, end: last } } else { none }
}

expect ["", "3", "0-2", "5-4", "-1-2", "1-99999999999999999999"].all(
  text => read_span(text) is none
)

test "a span reads back" (one: u16, other: u16) {
  span = Span.between(one, other)
  expect read_span(write_span(span)) == span
}
