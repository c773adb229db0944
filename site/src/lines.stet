// The shape of a trade's line. It crosses a floor from bottom to top over the days worked there.
import ./floors { FloorLog }
import ./trades { Trade }

pub data Point { day: Int, height: F64 }
pub data Stroke { from: Point, to: Point }

// A stroke for each unbroken stay on a floor, in order of time. It's drawn from the records, since
// a floor's status hides the later of two trades.
pub fn climb(logs: [FloorLog], trade: Trade) -> List<Stroke> {
  var strokes = List<Stroke>()
  for floor, log in logs {
    days = Set.of(log.days_worked(trade)).keys().sorted()

    // A floor that isn't finished needs at least one more day, so the line stops short of its top.
    needed = F64(days.size) + (if log.is_finished_by(trade) { 0.0 } else { 1.0 })
    var first = 0
    for index, day in days {
      if days.get(index + 1) == day + 1 { continue }
      strokes.push(Stroke {
        from: Point { day: days[first], height: F64(floor) + F64(first) / needed },
        to: Point { day: day + 1, height: F64(floor) + F64(index + 1) / needed },
      })

      first = index + 1
    }
  }

  strokes.sorted_by(stroke => stroke.from.day)
}

// The highest point of a trade's line. A trade with no records has no line.
pub fn tip(logs: [FloorLog], trade: Trade) -> Point? {
  climb(logs, trade).max_by(stroke => stroke.to.height)?.to
}

// Where to put the names of lines that end at `ends`, from left to right. A name moves right to
// make room for the one before it, and those that would then pass `width` move back.
pub fn spread(ends: [Int], gap: Size, width: Size) -> List<Int> {
  claim result.size == ends.size
  claim every next in 1..result.size { result[next] - result[next - 1] >= gap }
  claim every place in result { place <= width }

  // No name moves unless some are crowded.
  spec have_room = (every next in 1..ends.size { ends[next] - ends[next - 1] >= gap })
    and (every end in ends { end <= width })
  claim if have_room { result == ends }

  var places: List<Int> = copy ends
  for next in 1..places.size { places[next] = max(places[next], places[next - 1] + gap) }

  var limit: Int = width
  for index in reverse 0..places.size {
    invariant limit == (if index < places.size { places[index] - gap } else { width })

    places[index] = min(places[index], limit)
    limit = places[index] - gap
  }

  places
}

// The links that join up a climb wherever the crew stood still or jumped to another floor.
pub fn breaks(strokes: [Stroke]) -> List<Stroke> {
  var links = List<Stroke>()
  for next in 1..strokes.size {
    link = Stroke { from: strokes[next - 1].to, to: strokes[next].from }
    if link.from != link.to { links.push(link) }
  }

  links
}

// SVG measures down from the top, so heights are written as negative numbers.
pub fn path(strokes: [Stroke]) -> Text {
  strokes.map(it => "M{coordinates(it.from)} L{coordinates(it.to)}").join(" ")
}

fn coordinates(point: Point) -> Text { "{point.day},-{point.height.to_fixed(2)}" }
