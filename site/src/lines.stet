// The shape of a trade's line. It crosses a floor from bottom to top over the days worked there.
import ./survey { Spell }
import ./trades { Trade }

pub data Point { day: Int, height: F64 }
pub data Stroke { from: Point, to: Point }

// A stroke for each unbroken stay on a floor, in order of time. `spells` are a whole survey's.
pub fn climb(spells: [Spell], trade: Trade) -> List<Stroke> {
  stays = spells.filter(spell => spell.status == :working(trade))
  strokes = stays.map(stay => {
    on_floor = stays.filter(other => other.floor == stay.floor)
    needed = F64(on_floor.sum(other => other.days))
    done = on_floor.filter(other => other.first_day < stay.first_day).sum(other => other.days)
    Stroke {
      from: Point { day: stay.first_day, height: F64(stay.floor) + F64(done) / needed },
      to: Point {
        day: stay.first_day + stay.days,
        height: F64(stay.floor) + F64(done + stay.days) / needed,
      },
    }
  })

  strokes.sorted_by(stroke => stroke.from.day)
}

pub fn day_at_top(spells: [Spell], trade: Trade) -> Int {
  highest = climb(spells, trade).max_by(stroke => stroke.to.height)
    else panic("every trade works on every floor")
  highest.to.day
}

// Where to put the names of lines that end at `ends`, from left to right. A name moves right to
// make room for the one before it, and those that would then pass `width` move back.
pub fn spread(ends: [Int], gap: Size, width: Size) -> List<Int> {
  claim result.size == ends.size
  claim every next in 1..result.size { result[next] - result[next - 1] >= gap }
  claim every place in result { place <= width }

  // No name moves unless some are crowded.
  spec have_room = (every next in 1..ends.size { ends[next] - ends[next - 1] >= gap })
    and (every end in ends { end <= width })
  claim if have_room { result == ends }

  var places: List<Int> = copy ends
  for next in 1..places.size { places[next] = max(places[next], places[next - 1] + gap) }

  var limit: Int = width
  for index in reverse 0..places.size {
    invariant limit == (if index < places.size { places[index] - gap } else { width })

    places[index] = min(places[index], limit)
    limit = places[index] - gap
  }

  places
}

// The links that join up a climb wherever the crew stood still or jumped to another floor.
pub fn breaks(strokes: [Stroke]) -> List<Stroke> {
  var links = List<Stroke>()
  for next in 1..strokes.size {
    link = Stroke { from: strokes[next - 1].to, to: strokes[next].from }
    if link.from != link.to { links.push(link) }
  }

  links
}

// SVG measures down from the top, so heights are written as negative numbers.
pub fn path(strokes: [Stroke]) -> Text {
  strokes.map(it => "M{coordinates(it.from)} L{coordinates(it.to)}").join(" ")
}

fn coordinates(point: Point) -> Text { "{point.day},-{point.height.to_fixed(2)}" }
