// Which floors and weeks have been brushed, and how a drag changes that.
import ./calendar
import ./regions { Place, Span }

// None stands for all of them, however many there come to be.
pub data Choice { floors: Span? = none, weeks: Span? = none }

// A replay can shorten the job under a brush, which then keeps to what's left.
pub fn fitted(chosen: Span?, count: Size) -> Span {
  claim result.end <= count
  claim if chosen is some(span) and span.size() > 0 and span.end <= count { result == span }

  span = chosen else return Span.of_first(count)
  end = min(span.end, count)
  Span { first: min(span.first, max(end - 1, 0)), end }
}

// A span is kept just as it's shown. One of every floor or week looks like no brush, so it's none.
pub fn unless_all(chosen: Span?, count: Size) -> Span? {
  claim fitted(result, count) == fitted(chosen, count)
  claim (result is none) == (fitted(chosen, count) == Span { first: 0, end: count })

  // However the chart grows, no part of a brush that wasn't shown can come back.
  claim every grown: Size {
    if grown >= count and result is not none { fitted(result, grown) == fitted(chosen, count) }
  }

  shown = fitted(chosen, count)
  if shown.size() < count { shown } else { none }
}

// What a drag chooses, which depends on the part of the chart where it began.
pub type Axes = floors | weeks | both

pub data Drag { axes: Axes, from: Place, to: Place }

pub fn Choice.after(self, drag: Drag) -> Choice {
  floors = Span.between(drag.from.floor, drag.to.floor)
  weeks = Span.between(calendar.week_of(drag.from.day), calendar.week_of(drag.to.day))
  match drag.axes {
    :floors => Choice { ..self, floors }
    :weeks => Choice { ..self, weeks }
    :both => Choice { floors, weeks }
  }
}

// A click on an axis picks one floor or week, and a second click there lets it go.
pub fn Choice.after_click(self, axes: Axes, place: Place) -> Choice {
  picked = @after(Drag { axes, from: place, to: place })
  match axes {
    :both => self
    :floors if picked == self => Choice { ..self, floors: none }
    :weeks if picked == self => Choice { ..self, weeks: none }
    else => picked
  }
}

expect fitted(Span.between(3, 9), 6) == Span.between(3, 5)
expect fitted(Span.between(8, 9), 6) == Span.between(5, 5)
expect fitted(none, 6) == Span.between(0, 5)
