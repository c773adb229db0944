// A rectangle of floors and days, which is what every figure on the page is counted over.
import ./crews { Floor }
import ./floors { Day }

// The numbers from `first` up to `end`, which is left out.
pub data Span { first: Size, end: Size } where first <= end

pub fn Span.of_first(count: Size) -> Span { Span { first: 0, end: count } }

// Both ends are included, and may come in either order, as they do in a drag.
pub fn Span.between(one: Size, other: Size) -> Span {
  Span { first: min(one, other), end: max(one, other) + 1 }
}

pub fn Span.size(self) -> Size { @end - @first }

pub fn Span.has(self, number: Int) -> Bool { @first <= number < @end }

pub fn Span.before(self, limit: Size) -> Span {
  claim every number: Int { result.has(number) == (@has(number) and number < limit) }
  claim result.end <= limit

  Span { first: min(@first, limit), end: min(@end, limit) }
}

pub data Region { floors: Span, days: Span }

// One day on one floor.
pub data Place { floor: Floor, day: Day }

pub fn Region.has(self, place: Place) -> Bool {
  claim result
    == (@floors.first <= place.floor < @floors.end and @days.first <= place.day < @days.end)

  @floors.has(place.floor) and @days.has(place.day)
}

// The list has each of the region's places that come before this floor and day, and nothing else.
spec fn lists_once(places: [Place], region: Region, floor: Int, day: Int) -> Bool {
  every place: Place {
    is_listed =
      region.has(place) and (place.floor < floor or (place.floor == floor and place.day < day))
    places.count(it => it == place) == (if is_listed { 1 } else { 0 })
  }
}

pub fn Region.places(self) -> List<Place> {
  claim every place: Place {
    result.count(it => it == place) == (if @has(place) { 1 } else { 0 })
  }

  claim every place in result { @has(place) }

  var places = List<Place>()
  for floor in @floors.first..@floors.end {
    for day in @days.first..@days.end {
      invariant lists_once(places, self, floor, day)

      places.push(Place { floor, day })
    }
  }

  places
}
