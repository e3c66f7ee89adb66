// The places that an area's report names, and those that it therefore covers.

// A tick or a blank for each of the area's places, in order. It's empty if none is ticked.
pub data Names { ticks: List<Bool> = [] } where ticks.is_empty() or ticks.has(true), "needs a tick"

pub fn Names.of(ticks: [Bool]) -> Names {
  claim every place, is_ticked in ticks { result.has(place) == is_ticked }

  if ticks.has(true) { Names { ticks } } else { Names {} }
}

pub fn Names.is_empty(self) -> Bool { @ticks.is_empty() }
pub fn Names.has(self, place: Int) -> Bool { @ticks.get(place) == true }

pub fn Names.covers(self, place: Int) -> Bool {
  // A report covers the places that it names, or all of them if it names none.
  claim if not @ticks.has(true) { result }
  claim if 0 <= place < @ticks.size { result == @ticks[place] }

  @ticks.get(place) != false
}

pub fn Names.covers_all_of(self, other: Names) -> Bool {
  every place in 0..@ticks.size { @covers(place) or not other.covers(place) }
}

pub fn Names.covers_same_as(self, other: Names) -> Bool {
  @covers_all_of(other) and other.covers_all_of(self)
}

pub fn Names.covers_more_than(self, other: Names) -> Bool {
  @covers_all_of(other) and not other.covers_all_of(self)
}

pub fn Names.first_missing_from(self, other: Names) -> Size? {
  for place, is_ticked in @ticks {
    if is_ticked and not other.has(place) { return place }
  }

  none
}
