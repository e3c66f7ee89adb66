// The places that an area's report names, and those that it therefore covers.

// Whether each of the area's places is ticked, in order. It's empty if none is.
pub type Names = List<Bool> where it.is_empty() or it.has(true), "needs a tick"

pub fn from_ticks(ticks: [Bool]) -> Names {
  claim every place, is_ticked in ticks { result.includes(place) == is_ticked }

  if ticks.has(true) { ticks } else { [] }
}

pub fn Names.includes(self, place: Int) -> Bool { @get(place) == true }

pub fn Names.covers(self, place: Int) -> Bool {
  // A report covers the places that it names, or all of them if it names none.
  claim if not @has(true) { result }
  claim if 0 <= place < @size { result == self[place] }

  @get(place) != false
}

pub fn Names.covers_all_of(self, other: Names) -> Bool {
  every place in 0..@size { @covers(place) or not other.covers(place) }
}

pub fn Names.covers_same_as(self, other: Names) -> Bool {
  @covers_all_of(other) and other.covers_all_of(self)
}

pub fn Names.covers_more_than(self, other: Names) -> Bool {
  @covers_all_of(other) and not other.covers_all_of(self)
}

pub fn Names.first_missing_from(self, other: Names) -> Size? {
  for place, is_ticked in self {
    if is_ticked and not other.includes(place) { return place }
  }

  none
}
