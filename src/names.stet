// The places that an area's report names, and those that it therefore covers.

// Whether each of the area's places is ticked, in order. It's empty if none is.
pub type Names = List<Bool> where it.is_empty() or it.has(true), "needs a tick"

pub fn from_ticks(ticks: [Bool]) -> Names {
  claim every place, is_ticked in ticks { result.includes(place) == is_ticked }

  if ticks.has(true) { ticks } else { [] }
}

pub fn Names.ticks(self, places: Size) -> List<Bool> { List.filled_by(places, at => @includes(at)) }

pub fn Names.includes(self, place: Int) -> Bool { @get(place) == true }

pub fn Names.covers(self, place: Int) -> Bool {
  // A report covers the places that it names, or all of them if it names none.
  claim if not @has(true) { result }
  claim if 0 <= place < @size { result == self[place] }

  @get(place) != false
}

pub type Part = covered | left_out

pub fn Names.part_of(self, place: Int) -> Part {
  if @covers(place) { :covered } else { :left_out }
}

pub fn Names.covers_all_of(self, other: Names) -> Bool {
  every place in 0..@size { @covers(place) or not other.covers(place) }
}

pub fn Names.covers_same_as(self, other: Names) -> Bool {
  @covers_all_of(other) and other.covers_all_of(self)
}

pub fn Names.covers_more_than(self, other: Names) -> Bool {
  @covers_all_of(other) and not other.covers_all_of(self)
}

pub fn Names.first_missing_from(self, other: Names) -> Size? {
  for place, is_ticked in self {
    if is_ticked and not other.includes(place) { return place }
  }

  none
}

// A place is left out just if others are ticked and it isn't.
spec fn Names.puts_in(self, part: Part, place: Int) -> Bool {
  (part is :left_out) == (@get(place) == false)
}

// Given an amount for each of the area's places, adds up those in one part.
pub spec fn Names.sum_of(self, part: Part, amounts: [Int]) -> Int {
  range_list(0, amounts.size).sum(at => if @puts_in(part, at) { amounts.get(at) else 0 } else { 0 })
}

pub proof fn parts_add_up(names: Names, amounts: [Int]) {
  claim names.sum_of(:covered, amounts) + names.sum_of(:left_out, amounts) == amounts.sum()
}

pub proof fn parts_keep_order(names: Names, lower: [Int], upper: [Int]) {
  require lower.size == upper.size, every at, amount in lower { amount <= upper[at] }
  claim names.sum_of(:covered, lower) <= names.sum_of(:covered, upper)
  claim names.sum_of(:left_out, lower) <= names.sum_of(:left_out, upper)
}

// A part's votes come to the same whether they're added up by place or by candidate.
pub proof fn part_by_places_or_candidates<P: Exact>(
  names: Names,
  part: Part,
  places: [P],
  ballot: [Int],
  votes: fn(P, Int) -> Int,
  turnout: fn(P) -> Int,
) {
  require every place in places {
    turnout(place) == ballot.sum(candidate => votes(place, candidate))
  }

  claim names.sum_of(part, places.map(turnout))
    == ballot.sum(candidate => names.sum_of(part, places.map(place => votes(place, candidate))))

  sum_by_rows_or_columns(
    range_list(0, places.size),
    ballot,
    (at, candidate) => if names.puts_in(part, at) {
      places.map(place => votes(place, candidate)).get(at) else 0
    } else {
      0
    },
    at => if names.puts_in(part, at) { places.map(turnout).get(at) else 0 } else { 0 },
    candidate => names.sum_of(part, places.map(place => votes(place, candidate))),
  )
}
