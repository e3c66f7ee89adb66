// The accepted figures for one area, and the rules that no clerk can override.
//
// Each place has a tally, and so has the area's own office. For the places that the office's
// total covers, they're two views of the same ballots, so they're never added together.
import ./district { Votes }
import ./names { Names, Part, part_by_places_or_candidates, parts_add_up, parts_keep_order }
import ./reports { Conflict, Report, Tally, next_tally }
import ./withdrawals { Loss, area_total_after }

part area_count_lemmas

pub data PlaceCount { electorate: Votes, tally: Tally }

// How a place's votes are getting to the air.
pub type Reporting = not_yet | through_area | directly

pub type AreaCount { pub readonly office: Tally, pub readonly places: List<PlaceCount> }
  claim every place in @places { place.tally.votes.size == @office.votes.size }
  claim every place in @places { place.tally.votes.sum() <= place.electorate }

pub fn AreaCount.new(candidates: Size, electorates: [Votes]) -> AreaCount {
  claim result.office.is_blank() and every place in result.places { place.tally.is_blank() }
  claim result.exact_outstanding() >= 0

  tally = Tally { votes: List.filled(candidates, 0) }
  area = AreaCount {
    office: tally,
    places: electorates.map(electorate => PlaceCount { electorate, tally }),
  }

  prove every candidate in 0..candidates { area.exact_votes(candidate) == 0 }
  area
}

// Here and below, a `place` of none means the area's office.
pub fn AreaCount.tally(self, place: Size?) -> Tally {
  if place is some(at) { @places[at].tally } else { @office }
}

pub fn AreaCount.electorate(self) -> Int { @places.sum(place => place.electorate) }

// The voters that a report with these names speaks for.
pub fn AreaCount.voters(self, place: Size?, names: Names) -> Int {
  claim result
    == if place is some(at) {
      @places[at].electorate
    } else {
      names.sum_of(:covered, @electorates())
    }

  at = place else return @sum_over(names, :covered, each => each.electorate)
  @places[at].electorate
}

spec fn AreaCount.electorates(self) -> [Int] { @places.map(place => Int(place.electorate)) }

// Adds something up over the places that these names cover, or those that they leave out.
fn AreaCount.sum_over(self, names: Names, part: Part, amount: fn(PlaceCount) -> Int) -> Int {
  // This runs for every frame, so a total with no names isn't checked place by place.
  if names.is_empty() {
    return if part is :covered { @places.sum(amount) } else { 0 }
  }

  var sum = 0
  for at, place in @places {
    if names.part_of(at) == part { sum += amount(place) }
  }

  sum
}

pub fn AreaCount.places_sum(self, names: Names, part: Part, candidate: Size) -> Int {
  claim result == names.sum_of(part, @votes_by_place(candidate))

  @sum_over(names, part, place => place.tally.votes[candidate])
}

pub spec fn AreaCount.votes_by_place(self, candidate: Int) -> [Int] {
  @places.map(place => place.tally.votes_for(candidate))
}

// Counts only grow, so whichever view of the covered places is larger includes the other.
fn AreaCount.covered_votes(self, candidate: Size) -> Int {
  claim result == @exact_covered_votes(candidate)

  max(Int(@office.votes[candidate]), @places_sum(@office.names, :covered, candidate))
}

pub spec fn AreaCount.exact_covered_votes(self, candidate: Int) -> Int {
  max(@office.votes_for(candidate), @office.names.sum_of(:covered, @votes_by_place(candidate)))
}

pub fn AreaCount.votes_for(self, candidate: Size) -> Int {
  claim result == @exact_votes(candidate)

  @covered_votes(candidate) + @places_sum(@office.names, :left_out, candidate)
}

pub spec fn AreaCount.exact_votes(self, candidate: Int) -> Int {
  @exact_covered_votes(candidate) + @office.names.sum_of(:left_out, @votes_by_place(candidate))
}

pub spec fn AreaCount.lowers_nobody_from(self, before: AreaCount) -> Bool {
  every candidate in 0..before.office.votes.size {
    @exact_votes(candidate) >= before.exact_votes(candidate)
  }
}

pub fn AreaCount.votes(self) -> List<Int> {
  List.filled_by(@office.votes.size, candidate => @votes_for(candidate))
}

pub spec fn AreaCount.exact_counted(self) -> Int {
  range_list(0, @office.votes.size).sum(candidate => @exact_votes(candidate))
}

pub spec fn AreaCount.exact_covered_counted(self) -> Int {
  range_list(0, @office.votes.size).sum(candidate => @exact_covered_votes(candidate))
}

fn AreaCount.covered_counted(self) -> Int {
  claim result == @exact_covered_counted()

  List.filled_by(@office.votes.size, candidate => @covered_votes(candidate)).sum()
}

pub fn AreaCount.counted(self) -> Int {
  claim result == @exact_counted()

  @votes().sum()
}

fn PlaceCount.ceiling(self) -> Int {
  if @tally.is_final { @tally.votes.sum() } else { @electorate }
}

fn AreaCount.places_ceiling(self, part: Part) -> Int {
  claim result == @office.names.sum_of(part, @ceilings())

  @sum_over(@office.names, part, place => place.ceiling())
}

// The most votes that the places which the area's total covers could end the night with.
fn AreaCount.covered_ceiling(self) -> Int {
  claim result == @exact_covered_ceiling()

  by_places = @places_ceiling(:covered)
  if @office.is_final { min(by_places, @office.votes.sum()) } else { by_places }
}

// The most votes that the area could end the night with.
pub fn AreaCount.ceiling(self) -> Int {
  claim result == @exact_ceiling()

  @covered_ceiling() + @places_ceiling(:left_out)
}

// Only a count that has been called final rules out any voters.
pub spec fn AreaCount.ceilings(self) -> [Int] {
  @places.map(place => if place.tally.is_final {
    place.tally.votes.sum()
  } else {
    place.electorate
  })
}

pub spec fn AreaCount.exact_covered_ceiling(self) -> Int {
  by_places = @office.names.sum_of(:covered, @ceilings())
  if @office.is_final and @office.votes.sum() < by_places { @office.votes.sum() } else { by_places }
}

pub spec fn AreaCount.exact_ceiling(self) -> Int {
  @exact_covered_ceiling() + @office.names.sum_of(:left_out, @ceilings())
}

// Whether the covered places have room for their votes. Room at the others is no use to them.
pub spec fn AreaCount.has_room(self) -> Bool {
  @exact_covered_counted() <= @exact_covered_ceiling()
}

pub fn AreaCount.outstanding(self) -> Int {
  claim result == @exact_outstanding()

  @ceiling() - @counted()
}

pub spec fn AreaCount.exact_outstanding(self) -> Int { @exact_ceiling() - @exact_counted() }

pub fn AreaCount.reporting(self, place: Size) -> Reporting {
  tally = @places[place].tally
  if tally.is_final or tally.votes.any(votes => votes > 0) { return :directly }
  is_in_total = @office.names.includes(place) or (@office.is_final and @office.names.covers(place))
  if is_in_total { :through_area } else { :not_yet }
}

pub fn AreaCount.places_reporting(self) -> Int {
  claim result == @exact_places_reporting()

  List.filled_by(@places.size, at => @reporting(at)).count(way => way is not :not_yet)
}

pub spec fn AreaCount.exact_places_reporting(self) -> Int {
  range_list(0, @places.size).count(at => {
    (@places.get(at) is some(place) and (place.tally.votes.sum() > 0 or place.tally.is_final))
      or @office.names.get(at) == true
      or (@office.is_final and @office.names.covers(at))
  })
}

// Of the votes that a report adds to its caller's tally, those that are on the air already through
// another caller, and how far the air would move.
pub data Overlap { already_in: Int, new: Int }

// This is none if no votes are already in, for a correction, and for a report with a Conflict.
pub fn AreaCount.overlap(self, place: Size?, report: Report) -> Overlap? {
  if report.kind is :correction(_) { return none }
  next = @with_report(place, report) catch _ { return none }
  new = next.counted() - @counted()
  already_in = next.tally(place).votes.sum() - @tally(place).votes.sum() - new
  if already_in > 0 { Overlap { already_in, new } } else { none }
}

// What the area's own total would lose by a place's report. Only a withdrawal costs it anything.
pub fn AreaCount.loss_from(self, place: Size, report: Report, is_late: Bool) -> Loss {
  require report.figures.size == @office.votes.size, place < @places.size
  claim if @with_report(place, report, is_late) returns next {
    result.is_between(@office, next.office)
  }

  Loss.between(@office, area_total_after(@office, place, report, is_late))
}

// Whether this is what a report makes of an area. It leaves no figure open.
pub spec fn AreaCount.follows(
  self,
  before: AreaCount,
  place: Size?,
  report: Report,
  is_late: Bool,
) -> Bool {
  at = place else return @office.follows(before.office, report) and @places == before.places
  if at >= @places.size or @places.size != before.places.size { return false }

  (was, now) = (before.places[at], @places[at])
  now.tally.follows(was.tally, report)
    and now.electorate == was.electorate
    and every other, count in before.places { other == at or @places[other] == count }
    and if report.kind is :correction(_)
        and not report.is_our_mistake
        and not is_late
        and before.office.names.covers(at)
        and now.tally != was.tally {
          @office.is_lowered_from(before.office, was.tally, now.tally)
        } else {
          @office == before.office
        }
}

// Returns the count as it would be with this report, or fails with a Conflict. A place's withdrawal
// is late if the area's total is newer, and so already allows for it.
pub fn AreaCount.with_report(
  self,
  place: Size?,
  report: Report,
  is_late: Bool = false,
) -> AreaCount {
  require report.figures.size == @office.votes.size, place is not some(at) or at < @places.size

  // What a report does to the area.
  claim if succeeds { result.follows(self, place, report, is_late) }

  // When it's accepted. It has to be of the right kind, and is then only refused if there's no room
  // for its votes, or if it's an area's running total whose names would lower someone.
  spec is_right_kind = report.suits(@tally(place))
    and (report.kind is not :addition or (place is not none and not report.is_final))
  claim if succeeds { is_right_kind }
  claim if fails and is_right_kind {
    every next: AreaCount {
      not next.follows(self, place, report, is_late)
        or not next.has_room()
        or (place is none and report.kind is :running_total and not next.lowers_nobody_from(self))
    }
  }

  // The rest are harm that must never happen. A place's report never adds to the area's own total.
  claim if succeeds and place is not none {
    every candidate, votes in @office.votes { result.office.votes[candidate] <= votes }
  }

  // A final count, and what it covers, only change by a correction or a total that covers more.
  claim if succeeds and @tally(place).is_final and report.kind is not :correction(_) {
    (was, now) = (@tally(place), result.tally(place))
    if report.names.covers_more_than(was.names) {
      now.is_final == report.is_final
    } else {
      now.is_final and now.votes == was.votes and now.names.covers_same_as(was.names)
    }
  }

  // Nobody's total falls unless the clerk confirmed that the caller's current figures were wrong.
  claim if succeeds and not report.corrects(@tally(place)) { result.lowers_nobody_from(self) }

  // There are never more votes than voters.
  claim if succeeds {
    result.exact_counted() <= result.exact_ceiling() <= @places.sum(each => each.electorate)
  }

  if place is none and report.kind is :addition { fail Conflict.addition_from_area }
  if report.is_final and report.kind is :addition { fail Conflict.final_addition }
  prove every any_next: AreaCount {
    not any_next.has_room()
      or any_next.office.votes.sum()
        <= any_next.office.names.sum_of(:covered, any_next.electorates())
  } by {
    room_is_within_the_electorate(any_next)
  }

  after = next_tally(@tally(place), report, @voters(place, report.names))
  var places = @places
  office = if place is some(at) {
    places[at].tally = after
    area_total_after(@office, at, report, is_late)
  } else {
    after
  }

  next = AreaCount { office, places }
  if report.kind is :running_total and next.office.names != @office.names {
    check_nobody_falls(self, next)
  }

  proof room_is_within_the_electorate(next)
  proof higher_tallies_lower_nobody(self, next)
  (votes, ceiling) = (next.covered_counted(), next.covered_ceiling())
  if votes > ceiling { fail Conflict.area_disagrees(votes, ceiling) }
  next
}

// A total that's higher than the last can still lower the air, by covering different places.
fn check_nobody_falls(before: AreaCount, after: AreaCount) {
  claim succeeds == after.lowers_nobody_from(before)

  for candidate in 0..before.office.votes.size {
    (from, to) = (before.votes_for(candidate), after.votes_for(candidate))
    if to < from { fail Conflict.falls_with_names(candidate, from, to) }
  }
}
