// What follows from the way that an area merges with its places. None of this runs.
part of area_count

// `cast` is how many votes a candidate really has at each place. If no caller overstates its own
// count, the area never shows more than were cast, nor fewer than either view now holds.
pub proof fn no_vote_is_counted_twice(area: AreaCount, candidate: Size, cast: [Int]) {
  require candidate < area.office.votes.size, cast.size == area.places.size
  require every at, place in area.places { place.tally.votes[candidate] <= cast[at] }
  require area.office.votes[candidate] <= area.office.names.sum_of(:covered, cast)
  claim if area.votes_for(candidate) returns shown {
    shown <= cast.sum()
      and shown
        >= area.office.votes[candidate]
          + area.office.names.sum_of(:left_out, area.votes_by_place(candidate))
      and shown >= area.places.sum(place => place.tally.votes[candidate])
  }

  parts_keep_order(area.office.names, area.votes_by_place(candidate), cast)
  parts_add_up(area.office.names, area.votes_by_place(candidate))
  parts_add_up(area.office.names, cast)
}

// A report from a place that the total leaves out moves the air by just what it moves that place.
pub proof fn a_place_left_out_counts_once(
  before: AreaCount,
  after: AreaCount,
  place: Size,
  report: Report,
  is_late: Bool,
  candidate: Size,
) {
  require after.follows(before, place, report, is_late), not before.office.names.covers(place)
  claim after.exact_votes(candidate) - before.exact_votes(candidate)
    == after.places[place].tally.votes_for(candidate)
      - before.places[place].tally.votes_for(candidate)
}

// An office may have added a place's wrong figure to the `elsewhere` votes of its other places.
// Once that place has withdrawn it, no trace of it is left, and none of the others' votes have
// gone.
pub proof fn a_correction_leaves_no_trace(
  before: AreaCount,
  after: AreaCount,
  place: Size,
  report: Report,
  candidate: Size,
  elsewhere: Int,
) {
  require after.follows(before, place, report, is_late: false), before.office.names.covers(place)
  require report.kind is :correction(_), not report.is_our_mistake
  require candidate < report.figures.size, elsewhere >= 0
  require before.office.votes_for(candidate)
    == before.places[place].tally.votes_for(candidate) + elsewhere
  claim elsewhere <= after.office.votes_for(candidate) <= elsewhere + report.figures[candidate]
}

// This and the next are steps in the proof of `with_report`.
proof fn room_is_within_the_electorate(area: AreaCount) {
  spec named = area.office.names
  claim if area.has_room() {
    area.office.votes.sum() <= named.sum_of(:covered, area.electorates())
  }

  claim if area.has_room() { area.exact_counted() <= area.exact_ceiling() }
  claim area.exact_ceiling() <= area.places.sum(place => place.electorate)

  spec ballot = range_list(0, area.office.votes.size)
  parts_keep_order(named, area.ceilings(), area.electorates())
  parts_add_up(named, area.electorates())
  parts_keep_order(named, area.places.map(place => place.tally.votes.sum()), area.ceilings())
  part_by_places_or_candidates(
    named,
    :left_out,
    area.places,
    ballot,
    (place, candidate) => place.tally.votes_for(candidate),
    place => place.tally.votes.sum(),
  )
  prove area.office.votes.sum() <= area.exact_covered_counted()
  prove area.exact_counted()
    == area.exact_covered_counted()
      + ballot.sum(candidate => named.sum_of(:left_out, area.votes_by_place(candidate)))
}

proof fn higher_tallies_lower_nobody(before: AreaCount, after: AreaCount) {
  require after.places.size == before.places.size
  claim every candidate in 0..before.office.votes.size {
    if after.office.names == before.office.names
        and after.office.votes_for(candidate) >= before.office.votes_for(candidate)
        and every at, place in before.places {
          after.places[at].tally.votes_for(candidate) >= place.tally.votes_for(candidate)
        } {
      after.exact_votes(candidate) >= before.exact_votes(candidate)
    }
  } by {
    parts_keep_order(
      before.office.names,
      before.votes_by_place(candidate),
      after.votes_by_place(candidate),
    )
  }
}
