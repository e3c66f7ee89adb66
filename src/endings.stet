// The ways that the real counts could end, for claims about what may be said before they have.
import ./area_count { AreaCount }
import ./count { Count }
import ./names { part_by_places_or_candidates, parts_add_up, parts_keep_order }

// The votes that were really cast in an area: a row for each place, in ballot order.
pub spec data AreaEnding { places: List<List<Int>> }
pub spec data Ending { areas: List<AreaEnding> }

spec fn AreaEnding.votes_for(self, candidate: Int) -> Int {
  @places.sum(cast => cast.get(candidate) else 0)
}

spec fn AreaEnding.turnout(self) -> Int { @places.sum(cast => cast.sum()) }

spec fn AreaEnding.votes_by_place(self, candidate: Int) -> [Int] {
  @places.map(cast => cast.get(candidate) else 0)
}

spec fn AreaEnding.turnouts(self) -> [Int] { @places.map(cast => cast.sum()) }

pub spec fn Ending.votes_for(self, candidate: Int) -> Int {
  @areas.sum(area => area.votes_for(candidate))
}

pub spec fn Ending.turnout(self) -> Int { @areas.sum(area => area.turnout()) }

// An ending is possible if it fits the electorates, no caller's tally overstates it, and the counts
// that were called final are. An area's total speaks only for the places that it covers. This knows
// nothing of how the desk merges an area with its places.
spec fn AreaEnding.is_possible(self, area: AreaCount) -> Bool {
  @places.size == area.places.size
    and every at, place in area.places {
      cast = @places[at]
      cast.size == area.office.votes.size
        and cast.sum() <= place.electorate
        and every candidate, votes in cast { place.tally.votes_for(candidate) <= votes }
        and (not place.tally.is_final or cast.sum() == place.tally.votes.sum())
    }
    and every candidate, votes in area.office.votes {
      votes <= area.office.names.sum_of(:covered, @votes_by_place(candidate))
    }
    and (not area.office.is_final
      or area.office.names.sum_of(:covered, @turnouts()) == area.office.votes.sum())
}

pub spec fn Ending.is_possible(self, count: Count) -> Bool {
  @areas.size == count.areas.size and every at, area in count.areas { @areas[at].is_possible(area) }
}

// However the count ends, no candidate has fewer votes than are on the air, and no more arrive than
// are called outstanding.
pub proof fn the_air_bounds_every_ending(count: Count, ending: Ending) {
  require ending.is_possible(count)
  claim every candidate in 0..count.candidates {
    0 <= ending.votes_for(candidate) - count.exact_votes(candidate) <= count.exact_outstanding()
  }

  claim ending.turnout() - count.exact_totals().sum() <= count.exact_outstanding()

  prove every at, area in count.areas {
    ending.areas[at].turnout() <= area.exact_ceiling() and every candidate in 0..count.candidates {
      0
        <= ending.areas[at].votes_for(candidate) - area.exact_votes(candidate)
        <= area.exact_outstanding()
    }
  } by {
    area_bounds(area, ending.areas[at])
  }

  sum_by_rows_or_columns(
    count.areas,
    range_list(0, count.candidates),
    (area, candidate) => area.exact_votes(candidate),
    area => area.exact_counted(),
    candidate => count.exact_votes(candidate),
  )
}

proof fn area_bounds(area: AreaCount, ending: AreaEnding) {
  require ending.is_possible(area)
  claim ending.turnout() <= area.exact_ceiling()
  claim every candidate in 0..area.office.votes.size {
    0 <= ending.votes_for(candidate) - area.exact_votes(candidate) <= area.exact_outstanding()
  }

  spec ballot = range_list(0, area.office.votes.size)
  outstanding_covers_every_ending(area, ending.turnouts())
  prove every candidate in ballot {
    area.exact_votes(candidate) <= ending.votes_for(candidate)
  } by {
    parts_keep_order(
      area.office.names,
      area.votes_by_place(candidate),
      ending.votes_by_place(candidate),
    )
  }

  sum_by_rows_or_columns(
    ending.places,
    ballot,
    (cast, candidate) => cast.get(candidate) else 0,
    cast => cast.sum(),
    candidate => ending.votes_for(candidate),
  )

  // Nobody's late votes are negative, so one candidate's are at most everyone's.
  prove ballot.sum(candidate => ending.votes_for(candidate) - area.exact_votes(candidate))
    == ending.turnout() - area.exact_counted()
}

// `turnouts` is how many votes each place really ends with. However many that is, within its
// electorate and whatever has been called final, no more can arrive than are called outstanding.
pub proof fn outstanding_covers_every_ending(area: AreaCount, turnouts: [Int]) {
  require turnouts.size == area.places.size
  require every at, place in area.places {
    turnouts[at] <= place.electorate
      and (not place.tally.is_final or turnouts[at] == place.tally.votes.sum())
  }

  require not area.office.is_final
    or area.office.names.sum_of(:covered, turnouts) == area.office.votes.sum()
  claim turnouts.sum() - area.exact_counted() <= area.exact_outstanding()

  parts_keep_order(area.office.names, turnouts, area.ceilings())
  parts_add_up(area.office.names, turnouts)
}
