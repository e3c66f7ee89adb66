// The figures that are on the air for the whole district.
import ./area_count { AreaCount, Report, Tally }
import ./district { District, Source }
import ./standing { Standing }

pub type Count { pub readonly candidates: Size, pub readonly areas: List<AreaCount> }
  claim every area in @areas { area.office.votes.size == @candidates }

pub fn Count.new(district: District) -> Count {
  candidates = district.candidates.size
  areas = district.areas.map(area => {
    AreaCount.new(candidates, area.places.map(place => place.electorate))
  })

  Count { candidates, areas }
}

pub fn Count.tally(self, source: Source) -> Tally { @areas[source.area].tally(source.place) }

pub fn Count.votes_for(self, candidate: Size) -> Int {
  claim result == @exact_votes(candidate)

  @areas.sum(area => area.votes_for(candidate))
}

pub fn Count.votes(self) -> List<Int> { List.filled_by(@candidates, at => @votes_for(at)) }
pub fn Count.electorate(self) -> Int { @areas.sum(area => area.electorate(none)) }
pub fn Count.outstanding(self) -> Int { @areas.sum(area => area.outstanding()) }
pub fn Count.standing(self) -> Standing { Standing.of(@votes(), @outstanding()) }

// Fails with a Conflict if the report can't be right.
pub fn Count.add(edit self, source: Source, report: Report) {
  claim if fails { self == old self }
  claim every at, area in old @areas { at == source.area or @areas[at] == area }
  claim if succeeds and not report.corrects((old self).tally(source)) {
    nobody_falls(old self, self)
  }

  @areas[source.area] = @areas[source.area].with_report(source.place, report)
}

pub spec fn Count.exact_votes(self, candidate: Int) -> Int {
  @areas.sum(area => area.exact_votes(candidate))
}

pub spec fn nobody_falls(before: Count, after: Count) -> Bool {
  every at in 0..before.candidates { after.exact_votes(at) >= before.exact_votes(at) }
}
