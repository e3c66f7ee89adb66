// The figures that are on the air for the whole district.
import ./area_count { AreaCount }
import ./district { District, Source }
import ./reports { Report, Tally }
import ./standing { Standing }

pub type Count { pub readonly candidates: Size, pub readonly areas: List<AreaCount> }
  claim every area in @areas { area.office.votes.size == @candidates }
  claim every area in @areas { area.exact_outstanding() >= 0 }

pub fn Count.new(district: District) -> Count {
  claim result.fits(district) and result.is_made_of([])

  candidates = district.candidates.size
  areas = district.areas.map(area => {
    AreaCount.new(candidates, area.places.map(place => place.electorate))
  })

  Count { candidates, areas }
}

pub fn Count.tally(self, source: Source) -> Tally { @areas[source.area].tally(source.place) }

pub fn Count.votes_for(self, candidate: Size) -> Int {
  claim result == @exact_votes(candidate)

  @areas.sum(area => area.votes_for(candidate))
}

pub fn Count.votes(self) -> List<Int> {
  claim result == @exact_totals()

  List.filled_by(@candidates, at => @votes_for(at))
}

pub fn Count.electorate(self) -> Int { @areas.sum(area => area.electorate()) }
pub fn Count.places(self) -> Int { @areas.sum(area => area.places.size) }
pub fn Count.places_reporting(self) -> Int { @areas.sum(area => area.places_reporting()) }

pub fn Count.outstanding(self) -> Int {
  claim result == @exact_outstanding()

  @areas.sum(area => area.outstanding())
}

pub fn Count.standing(self) -> Standing { Standing.of(@votes(), @outstanding()) }

// Fails with a Conflict if the report can't be right.
pub fn Count.add(edit self, source: Source, report: Report, is_late: Bool = false) {
  claim if fails { self == old self }
  claim if succeeds { @follows(old self, source, report, is_late) }
  claim every at, area in old @areas { at == source.area or @areas[at] == area }
  claim if succeeds and not report.corrects((old self).tally(source)) {
    nobody_falls(old self, self)
  }

  @areas[source.area] = @areas[source.area].with_report(source.place, report, is_late)
}

// Whether this count has the district's ballot, places and electorates.
pub spec fn Count.fits(self, district: District) -> Bool {
  @candidates == district.candidates.size
    and @areas.size == district.areas.size
    and every at, area in @areas {
      described = district.areas[at].places
      area.places.size == described.size
        and every row, place in area.places { place.electorate == described[row].electorate }
    }
}

// Whether this is what one report makes of an earlier count.
pub spec fn Count.follows(
  self,
  before: Count,
  source: Source,
  report: Report,
  is_late: Bool,
) -> Bool {
  @candidates == before.candidates
    and source.area < @areas.size == before.areas.size
    and @areas[source.area].follows(before.areas[source.area], source.place, report, is_late)
    and every at, area in before.areas { at == source.area or @areas[at] == area }
}

// Whether this is what these reports make of a blank count, in this order. Each says if it was
// late.
pub spec fn Count.is_made_of(self, reports: [(Source, Report, Bool)]) -> Bool {
  (source, report, is_late) = reports.last() else return every area in @areas {
    area.office.is_blank() and every place in area.places { place.tally.is_blank() }
  }

  any before: Count {
    @follows(before, source, report, is_late) and before.is_made_of(reports[..reports.size - 1])
  }
}

pub spec fn Count.exact_votes(self, candidate: Int) -> Int {
  @areas.sum(area => area.exact_votes(candidate))
}

pub spec fn Count.exact_totals(self) -> [Int] {
  range_list(0, @candidates).map(candidate => @exact_votes(candidate))
}

pub spec fn Count.exact_outstanding(self) -> Int { @areas.sum(area => area.exact_outstanding()) }

pub spec fn nobody_falls(before: Count, after: Count) -> Bool {
  every at in 0..before.candidates { after.exact_votes(at) >= before.exact_votes(at) }
}
