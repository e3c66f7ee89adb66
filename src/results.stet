// The results file. It's made from the Count alone, which knows nothing of held reports.
import json { Json }
import ./count { Count }
import ./district { District }
import ./endings { Ending }
import ./standing { is_exact_lead, leads_by_more_than }

pub data CandidateResult { name: Text, votes: Int }

pub data AreaResult {
  name: Text,
  votes: List<Int>,
  most_outstanding: Int,
  places: Int,
  places_reporting: Int,
}

pub data Results {
  district: Text,
  summary: Text,
  leader: Text?,
  lead: Int,
  most_outstanding: Int,
  unassailable: Bool,
  counted: Int,
  electorate: Int,
  places: Int,
  places_reporting: Int,
  candidates: List<CandidateResult>,
  areas: List<AreaResult>,
}

pub Results is Json { writes_null = true }

pub spec fn Results.has_figures_of(self, district: District, count: Count) -> Bool {
  if @candidates.size != count.candidates or @candidates.size > district.candidates.size {
    return false
  }

  if @areas.size != count.areas.size or @areas.size > district.areas.size { return false }

  @district == district.name
    and @counted == count.exact_totals().sum()
    and @most_outstanding == count.exact_outstanding()
    and @electorate == count.areas.sum(area => area.places.sum(place => place.electorate))
    and @places == count.areas.sum(area => area.places.size)
    and @places_reporting == count.areas.sum(area => area.exact_places_reporting())
    and every at, candidate in @candidates {
      candidate.name == district.candidates[at] and candidate.votes == count.exact_votes(at)
    }
    and every at, area in @areas {
      area.name == district.areas[at].name
        and area.most_outstanding == count.areas[at].exact_outstanding()
        and area.places == count.areas[at].places.size
        and area.places_reporting == count.areas[at].exact_places_reporting()
        and area.votes.size == count.candidates
        and every candidate, votes in area.votes { votes == count.areas[at].exact_votes(candidate) }
    }
}

// There's a leader exactly when one candidate is ahead of all the others.
pub spec fn Results.has_verdict_on(self, count: Count) -> Bool {
  totals = count.exact_totals()
  @unassailable == (@lead > count.exact_outstanding())
    and if @leader is some(name) {
      @lead > 0 and any at, candidate in @candidates {
        candidate.name == name and is_exact_lead(totals, at, @lead)
      }
    } else {
      @lead == 0 and every at in 0..totals.size { not leads_by_more_than(totals, at, 0) }
    }
}

// What the summary has to say, going by the other fields.
pub spec fn Results.in_words(self) -> [u8] {
  noun = if @most_outstanding == 1 { " vote" } else { " votes" }
  remainder = if @most_outstanding == 0 {
    "No votes remain.".bytes
  } else {
    "At most ".bytes + decimal_with_commas(@most_outstanding) + noun + " could remain."
  }

  name = @leader
    else return (if @counted == 0 { "No votes are in. " } else { "The lead is tied. " }).bytes
      + remainder

  verdict = if @unassailable {
    " The lead is unassailable."
  } else {
    " The lead could still be lost."
  }

  name.bytes + " leads by " + decimal_with_commas(@lead) + ". " + remainder + verdict
}

pub fn Results.of(district: District, count: Count) -> Results {
  claim result.has_figures_of(district, count) and result.has_verdict_on(count)
  claim result.summary == result.in_words()

  // The summary never calls a lead that the figures don't, whatever a candidate's name is.
  claim result.summary.ends_with("unassailable.") == result.unassailable

  standing = count.standing()
  votes = count.votes()
  var leader: Text? = none, lead = 0
  if standing is :ahead(at, margin) | :unassailable(at, margin) {
    leader = district.candidates[at]
    lead = margin
  }

  Results {
    district: district.name,
    summary: summary(district, count),
    leader,
    lead,
    most_outstanding: count.outstanding(),
    unassailable: standing is :unassailable(_, _),
    counted: votes.sum(),
    electorate: count.electorate(),
    places: count.places(),
    places_reporting: count.places_reporting(),
    candidates: List.filled_by(votes.size, at => {
      CandidateResult { name: district.candidates[at], votes: votes[at] }
    }),
    areas: List.filled_by(count.areas.size, at => {
      area = count.areas[at]
      AreaResult {
        name: district.areas[at].name,
        votes: area.votes(),
        most_outstanding: area.outstanding(),
        places: area.places.size,
        places_reporting: area.places_reporting(),
      }
    }),
  }
}

// A line that a presenter could read out.
pub fn summary(district: District, count: Count) -> Text {
  outstanding = count.outstanding()
  remainder = match outstanding {
    0 => "No votes remain."
    1 => "At most 1 vote could remain."
    else => "At most {outstanding.with_commas()} votes could remain."
  }

  match count.standing() {
    :level if count.votes().sum() == 0 => "No votes are in. {remainder}"
    :level => "The lead is tied. {remainder}"
    :ahead(at, lead) => "{district.candidates[at]} leads by {lead.with_commas()}. {remainder} The lead could still be lost."
    :unassailable(at, lead) => "{district.candidates[at]} leads by {lead.with_commas()}. {remainder} The lead is unassailable."
  }
}

// Whether these results are borne out by the way that the count really ended.
pub spec fn Results.holds_for(self, ending: Ending) -> Bool {
  ending.turnout() <= @counted + @most_outstanding
    and every at, candidate in @candidates { candidate.votes <= ending.votes_for(at) }
    and (not @unassailable or any at, candidate in @candidates {
      @leader == candidate.name and every rival in 0..@candidates.size {
        rival == at or ending.votes_for(rival) < ending.votes_for(at)
      }
    })
}

// Whatever is still to be counted, the results overstate nobody and call no wrong winner.
pub proof fn results_hold_for_every_ending(district: District, count: Count, ending: Ending) {
  require ending.is_possible(count)
  claim if Results.of(district, count) returns results { results.holds_for(ending) }

  endings.the_air_bounds_every_ending(count, ending)
}

pub fn file_text(district: District, count: Count) -> Text {
  claim json.means(result, Results.of(district, count))

  json.pretty(json.encode(Results.of(district, count))) + "\n"
}
