// The results file. It's made from the Count alone, which knows nothing of held reports.
import json { Json }
import ./count { Count }
import ./district { District }
import ./standing { is_exact_lead }

pub data CandidateResult { name: Text, votes: Int }
pub data AreaResult { name: Text, votes: List<Int>, most_outstanding: Int }

pub data Results {
  district: Text,
  summary: Text,
  leader: Text?,
  lead: Int,
  most_outstanding: Int,
  unassailable: Bool,
  counted: Int,
  electorate: Int,
  candidates: List<CandidateResult>,
  areas: List<AreaResult>,
}

pub Results is Json { writes_null = true }

pub fn Results.of(district: District, count: Count) -> Results {
  claim result.candidates.size == count.candidates
  claim every at, candidate in result.candidates {
    candidate.name == district.candidates[at] and candidate.votes == count.exact_votes(at)
  }

  claim result.most_outstanding == count.outstanding()
  claim result.unassailable == (result.lead > result.most_outstanding)
  claim if result.leader is some(name) {
    any at in 0..count.candidates {
      name == district.candidates[at] and is_exact_lead(count.votes(), at, result.lead)
    }
  } else {
    not result.unassailable
  }

  standing = count.standing()
  votes = count.votes()
  var leader: Text? = none, lead = 0
  if standing is :ahead(at, margin) | :unassailable(at, margin) {
    leader = district.candidates[at]
    lead = margin
  }

  Results {
    district: district.name,
    summary: summary(district, count),
    leader,
    lead,
    most_outstanding: count.outstanding(),
    unassailable: standing is :unassailable(_, _),
    counted: votes.sum(),
    electorate: count.electorate(),
    candidates: List.filled_by(votes.size, at => {
      CandidateResult { name: district.candidates[at], votes: votes[at] }
    }),
    areas: List.filled_by(count.areas.size, at => {
      area = count.areas[at]
      AreaResult {
        name: district.areas[at].name,
        votes: area.votes(),
        most_outstanding: area.outstanding(),
      }
    }),
  }
}

// A line that a presenter could read out.
pub fn summary(district: District, count: Count) -> Text {
  outstanding = count.outstanding()
  remainder = match outstanding {
    0 => "No votes remain."
    1 => "At most 1 vote could remain."
    else => "At most {outstanding.with_commas()} votes could remain."
  }

  match count.standing() {
    :level if count.votes().sum() == 0 => "No votes are in. {remainder}"
    :level => "The lead is tied. {remainder}"
    :ahead(at, lead) => "{district.candidates[at]} leads by {lead.with_commas()}. {remainder} The lead could still be lost."
    :unassailable(at, lead) => "{district.candidates[at]} leads by {lead.with_commas()}. {remainder} The lead is unassailable."
  }
}

pub fn file_text(district: District, count: Count) -> Text {
  json.pretty(json.encode(Results.of(district, count))) + "\n"
}
