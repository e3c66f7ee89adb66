// What a place's `w` takes off its area's own total.
import ./district { Votes }
import ./reports { Report, Tally }

// The area's own total once a place's report is on the air. Only a withdrawal changes it, and only
// if the total covers that place. A withdrawal is late if the total is newer, and so already allows
// for it.
pub fn area_total_after(office: Tally, place: Size, report: Report, is_late: Bool) -> Tally {
  :correction(withdrawn) = report.kind else return office
  if report.is_our_mistake or is_late or not office.names.covers(place) { return office }
  corrected = Tally { votes: report.figures, is_final: report.is_final, names: report.names }
  without_withdrawn(office, withdrawn, corrected)
}

// The office may have added up figures that a place has now withdrawn, so those votes come off its
// total too, and that total is no longer final. If it never had them, its next call puts them back.
fn without_withdrawn(office: Tally, before: Tally, after: Tally) -> Tally {
  require before.votes.size == office.votes.size, after.votes.size == office.votes.size
  claim if after == before {
    result == office
  } else {
    result.is_lowered_from(office, before, after)
  }

  if after == before { return office }
  votes = List.filled_by(office.votes.size, at => {
    withdrawn = max(before.votes[at] - after.votes[at], 0)
    Votes(max(office.votes[at] - withdrawn, 0))
  })

  Tally { votes, names: copy office.names }
}

// The votes that come off an area's own total, in ballot order, and whether it stops being final.
pub data Loss { votes: List<Int>, reopens: Bool }

pub fn Loss.between(before: Tally, after: Tally) -> Loss {
  Loss {
    votes: List.filled_by(after.votes.size, at => before.votes[at] - after.votes[at]),
    reopens: before.is_final and not after.is_final,
  }
}

pub spec fn Loss.is_between(self, before: Tally, after: Tally) -> Bool {
  @reopens == (before.is_final and not after.is_final)
    and @votes.size == before.votes.size
    and every at, lost in @votes { after.votes_for(at) == before.votes_for(at) - lost }
}
