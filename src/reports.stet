// What a caller reports, and what that makes of their own tally.
import json { Json }
import ./district { Votes }
import ./names { Names }

// What one caller has counted so far, in ballot order. Only an area's office names places.
pub data Tally { votes: List<Votes>, is_final: Bool = false, names: Names = [] }

pub type Kind =
  // Votes counted since the caller's last report.
  | addition
  // All the votes that the caller has counted so far.
  | running_total
  // A total that may be lower. It holds the tally that the clerk confirmed was wrong.
  | correction(withdrawn: Tally)

pub data Report {
  kind: Kind,
  figures: List<Votes>,
  is_final: Bool = false,
  // Whether a place's correction mends what a clerk misheard or mistyped, which its area never had.
  is_our_mistake: Bool = false,
  names: Names = [],
  // The rows of the ballot that were given as "same as before".
  same_rows: List<Size> = [],
}
  where every row in same_rows {
    row < figures.size and (kind is not :addition or figures[row] == 0)
  }, "a row that's the same as before has to be on the ballot, and add no votes"

pub Tally is Json { omits_defaults = true }
pub Report is Json { omits_defaults = true }

// Whether the caller takes back figures that they gave out.
pub fn Report.is_withdrawal(self) -> Bool { @kind is :correction(_) and not @is_our_mistake }

// Whether this is a correction that was confirmed against exactly this tally.
pub spec fn Report.corrects(self, tally: Tally) -> Bool {
  @kind is :correction(withdrawn) and withdrawn == tally
}

pub spec fn Tally.votes_for(self, candidate: Int) -> Int { @votes.get(candidate) else 0 }

pub spec fn Tally.is_blank(self) -> Bool {
  not @is_final and @names.is_empty() and every votes in @votes { votes == 0 }
}

// Whether this is the tally that a caller's report makes of its earlier one.
pub spec fn Tally.follows(self, before: Tally, report: Report) -> Bool {
  kept = if report.kind is :addition { before.votes } else { [] }
  @votes.size == report.figures.size
    and every at, figure in report.figures { @votes[at] == figure + (kept.get(at) else 0) }
    and @names == report.names
    and @is_final == (report.is_final or before.stays_final(report))
}

// A final count gives way only to a correction, or to a total for all of its places and more.
pub spec fn Tally.stays_final(self, report: Report) -> Bool {
  @is_final and report.kind is not :correction(_) and not report.names.covers_more_than(@names)
}

// Whether this is an office's tally once a place's has been corrected from `before` to `after`.
// Each candidate loses what they lost at that place, down to zero, and gains nothing.
pub spec fn Tally.is_lowered_from(self, office: Tally, before: Tally, after: Tally) -> Bool {
  not @is_final
    and @names == office.names
    and @votes.size == office.votes.size
    and every at, had in office.votes {
      lost = before.votes_for(at) - after.votes_for(at)
      @votes[at] == if lost <= 0 { had } else if lost >= had { 0 } else { had - lost }
    }
}

// Whether this kind of report may do what it would do to its caller's tally.
pub spec fn Report.suits(self, before: Tally) -> Bool {
  if @kind is :correction(_) { return @corrects(before) }
  if before.stays_final(self) and not @names.covers_same_as(before.names) { return false }
  every at, figure in @figures {
    gain = if @kind is :addition { figure } else { figure - before.votes_for(at) }
    gain == 0 or (gain > 0 and not before.stays_final(self))
  }
}

// Why a report can't go on the air, whatever a clerk says.
pub type Conflict =
  // Nobody can tell whether an area's batch has already come from one of its places.
  | addition_from_area
  // A batch that was missed or discarded would leave the final count short, with nothing
  // outstanding.
  | final_addition
  | falls(candidate: Size)
  // A fall in an area's total, or on the air, for which the places named may be to blame.
  | falls_with_names(candidate: Size, from: Int, to: Int)
  | already_final
  // The tally has changed since the clerk confirmed the correction.
  | stale_correction
  | over_electorate(votes: Int, electorate: Int)
  // The area's total and its covered places' figures can't both be right.
  | area_disagrees(votes: Int, ceiling: Int)

// What the caller's running total would be after this report.
pub fn Report.totals_after(self, before: Tally) -> List<Int> {
  require @figures.size == before.votes.size

  List.filled_by(@figures.size, at => {
    if @kind is :addition { before.votes[at] + @figures[at] } else { Int(@figures[at]) }
  })
}

// Fails with a Conflict.
pub fn next_tally(before: Tally, report: Report, electorate: Int) -> Tally {
  require report.figures.size == before.votes.size
  claim if succeeds {
    result.votes.size == before.votes.size and result.votes.sum() <= electorate
  }

  claim if succeeds { report.suits(before) and result.follows(before, report) }
  claim if fails and report.suits(before) {
    every next: Tally {
      not next.follows(before, report) or next.votes.sum() > electorate
    }
  }

  claim if succeeds and not report.corrects(before) {
    every at, earlier in before.votes { result.votes[at] >= earlier }
  }

  totals = report.totals_after(before)
  if totals.sum() > electorate { fail Conflict.over_electorate(totals.sum(), electorate) }
  votes = totals.map(total => Votes(total))
  if report.kind is :correction(withdrawn) {
    if withdrawn != before { fail Conflict.stale_correction }
    return Tally { votes, is_final: report.is_final, names: report.names }
  }

  for candidate, now in votes {
    if now >= before.votes[candidate] { continue }
    if before.names.is_empty() and report.names.is_empty() { fail Conflict.falls(candidate) }
    fail Conflict.falls_with_names(candidate, before.votes[candidate], now)
  }

  stays_final = before.is_final and not report.names.covers_more_than(before.names)
  if stays_final and (votes != before.votes or not report.names.covers_same_as(before.names)) {
    fail Conflict.already_final
  }

  Tally { votes, is_final: stays_final or report.is_final, names: report.names }
}
