// One call, and how it bears on the others.
import ./district { Source }
import ./reports { Report }

pub type Status =
  | held
  // `change` is what the call did to its caller's tally.
  | on_air(change: List<Int>)
  | discarded

// Calls are numbered from 1.
//
// Which of two calls is the newer goes by two steps of the night's history: the one at which a call
// was `taken`, and the one at which its figures were last `heard`. They're the same until it's
// amended. The desk can't tell whether an amendment mends the old figures or brings fresh ones, so
// its figures may be as old as `taken`, or as new as `heard`. The four functions below say which
// each rule goes by, and why.
pub data Call {
  number: Size,
  source: Source,
  report: Report,
  status: Status = :held,
  taken: Size,
  heard: Size,
  // Whether it's a withdrawal that went on the air without coming off its area's newer total.
  is_late: Bool = false,
}

// Between a place and its area, the newer call is the one that was taken or amended last.
pub fn Call.is_heard_after(self, other: Call) -> Bool { @heard > other.heard }

// An addition builds on its caller's earlier calls, and mending one of them doesn't move it.
pub fn Call.is_taken_after(self, other: Call) -> Bool { @taken > other.taken }

// Whether this call's figures may be newer than another's from the same caller, and so overtake it.
// The other goes by `taken`, since a later total includes a batch even once that's mended.
pub fn Call.may_include(self, other: Call) -> Bool { @heard > other.taken }

// A final count would shut out its caller's other figures, so it waits for a call that's older by
// either step. When it has just been amended, that's all of them.
pub fn Call.comes_after(self, other: Call) -> Bool {
  @taken != other.taken and (@is_taken_after(other) or @is_heard_after(other))
}

// Whether this call makes a held one unsafe to use. Only additions can go in any order.
pub fn Call.overtakes(self, held: Call) -> Bool {
  if @status is not :on_air(_) { return false }
  if @source == held.source {
    return @may_include(held) and not (@report.kind is :addition and held.report.kind is :addition)
  }

  held.source.place is none and @is_heard_after(held) and @withdraws_from(held)
}

// Whether this call withdraws figures at a place that an area's report covers, now or once it's
// released.
pub fn Call.withdraws_from(self, total: Call) -> Bool {
  @report.is_withdrawal()
    and @status is not :discarded
    and @source.area == total.source.area
    and @source.place is some(at)
    and total.report.names.covers(at)
}

// Whether this report from an area is newer than a withdrawal at one of its places, and covers it.
pub fn Call.allows_for(self, withdrawal: Call) -> Bool {
  @is_heard_after(withdrawal) and withdrawal.withdraws_from(self)
}

pub fn Call.is_held_from(self, source: Source) -> Bool { @source == source and @status is :held }

pub fn Call.is_aired_total_of(self, area: Size) -> Bool {
  @source == Source { area } and @status is :on_air(_)
}

// Whether this call added exactly the votes in this batch.
pub fn Call.added(self, batch: Report) -> Bool {
  @status is :on_air(change)
    and change.any(votes => votes > 0)
    and change == batch.figures.map(votes => Int(votes))
}

// Whether this call is on the air, and may include or withdraw the votes of an earlier one.
pub spec fn Call.supersedes(self, earlier: Call) -> Bool {
  @status is :on_air(_) and @source.area == earlier.source.area and match @report.kind {
    :addition => @source.place == earlier.source.place and earlier.report.kind is not :addition
    :running_total => @source.place == earlier.source.place
    :correction(_) => @source.place == earlier.source.place
      or (earlier.source.place is none
        and not @report.is_our_mistake
        and @source.place is some(at)
        and earlier.report.names.covers(at))
  }
}

pub spec fn Call.is_repeated_by(self, batch: Call) -> Bool {
  batch.report.kind is :addition
    and @source == batch.source
    and @status is :on_air(change)
    and change.sum() > 0
    and change.size == batch.report.figures.size
    and every at, figure in batch.report.figures { change[at] == figure }
}
