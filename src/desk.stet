// The night's calls, and what has become of each. Every call starts out held, and putting one on
// the air is the only way to change the count.
import ./calls { Call }
import ./count { Count, nobody_falls }
import ./cross_checks { awaits_answer }
import ./district { District, Source }
import ./doubts { Doubt }
import ./reports { Report }
import ./withdrawals { Loss }

// One step of the night's history. It records a decision, so replaying it makes no new ones.
pub type Event =
  | taken(source: Source, report: Report)
  | amended(call: Size, report: Report)
  | aired(call: Size)
  // A place's withdrawal went on the air, and left its area's newer total alone. A replay can't
  // work that out, since in nights that earlier releases saved, such a total was lowered.
  | aired_late(call: Size)
  | discarded(call: Size)

pub data Entry { at: Moment, event: Event }

// What a clerk asks for. Each carries what was on that clerk's screen, in case another clerk has
// acted since.
pub type Request =
  | submit(source: Source, report: Report)
  | amend(seen: Call, report: Report)
  | release(seen: Call, waived: List<Doubt>)
  | discard(seen: Call)

pub table Refusal | message: Str {
  not_held        | "that call isn't held"
  unknown_caller  | "there's no such caller"
  wrong_ballot    | "the figures don't match the ballot"
  wrong_places    | "the places named don't match the caller's"
  changed         | "another clerk has just changed that call"
  new_doubt       | "there's a new doubt about that call"
  impossible      | "those figures can't go on the air as they stand"
  overtaken       | "newer figures are on the air, so take these as a new call"
}

pub type Desk {
  pub readonly district: District,
  pub readonly count: Count,
  pub readonly calls: List<Call> = [],
  pub readonly history: List<Entry> = [],
  // The calls that are on the air, in the order that they went on.
  aired: ProofOnly<List<Call>> = proof_only([]),
}
  claim every at, call in @calls {
    call.number == at + 1 and call.taken <= call.heard < @history.size
  }
  claim every call in @calls {
    every other in @calls { (call.number < other.number) == (call.taken < other.taken) }
  }
  claim @count.fits(@district)

  // The count is made of the calls that are on the air, once each, and of nothing else.
  claim @count.is_made_of(@aired.map(call => (call.source, call.report, call.is_late)))
  claim every call in @aired {
    call.status is :on_air(_) and @calls.get(call.number - 1) == call
  }
  claim every call in @calls { call.status is not :on_air(_) or @aired.count_of(call) == 1 }

  // The history is only ever added to, and the district stays as it is.
  claim every method {
    @history.starts_with(old @history) and @district == old @district
  }

pub fn Desk.new(take district: District) -> Desk { Desk { count: Count.new(district), district } }

pub fn Desk.held_count(self) -> Size { @calls.count(call => call.status is :held) }
pub fn Desk.next_number(self) -> Size { @calls.size + 1 }
pub fn Desk.time_taken(self, call: Call) -> Moment { @history[call.taken].at }

// The call that a report would be if it were sent now.
pub fn Desk.as_new_call(self, source: Source, take report: Report) -> Call {
  Call { number: @next_number(), source, report, taken: @history.size, heard: @history.size }
}

// What a held call would be if it were amended now.
pub fn Desk.as_amended(self, call: Call, take report: Report) -> Call {
  Call { ..call, report, heard: @history.size }
}

// The doubts about a call that's held, or that hasn't been sent yet.
pub fn Desk.doubts_about(self, call: Call) -> List<Doubt> {
  spec is_overtaken = @calls.any(other => {
    other.supersedes(call)
      and other.heard > if other.source == call.source { call.taken } else { call.heard }
  })

  claim result.any(doubt => doubt is :overtaken(_)) == is_overtaken

  // A call that isn't overtaken has every doubt about its figures, but a repeat isn't asked whether
  // it's a total.
  claim if not is_overtaken {
    every doubt in doubts.about_figures(
      @district,
      @count,
      call.source,
      call.report,
      @is_late(call),
    ) {
      result.has(doubt) or (doubt is :looks_like_total and result.any(each => each is :repeats(_)))
    }
  }

  // It has those about other calls too, and no more.
  claim if not is_overtaken {
    every doubt in cross_checks.about_other_calls(@calls, call) { result.has(doubt) }
  }

  claim every doubt in result {
    doubt is :overtaken(_)
      or doubts.about_figures(@district, @count, call.source, call.report, @is_late(call))
        .has(doubt)
      or cross_checks.about_other_calls(@calls, call).has(doubt)
  }

  if @calls.last_where(other => other.overtakes(call)) is some(newer) {
    return [:overtaken(newer.number)]
  }

  var found = doubts.about_figures(@district, @count, call.source, call.report, @is_late(call))
  others = cross_checks.about_other_calls(@calls, call)
  if others.any(doubt => doubt is :repeats(_)) {
    found.retain(doubt => doubt is not :looks_like_total)
  }

  found + others
}

// Whether this is a place's withdrawal that its area's total already allows for.
fn Desk.is_late(self, call: Call) -> Bool {
  call.source.place is not none
    and call.report.is_withdrawal()
    and @calls.any(
      other => other.is_heard_after(call) and other.is_aired_total_of(call.source.area)
    )
}

// What its area's own total would now lose by a call. It's none for the area's own report.
pub fn Desk.area_loss(self, call: Call) -> Loss? {
  @count.areas[call.source.area].loss_from(try call.source.place, call.report, @is_late(call))
}

pub fn Desk.can_release(self, call: Call) -> Bool {
  @doubts_about(call).all(doubt => doubt.can_be_waived())
}

// Whether some amendment of a held call wouldn't be overtaken.
pub fn Desk.can_amend(self, call: Call) -> Bool {
  // Whatever overtakes an addition overtakes every other kind of report too.
  batch = Call { ..call, report: Report { ..call.report, kind: :addition, same_rows: [] } }
  not @calls.any(other => other.overtakes(batch))
}

// Whether a call is what a request asked for.
spec fn Request.is_answered_by(self, call: Call) -> Bool {
  match self {
    :submit(source, report) =>
      call.source == source and call.report == report and call.status is not :discarded
    :amend(seen, report) => {
      call.number == seen.number
        and call.source == seen.source
        and call.report == report
        and call.status is not :discarded
    }
    :release(seen, _) => call.status is :on_air(_)
      and call == Call { ..seen, status: call.status, is_late: call.is_late }
    :discard(seen) => call == Call { ..seen, status: :discarded }
  }
}

// Carries out a request, and returns its call as that now stands. Fails with a Refusal.
pub fn Desk.handle(edit self, request: Request, now: Moment) -> Call {
  // A request that's refused, or leaves its call held or discarded, doesn't touch the count.
  claim if fails or result.status is not :on_air(_) { @count == old @count }

  // One that leaves its call on the air changes the count by that call's report.
  claim if succeeds and result.status is :on_air(_) {
    @count.follows(old @count, result.source, result.report, result.is_late)
  }

  // A withdrawal only spares its area's total if that's the newer.
  claim if succeeds and result.status is :on_air(_) and result.is_late {
    any call in old @calls {
      call.source == Source { area: result.source.area }
        and call.status is :on_air(_)
        and call.heard > result.heard
    }
  }

  // The call has the caller and the figures that the clerk sent or saw, and no other call changes.
  claim if succeeds {
    request.is_answered_by(result) and @calls.get(result.number - 1) == result
  }

  claim if succeeds {
    every at, call in old @calls { call.number == result.number or @calls[at] == call }
  }

  // A report with a doubt stays held until a release waives that very doubt. These are the doubts
  // on the desk as it was, which are those that the read-back shows.
  claim if succeeds and result.status is :on_air(_) {
    every doubt in (old self).doubts_about(result) {
      doubt is not :conflict(_) | :overtaken(_)
        and request is :release(_, waived)
        and waived.has(doubt)
    }
  }

  // While a place's withdrawal is unanswered, only a release airs an area report that covers it.
  claim if succeeds and result.status is :on_air(_) and request is not :release(_, _) {
    every call in old @calls { not awaits_answer(old @calls, call, result) }
  }

  // Only a release airs a final count while its caller has any other figures held.
  claim if succeeds and result.status is :on_air(_) and request is not :release(_, _) {
    not result.report.is_final or every call in old @calls {
      call.number == result.number or call.source != result.source or call.status is not :held
    }
  }

  // No call changes an area's own total if that total is the newer.
  claim if succeeds {
    every call in old @calls {
      if call.source.place is none and call.status is :on_air(_) and call.heard > result.heard {
        @count.areas.get(call.source.area)?.office
          == (old @count).areas.get(call.source.area)?.office
      }
    }
  }

  // Figures that have just been taken or amended are newer than all the others.
  claim if succeeds and request is :submit(_, _) | :amend(_, _) {
    every call in old @calls { call.heard < result.heard }
  }

  // A call is only left held if there's a doubt about it.
  claim if succeeds and result.status is :held { not @doubts_about(result).is_empty() }

  // Nobody's total falls without a confirmed correction.
  claim if succeeds and not result.report.corrects((old @count).tally(result.source)) {
    nobody_falls(old @count, @count)
  }

  number = match request {
    :submit(_, _) => @next_number()
    :amend(seen, _) | :release(seen, _) | :discard(seen) => {
      if @calls.get(seen.number - 1) != seen { fail Refusal.changed }
      seen.number
    }
  }

  match request {
    :submit(source, report) => @record(:taken(source, report), now)
    :amend(_, report) => {
      if not @can_amend(@held_call(number)) { fail Refusal.overtaken }
      @record(:amended(number, report), now)
    }
    :discard(_) => @record(:discarded(number), now)
    :release(seen, waived) => {
      if not @can_release(@held_call(number)) { fail Refusal.impossible }
      if not @doubts_about(seen).all(doubt => waived.has(doubt)) { fail Refusal.new_doubt }
      @record(@airing(seen), now)
    }
  }

  call = @calls[number - 1]
  prove call.number == number
  prove (call.status is :on_air(_)) == (request is :release(_, _))
  prove if call.status is :on_air(_) {
    @count.follows(old @count, call.source, call.report, call.is_late)
  } else {
    @count == old @count
  }

  prove every at, other in old @calls { other.number == number or @calls[at] == other }
  prove if call.status is :held {
    every at, other in old @calls {
      not awaits_answer(old @calls, other, call)
        or (@calls[at] == other and awaits_answer(@calls, other, call))
    }
  }

  // Recording a call removes none of the doubts that its read-back showed.
  prove if call.status is :held and @doubts_about(call).is_empty() {
    (old self).doubts_about(call).is_empty()
  }

  if call.status is :held and @doubts_about(call).is_empty() { @record(@airing(call), now) }
  @calls[number - 1]
}

fn Desk.airing(self, call: Call) -> Event {
  if @is_late(call) { :aired_late(call.number) } else { :aired(call.number) }
}

// Applies an event, whether it's new or was saved. Fails with a Refusal.
pub fn Desk.record(edit self, event: Event, at: Moment) {
  claim if fails or event is not :aired(_) | :aired_late(_) { @count == old @count }

  // A call goes on the air at most once, and is then never changed.
  claim if succeeds and event is :aired(number) | :aired_late(number) {
    (old @calls)[number - 1].status is :held and @calls[number - 1].status is :on_air(_)
  }

  claim every index, call in old @calls { call.status is :held or @calls[index] == call }

  // Airing a call changes the count by that call's report.
  claim if succeeds and event is :aired(number) | :aired_late(number) {
    call = (old @calls)[number - 1]
    @count.follows(old @count, call.source, call.report, event is :aired_late(_))
  }

  // A repeated batch is recognized by this record of what each call added.
  claim if succeeds
      and event is :aired(number) | :aired_late(number)
      and @calls[number - 1].status is :on_air(change) {
    source = @calls[number - 1].source
    change.size == @count.candidates and every candidate, votes in change {
      votes == @count.tally(source).votes[candidate] - (old @count).tally(source).votes[candidate]
    }
  }

  // An amendment is heard now, of a call that was taken when it was.
  claim if succeeds and event is :amended(number, _) {
    @calls[number - 1].heard == (old @history).size
      and @calls[number - 1].taken == (old @calls)[number - 1].taken
  }

  claim if fails { @calls == old @calls and @history == old @history }
  claim if succeeds { @history == old @history + [Entry { at, event }] }

  match event {
    :taken(source, report) => {
      if not @district.has(source) { fail Refusal.unknown_caller }
      @check_ballot(report)
      @check_names(source, report)
      @calls.push(@as_new_call(source, report))
    }
    :amended(number, report) => {
      @check_ballot(report)
      call = @as_amended(@held_call(number), report)
      @check_names(call.source, report)
      @calls[number - 1] = call
    }
    :discarded(number) => {
      call = Call { ..@held_call(number), status: :discarded }
      @calls[number - 1] = call
    }
    :aired(number) | :aired_late(number) => {
      call = @held_call(number)
      is_late = event is :aired_late(_)
      before = @count.tally(call.source)
      totals = call.report.totals_after(before)
      change = List.filled_by(totals.size, candidate => totals[candidate] - before.votes[candidate])
      @count.add(call.source, call.report, is_late) catch _ { fail Refusal.impossible }
      @calls[number - 1] = Call { ..call, status: :on_air(change), is_late }
      @aired = proof_only(@aired + [@calls[number - 1]])
    }
  }

  @history.push(Entry { at, event })
}

fn Desk.held_call(self, number: Size) -> Call {
  call = @calls.get(number - 1) else fail Refusal.not_held
  if call.status is not :held { fail Refusal.not_held }
  call
}

fn Desk.check_ballot(self, report: Report) {
  if report.figures.size != @count.candidates { fail Refusal.wrong_ballot }
}

fn Desk.check_names(self, source: Source, report: Report) {
  if report.names.is_empty() { return }
  places = @district.areas[source.area].places.size
  if source.place is not none or report.names.size != places { fail Refusal.wrong_places }
}
