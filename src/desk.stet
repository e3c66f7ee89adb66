// The night's calls, and what has become of each. Every call starts out held, and putting one on
// the air is the only way to change the count.
import ./count { Count, nobody_falls }
import ./district { District, Source }
import ./doubts { Doubt }
import ./names { Names }
import ./reports { Report }
import ./withdrawals { Loss }

pub type Status =
  | held
  // `change` is what the call did to its caller's tally.
  | on_air(change: List<Int>)
  | discarded

// Calls are numbered from 1.
pub data Call {
  number: Size,
  at: Moment,
  source: Source,
  report: Report,
  status: Status = :held,
  // The latest call's number when this one was last amended. Its figures may be as new as that.
  amended_after: Size = 0,
  // The step of the history at which it was taken, or last amended.
  heard: Size,
  // Whether it's a withdrawal that went on the air without coming off its area's newer total.
  is_late: Bool = false,
}

// One step of the night's history. It records a decision, so replaying it makes no new ones.
pub type Event =
  | taken(source: Source, report: Report)
  | amended(call: Size, report: Report)
  | aired(call: Size)
  // A place's withdrawal went on the air, and left its area's newer total alone. A replay can't
  // work that out, since in nights that earlier releases saved, such a total was lowered.
  | aired_late(call: Size)
  | discarded(call: Size)

pub data Entry { at: Moment, event: Event }

// What a clerk asks for. Each carries what was on that clerk's screen, in case another clerk has
// acted since.
pub type Request =
  | submit(source: Source, report: Report)
  | amend(seen: Call, report: Report)
  | release(seen: Call, waived: List<Doubt>)
  | discard(seen: Call)

pub table Refusal | message: Str {
  not_held        | "that call isn't held"
  unknown_caller  | "there's no such caller"
  wrong_ballot    | "the figures don't match the ballot"
  wrong_places    | "the places named don't match the caller's"
  changed         | "another clerk has just changed that call"
  new_doubt       | "there's a new doubt about that call"
  impossible      | "those figures can't go on the air as they stand"
  overtaken       | "newer figures are on the air, so take these as a new call"
}

pub type Desk {
  pub readonly district: District,
  pub readonly count: Count,
  pub readonly calls: List<Call> = [],
  pub readonly history: List<Entry> = [],
  // The calls that are on the air, in the order that they went on.
  aired: ProofOnly<List<Call>> = proof_only([]),
}
  claim every at, call in @calls { call.number == at + 1 and call.heard < @history.size }
  claim every call in @calls {
    every other in @calls {
      call.heard <= other.heard or call.is_newer_than(other.number)
    }
  }
  claim @count.fits(@district)

  // The count is made of the calls that are on the air, once each, and of nothing else.
  claim @count.is_made_of(@aired.map(call => (call.source, call.report, call.is_late)))
  claim every call in @aired {
    call.status is :on_air(_) and @calls.get(call.number - 1) == call
  }
  claim every call in @calls { call.status is not :on_air(_) or @aired.count_of(call) == 1 }

  // The history is only ever added to, and the district stays as it is.
  claim every method {
    @history.starts_with(old @history) and @district == old @district
  }

pub fn Desk.new(take district: District) -> Desk { Desk { count: Count.new(district), district } }

pub fn Desk.held_count(self) -> Size { @calls.count(call => call.status is :held) }
pub fn Desk.next_number(self) -> Size { @calls.size + 1 }

// The doubts about a report, if it were the call with this number and were heard at this step.
pub fn Desk.doubts(self, number: Size, heard: Size, source: Source, report: Report) -> List<Doubt> {
  claim result.any(doubt => doubt is :overtaken(_)) == @calls.any(
    call => call.supersedes(source, report)
      and if call.source == source { call.is_newer_than(number) } else { call.heard > heard }
  )

  // A report that isn't overtaken has every doubt about its figures, and a batch may have two more.
  claim if not result.any(doubt => doubt is :overtaken(_)) {
    every doubt in doubts.about_figures(
      @district,
      @count,
      source,
      report,
      @is_late(heard, source, report),
    ) {
      result.has(doubt) or (doubt is :looks_like_total and result.any(each => each is :repeats(_)))
    }
  }

  claim if not result.any(doubt => doubt is :overtaken(_)) {
    result.any(doubt => doubt is :repeats(_))
      == @calls.any(call => call.is_repeated_by(source, report))
  }

  claim if not result.any(doubt => doubt is :overtaken(_)) {
    result.any(doubt => doubt is :follows_held(_))
      == (report.kind is :addition and @calls.any(call => {
        call.number < number and call.source == source and call.status is :held
      }))
  }

  // A final count is doubted while a call of its caller's that came before it is held.
  claim if not result.any(doubt => doubt is :overtaken(_)) {
    result.any(doubt => doubt is :final_after_held(_))
      == (report.is_final and @calls.any(call => {
        call.source == source
          and call.status is :held
          and (call.number < number or (call.number > number and call.heard < heard))
      }))
  }

  // An area's report is doubted for an older withdrawal that's unanswered, and names the latest.
  claim if not result.any(doubt => doubt is :overtaken(_)) {
    result.any(doubt => doubt is :follows_withdrawal(_))
      == @calls.any(call => call.heard < heard and @awaits_answer(call, source, report))
  }

  claim every doubt in result {
    doubt is not :follows_withdrawal(named) or any latest in @calls {
      latest.number == named
        and latest.heard < heard
        and @awaits_answer(latest, source, report)
        and not @calls.any(
          call => latest.heard < call.heard < heard and @awaits_answer(call, source, report)
        )
    }
  }

  if @calls.last_where(call => call.overtakes(number, heard, source, report)) is some(call) {
    return [:overtaken(call.number)]
  }

  var found =
    doubts.about_figures(@district, @count, source, report, @is_late(heard, source, report))
  if report.kind is :addition {
    if @calls.last_where(call => call.source == source and call.added(report)) is some(call) {
      found.retain(doubt => doubt is not :looks_like_total)
      found.push(:repeats(call.number))
    }

    earlier = @calls[..number - 1]
    if earlier.last_where(call => call.source == source and call.status is :held) is some(call) {
      found.push(:follows_held(call.number))
    }
  }

  if report.is_final
      and @calls.last_where(call => call.is_held_before(number, heard, source)) is some(call) {
    found.push(:final_after_held(call.number))
  }

  if source.place is none
      and @unanswered_withdrawal(source.area, report.names, heard) is some(call) {
    found.push(:follows_withdrawal(call))
  }

  found
}

// The latest withdrawal before this step, at a place that these names cover, that's unanswered.
fn Desk.unanswered_withdrawal(self, area: Size, names: Names, heard: Size) -> Size? {
  totals = @calls.filter(call => call.source == Source { area } and call.status is :on_air(_))
  unanswered = @calls.filter(call => {
    call.withdraws_in(area, names)
      and call.heard < heard
      and totals.last_where(total => total.allows_for(call)) is none
  })

  unanswered.max_by(call => call.heard)?.number
}

// Whether this report from an area is newer than a withdrawal at one of its places, and covers it.
fn Call.allows_for(self, withdrawal: Call) -> Bool {
  @heard > withdrawal.heard and withdrawal.withdraws_in(@source.area, @report.names)
}

// Whether this is a place's withdrawal that its area's total already allows for.
fn Desk.is_late(self, heard: Size, source: Source, report: Report) -> Bool {
  source.place is not none and report.is_withdrawal() and @has_newer_total(source.area, heard)
}

// Whether a report from the area's office is on the air, and was heard after this step.
fn Desk.has_newer_total(self, area: Size, heard: Size) -> Bool {
  @calls.any(
    call => call.heard > heard and call.source == Source { area } and call.status is :on_air(_)
  )
}

// What its area's own total would now lose by a report that was heard at this step. It's none for
// the area's own report.
pub fn Desk.area_loss(self, heard: Size, source: Source, report: Report) -> Loss? {
  @count.areas[source.area].loss_from(try source.place, report, @is_late(heard, source, report))
}

pub fn Desk.doubts_about(self, call: Call) -> List<Doubt> {
  @doubts(call.number, call.heard, call.source, call.report)
}

pub fn Desk.can_release(self, call: Call) -> Bool {
  @doubts_about(call).all(doubt => doubt.can_be_waived())
}

// Whether some amendment of a held call wouldn't be overtaken.
pub fn Desk.can_amend(self, call: Call) -> Bool {
  // Whatever overtakes an addition overtakes every other kind of report too.
  batch = Report { ..call.report, kind: :addition, same_rows: [] }
  not @calls.any(other => other.overtakes(call.number, call.heard, call.source, batch))
}

spec fn Call.is_newer_than(self, number: Size) -> Bool {
  max(@number - 1, @amended_after) >= number
}

// Whether this call is on the air, and may include or withdraw the votes of an earlier report.
spec fn Call.supersedes(self, source: Source, earlier: Report) -> Bool {
  @status is :on_air(_) and @source.area == source.area and match @report.kind {
    :addition => @source.place == source.place and earlier.kind is not :addition
    :running_total => @source.place == source.place
    :correction(_) => @source.place == source.place
      or (source.place is none
        and not @report.is_our_mistake
        and @source.place is some(at)
        and earlier.names.covers(at))
  }
}

// Whether a call is a withdrawal at a place that this office's report covers, which isn't
// discarded, and which no newer report that covers the place has followed onto the air.
spec fn Desk.awaits_answer(self, call: Call, office: Source, report: Report) -> Bool {
  office.place is none
    and call.source.area == office.area
    and call.source.place is some(at)
    and report.names.covers(at)
    and call.report.kind is :correction(_)
    and not call.report.is_our_mistake
    and call.status is not :discarded
    and every other in @calls {
      other.source != office
        or other.status is not :on_air(_)
        or other.heard <= call.heard
        or not other.report.names.covers(at)
    }
}

spec fn Call.is_repeated_by(self, source: Source, batch: Report) -> Bool {
  batch.kind is :addition
    and @source == source
    and @status is :on_air(change)
    and change.sum() > 0
    and change.size == batch.figures.size
    and every at, figure in batch.figures { change[at] == figure }
}

// Whether this call makes an earlier report unsafe to use. Only additions can go in any order.
fn Call.overtakes(self, number: Size, heard: Size, source: Source, earlier: Report) -> Bool {
  if @status is not :on_air(_) { return false }
  if @source == source {
    // This doesn't go by `heard`, since a later total includes a batch even once that's mended.
    is_newer = @number > number or @amended_after >= number
    return is_newer and not (@report.kind is :addition and earlier.kind is :addition)
  }

  source.place is none and @heard > heard and @withdraws_in(source.area, earlier.names)
}

// Whether this is another held call from the caller, from before a report was taken or amended.
fn Call.is_held_before(self, number: Size, heard: Size, source: Source) -> Bool {
  @source == source
    and @status is :held
    and @number != number
    and (@number < number or @heard < heard)
}

// Whether this call withdraws figures at a place that these names cover, now or once it's released.
fn Call.withdraws_in(self, area: Size, names: Names) -> Bool {
  @report.is_withdrawal()
    and @status is not :discarded
    and @source.area == area
    and @source.place is some(at)
    and names.covers(at)
}

// Whether this call added exactly the votes in this batch.
fn Call.added(self, batch: Report) -> Bool {
  @status is :on_air(change)
    and change.any(votes => votes > 0)
    and change == batch.figures.map(votes => Int(votes))
}

spec fn Call.answers(self, request: Request) -> Bool {
  match request {
    :submit(source, report) => @source == source and @report == report and @status is not :discarded
    :amend(seen, report) => {
      @number == seen.number
        and @source == seen.source
        and @report == report
        and @status is not :discarded
    }
    :release(seen, _) => @status is :on_air(_)
      and self == Call { ..seen, status: @status, is_late: @is_late }
    :discard(seen) => self == Call { ..seen, status: :discarded }
  }
}

// Carries out a request, and returns its call as that now stands. Fails with a Refusal.
pub fn Desk.handle(edit self, request: Request, now: Moment) -> Call {
  // A request that's refused, or leaves its call held or discarded, doesn't touch the count.
  claim if fails or result.status is not :on_air(_) { @count == old @count }

  // One that leaves its call on the air changes the count by that call's report.
  claim if succeeds and result.status is :on_air(_) {
    @count.follows(old @count, result.source, result.report, result.is_late)
  }

  // A withdrawal only spares its area's total if that's the newer.
  claim if succeeds and result.status is :on_air(_) and result.is_late {
    any call in old @calls {
      call.source == Source { area: result.source.area }
        and call.status is :on_air(_)
        and call.heard > result.heard
    }
  }

  // The call has the caller and the figures that the clerk sent or saw, and no other call changes.
  claim if succeeds {
    result.answers(request) and @calls.get(result.number - 1) == result
  }

  claim if succeeds {
    every at, call in old @calls { call.number == result.number or @calls[at] == call }
  }

  // A report with a doubt stays held until a release waives that very doubt. These are the doubts
  // on the desk as it was, which are those that the read-back shows.
  claim if succeeds and result.status is :on_air(_) {
    every doubt in (old self).doubts_about(result) {
      doubt is not :conflict(_) | :overtaken(_)
        and request is :release(_, waived)
        and waived.has(doubt)
    }
  }

  // While a place's withdrawal is unanswered, only a release airs an area report that covers it.
  claim if succeeds and result.status is :on_air(_) and request is not :release(_, _) {
    every call in old @calls {
      not (old self).awaits_answer(call, result.source, result.report)
    }
  }

  // Only a release airs a final count while its caller has any other figures held.
  claim if succeeds and result.status is :on_air(_) and request is not :release(_, _) {
    not result.report.is_final or every call in old @calls {
      call.number == result.number or call.source != result.source or call.status is not :held
    }
  }

  // No call changes an area's own total if that total is the newer.
  claim if succeeds {
    every call in old @calls {
      if call.source.place is none and call.status is :on_air(_) and call.heard > result.heard {
        @count.areas.get(call.source.area)?.office
          == (old @count).areas.get(call.source.area)?.office
      }
    }
  }

  // Figures that have just been taken or amended are newer than all the others.
  claim if succeeds and request is :submit(_, _) | :amend(_, _) {
    every call in old @calls { call.heard < result.heard }
  }

  // A call is only left held if there's a doubt about it.
  claim if succeeds and result.status is :held { not @doubts_about(result).is_empty() }

  // Nobody's total falls without a confirmed correction.
  claim if succeeds and not result.report.corrects((old @count).tally(result.source)) {
    nobody_falls(old @count, @count)
  }

  number = match request {
    :submit(_, _) => @next_number()
    :amend(seen, _) | :release(seen, _) | :discard(seen) => {
      if @calls.get(seen.number - 1) != seen { fail Refusal.changed }
      seen.number
    }
  }

  match request {
    :submit(source, report) => @record(:taken(source, report), now)
    :amend(_, report) => {
      if not @can_amend(@held_call(number)) { fail Refusal.overtaken }
      @record(:amended(number, report), now)
    }
    :discard(_) => @record(:discarded(number), now)
    :release(seen, waived) => {
      if not @can_release(@held_call(number)) { fail Refusal.impossible }
      if not @doubts_about(seen).all(doubt => waived.has(doubt)) { fail Refusal.new_doubt }
      @record(@airing(seen), now)
    }
  }

  call = @calls[number - 1]
  prove if call.status is :held {
    every at, other in old @calls {
      not (old self).awaits_answer(other, call.source, call.report)
        or (@calls[at] == other and @awaits_answer(other, call.source, call.report))
    }
  }

  // Recording a call removes none of the doubts that its read-back showed.
  prove if call.status is :held and @doubts_about(call).is_empty() {
    (old self).doubts_about(call).is_empty()
  }

  if call.status is :held and @doubts_about(call).is_empty() { @record(@airing(call), now) }
  @calls[number - 1]
}

fn Desk.airing(self, call: Call) -> Event {
  if @is_late(call.heard, call.source, call.report) {
    :aired_late(call.number)
  } else {
    :aired(call.number)
  }
}

// Applies an event, whether it's new or was saved. Fails with a Refusal.
pub fn Desk.record(edit self, event: Event, at: Moment) {
  claim if fails or event is not :aired(_) | :aired_late(_) { @count == old @count }

  // A call goes on the air at most once, and is then never changed.
  claim if succeeds and event is :aired(number) | :aired_late(number) {
    (old @calls)[number - 1].status is :held and @calls[number - 1].status is :on_air(_)
  }

  claim every index, call in old @calls { call.status is :held or @calls[index] == call }

  // Airing a call changes the count by that call's report.
  claim if succeeds and event is :aired(number) | :aired_late(number) {
    call = (old @calls)[number - 1]
    @count.follows(old @count, call.source, call.report, event is :aired_late(_))
  }

  // A repeated batch is recognized by this record of what each call added.
  claim if succeeds
      and event is :aired(number) | :aired_late(number)
      and @calls[number - 1].status is :on_air(change) {
    source = @calls[number - 1].source
    change.size == @count.candidates and every candidate, votes in change {
      votes == @count.tally(source).votes[candidate] - (old @count).tally(source).votes[candidate]
    }
  }

  claim if succeeds and event is :amended(number, _) {
    @calls[number - 1].amended_after == @calls.size
  }

  claim if fails { @calls == old @calls and @history == old @history }
  claim if succeeds { @history == old @history + [Entry { at, event }] }

  match event {
    :taken(source, report) => {
      if not @district.has(source) { fail Refusal.unknown_caller }
      @check_ballot(report)
      @check_names(source, report)
      @calls.push(Call { number: @next_number(), at, source, report, heard: @history.size })
    }
    :amended(number, report) => {
      @check_ballot(report)
      call = Call { ..@held_call(number), report, amended_after: @calls.size, heard: @history.size }
      @check_names(call.source, report)
      @calls[number - 1] = call
    }
    :discarded(number) => {
      call = Call { ..@held_call(number), status: :discarded }
      @calls[number - 1] = call
    }
    :aired(number) | :aired_late(number) => {
      call = @held_call(number)
      is_late = event is :aired_late(_)
      before = @count.tally(call.source)
      totals = call.report.totals_after(before)
      change = List.filled_by(totals.size, candidate => totals[candidate] - before.votes[candidate])
      @count.add(call.source, call.report, is_late) catch _ { fail Refusal.impossible }
      @calls[number - 1] = Call { ..call, status: :on_air(change), is_late }
      @aired = proof_only(@aired + [@calls[number - 1]])
    }
  }

  @history.push(Entry { at, event })
}

fn Desk.held_call(self, number: Size) -> Call {
  call = @calls.get(number - 1) else fail Refusal.not_held
  if call.status is not :held { fail Refusal.not_held }
  call
}

fn Desk.check_ballot(self, report: Report) {
  if report.figures.size != @count.candidates { fail Refusal.wrong_ballot }
}

fn Desk.check_names(self, source: Source, report: Report) {
  if report.names.is_empty() { return }
  places = @district.areas[source.area].places.size
  if source.place is not none or report.names.size != places { fail Refusal.wrong_places }
}
