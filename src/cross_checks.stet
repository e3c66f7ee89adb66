// Reasons to hold a call that come from the night's other calls, and not from its own figures.
import ./calls { Call }
import ./doubts { Doubt }

pub fn about_other_calls(calls: [Call], call: Call) -> List<Doubt> {
  claim every doubt in result {
    doubt is :repeats(_) | :follows_held(_) | :final_after_held(_) | :follows_withdrawal(_)
  }

  // An addition is doubted if it repeats what one of its caller's calls added, or follows a held
  // one.
  claim result.any(doubt => doubt is :repeats(_)) == calls.any(other => other.is_repeated_by(call))
  claim result.any(doubt => doubt is :follows_held(_))
    == (call.report.kind is :addition and calls.any(other => {
      other.taken < call.taken and other.source == call.source and other.status is :held
    }))

  // A final count is doubted while a call of its caller's that came before it is held.
  claim result.any(doubt => doubt is :final_after_held(_))
    == (call.report.is_final and calls.any(other => {
      other.source == call.source
        and other.status is :held
        and (other.taken < call.taken or (other.taken > call.taken and other.heard < call.heard))
    }))

  // An area's report is doubted for an older withdrawal that's unanswered, and names the latest.
  claim result.any(doubt => doubt is :follows_withdrawal(_))
    == calls.any(other => other.heard < call.heard and awaits_answer(calls, other, call))
  claim every doubt in result {
    doubt is not :follows_withdrawal(named) or any latest in calls {
      latest.number == named
        and latest.heard < call.heard
        and awaits_answer(calls, latest, call)
        and not calls.any(
          other => latest.heard < other.heard < call.heard and awaits_answer(calls, other, call)
        )
    }
  }

  var found = List<Doubt>()
  if repeated_call(calls, call) is some(number) { found.push(:repeats(number)) }
  if held_before_addition(calls, call) is some(number) { found.push(:follows_held(number)) }
  if held_before_final(calls, call) is some(number) { found.push(:final_after_held(number)) }
  if unanswered_withdrawal(calls, call) is some(number) { found.push(:follows_withdrawal(number)) }
  found
}

// Each of these returns the number of the call that raises its doubt, and the last if several do.
fn repeated_call(calls: [Call], call: Call) -> Size? {
  if call.report.kind is not :addition { return none }
  calls.last_where(other => other.source == call.source and other.added(call.report))?.number
}

fn held_before_addition(calls: [Call], call: Call) -> Size? {
  if call.report.kind is not :addition { return none }
  calls.last_where(other => other.is_held_from(call.source) and call.is_taken_after(other))?.number
}

fn held_before_final(calls: [Call], call: Call) -> Size? {
  if not call.report.is_final { return none }
  calls.last_where(other => other.is_held_from(call.source) and call.comes_after(other))?.number
}

// Here the last is the one that was heard last.
fn unanswered_withdrawal(calls: [Call], call: Call) -> Size? {
  if call.source.place is not none { return none }
  totals = calls.filter(other => other.is_aired_total_of(call.source.area))
  unanswered = calls.filter(other => {
    other.withdraws_from(call)
      and call.is_heard_after(other)
      and totals.last_where(total => total.allows_for(other)) is none
  })

  unanswered.max_by(other => other.heard)?.number
}

// Whether a call is a withdrawal at a place that an area's report covers, which isn't
// discarded, and which no newer report that covers the place has followed onto the air.
pub spec fn awaits_answer(calls: [Call], call: Call, total: Call) -> Bool {
  total.source.place is none
    and call.source.area == total.source.area
    and call.source.place is some(at)
    and total.report.names.covers(at)
    and call.report.kind is :correction(_)
    and not call.report.is_our_mistake
    and call.status is not :discarded
    and every other in calls {
      other.source != total.source
        or other.status is not :on_air(_)
        or other.heard <= call.heard
        or not other.report.names.covers(at)
    }
}
