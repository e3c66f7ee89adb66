// How the desk's findings are put to a clerk.
import ./count { Count }
import ./district { District, Source }
import ./doubts { Doubt }
import ./reports { Conflict, Kind }
import ./withdrawals { Loss }

// Two places may have the same name, so this gives the code too.
pub fn caller(district: District, source: Source) -> Text {
  found = district.caller(source)
  "{found.code} {found.name}"
}

pub fn kind(report_kind: Kind, is_final: Bool) -> Text {
  name = match report_kind {
    :addition => "Addition"
    :running_total => "Running total"
    :correction(_) => "Correction"
  }

  if is_final { "{name}, FINAL" } else { name }
}

pub fn doubt(district: District, found: Doubt) -> Text {
  names = district.candidates
  match found {
    :conflict(reason) => conflict(district, reason)
    :swapped(first, second) => "{names[first]} and {names[second]} look swapped."
    :high_turnout(votes, voters) => "Turnout would be {percent(votes, voters)}, which is very high."
    :low_turnout(votes, voters) => "A final turnout of {percent(votes, voters)} is very low."
    :looks_like_total => "This looks like a running total. Is it one?"
    :behind_places(at, votes) =>
      "Its places have already reported {votes.with_commas()} for {names[at]}."
    :drops_place(place) => "It no longer names {caller(district, place)}."
    :repeats(call) => "Call {call} already brought these same votes."
    :follows_held(call) => "It adds to call {call}, which is still held."
    :final_after_held(call) => "It's final, but call {call} is still held."
    :follows_withdrawal(call) =>
      "Call {call} corrects one of its places. Do these figures include it?"
    :overtaken(call) =>
      "Call {call} has put newer figures on the air. Take the fresh total as a new call."
  }
}

fn conflict(district: District, reason: Conflict) -> Text {
  match reason {
    :addition_from_area => "An area has to give its running total."
    :final_addition => "A final count has to be given as a total."
    :falls(at) => "{district.candidates[at]}'s total would fall, which takes a correction."
    :falls_with_names(at, from, to) => {
      "{district.candidates[at]} would fall from {from.with_commas()} to {to.with_commas()}. "
        + "Check its places, or take a correction."
    }
    :already_final => "This count is final, so a change takes a correction."
    :stale_correction => "The figures on the air have changed. Choose correction again to see them."
    :over_electorate(votes, voters) =>
      "That makes {votes.with_commas()} votes from {voters.with_commas()} voters."
    :area_disagrees(votes, ceiling) => {
      "The area and its places would have {votes.with_commas()} votes, "
        + "with room for only {ceiling.with_commas()}. One needs correcting."
    }
  }
}

pub fn area_total(district: District, source: Source) -> Text {
  "{district.areas[source.area].name}'s total"
}

// Says what a place's `w` would do to its area's own total.
pub fn cost_of_withdrawal(district: District, count: Count, source: Source, loss: Loss) -> Text {
  total = area_total(district, source)
  if source.place is some(at) and not count.areas[source.area].office.names.covers(at) {
    return "Takes nothing off {total}, which doesn't cover this place."
  }

  var losses = List<Text>()
  for at, name in district.candidates {
    if loss.votes[at] > 0 { losses.push("{name} {loss.votes[at].with_commas()}") }
  }

  reopening = if loss.reopens { ", and reopens it" } else { "" }
  if losses.is_empty() { return "Takes nothing off {total}{reopening}." }
  "Takes off {total}: {losses.join(", ")}{reopening}."
}

pub fn percent(part: Int, whole: Int) -> Text {
  if whole == 0 { "" } else { "{(F64(part) * 100.0 / F64(whole)).to_fixed(1)}%" }
}

pub fn age(elapsed: Duration) -> Text {
  minutes = elapsed.seconds() / 60
  if minutes < 60 { "{minutes}m" } else { "{minutes / 60}h{(minutes % 60).zero_pad(2)}" }
}
