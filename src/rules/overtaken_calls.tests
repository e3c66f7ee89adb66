// Held calls that newer figures from their caller have made unsafe to air. Those that a place's `w`
// overtakes are in withdrawals.tests.
import ../calls { Call }
import ../clerks { after, air }
import ../desk { Desk }
import ../fixtures { addition, mill, now, release, submit, total, vale }
import ../reports { Kind, Report }
import ../shifts { Shift, steps }

test "a held batch can't be released on top of a later total" {
  var desk = Desk.new(vale())
  batch = submit(edit desk, mill, addition([30, 60, 10]))
  _ = submit(edit desk, mill, total([150, 100, 30]))
  expect desk.doubts_about(batch) == [:overtaken(2)]
  expect release(edit desk, batch) fails :impossible
}

test "a held batch can't be released on top of a total that was amended after it" {
  var desk = Desk.new(vale())
  first = submit(edit desk, mill, total([30, 60, 10]))
  batch = submit(edit desk, mill, addition([6, 3, 1]))
  _ = desk.handle(:amend(first, total([66, 33, 11])), now)
  expect desk.doubts_about(batch) == [:overtaken(1)]
  expect submit(edit desk, mill, total([70, 35, 12])).status is :on_air(_)
}

test "an amendment is refused if its call was overtaken while the form was open" {
  var desk = Desk.new(vale())
  batch = submit(edit desk, mill, addition([30, 60, 10]))
  _ = submit(edit desk, mill, total([150, 100, 30]))
  expect desk.handle(:amend(batch, total([160, 100, 30])), now) fails :overtaken
}

test "a total that only an addition has overtaken can still be amended into an addition" {
  var desk = Desk.new(vale())
  first = submit(edit desk, mill, total([30, 60, 10]))
  batch = submit(edit desk, mill, addition([120, 60, 20]))
  _ = release(edit desk, batch)
  expect desk.doubts_about(first) == [:overtaken(2)]
  _ = desk.handle(:amend(first, addition([60, 30, 10])), now)
  expect desk.count.votes() == [180, 90, 30]
}

test "a call that no amendment could air can only be discarded, and asks for a new call" {
  var clerk = after("31\rt100 40 15 20 y31\ra10 30 5 5 y\tesy\t")
  expect air(clerk) == [40, 100, 15, 20]
  before = clerk.screen()
  expect before.contains("d discard") and not before.contains("e amend")
  expect clerk.work().contains("Take the fresh total as a new call.")
  clerk.enter("er")
  expect clerk.screen() == before

  clerk.enter("!31\rt50 130 20 25 y")
  expect air(clerk) == [50, 130, 20, 25]
}

fn is_overtaken_as(kind: Kind, call: Call, desk: Desk) -> Bool {
  retyped = Call { ..call, report: Report { ..call.report, kind } }
  desk.doubts_about(retyped).any(doubt => doubt is :overtaken(_))
}

test "e is offered, and opens the form, just when some kind of report wouldn't be overtaken" (
  seed: u64,
) {
  var shift = Shift.new(seed)
  for _ in 0..steps { shift.step() }
  desk = copy shift.clerk.desk
  for call in desk.calls.filter(call => call.status is :held) {
    var kinds: List<Kind> = [:running_total, :correction(desk.count.tally(call.source))]
    if call.source.place is not none { kinds.push(:addition) }
    could_air = kinds.any(kind => not is_overtaken_as(kind, call, desk))
    shift.with_held(call.number, "")
    expect shift.clerk.screen().contains("e amend") == could_air
    shift.clerk.enter("e")
    expect (shift.clerk.app.form is not none) == could_air
  }
}
