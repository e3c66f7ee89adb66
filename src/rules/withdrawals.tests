// What a place's `w` takes off its area's total, how that's shown first, and how the area is then
// asked about it.
import ../calls { Call }
import ../clerks { after, air, meanwhile, restarted }
import ../desk { Desk, Request }
import ../district { Source }
import ../fixtures {
  correction, final_total, mill, naming, north, now, release, school, submit, total, vale,
}
import ../reports { Report }
import ../sample_calls { custom_house, mended, mistyped, naming_11_12_14, naming_11_14, opening }
import ../shifts { Said, Shift, steps }

test "a place's withdrawal comes off an area total that was phoned in before the slip" {
  var desk = Desk.new(vale())
  _ = submit(edit desk, north, total([500, 200, 40]))
  _ = submit(edit desk, mill, total([600, 30, 10]))
  _ = submit(edit desk, mill, correction(desk.count.tally(mill), [60, 30, 10]))
  expect desk.count.votes() == [60, 200, 40]
}

test "amending a place's held call takes nothing off its area's total" {
  var desk = Desk.new(vale())
  swapped = submit(edit desk, mill, total([30, 60, 10]))
  _ = submit(edit desk, north, total([70, 100, 20]))
  _ = submit(edit desk, school, total([40, 40, 10]))
  _ = release(edit desk, desk.calls[1])
  _ = desk.handle(:amend(swapped, total([60, 30, 10])), now)
  expect desk.count.votes() == [100, 100, 20]

  _ = submit(edit desk, north, correction(desk.count.tally(north), [100, 70, 20]))
  expect desk.count.votes() == [100, 70, 20]
}

test "a withdrawal touches only the area's reports that cover its place" {
  var clerk = after("{opening}12\rc300 200 70 30 y")
  expect clerk.work().contains("Takes nothing off Harbour's total, which doesn't cover this place.")
  clerk.enter("w")
  expect air(clerk) == [1700, 1000, 340, 170]
  clerk.enter("10\rt1450 830 280 145 {naming_11_14}y")
  expect air(clerk) == [1750, 1030, 350, 175]
  clerk.enter("10\rt1850 1030 350 175 {naming_11_12_14}y\t")
  expect clerk.work().contains("? Call 3 corrects one of its places.")

  clerk.enter("dy!11\rt700 350 110 60 y11\rc650 350 110 60 y")
  expect clerk.work().contains("Takes off Harbour's total: Imogen Achebe 50.")
  clerk.enter("w")
  expect air(clerk) == [1700, 1030, 350, 175]
}

test "a held correction doesn't come off an area total that was phoned in after it" {
  var desk = Desk.new(vale())
  _ = submit(edit desk, mill, total([60, 30, 10]))
  upset = submit(edit desk, mill, correction(desk.count.tally(mill), [30, 60, 10]))
  area = submit(edit desk, north, total([230, 160, 40]))
  _ = release(edit desk, area)
  _ = release(edit desk, upset)
  expect desk.count.votes() == [230, 160, 40]
}

test "a correction doesn't come off a newer area total, whichever is released first" {
  var clerk = after("11\rt600 300 100 50 y11\rc300 600 100 50 yw10\rt1100 1000 200 100 y\tv")
  expect clerk.desk.held_count() == 2 and clerk.work().contains("? Call 2 corrects")
  clerk.enter(each("ryry", "^ryry"))
  expect clerk.desk.held_count() == 0
  expect air(clerk) == [1100, 1000, 200, 100] and air(restarted(clerk)) == air(clerk)
}

// Call 2 is a withdrawal at the mill that's held as a swap, and call 3 is North's total.
fn disputed(area_report: Report = total([200, 190, 40])) -> Desk {
  var desk = Desk.new(vale())
  _ = submit(edit desk, mill, total([60, 30, 10]))
  _ = submit(edit desk, mill, correction(desk.count.tally(mill), [30, 60, 10]))
  _ = submit(edit desk, north, area_report)
  desk
}

fn Desk.say_again(edit self, number: Size) {
  call = @calls[number - 1]
  _ = @handle(:amend(call, call.report), now)
}

test "a withdrawal comes off an area's total just if it was taken or amended last" {
  (amended, ash) = each(([2, 2], 170), ([2, 3], 200), ([3, 2], 170), ([3, 3], 200))
  var desk = disputed(final_total([200, 80, 10]))
  for number in amended { desk.say_again(number) }
  for at in [2, 1] { _ = release(edit desk, desk.calls[at]) }
  expect desk.count.votes() == [ash, 80, 10]
}

test "a late withdrawal can't be released if the area's final total has no room for it" {
  var desk = disputed(final_total([300, 59, 40]))
  _ = release(edit desk, desk.calls[2])
  expect desk.doubts_about(desk.calls[1]).has(:conflict(:area_disagrees(400, 399)))
  expect release(edit desk, desk.calls[1]) fails :impossible
}

test "before either key, the screen shows what a withdrawal would take off the area's total" {
  (area_call, cost) = each(
    ("10\rt1000 500 170 80 y", "Takes off Harbour's total: Imogen Achebe 810."),
    ("10\rt2155 1196 407 204 fy", "Takes off Harbour's total: Imogen Achebe 810, and reopens it."),
    ("10\rt800 400 140 70 y\try!", "Takes off Harbour's total: Imogen Achebe 800."),
    ("", "Takes nothing off Harbour's total."),
  )
  clerk = after("{mistyped}{area_call}{mended}")
  expect clerk.work().contains(cost) and clerk.work().ends_with("Harbour's total stays as it is.")
  expect clerk.screen().ends_with("w withdraw them m our mistake Esc back")
}

// Harbour's final total is held for its turnout, and then a withdrawal at 11 as a swap.
const held_withdrawal = "{custom_house}10\rt2300 2000 700 300 fy11\rc200 ===yw"

test "a held withdrawal's release question says what it would now take off its area's total" {
  var clerk = after("{held_withdrawal}\tvr")
  expect clerk.work().contains("Takes nothing off Harbour's total. Have you rung back")
  if each(false, true) { meanwhile(edit clerk, "\try") } else { clerk.enter("n^ryr") }
  expect clerk.work().contains(
    "Takes off Harbour's total: Imogen Achebe 500, and reopens it. That total stops being final."
  )
  expect air(clerk) == [2300, 2000, 700, 300]
  clerk.enter("y")
  expect air(clerk) == [1800, 2000, 700, 300]
}

// Releases a place's held call, and compares what its question said with what then happened.
fn check_release(take shift: Shift, call: Call) {
  office = Source { area: call.source.area }
  before = copy shift.clerk.desk.count.tally(office)
  shift.with_held(call.number, "r")
  warning = copy shift.clerk.work().cut_text("Takes ").1 else ""
  shift.clerk.enter("y")
  expect shift.clerk.desk.calls[call.number - 1].status is :on_air(_)

  after = shift.clerk.desk.count.tally(office)
  is_withdrawal = shift.said.any(said => said.call == call.number and said.key == "w")
  expect warning.starts_with("nothing off") == (is_withdrawal and after.votes == before.votes)
  expect warning.contains("stops being final") == (before.is_final and not after.is_final)
  for at, name in shift.clerk.desk.district.candidates {
    lost = before.votes[at] - after.votes[at]
    expect warning.contains(name) == (lost > 0)
    expect lost == 0 or [",", "."].any(end => warning.contains("{name} {lost}{end}"))
  }
}

test "releasing a place's call does to its area's total just what the question said" (seed: u64) {
  var shift = Shift.new(seed)
  for _ in 0..steps {
    shift.step()
    desk = shift.clerk.desk
    for call in desk.calls {
      if call.source.place is not none and call.status is :held and desk.can_release(call) {
        check_release(shift, call)
      }
    }
  }
}

test "an area that repeats its old total doesn't bring back what a place has withdrawn" {
  var desk = Desk.new(vale())
  _ = submit(edit desk, mill, total([600, 30, 10]))
  _ = submit(edit desk, north, total([700, 100, 20]))
  _ = submit(edit desk, mill, correction(desk.count.tally(mill), [60, 30, 10]))
  expect desk.count.votes() == [160, 100, 20]
  again = submit(edit desk, north, total([700, 100, 20]))
  expect desk.doubts_about(again) == [:follows_withdrawal(3)]
  expect desk.count.votes() == [160, 100, 20]
}

test "after a place's withdrawal, its area's totals are held until one is released" {
  var clerk = after("11\rt900 350 110 60 y10\rt1300 550 180 90 y11\rc700 350 110 60 yw")
  expect air(clerk) == [1100, 550, 180, 90]
  for (figures, decision) in [("1300 550 180 90", "d"), ("1150 580 190 95", "r")] {
    clerk.enter("10\rt{figures} y\t")
    expect air(clerk) == [1100, 550, 180, 90]
    expect clerk.work()
      .ends_with("? Call 3 corrects one of its places. Do these figures include it?")
    clerk.enter("{decision}y!")
  }

  expect air(clerk) == [1150, 580, 190, 95]
  clerk.enter("10\rt1200 600 200 100 y")
  expect air(clerk) == [1200, 600, 200, 100]
}

test "a withdrawal that's discarded, or turns out to be our mistake, raises no more doubt" {
  var desk = disputed()
  upset = desk.calls[1]
  expect desk.doubts_about(desk.calls[2]) == [:follows_withdrawal(2)]
  ours = Report { ..upset.report, is_our_mistake: true }
  _ = desk.handle(each(Request.discard(upset), :amend(upset, ours)), now)
  expect desk.doubts_about(desk.calls[2]) == [] and desk.calls[2].status is :held
}

test "an area total that's amended after a held withdrawal is asked about it, and not overtaken" {
  var desk = disputed()
  desk.say_again(2)
  expect desk.doubts_about(desk.calls[2]) == []
  desk.say_again(3)
  _ = release(edit desk, desk.calls[1])
  expect desk.doubts_about(desk.calls[2]) == [:follows_withdrawal(2)]
}

fn withdraw_at(edit desk: Desk, place: Source) {
  _ = submit(edit desk, place, total([50, 30, 10]))
  _ = submit(edit desk, place, correction(desk.count.tally(place), [40, 30, 10]))
}

test "a withdrawal overtakes only the area's held reports that cover its place" {
  (ticks, is_overtaken) = each(("x-", true), ("--", true), ("-x", false))
  var desk = Desk.new(vale())
  low = submit(edit desk, north, naming(ticks, final_total([50, 30, 10])))
  withdraw_at(edit desk, mill)
  expect desk.doubts_about(low)
    == [if is_overtaken { :overtaken(3) } else { :low_turnout(90, 500) }]
  expect desk.can_amend(low) == not is_overtaken
}

test "an area report answers only the withdrawals at places that it covers" {
  var desk = Desk.new(vale())
  withdraw_at(edit desk, mill)
  withdraw_at(edit desk, school)
  (ticks, answered, other) = each(("x-", 2, 4), ("-x", 4, 2))
  part = submit(edit desk, north, naming(ticks, total([60, 40, 10])))
  expect desk.doubts_about(part) == [:follows_withdrawal(answered)]
  _ = release(edit desk, part)
  expect submit(edit desk, north, naming(ticks, total([70, 40, 10]))).status is :on_air(_)

  whole = submit(edit desk, north, naming("xx", total([200, 100, 30])))
  expect desk.doubts_about(whole) == [:follows_withdrawal(other)]
}

test "a held area total can't bring back votes that a place has since withdrawn" {
  var desk = Desk.new(vale())
  _ = submit(edit desk, mill, total([600, 200, 50]))
  area = submit(edit desk, north, total([850, 450, 90]))
  _ = submit(edit desk, mill, correction(desk.count.tally(mill), [400, 200, 50]))
  expect desk.doubts_about(area) == [:overtaken(3)]
}

// The latest withdrawal that an area's report covers, and that none of its reports on the air has
// covered since.
fn unanswered(said: [Said], report: Said, desk: Desk) -> Size? {
  var aired = List<Said>()
  for earlier in reverse said {
    if earlier.source.area != report.source.area { continue }
    status = desk.calls[earlier.call - 1].status
    if earlier.source.place is none {
      if status is :on_air(_) { aired.push(earlier) }
    } else if earlier.key == "w"
        and status is not :discarded
        and report.left_out != earlier.source
        and aired.all(total => total.left_out == earlier.source) {
      return earlier.call
    }
  }

  none
}

test "after a place withdraws figures, no newer area report that covers it airs by itself" (
  seed: u64,
) {
  var shift = Shift.new(seed)
  for _ in 0..steps {
    before = copy shift
    shift.step()
    desk = shift.clerk.desk
    event = desk.history.get(before.clerk.desk.history.size)?.event else continue
    latest = shift.said.last() else continue
    if event is :taken(_, _) | :amended(_, _)
        and latest.source.place is none
        and unanswered(before.said, latest, before.clerk.desk) is some(withdrawal) {
      call = desk.calls[latest.call - 1]
      expect call.status is :held and desk.doubts_about(call).has(:follows_withdrawal(withdrawal))
    }
  }
}
