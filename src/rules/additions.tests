// Additions that could count votes twice: a repeated batch, one that follows a held call, and a
// running total that's announced as an addition.
import ../clerks { after, air, restarted }
import ../desk { Desk }
import ../fixtures { addition, correction, mill, release, school, submit, total, vale }
import ../sample_calls { Row, first_boxes, keyed, opening_total }

test "a batch that's phoned in twice is held, even after other batches" {
  var desk = Desk.new(vale())
  _ = submit(edit desk, mill, addition([60, 30, 10]))
  _ = submit(edit desk, mill, addition([6, 3, 1]))
  again = submit(edit desk, mill, addition([60, 30, 10]))
  expect desk.doubts_about(again) == [:repeats(1)]
  expect submit(edit desk, school, addition([6, 3, 1])).status is :on_air(_)
}

test "a batch that a running total has already brought is held" {
  var desk = Desk.new(vale())
  _ = submit(edit desk, mill, total([60, 30, 10]))
  _ = submit(edit desk, mill, total([90, 40, 15]))
  late = submit(edit desk, mill, addition([30, 10, 5]))
  expect desk.doubts_about(late) == [:repeats(2)]
}

test "a batch that was mistyped and then corrected looks new if it's phoned in again" {
  var desk = Desk.new(vale())
  _ = submit(edit desk, mill, total([200, 100, 20]))
  _ = submit(edit desk, mill, addition([160, 30, 10]))
  _ = submit(edit desk, mill, correction(desk.count.tally(mill), [260, 130, 30]))
  expect submit(edit desk, mill, addition([60, 30, 10])).status is :on_air(_)
}

test "an addition waits behind its caller's held call" {
  var desk = Desk.new(vale())
  first = submit(edit desk, mill, addition([30, 60, 10]))
  second = submit(edit desk, mill, addition([5, 5, 1]))
  expect desk.doubts_about(second) == [:follows_held(1)]
  for call in each([first, second], [second, first]) { _ = release(edit desk, call) }
  expect desk.count.votes() == [35, 65, 11]
}

test "an addition that waited behind a repeat stays held once that's discarded" {
  var clerk = after("11\ra300 150 50 30 y11\ra300 150 50 30 y11\ra20 10 5 5 y\t")
  expect clerk.work().ends_with("Owen Dunmore 30 ? Call 1 already brought these same votes.")
  clerk.enter("v")
  expect clerk.work().ends_with("Owen Dunmore 5 ? It adds to call 2, which is still held.")
  clerk.enter("^dy")
  expect clerk.work().contains("Call 3,") and clerk.work().ends_with("Owen Dunmore 5")
  expect clerk.desk.calls[2].status is :held and air(clerk) == [300, 150, 50, 30]
  clerk.enter("ry")
  expect air(clerk) == [320, 160, 55, 35]
}

test "a running total that's announced as an addition is held, with = or without" {
  (rest, released) = each(("50 30 ", [620, 310, 100, 60]), ("==", [620, 310, 50, 30]))
  var clerk = after("{first_boxes}11\ra320 160 {rest}")
  expect clerk.work().contains("? This looks like a running total.")
  clerk.enter("y")
  if each(false, true) { clerk = restarted(clerk) }
  clerk.enter("\t")
  expect air(clerk) == [300, 150, 50, 30]
  expect clerk.work().contains("? This looks like a running total.")
  clerk.enter("ry")
  expect air(clerk) == released
}

test "an addition airs if a typed figure is too low for a total, or it adds nothing" {
  (keys, votes) = each(
    ("320 140 ==", [620, 290, 50, 30]),
    ("320 160 0 0 ", [620, 310, 50, 30]),
    ("====", [300, 150, 50, 30]),
  )
  clerk = after("{first_boxes}11\ra{keys}y")
  expect air(clerk) == votes and clerk.desk.held_count() == 0
}

test "no running total that's announced as an addition moves the air, however it's keyed" (
  so_far: [u8; 4],
  rows: [Row; 4],
) {
  if so_far.all(votes => votes == 0) { return }  // A first batch is a total too.
  (kind, change) = each(("a", ""), ("t", "a"), ("c", "a"))
  clerk = after("{opening_total(so_far)}11\r{kind}{keyed(rows, so_far)}{change}y")
  expect clerk.desk.calls.size == 2 and air(clerk) == so_far.map(votes => Int(votes))
}
