// A place's correction that's confirmed by `m`, which leaves its area's total alone.
import ../clerks { after, air, restarted }
import ../fixtures { mill, typed }
import ../sample_calls { mended, mistyped }
import ../shifts { Shift, steps }

test "mending our own mistake leaves the area's total, and a withdrawal lowers it" {
  calls = "{mistyped}10\rt1000 500 170 80 y{mended}"
  expect air(after("{calls}w")) == [190, 500, 170, 80]

  var clerk = after("{calls}m")
  if each(false, true) { clerk = restarted(clerk) }
  expect clerk.desk.count.areas[0].tally(0).votes == [90, 50, 20, 10]
  expect air(clerk) == [1000, 500, 170, 80]
  clerk.enter("10\rt1100 550 180 90 y")
  expect air(clerk) == [1100, 550, 180, 90]
}

test "mending our own mistake leaves the area final, and a withdrawal reopens it" {
  (key, achebe, outstanding) = each(("m", 2155, 0), ("w", 1345, 2673))
  clerk = after("{mistyped}10\rt2155 1196 407 204 fy{mended}{key}")
  harbour = clerk.desk.count.areas[0]
  expect harbour.tally(0).votes == [90, 50, 20, 10]
  expect harbour.votes() == [achebe, 1196, 407, 204] and harbour.outstanding() == outstanding
}

test "an area total that our own mistake held up can be released once that's mended" {
  var clerk = after("{mistyped}10\rt800 400 140 70 y{mended}m")
  expect air(clerk) == [90, 50, 20, 10] and clerk.desk.calls[1].status is :held
  clerk.enter("\try")
  expect air(clerk) == [800, 400, 140, 70]
}

test "the held calls and the log say whose slip it was, and amending asks again" {
  var clerk = after("11\rt600 300 100 50 y11\rc300 600 100 50 ym\t")
  expect clerk.work().contains("Our mistake. Replaces 600 / 300 / 100 / 50")
  clerk.enter("eyy")
  expect clerk.app.form?.stage == :whose_slip
  clerk.enter("w\t")
  expect clerk.work().contains("Caller's slip. Withdraws 600 / 300 / 100 / 50")
  clerk.enter("esym\t\t")
  expect clerk.desk.held_count() == 0 and clerk.work().contains("Our mistake. Replaces 600")
}

test "whenever we mistype a place's total, mending it leaves the night as it was" (
  seed: u64,
  excess: [u8; 3],
) {
  var shift = Shift.new(seed)
  for _ in 0..shift.rng.below(steps) { shift.step() }
  before = copy shift.clerk.desk
  right = before.count.tally(mill)
  wrong = List.filled_by(3, at => right.votes[at] + excess[at])
  if not shift.insist(mill, "t{typed(wrong)}y") { return }

  figures = typed(right.votes)
  expect shift.insist(mill, "c{figures}{if right.is_final { "f" } else { "" }}ym")
  expect shift.clerk.desk.count == before.count
  for call in before.calls.filter(call => call.status is :held and call.source.place is none) {
    expect shift.clerk.desk.doubts_about(call) == before.doubts_about(call)
  }
}
