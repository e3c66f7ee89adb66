// Nights on the sample district, as a clerk would type them. 10 is Harbour, and 11 is in it.
import ./clerks { Clerk }
import ./desk { Desk }
import ./district

fn after(typed: Str) -> Clerk {
  var clerk = Clerk { desk: Desk.new(district.parse(district.sample_json)) }
  clerk.enter(typed)
  clerk
}

fn restarted(clerk: Clerk) -> Clerk {
  var desk = Desk.new(clerk.desk.district)
  for entry in clerk.desk.history { desk.record(entry.event, entry.at) }
  Clerk { desk }
}

fn air(clerk: Clerk) -> List<Int> { clerk.desk.count.votes() }

const mistyped = "11\rt900 50 20 10 y"
const mended = "11\rc90 50 20 10 y"

test "mending our own mistake leaves the area's total, and a withdrawal lowers it" {
  calls = "{mistyped}10\rt1000 500 170 80 y{mended}"
  expect air(after("{calls}w")) == [190, 500, 170, 80]

  var clerk = after("{calls}m")
  if each(false, true) { clerk = restarted(clerk) }
  expect clerk.desk.count.areas[0].tally(0).votes == [90, 50, 20, 10]
  expect air(clerk) == [1000, 500, 170, 80]
  clerk.enter("10\rt1100 550 180 90 y")
  expect air(clerk) == [1100, 550, 180, 90]
}

test "mending our own mistake leaves the area final, and a withdrawal reopens it" {
  (key, achebe, outstanding) = each(("m", 2155, 0), ("w", 1345, 2673))
  clerk = after("{mistyped}10\rt2155 1196 407 204 fy{mended}{key}")
  harbour = clerk.desk.count.areas[0]
  expect harbour.tally(0).votes == [90, 50, 20, 10]
  expect harbour.votes() == [achebe, 1196, 407, 204] and harbour.outstanding() == outstanding
}

test "an area total that our own mistake held up can be released once that's mended" {
  var clerk = after("{mistyped}10\rt800 400 140 70 y{mended}m")
  expect air(clerk) == [90, 50, 20, 10] and clerk.desk.calls[1].status is :held
  clerk.enter("\try")
  expect air(clerk) == [800, 400, 140, 70]
}
