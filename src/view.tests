// These tests drive the keys and the screen together, with no terminal and no files.
import extra/tui { Key }
import ./clerks { after, air, published }
import ./district { District }
import ./fixtures { vale }
import ./reports { Report }
import ./sample_calls { custom_house }

test "the example in README.md runs as it says" {
  var clerk = after("11\rt410\r220\r70\r35\ry")
  expect clerk.on_air().contains("Counted: 735")
  clerk.enter("10\rt900\r500\r160\r80\ry")
  expect clerk.on_air().contains("Counted: 1,640")
  clerk.enter("31\rt200\r90\r30\r40\ry")
  expect clerk.desk.held_count() == 1 and air(clerk).sum() == 1640
  clerk.enter("\tesy")
  expect clerk.on_air().contains("Counted: 2,000")
  expect published(clerk).summary
    == "Imogen Achebe leads by 290. At most 12,860 votes could remain. The lead could still be lost."
}

test "a stray Enter chooses no caller, but the arrows do" {
  expect after("\r", vale()).app.form is none and after("1<\r", vale()).app.form is none
  expect after("99\r", vale()).screen().contains("No caller matches.")
  expect after("vv\r", vale()).app.form?.source == fixtures.mill
}

// The code of the caller that Enter takes after these keys.
fn caller_after(keys: [Key]) -> Text {
  var clerk = after("")
  for key in keys { clerk.press(key) }
  clerk.press(:enter)
  form = clerk.app.form else panic("no call was taken")
  clerk.desk.district.caller(form.source).code
}

test "the list of callers moves by a page, and to either end" {
  expect caller_after([:down]) == "10"
  expect caller_after([:down, :page_down]) == "31"
  expect caller_after([:down, :page_down, :page_down]) == "43"
  expect caller_after([:down, :end, :page_up]) == "21"
  expect caller_after([:down, :end, :home]) == "10"
}

test "under 80 columns the results are left out, but not how many places are in" {
  clerk = after(custom_house)
  expect clerk.screen((80, 24)).contains("On the air")
  narrow = clerk.screen((79, 24))
  expect not narrow.contains("On the air") and narrow.contains(" 1 of 13 places in Phone")
}

// Only codes have to be unique, and here all three places have the same name.
fn namesakes() -> District {
  district.parse(
    fixtures.vale_json.replace("Millpond", "Hall").replace("Mill", "Hall").replace("School", "Hall")
  )
}

test "a held call says which of two places with the same name to ring back" {
  screen = after("12\rt1 1 1 fy\t", namesakes()).screen()
  expect screen.contains("1 1h05 12 Hall HELD") and screen.contains("Call 1, 12 Hall:")
}

test "no screen about a call looks the same for two callers" {
  // The held calls, the two questions and the log.
  keys = each("\t", "\tr", "\td", "\t\t")
  (code, other) = each(("11", "12"), ("11", "2"), ("12", "2"))

  // A final count of nothing is held, with the same doubt at every place.
  screens =
    [code, other].map(caller => { after("{caller}\rt0 0 0 fy{keys}", namesakes()).screen() })

  expect screens[0] != screens[1]
}

const bursts = [
  "11\r", "10\r", "2\r", "a", "t", "c", "f", "60 30 10 ", "30 60 10 ", "999999999", "y", "y", "yw",
  "ym", "n", "s", "\t", "r", "d", "e", "^", "v", "<", "!", "\r", "p", "p \r", "pa\r", "=", "===",
]

test "no keys break the screen, or lower a total without a key that confirms a correction" (
  choices: List<u8>,
  columns: u8,
  rows: u8,
) {
  var clerk = after("12\rt40 40 10 y11\rt30 60 10 y", vale())
  var confirmed = List<(Size, Report)>()
  for choice in choices {
    burst = bursts[choice % bursts.size]
    before = clerk.desk.count.votes()
    events = clerk.desk.history.size
    clerk.enter(burst)
    saved = if clerk.app.notice is some(:saved(call)) { some(call) } else { none }
    if burst is "yw" | "ym" and saved is some(call) and call.report.kind is :correction(_) {
      confirmed.push((call.number, call.report))
    }

    is_confirmed = clerk.desk.history.size > events
      and saved is some(call)
      and confirmed.has((call.number, call.report))
    for at, votes in clerk.desk.count.votes() { expect votes >= before[at] or is_confirmed }
  }

  _ = clerk.screen((Int(columns), Int(rows)))
}
