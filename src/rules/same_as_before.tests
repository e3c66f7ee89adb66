// What `=` fills in at the figures, and what becomes of those rows when a call's kind changes.
import ../calls { Call }
import ../clerks { after, air, meanwhile, restarted }
import ../reports { Report }
import ../sample_calls { custom_house, opening, Row, first_boxes, keyed, opening_total }

test "= takes the figures so far, and the air waits for the read-back" {
  var clerk = after("{custom_house}11\rt750 380 ==")
  read_back = clerk.screen()
  expect clerk.work().contains("READ BACK")
    and clerk.work().contains(
      "700 750 +50 2 Tom Brandreth 350 380 +30 3 Priya Castell 110 110 0 4 Owen Dunmore 60 60 0"
    )
  clerk.enter("=")
  expect clerk.screen() == read_back and air(clerk) == [700, 350, 110, 60]
  clerk.enter("y")
  expect air(clerk) == [750, 380, 110, 60]
}

test "a correction that's keyed with = still needs its own key" {
  var clerk = after("{custom_house}11\rc=305 ==y")
  expect air(clerk) == [700, 350, 110, 60]
  clerk.enter("m")
  expect air(clerk) == [700, 305, 110, 60]
}

test "= replaces what's typed, with 0 if the caller has nothing on the air" {
  expect air(after("43\rt12 30 9==y")) == [12, 30, 0, 0]
}

test "= takes nothing from a held call" {
  clerk = after("31\rt88 214 31 42 y31\rt150 260 35 45 y31\rt95 ===y")
  expect clerk.desk.calls[1].status is :held and air(clerk) == [95, 214, 31, 42]
}

test "= mends a figure in a held call" {
  var clerk = after("{custom_house}11\rt750 38 115 62 y\t")
  expect clerk.work().contains("! Tom Brandreth's total would fall")
  clerk.enter("env=\r\ry")
  expect air(clerk) == [750, 350, 115, 62]
}

test "a call that's keyed with = is judged and saved as if typed, but for a note of those rows" {
  (keyed, spelled_out) = each(
    ("10\rt====", "10\rt1400 800 270 140 "),
    ("11\rt====f", "11\rt0 0 0 0 f"),
    ("12\rt=700 ==", "12\rt400 700 70 30 "),
    ("12\rc999 ===", "12\rc999 200 70 30 "),
  )
  expect after(opening + keyed).screen() == after(opening + spelled_out).screen()
  desk = after("{opening}{keyed}yw").desk
  by_hand = after("{opening}{spelled_out}yw").desk
  expect desk.held_count() == 1 and desk.history.size == by_hand.history.size
  expect desk.calls.map(call => Call { ..call, report: Report { ..call.report, same_rows: [] } })
    == by_hand.calls
}

test "= takes the figure that's shown, after another clerk has changed the air" {
  (kind, shown, held) = each(("t", "380 380 0", 0), ("c", "350 350 0", 1))
  var clerk = after("{custom_house}11\r{kind}760 ")
  clerk.desk = after("{custom_house}11\rt750 380 ==y").desk
  clerk.enter("===")
  expect clerk.work().contains("Tom Brandreth {shown}")
  clerk.enter("yw")
  expect clerk.desk.held_count() == held and air(clerk)[1] == 380
}

test "choosing c again brings newer figures under Was, and leaves the = rows as they were" {
  var clerk = after("{custom_house}11\rc=305\r==")
  meanwhile(edit clerk, "11\ra100 0 10 5 y")
  clerk.enter("c")
  expect clerk.work().contains(
    "Was Now Change 1 Imogen Achebe 800 700 -100 2 Tom Brandreth 350 305 -45 "
      + "3 Priya Castell 120 110 -10 4 Owen Dunmore 65 60 -5"
  )
  clerk.enter("ym")
  expect air(clerk) == [700, 305, 110, 60]
}

const early_count = "11\rt100 50 20 10 y"

test "= counts no vote twice and drops none, whenever the kind is chosen" {
  keys = each("a60 ===y", "t60 ===ay", "c60 =a==y", "a160 ===ty", "a160 ===cym", "t160 ===aty")
  expect air(after("{early_count}11\r{keys}")) == [160, 50, 20, 10]
}

test "a change of kind keeps a figure that was typed over =, or swapped into its row" {
  (keys, votes) = each(
    ("t60 =^7 ==ay", [160, 57, 20, 10]),
    ("t60 =^< ==ay", [160, 55, 20, 10]),
    ("t=300 ==say\try", [400, 50, 20, 10]),  // This one looks like a running total.
  )
  expect air(after("{early_count}11\r{keys}")) == votes
}

test "at other steps = isn't offered, and is only a character to search for" {
  keys = each("11\r", "11\rc====", "11\rc====y", "\t", "\tr", "\td", "\t\t")
  calls = "{custom_house}31\rt150 260 35 45 y"
  screen = after(calls + keys).screen()
  expect after("{calls}{keys}=").screen() == screen and not screen.contains("=")
  expect after("=").work().contains("Code or name: =_")
}

test "a held addition that's amended into a total takes the figures so far in its = rows" {
  expect air(after("{first_boxes}11\ra320 160 ==y\tety")) == [320, 160, 50, 30]
}

test "a held call's = rows stay as they were held if its kind isn't changed" {
  var clerk = after("{custom_house}11\rc690 ===")
  clerk.desk = after("{custom_house}11\rt750 380 ==y").desk
  clerk.enter("ym\te{each("", "c")}")
  expect clerk.app.form?.report()?.figures == [690, 350, 110, 60]
}

test "a change of kind does the same to a call that's been held as to a new one" (
  so_far: [u8; 4],
  rows: [Row; 3],
  choices: [u8; 4],
) {
  kinds = choices.map(choice => ["a", "t", "c"][choice % 3])

  // The last figure is impossible, so the call is held whatever its kind.
  var fresh = after("{opening_total(so_far)}11\r{kinds[0]}{keyed(rows, so_far)}9999 ")
  var held = copy fresh
  for kind in kinds[1..] {
    held.enter("ym")
    held = restarted(held)
    held.enter("\te{kind}")
    fresh.enter(kind)
    report = held.app.form?.report() else panic("the held call is open")
    expect fresh.app.form?.report() == report
    for at, row in rows {
      if row is :same {
        expect report.figures[at] == if kind == "a" { 0 } else { so_far[at] }
      }
    }
  }
}
