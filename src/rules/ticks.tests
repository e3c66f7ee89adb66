// Which places `=` and `c` tick, and that a call names those that its read-back showed.
import ../clerks { Clerk, after, air, meanwhile }
import ../sample_calls { naming_11_12_14, naming_11_14, naming_13, opening }

// The codes that are ticked in the open list of places.
fn ticked(clerk: Clerk) -> Text {
  ["11", "12", "13", "14"].filter(code => clerk.work().contains("[x] {code}")).join(" ")
}

test "= in the list ticks just the places that the total on the air names" {
  var clerk = after("{opening}10\rtp")
  expect ticked(clerk) == ""
  clerk.enter("vv ")
  expect ticked(clerk) == "13"
  clerk.enter("=")
  expect ticked(clerk) == "11 14"
  clerk.enter("\r1500 850 ==y")
  expect air(clerk) == [1900, 1050, 340, 170]
}

test "= in the list ticks none if no total on the air names any" {
  earlier = each("", "10\rt1400 800 270 140 y", "10\rt9999 1 1 1 {naming_11_14}y")
  clerk = after("{earlier}10\rtpa=")
  expect clerk.work().contains("[ ] 11") and ticked(clerk) == ""
}

test "Esc leaves the ticks as they were before =" {
  expect ticked(after("{opening}10\rt{naming_13}p=!p")) == "13"
}

test "= in a correction's list goes by the air, after another clerk has changed it" {
  var clerk = after("{opening}10\rcp")
  clerk.desk = after("{opening}10\rt1850 1030 350 180 {naming_11_12_14}y").desk
  clerk.enter("=")
  expect ticked(clerk) == "11 12 14"
}

test "an area's correction starts with its places ticked, and they can be unticked" {
  var clerk = after("{opening}10\rc1390 ===")
  expect clerk.work().contains("READ BACK: Correction Names 11, 14 Was")
    and clerk.work().contains(
      "1,400 1,390 -10 2 Tom Brandreth 800 800 0 3 Priya Castell 270 270 0 4 Owen Dunmore 140 140 0"
    )
  clerk.enter("yw")
  expect air(clerk) == [1790, 1000, 340, 170] and clerk.screen().contains(" 3 of 13 places in")

  clerk = after("{opening}10\rc1390 ===p vvv \r")
  expect not clerk.work().contains("Names")
  clerk.enter("yw")
  expect air(clerk) == [1390, 800, 270, 140]
}

test "c ticks the places on the air only on a new call with nothing ticked" {
  (keys, codes) = each(
    ("t====c", "11 14"),
    ("cp vvv \rc", "11 14"),
    ("ct", "11 14"),
    ("t{naming_13}c", "13"),
    ("t1390 ===y\tec", ""),
    ("t1390 ==={naming_13}y\tec", "13"),
  )
  clerk = after("{opening}10\r{keys}p")
  expect clerk.work().contains("Which places") and ticked(clerk) == codes
}

test "no key ticks a place once a correction's read-back is agreed" {
  keys = each("c", "=", "p=\r")
  expect air(after("{opening}10\rc1390 ===p vvv \ry{keys}w")) == [1390, 800, 270, 140]
}

test "choosing c again brings a newer total's places along with its figures" {
  (ticks, codes) = each(("", "11, 12, 14"), ("pv v \r", "11, 12, 13, 14"))
  var clerk = after("{opening}10\rc{ticks}")
  meanwhile(edit clerk, "10\rt1800 1000 340 170 {naming_11_12_14}y")
  clerk.enter("1790 ===")
  expect clerk.work().contains("The figures on the air have changed.")
  clerk.enter("{each("", "yw\te")}cnv===")
  expect clerk.work().contains("Names {codes} Was")
  clerk.enter("yw")
  expect air(clerk) == [1790, 1000, 340, 170]
}

// The keys that leave just these of Harbour's places ticked.
fn ticking(ticks: [Bool]) -> Text {
  "pa{ticks.map(is_ticked => if is_ticked { "v" } else { " v" }).join("")}\r"
}

test "a correction's ticks follow each newer total that c brings, unless they're the clerk's own" (
  totals: [[Bool; 4]; 3],
  own: [Bool; 4]?,
  is_held: Bool,
  strays_from_c: Bool,
) {
  var clerk = after("10\rt200 100 40 20 {ticking(totals[0])}y10\rc190 ===")
  var expected = own else totals[0]
  if own is some(ticks) { clerk.enter(ticking(ticks)) }
  for at in 1..totals.size {
    meanwhile(edit clerk, "10\rc{200 + at} ==={ticking(totals[at])}yw")
    expect air(clerk)[0] == 200 + at

    // A total that aired after the call was held would overtake it, so it's held last.
    is_amended = is_held and at == totals.size - 1
    if is_amended { clerk.enter("yw\te") }
    clerk.enter(if strays_from_c { "tc" } else { "c" })
    if expected == totals[at - 1] or not (is_amended or expected.has(true)) {
      expected = totals[at]
    }

    form = clerk.app.form else panic("the correction is open")
    for place, is_ticked in expected { expect form.names.includes(place) == is_ticked }
  }
}

// Keys that change an area's kind, figures or ticks, and come back to the read-back.
const second_thoughts = [
  "c", "t", "=", "n====", "p=\r", "p=!", "p \r", "pvvv \r", "pa\r", "pc=v \r",
]

test "a call, new or amended, names the places that its read-back showed" (
  choices: [u8; 4],
  is_amended: Bool,
) {
  var clerk = after("{opening}10\rt1390 ===")
  if is_amended { clerk.enter("y\te") }
  for choice in choices { clerk.enter(second_thoughts[choice % second_thoughts.size]) }
  heading = clerk.work().cut_text("Change").0
  expect heading.starts_with("READ BACK")

  clerk.enter("yw")
  expect clerk.app.form is none and clerk.desk.calls.size == 3
  for at, place in clerk.desk.district.areas[0].places {
    expect clerk.desk.calls[2].report.names.includes(at) == heading.contains(place.code)
  }
}
