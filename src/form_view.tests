import ./fixtures { final_total, mill, north, total, vale }
import ./reports { Report }

// Draws the form after these keys, with one earlier report on the air. Spacing is left out.
fn drawn(earlier: (Source, Report), source: Source, typed: Str) -> Text {
  var desk = Desk.new(vale()), form = Form.new(source, 3), session = ui.Session.new((70, 20))
  _ = desk.handle(:submit(earlier.0, earlier.1), Moment.epoch())
  for char in typed.chars { _ = form.press(:char(char), desk) }
  frame = session.render((edit provider) => with ui.View = edit provider { show(form, desk) })
  frame.text().words().list().join(" ")
}

fn mill_again(typed: Str) -> Text { drawn((mill, total([60, 30, 10])), mill, typed) }

test "an addition is read back with what it makes" {
  screen = mill_again("a6 3 1 ")
  expect screen.contains("READ BACK: Addition") and screen.contains("1 Ash 60 6 66")
  expect screen.contains("In all 110 of 1,000 voters 11.0%") and screen.contains("All checks pass")
}

test "doubts are shown while the caller is still on the line" {
  screen = mill_again("t50 100 20 ")
  expect screen.contains("1 Ash 60 50 -10") and screen.contains("2 Birch 30 100 +70")
  expect screen.contains("! Ash's total would fall")
    and screen.contains("? Ash and Birch look swapped")
  expect screen.contains("It will be held off the air")
}

test "a correction asks whether the old figures are withdrawn" {
  expect mill_again("c58 30 10 fy").contains("Correction, FINAL")
  expect mill_again("c58 30 10 fy").contains("w The caller withdraws figures they gave out.")
  expect mill_again("c58 30 10 fy").contains("m Our mistake, misheard or mistyped.")

  from_area = drawn((north, total([60, 30, 10])), north, "c58 30 10 y")
  expect from_area.contains("Does the caller withdraw the old figures?")
  expect not from_area.contains("mistake")
}

test "the read-back says if only a withdrawal could go on the air" {
  finished = (north, final_total([300, 200, 50]))
  expect drawn(finished, mill, "c300 30 10 ").contains("All checks pass. It will go on the air.")
  expect drawn(finished, mill, "c301 30 10 ").contains("All checks pass with w.")
  expect drawn(finished, mill, "c301 30 10 {each("", "y")}").contains("With m it would be held")
}

test "the read-back says how much of a report is already in" {
  area_total = drawn((mill, total([60, 30, 10])), north, "t100 50 20 ")
  expect area_total.contains("Already in from its places: 100. New: 70.")
  late_place = drawn((north, total([100, 50, 20])), mill, "t60 30 10 ")
  expect late_place.contains("Already in from the area: 100. New: 0.")
}

test "a doubtful turnout is given as it is in the sum" {
  expect mill_again("t601 200 100 ").contains("Turnout would be 90.1%")
}
