// A final count changes only by a correction, and waits while its caller has another call held.
import ../clerks { after, air, published }
import ../sample_calls { finished }

test "the form says that a count is final, and a change to it can be dropped" {
  var clerk = after("11\rt700 350 110 60 fy11\r")
  expect clerk.work().ends_with("This count is already final.")
  clerk.enter("t710\r===")
  expect clerk.work().contains("! This count is final, so a change takes a correction.")
  clerk.enter("!!")
  expect clerk.screen().contains("Dropped. Nothing was changed.")
  expect clerk.desk.calls.size == 1 and clerk.desk.held_count() == 0
}

test "the same as before, and final, calls no winner while newer figures are held" {
  var clerk = finished(but_for: "32")
  clerk.enter("32\rt60 200 20 20 y32\rt100 680 30 30 y32\rt====fy\tv")
  (keys, leader, lead, outstanding, held) = each(
    ("", "Imogen Achebe", 371, 610, 2),
    ("^ry", "Tom Brandreth", 69, 70, 1),
    ("^dyry", "Imogen Achebe", 371, 0, 0),
  )
  expect not published(clerk).unassailable
  expect clerk.work().ends_with("? It's final, but call 14 is still held.")
  clerk.enter(keys)
  file = published(clerk)
  expect file.leader == leader and (file.lead, file.most_outstanding) == (lead, outstanding)
  expect file.unassailable == (held == 0) and clerk.desk.held_count() == held
}

// Call 2 is held for its turnout.
const eel_bridge = "31\rt88 214 31 42 y31\rt150 260 35 45 y"

test "a final total or correction waits behind its caller's held call, at a place or an area" {
  clerk = after(
    each(
      "{eel_bridge}31\rc80 214 31 42 fym",
      "{eel_bridge}31\rc80 214 31 42 fyw",
      "30\rt300 700 100 100 y30\rt400 1000 150 150 y30\rt====fy",
      "30\rt300 700 100 100 y30\rt400 1000 150 150 y30\rc290 ===fyw",
    ) + "\tv"
  )
  expect clerk.desk.held_count() == 2
  expect clerk.work().ends_with("? It's final, but call 2 is still held.")
}

test "a held call delays only its own caller's final count, and only until it's settled" {
  (keys, votes) = each(
    ("31\rt95 ===y", [95, 214, 31, 42]),
    ("\tdy!31\rt95 ===fy", [95, 214, 31, 42]),
    ("\ten95 ===fy", [95, 214, 31, 42]),
    ("32\rt161 377 58 66 fy", [249, 591, 89, 108]),
  )
  expect air(after(eel_bridge + keys)) == votes
}

test "a call that's amended into a final count waits behind one that was taken before that" {
  clerk = after("32\rt60 200 20 20 y32\rt9999 ===y32\rt100 680 30 30 y\ten====fy\t")
  expect clerk.desk.held_count() == 2
  expect clerk.work().ends_with("? It's final, but call 3 is still held.")
}
