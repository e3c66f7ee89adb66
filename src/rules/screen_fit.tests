// What stays in sight at 80x24, however much there is to show.
import json
import ../clerks { after }
import ../district { Area, District, Place }

test "the line of keys shows = where it works, on one row at 80x24" {
  (keys, line) = each(
    ("11\ra", "Enter next = same ↑↓ move a/t/c kind Esc drop call"),
    ("11\rcf", "Enter next = same ↑↓ move a/t/c kind f not final Esc drop call"),
    ("10\rtf", "Enter next = same ↑↓ move t/c kind f not final p places Esc drop call"),
    ("10\rtp", "Space tick a all = same ↑↓ move Enter keep Esc cancel"),
  )
  expect after(keys).key_line() == line
}

test "both keys and every figure are in sight at 80x24, however many doubts there are" {
  harbour = "11\rt1200 300 100 50 y14\rt744 462 166 81 fy10\rt3600 1000 350 150 fy"
  clerk = after(
    each(
      "{harbour}11\rc10 20 90 40 fy",
      "{harbour}11\rc1100 20 600 4 fy",
      "{harbour}12\rt488 215 71 9 fy11\rc10 20 1800 4 fy",
      "{harbour}11\rc10 20 999999999 4 fy",
      "31\rt20 40 10 10 y30\rt400 900 150 150 fy31\rc500 1 1 1 fy",
      "{harbour}11\rt9999 1 1 1 y11\rc10 20 90 40 fy",
      "31\rt20 40 10 10 y30\rt400 900 150 150 fy31\rt9999 1 1 1 y31\rc500 1 1 1 fy",
    )
  )

  // A long figure takes its room from the names.
  for at, name in clerk.desk.district.candidates {
    expect clerk.work().contains("{at + 1} {name.first_bytes(8)}")
  }

  expect clerk.work().contains("It will be held") and clerk.work().contains("and reopens it.")
  expect clerk.work().ends_with("total stays as it is.")
}

test "the names, the figures and all seven of an area's doubts are in sight at 80x24" {
  // A call's number can push its heading onto a second line.
  others = "21\rt1 1 1 1 y".repeat(each(0, 9))
  earlier = "{others}30\rt1 1 1 1 pa\ry31\rt20 300 5 5 y31\rc20 290 5 5 yw"
  held = each("", "30\rt9999 1 1 1 y")
  (kind, then) = each(("t", ""), ("t", "y\tv"), ("c", "y"), ("c", "yw\tv"))
  shown = after("{earlier}{held}30\r{kind}800 30 5 5 fpav \r{then}").work()
  expect shown.contains("Names 31, 33") and shown.contains("Owen Dunmore")
  expect shown.contains("One needs correcting.") and shown.contains("Do these figures include it?")
  expect shown.contains("no longer names 32") == (kind == "t") and not shown.contains("…")
  expect shown.contains("is still held.") == (held != "")
}

test "the longest release question for a withdrawal is in sight at 80x24" {
  others = "11\rt1 1 1 1 y".repeat(9)
  earlier = "21\rt1200 1000 110 110 y\try!20\rt2200 1500 500 200 fy21\rt9999 1 1 1 y"
  shown = after("{others}{earlier}21\rc10 9 1 80 fyw\tvr").work()
  expect shown.starts_with("Call 13, 21 Corn Exchange: Correction, FINAL Imogen Achebe 10")
  expect shown.contains("Owen Dunmore 80") and shown.count("? ") == 3
  expect shown.ends_with(
    "Takes off Old Town's total: Imogen Achebe 1,190, Tom Brandreth 991, Priya Castell 109, "
      + "Owen Dunmore 30, and reopens it. That total stops being final. "
      + "Have you rung back, and do they stand by it?"
  )
}

// This is the limit that README.md gives.
test "a held call and its question fit with 8 candidates, four-digit figures and one doubt" {
  hall = Place { code: "11", name: "St Brannock's Hall", electorate: 96_000 }
  district = District {
    name: "Eight",
    candidates: List.filled_by(8, at => "Candidate {100 + at}"),
    areas: [Area { code: "10", name: "The Levels", places: [hall] }],
  }

  (high, low) = ("9000 ".repeat(8), "1000 ".repeat(8))
  earlier = "11\rt{high}y".repeat(10)
  (calls, doubt) = each(
    ("{earlier}11\rc{low}fym", "is very low."),
    ("{earlier}10\rt{high}fy11\rc{low}fyw", "is very low."),
    ("10\rt{high}y10\rc{low}fp \ryw", "is very low."),
    ("{earlier}11\rc{high}fyw10\rt{high}p \ry", "Do these figures include it?"),
  )
  for (keys, ending) in [("\t", doubt), ("\tr", "stand by it?"), ("\td", "for good?")] {
    clerk = after(calls + keys, district)
    shown = clerk.work()
    expect clerk.desk.doubts_about(clerk.desk.calls[clerk.desk.calls.size - 1]).size == 1
    expect shown.ends_with(ending) and shown.contains("HELD") == (keys == "\t")
    for name in district.candidates {
      expect shown.contains("{name} 1,000") or shown.contains("{name} 9,000")
    }
  }
}

test "a long ballot scrolls, and its leader and verdict stay in sight" {
  names = json.encode(List.filled_by(30, at => "Name{at + 1}"))
  places = `[{"code": "11", "name": "Hall", "electorate": 9000}]`
  long = district.parse(
    `{"name": "Long", "candidates": `
      + names
      + `, "areas": [{"code": "10", "name": "All", "places": `
      + places
      + "}]}"
  )
  var clerk = after("11\rt{"1 ".repeat(29)}4321", long)
  expect clerk.screen().contains("30 Name30 0 4,321_")
  clerk.enter(" fy")
  expect clerk.screen().contains("Name30 4,321") and clerk.screen().contains("UNASSAILABLE")
}

// One area, 100, with the places 101 to 140.
fn wide_area() -> District {
  places = List.filled_by(40, at => Place { code: "{101 + at}", name: "Hall", electorate: 100 })
  District {
    name: "Wide",
    candidates: ["Ash", "Birch"],
    areas: [Area { code: "100", name: "All", places }],
  }
}

test "a long list of places scrolls, and opens at the first again" {
  var clerk = after("100\rtp{"v".repeat(39)} ", wide_area())
  expect clerk.work().contains("[ ] 139 Hall ┃ [x] 140 Hall") and not clerk.work().contains("101")
  clerk.enter("\rp")
  expect clerk.work().contains("[ ] 101 Hall") and not clerk.work().contains("140")
}

test "the read-back, held calls and log give the codes named, or how many if they don't fit" {
  (ticks, shown) = each(
    (" v".repeat(8), "Names 101, 102, 103, 104, 105, 106, 107, 108 "),
    (" v".repeat(9), "Names 9 places "),
    ("a", "Names 40 places "),
  )
  then = each("", "y\t", "y\tr", "y\td", "y\te", "y\t\t")
  expect after("100\rt1 1 fp{ticks}\r{then}", wide_area()).work().contains(shown)
}
