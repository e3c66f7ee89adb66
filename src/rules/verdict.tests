// When a lead is called unassailable, and the warning beside it while calls are held.
import ../app { Tab }
import ../clerks { published, results_file }
import ../sample_calls { finished, naming_11_12_14 }

test "a final total leaves the result open while a place that it leaves out could overturn it" {
  var clerk = finished(first_area: 1)
  for (call, lead, outstanding, places, is_called) in [
    ("10\rt1934 1048 355 184 f{naming_11_12_14}y", 222, 640, 12, false),
    ("13\rt221 148 52 20 y", 295, 199, 13, true),
    ("10\rt2155 1196 407 204 fpa\ry", 295, 0, 13, true),
  ] {
    clerk.enter(call)
    file = published(clerk)
    expect (file.lead, file.most_outstanding, file.places_reporting, file.unassailable)
      == (lead, outstanding, places, is_called)
  }
}

test "the summary says so when just one vote could remain" {
  var clerk = finished(but_for: "43")
  clerk.enter("43\rt23 78 16 12 y\t")
  expect clerk.work().ends_with("? Turnout would be 99.2%, which is very high.")
  clerk.enter("ry")
  expect published(clerk).summary
    == "Imogen Achebe leads by 281. At most 1 vote could remain. The lead is unassailable."
}

test "an unassailable lead has a warning while corrections that dispute it are held" {
  var clerk = finished()
  (undisputed, file) = (clerk.on_air(), results_file(clerk))
  expect undisputed.contains("UNASSAILABLE Imogen Achebe leads by 295.")

  clerk.enter("11\rc371 702 118 64 fyw14\rc462 744 166 81 fyw")
  warning = "2 held calls. Settle them before calling the result."
  expect clerk.on_air() == undisputed.replace("UNASSAILABLE", "UNASSAILABLE {warning}")
  expect results_file(clerk) == file

  clerk.enter("\tdydy")
  expect clerk.on_air() == undisputed
}

// Calls of every kind that are held, one that reopens a count, and keys that settle them or move
// on.
const late_keys = [
  "11\rc371 702 118 64 fyw",
  "14\rc462 744 166 81 fym",
  "21\ra1 1 1 1 y",
  "31\rt1 1 1 1 y",
  "10\rt9999 1 1 1 y",
  "21\rc655 688 301 72 yw",
  "\tdy!",
  "\try!",
  "\t",
  "\td",
  "12\r",
]

test "every tab warns, with the number held, just when a call is held against an unassailable lead" (
  choices: [u8; 5],
) {
  var clerk = finished()
  for choice in choices { clerk.enter(late_keys[choice % late_keys.size]) }
  held = clerk.desk.calls.count(call => call.status is :held)
  is_disputed = held > 0 and results_file(clerk).contains(`"unassailable": true`)
  for tab in Tab.all {
    clerk.app.tab = tab
    shown = clerk.on_air()
    expect shown.contains("UNASSAILABLE {held} held") == is_disputed
    expect shown.contains("before calling the result") == is_disputed
  }
}
