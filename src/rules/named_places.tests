// An area's total covers the places that it names, and the others are added on top.
import ../clerks { after, air, published, restarted }
import ../sample_calls { custom_house, naming_11_12_14, naming_11_14, naming_13, opening }

test "a place moves the air at once only if its area's total leaves it out" {
  var clerk = after(opening)
  expect air(clerk) == [1800, 1000, 340, 170] and clerk.desk.count.areas[0].outstanding() == 2515
  clerk.enter("11\rt700 350 110 60 y")
  expect air(clerk) == [1800, 1000, 340, 170]
  clerk.enter("14\rt744 440 166 70 y")
  expect air(clerk) == [1844, 1000, 346, 170] and air(restarted(clerk)) == air(clerk)
  expect air(after(opening.replace(naming_11_14, ""))) == [1400, 800, 270, 140]
}

test "a total that's behind its places is held, and releasing it doesn't lower them" {
  var clerk = after("{custom_house}10\rt650 400 120 70 y\t")
  expect clerk.work().ends_with("? Its places have already reported 700 for Imogen Achebe.")
  expect air(clerk) == [700, 350, 110, 60]
  clerk.enter("ry")
  expect air(clerk) == [700, 400, 120, 70]
}

test "a total that would lower the air is held until its places are put right" {
  var clerk = after("{opening}10\rt1500 850 290 150 y\try")
  expect clerk.work().contains(
    "! Imogen Achebe would fall from 1,800 to 1,500. Check its places, or take a correction."
  )
  clerk.enter("e{naming_11_14}y")
  expect air(clerk) == [1900, 1050, 360, 180]
  clerk.enter("10\rt1950 1080 370 190 {naming_11_12_14}y")
  expect air(clerk) == [1950, 1080, 370, 190]
}

test "a place that's wrongly left out is asked about, and counts twice until that's corrected" {
  var clerk = after("{opening}10\rt1850 1030 350 180 {naming_11_12_14}y")
  clerk.enter("10\rt1900 1050 360 185 {naming_11_14}y\t")
  expect air(clerk) == [1850, 1030, 350, 180]
  expect clerk.work().ends_with("185 ? It no longer names 12 Fish Market.")
  clerk.enter("ry!")
  expect air(clerk) == [2300, 1250, 430, 215]
  clerk.enter("10\rc1900 1050 360 185 pv \ryw")
  expect air(clerk) == [1900, 1050, 360, 185]
}

test "a total for one small place is judged by that place alone" {
  var clerk = after("11\rt700 350 110 60 y")
  for (figures, doubt) in [
    ("350 200 60 31", "31 ! That makes 641 votes from 640 voters."),
    ("300 200 50 27", "27 ? Turnout would be 90.2%, which is very high."),
  ] {
    clerk.enter("10\rt{figures} {naming_13}y\t")
    expect clerk.work().ends_with(doubt)
    clerk.enter("dy!")
  }

  clerk.enter("10\rt300 200 50 26 {naming_13}y")
  expect air(clerk) == [1000, 550, 160, 86]
}

test "naming a close-run place clears a swap, unless the list is left by Esc" {
  var clerk = after("40\rt360 270 50 90 y\tep !y\t")
  expect clerk.work().ends_with("look swapped.") and clerk.desk.calls[0].report.names.is_empty()
  clerk.enter("ep \ry")
  expect air(clerk) == [360, 270, 50, 90] and clerk.screen().contains(" 1 of 13 places in")
}

test "every tab and the results say how many places are in" {
  keys = each("", "10\r", "10\rtp", "\t", "\t\t")
  clerk = after(opening + keys)
  expect clerk.screen((each(80, 60), 24)).contains(" 3 of 13 places in Phone Held Log 0 held")
  file = published(clerk)
  expect (file.places, file.places_reporting) == (13, 3)
  expect (file.areas[0].places, file.areas[0].places_reporting) == (4, 3)
  expect published(after(opening.replace(naming_11_14, ""))).places_reporting == 1
}

test "the callers that are in only through their area are marked, even if they have a held call" {
  var clerk = after(opening)
  expect clerk.work().contains(
    "Custom House via area 12 Fish Market 700 13 Lifeboat Station 0 14 Ropewalk School via area"
  )
  clerk.enter("11\rt700 350 110 60 y14\rt9999 1 1 1 y")
  expect clerk.work().contains("Custom House 1,220 12")
  expect clerk.work().contains("Ropewalk School via area held")
}
