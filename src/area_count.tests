import ./fixtures { addition, correction, final_total, naming, total }

const office: Size? = none
const mill: Size? = 0
const school: Size? = 1

fn after(reports: [(Size?, Report)]) -> AreaCount {
  var area = AreaCount.new(2, [1000, 500])
  for (place, report) in reports { area = area.with_report(place, report) }
  area
}

test "additions add up, and a running total replaces them" {
  expect after([(mill, addition([10, 5])), (mill, addition([3, 4]))]).votes() == [13, 9]
  expect after([(mill, addition([10, 5])), (mill, total([30, 5]))]).votes() == [30, 5]
}

test "an area total includes its places' reports, whichever comes first" {
  expect after([(mill, total([100, 50])), (office, total([180, 90]))]).votes() == [180, 90]
  expect after([(office, total([180, 90])), (mill, total([100, 50]))]).votes() == [180, 90]
}

test "a report's overlap is the votes that it adds to its caller's tally, but not to the air" {
  area = after([(mill, total([100, 50])), (office, total([180, 90]))])
  expect area.overlap(mill, addition([90, 10])) == Overlap { already_in: 90, new: 10 }
  expect area.overlap(office, total([200, 100])) is none
  expect area.overlap(mill, each(total([99, 90]), correction(area.tally(mill), [150, 50]))) is none
}

test "places overtake an old area total one candidate at a time" {
  area = after([(office, total([180, 90])), (mill, total([150, 50])), (school, total([50, 30]))])
  expect area.votes() == [200, 90]
}

test "an area can't send an addition" {
  expect after([(office, addition([1, 1]))]) fails :addition_from_area
}

test "an addition can't close a count" {
  expect after([(mill, Report { ..addition([1, 1]), is_final: true })]) fails :final_addition
}

test "one candidate's fall needs a correction, even if the sum rises" {
  place = each(mill, office)
  area = after([(place, total([100, 50]))])
  expect area.with_report(place, total([200, 49])) fails :falls(1)
  expect area.with_report(place, correction(area.tally(place), [200, 49])).votes() == [200, 49]
}

test "a correction only withdraws the figures that were confirmed" {
  report = correction(Tally { votes: [90, 50] }, [80, 50])
  expect after([(mill, total([100, 50])), (mill, report)]) fails :stale_correction
}

test "a place's correction comes off the area total, and reopens it" {
  area = after([(mill, total([100, 50])), (office, final_total([300, 200]))])
  corrected = area.with_report(mill, correction(area.tally(mill), [50, 100]))
  expect corrected.votes() == [250, 200] and corrected.outstanding() == 1050
  expect corrected.with_report(office, final_total([250, 250])).outstanding() == 0
  expect area.with_report(mill, correction(area.tally(mill), [100, 50])) == area
}

test "an area can show fewer than it reported, once a place has withdrawn some of them" {
  area = after([(mill, total([900, 50])), (office, total([1000, 500]))])
  expect area.with_report(mill, correction(area.tally(mill), [90, 50])).votes() == [190, 500]
}

test "a correction takes an area's total no lower than zero" {
  area = after([(office, total([30, 20])), (mill, total([900, 10]))])
  expect area.with_report(mill, correction(area.tally(mill), [90, 10])).office.votes == [0, 20]
}

test "every voter may vote, but no more" {
  expect after([(school, total([499, 1]))]).counted() == 500
  expect after([(school, total([499, 1])), (school, addition([0, 1]))]) fails :over_electorate(
    501,
    500,
  )
  expect after([(office, total([1500, 1]))]) fails :over_electorate(1501, 1500)
  expect after([(mill, total([0, 900])), (office, total([900, 0]))]) fails :area_disagrees(
    1800,
    1500,
  )
}

test "only a final count rules out the voters who haven't been counted" {
  expect after([]).outstanding() == 1500
  expect after([(mill, total([400, 200]))]).outstanding() == 900
  expect after([(mill, final_total([400, 200]))]).outstanding() == 500
  expect after([(mill, final_total([400, 200])), (office, total([500, 300]))]).outstanding() == 300
  expect after([(office, final_total([500, 300]))]).outstanding() == 0
}

test "a final count can be repeated, but only a correction changes or reopens it" {
  area = after([(mill, final_total([400, 200]))])
  expect area.with_report(mill, total([400, 200])) == area
  expect area.with_report(mill, addition([1, 0])) fails :already_final
  expect area.with_report(mill, correction(area.tally(mill), [401, 200])).outstanding() == 899
}

test "final figures have to agree between an area and its places" {
  expect after([(office, final_total([100, 100])), (mill, total([101, 0]))]) fails :area_disagrees(
    201,
    200,
  )
  finished = after([(mill, final_total([60, 40])), (school, final_total([20, 30]))])
  expect finished.with_report(office, total([81, 69])) fails :area_disagrees(151, 150)
  expect finished.with_report(office, final_total([80, 69])) fails :area_disagrees(150, 149)
  expect finished.with_report(office, final_total([80, 70])).votes() == [80, 70]
}

// The area's total names the mill alone, and the air shows 220 and 120.
fn partly_covered(report: Report = total([180, 90])) -> AreaCount {
  after([(office, naming("x-", report)), (school, total([40, 30]))])
}

test "a place is added on top of an area total only if that leaves it out" {
  expect partly_covered().votes() == [220, 120]
  expect partly_covered().with_report(mill, total([200, 50])).votes() == [240, 120]
  whole = naming(each("--", "xx"), total([230, 120]))
  expect partly_covered().with_report(office, whole).votes() == [230, 120]
}

test "new names can lower the air only by a correction" {
  area = partly_covered()
  ticks = each("--", "xx", "-x")
  expect area.with_report(office, naming(ticks, total([220, 100]))) fails :falls_with_names(
    1,
    120,
    100,
  )
  renamed = naming(ticks, correction(area.office, [180, 90]))
  expect area.with_report(office, renamed).votes() == [180, 90]
  expect area.with_report(office, renamed).with_report(office, renamed) fails :stale_correction
}

test "an area's own total falls only by a correction, even if it covers less" {
  area = after([(office, total([200, 100])), (school, total([40, 30]))])
  expect area.with_report(office, naming("x-", total([180, 90]))) fails :falls_with_names(
    0,
    200,
    180,
  )
}

test "an area total has only the voters of the places that it covers" {
  expect after([(office, naming("-x", total([499, 1])))]).outstanding() == 1000
  expect after([(office, naming("-x", total([500, 1])))]) fails :over_electorate(501, 500)
}

test "a final total finishes only the places that it covers" {
  area = partly_covered(final_total([180, 90]))
  expect area.outstanding() == 430
  expect area.with_report(school, final_total([50, 30])).outstanding() == 0
}

test "the covered places can't borrow room from the others" {
  finished = partly_covered(final_total([180, 90]))
  expect finished.with_report(mill, total([181, 0])) fails :area_disagrees(271, 270)
  area = after([(mill, final_total([60, 40]))])
  expect area.with_report(office, naming("x-", total([61, 40]))) fails :area_disagrees(101, 100)
}

test "a running total replaces a final one only if it covers all of its places and more" {
  area = after([(office, naming("x-", final_total([180, 90])))])
  ticks = each("xx", "--")
  expect area.with_report(office, naming(ticks, total([200, 100]))).outstanding() == 1200
  expect area.with_report(office, naming(ticks, final_total([200, 100]))).outstanding() == 0
  expect area.with_report(office, naming("x-", total([180, 90]))) == area
  expect area.with_report(office, naming("x-", total([200, 100]))) fails :already_final
  expect area.with_report(office, naming("-x", total([180, 90]))) fails :already_final
}

test "naming every place covers the same as naming none" {
  (first, second) = each(("xx", "--"), ("--", "xx"))
  area = after([(office, naming(first, final_total([180, 90])))])
  expect area.with_report(office, naming(second, total([180, 90]))).office.is_final
  expect area.with_report(office, naming(second, total([181, 90]))) fails :already_final
  expect area.with_report(office, naming("x-", total([180, 90]))) fails :already_final
}

test "a withdrawal lowers and reopens only a total that covers its place, which keeps its names" {
  area = partly_covered(final_total([180, 90])).with_report(mill, total([100, 50]))
  elsewhere = area.with_report(school, correction(area.tally(school), [30, 30]))
  expect elsewhere.office == area.office and elsewhere.votes() == [210, 120]
  covered = area.with_report(mill, correction(area.tally(mill), [80, 50]))
  expect covered.office == Tally { votes: [160, 90], names: area.office.names }
}

test "a place reports by its own votes or final count, or else through its area's total" {
  expect after([(mill, each(total([0, 1]), final_total([0, 0])))]).reporting(0) == :directly
  expect after([(mill, total([0, 0])), (office, total([9, 9]))]).places_reporting() == 0
  expect after([(office, final_total([9, 9]))]).places_reporting() == 2
  named = after([(office, naming("x-", each(total([0, 0]), final_total([9, 9]))))])
  expect named.reporting(0) == :through_area and named.reporting(1) == :not_yet
}
