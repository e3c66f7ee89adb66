import ./fixtures {
  addition, correction, count_after, final_total, mill, millpond, naming, north, school, total,
  vale,
}

fn first_call(source: Source, report: Report) -> List<Doubt> {
  about_figures(vale(), count_after([]), source, report)
}

fn mill_again(earlier: [Votes], report: Report) -> List<Doubt> {
  about_figures(vale(), count_after([(mill, total(earlier))]), mill, report)
}

fn mill_corrects(earlier: [Votes], figures: [Votes]) -> List<Doubt> {
  mill_again(earlier, correction(reports.Tally { votes: earlier }, figures))
}

test "turnout is doubted above 90%, and impossible above 100%" {
  expect first_call(mill, total([600, 200, 100])) == []
  expect first_call(mill, total([601, 200, 100])) == [:high_turnout(901, 1000)]
  expect first_call(mill, total([701, 200, 100])) == [:conflict(:over_electorate(1001, 1000))]
  expect mill_again([600, 200, 100], addition([10, 10, 0])) == [:high_turnout(920, 1000)]
}

test "turnout under 20% is doubted only in a final count" {
  expect first_call(mill, total([120, 60, 19])) == []
  expect first_call(mill, final_total([120, 60, 19])) == [:low_turnout(199, 1000)]
  expect first_call(mill, final_total([120, 60, 20])) == []
}

test "a swap is found from the expected figures, and names the right pair" {
  expect first_call(mill, total([150, 300, 50])) == [:swapped(0, 1)]
  expect first_call(mill, total([50, 150, 300])) == [:swapped(0, 2)]
  expect first_call(mill, addition([300, 50, 150])) == [:swapped(1, 2)]
  expect first_call(north, total([350, 550, 100])) == [:swapped(0, 1)]
}

test "a close race, a handful of votes or an unknown place isn't a swap" {
  expect first_call(school, total([80, 120, 20])) == []
  expect first_call(mill, total([200, 220, 50])) == []
  expect first_call(mill, total([10, 30, 9])) == []
  expect first_call(millpond, total([10, 90, 5])) == []
}

test "a caller's earlier figures outweigh what was expected" {
  expect mill_again([100, 200, 20], addition([50, 100, 10])) == []
  expect mill_again([100, 200, 20], addition([100, 50, 10])) == [:swapped(0, 1)]
  expect mill_again([200, 100, 20], total([150, 300, 30])) == [:conflict(:falls(0)), :swapped(0, 1)]
}

test "a correction is doubted only if it brings a new swap" {
  expect mill_corrects([100, 200, 20], [200, 100, 20]) == []
  expect mill_corrects([100, 200, 20], [100, 198, 20]) == []
  expect mill_corrects([200, 100, 20], [100, 198, 20]) == [:swapped(0, 1)]
}

// The swap that's suspected in a correction from a district's only place.
fn swap_in_correction(expected: [Votes], earlier: [Votes], figures: [Votes]) -> (Size, Size)? {
  hall = district.Place { code: "11", name: "Hall", electorate: 9000, expected }
  town = District {
    name: "Town",
    candidates: ["Ash", "Birch", "Cedar", "Damson"],
    areas: [district.Area { code: "10", name: "All", places: [hall] }],
  }

  var count = Count.new(town)
  count.add(mill, total(earlier))
  for doubt in about_figures(town, count, mill, correction(count.tally(mill), figures)) {
    if doubt is :swapped(first, second) { return (first, second) }
  }

  none
}

test "an upset that's on the air doesn't hide a correction's swap of two others" {
  expect swap_in_correction([200, 500, 250, 50], [500, 200, 250, 50], [500, 200, 50, 250]) == (2, 3)
}

type Pile = Votes where it <= 999

fn is_clearly_ahead(votes: [Votes], ahead: Size, behind: Size) -> Bool {
  votes.sum() > 0 and (votes[ahead] - votes[behind]) * 10 >= votes.sum()
}

test "a correction is doubted for any swap that it brings, and for none that was on the air" (
  usual: [Pile; 4],
  on_air: [Pile; 4],
  corrected: [Pile; 4],
) {
  expected = usual.map(votes => Votes(votes))
  earlier = on_air.map(votes => Votes(votes))
  figures = corrected.map(votes => Votes(votes))
  var brought = List<(Size, Size)>()
  for ahead in 0..4 {
    for behind in 0..4 {
      was_upset = earlier.sum() >= 50 and is_clearly_ahead(earlier, behind, ahead)
      is_upset = figures.sum() >= 50 and is_clearly_ahead(figures, behind, ahead)
      if is_clearly_ahead(expected, ahead, behind) and is_upset and not was_upset {
        brought.push((min(ahead, behind), max(ahead, behind)))
      }
    }
  }

  if swap_in_correction(expected, earlier, figures) is some(pair) {
    expect brought.has(pair)
  } else {
    expect brought.is_empty()
  }
}

test "a running total that's announced as an addition is doubted" {
  expect mill_again([100, 50, 10], addition([130, 60, 10])) == [:looks_like_total]
  expect mill_again([100, 50, 10], addition([130, 60, 9])) == []
}

test "an area total is doubted if it's behind its places" {
  count = count_after([(mill, total([100, 50, 10])), (school, total([40, 40, 10]))])
  expect about_figures(vale(), count, north, total([140, 90, 20])) == []
  expect about_figures(vale(), count, north, total([150, 89, 20])) == [:behind_places(1, 90)]
}

fn north_after(source: Source, earlier: Report, report: Report) -> List<Doubt> {
  about_figures(vale(), count_after([(source, earlier)]), north, report)
}

test "an area's report is judged by the places that it covers alone" {
  expect first_call(north, naming("-x", total([201, 200, 50]))) == [:high_turnout(451, 500)]
  expect first_call(north, naming("-x", final_total([45, 45, 10]))) == []
  expect first_call(north, naming("-x", total([80, 120, 20]))) == []
  expect first_call(north, naming(each("x-", "xx"), total([80, 120, 20]))) == [:swapped(0, 1)]

  from_mill = total([100, 50, 10])
  expect north_after(mill, from_mill, naming("-x", total([60, 50, 10]))) == []
  expect north_after(mill, from_mill, naming("x-", total([60, 50, 10]))) == [:behind_places(0, 100)]
}

test "an area's earlier total is a guide to swaps only if it covered the same places" {
  (first, second, is_guide) =
    each(("x-", "x-", true), ("--", "xx", true), ("x-", "xx", false), ("--", "x-", false))
  count = count_after([(north, naming(first, total([100, 200, 20])))])
  report = each(total([110, 220, 22]), correction(count.tally(north), [110, 220, 22]))
  expect about_figures(vale(), count, north, naming(second, report))
    == if is_guide { [] } else { [:swapped(0, 1)] }
}

test "a running total is doubted for the first name that it drops, even by naming none" {
  both = naming("xx", total([100, 50, 10]))
  (ticks, dropped) = each(("x-", school), ("-x", mill), ("--", mill))
  expect north_after(north, both, naming(ticks, both)) == [:drops_place(dropped)]

  on_air = count_after([(north, both)]).tally(north)
  expect north_after(north, both, naming(ticks, correction(on_air, both.figures))) == []
}

test "any figures can be judged" (figures: [Votes; 3], is_final: Bool) {
  report = Report { ..each(addition(figures), total(figures)), is_final }
  count = count_after([(mill, total([100, 50, 10]))])
  doubts = about_figures(vale(), count, each(mill, north, millpond), report)
  if figures.sum() > 1500 { expect not doubts[0].can_be_waived() }
}
