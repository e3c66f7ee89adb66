// Reasons to keep a report off the air until someone has rung back.
import ./count { Count }
import ./district { District, Source, Votes }
import ./names { Names }
import ./reports { Conflict, Report }

const high_turnout_percent = 90
const low_turnout_percent = 20

// Two candidates look swapped if a gap of this many points has turned into one the other way.
const swap_gap_points = 10

// Shares of fewer votes than this say too little.
const min_sample = 50

pub type Doubt =
  | conflict(Conflict)
  | swapped(first: Size, second: Size)
  | high_turnout(votes: Int, electorate: Int)
  | low_turnout(votes: Int, electorate: Int)
  // An addition that's at least the caller's total so far, for every candidate.
  | looks_like_total
  // An area total that's lower than the places that it covers have already reported.
  | behind_places(candidate: Size, places_sum: Int)
  // An area's running total that doesn't name this place, though the total on the air does.
  | drops_place(place: Source)
  // The rest name another call by its number. This addition has the votes that that call added.
  | repeats(call: Size)
  // This addition builds on a call that's still held.
  | follows_held(call: Size)
  // This final count would shut out the figures in a call that's still held.
  | final_after_held(call: Size)
  // This report from an area may still have the votes that one of its places has withdrawn.
  | follows_withdrawal(call: Size)
  // A later call is on the air, which may include this one or have corrected it.
  | overtaken(call: Size)

// Whether the report may go on the air anyway, if its caller stands by it.
pub fn Doubt.can_be_waived(self) -> Bool { self is not :conflict(_) | :overtaken(_) }

pub fn about_figures(
  district: District,
  count: Count,
  source: Source,
  report: Report,
  is_late: Bool = false,
) -> List<Doubt> {
  claim every doubt in result {
    doubt is not :repeats(_)
      | :follows_held(_)
      | :final_after_held(_)
      | :follows_withdrawal(_)
      | :overtaken(_)
  }

  // There's a Conflict among them exactly when the count would refuse the report.
  claim result.any(doubt => doubt is :conflict(_))
    == not (count.areas[source.area].with_report(source.place, report, is_late) returns _)

  // Turnout is doubted above 90%, and in a final count below 20%.
  spec voters = count.areas[source.area].voters(source.place, report.names)
  spec voted = report.figures.sum()
    + if report.kind is :addition { count.tally(source).votes.sum() } else { 0 }
  claim result.any(doubt => doubt is :high_turnout(_, _))
    == (voters * 9 < voted * 10 <= voters * 10)
  claim result.any(doubt => doubt is :low_turnout(_, _)) == (report.is_final and voted * 5 < voters)

  // A running total is doubted if it drops any of the names on the air, and the first is given.
  spec named = count.tally(source).names
  claim result.any(doubt => doubt is :drops_place(_))
    == (report.kind is :running_total
      and any at in 0..named.size { named.includes(at) and not report.names.includes(at) })
  claim every doubt in result {
    doubt is not :drops_place(dropped)
      or (dropped.area == source.area
        and dropped.place is some(first)
        and named.includes(first)
        and not report.names.includes(first)
        and every at in 0..first { report.names.includes(at) or not named.includes(at) })
  }

  area = count.areas[source.area]
  before = count.tally(source)
  totals = report.totals_after(before)
  prove totals.sum() == voted
  var doubts = List<Doubt>()
  _ = area.with_report(source.place, report, is_late) catch conflict {
    doubts.push(:conflict(conflict))
  }

  if suspected_swap(district, count, source, report) is some((first, second)) {
    doubts.push(:swapped(first, second))
  }

  if turnout_doubt(totals.sum(), area.voters(source.place, report.names), report.is_final)
      is some(doubt) {
    doubts.push(doubt)
  }

  if report.kind is :addition {
    if looks_like_total(report, before.votes) { doubts.push(:looks_like_total) }
  } else if source.place is none {
    for candidate, figure in report.figures {
      places_sum = area.places_sum(report.names, :covered, candidate)
      if figure < places_sum {
        doubts.push(:behind_places(candidate, places_sum))
        break
      }
    }
  }

  if report.kind is :running_total
      and before.names.first_missing_from(report.names) is some(place) {
    doubts.push(:drops_place(Source { ..source, place }))
  }

  doubts
}

// More votes than voters is a Conflict, so it isn't reported again here.
fn turnout_doubt(votes: Int, electorate: Int, is_final: Bool) -> Doubt? {
  if votes > electorate { return none }
  if votes * 100 > electorate * high_turnout_percent { return :high_turnout(votes, electorate) }

  if is_final and votes * 100 < electorate * low_turnout_percent {
    return :low_turnout(votes, electorate)
  }

  none
}

// In a total, "same as before" would stand for the figure so far.
fn looks_like_total(batch: Report, so_far: [Votes]) -> Bool {
  so_far.any(votes => votes > 0)
    and batch.figures.any(votes => votes > 0)
    and every at, votes in so_far { batch.figures[at] >= votes or batch.same_rows.has(at) }
}

fn suspected_swap(
  district: District,
  count: Count,
  source: Source,
  report: Report,
) -> (Size, Size)? {
  if report.kind is :correction(withdrawn) {
    // The withdrawn figures are no guide, but an upset that's already on the air is no surprise.
    expected = expected_pattern(district, count, source, report.names)
    is_comparable = withdrawn.names.covers_same_as(report.names)
    upsets = if is_comparable { reversed_pairs(withdrawn.votes, expected) } else { [] }
    return reversed_pairs(report.figures, expected).first_where(pair => not upsets.has(pair))
  }

  reversed_pairs(report.figures, usual_pattern(district, count, source, report.names)).first()
}

// The caller's own earlier figures are the best guide, if there are enough and they cover the same
// places.
fn usual_pattern(district: District, count: Count, source: Source, names: Names) -> List<Int> {
  so_far = count.tally(source)
  if so_far.votes.sum() >= min_sample and so_far.names.covers_same_as(names) {
    return so_far.votes.map(votes => Int(votes))
  }

  expected_pattern(district, count, source, names)
}

// An area's report is expected to look like the places that it covers, weighted by electorate.
fn expected_pattern(district: District, count: Count, source: Source, names: Names) -> List<Int> {
  places = district.areas[source.area].places
  if source.place is some(at) { return places[at].expected.map(votes => Int(votes)) }

  var blend = List.filled(count.candidates, 0)
  for at, place in places {
    if not names.covers(at) { continue }
    pattern = usual_pattern(district, count, Source { ..source, place: at }, [])
    whole = pattern.sum()
    if whole == 0 { continue }
    for candidate, votes in pattern { blend[candidate] += votes * place.electorate / whole }
  }

  blend
}

// Finds the pairs of candidates whose order has been reversed, with the clearest first.
fn reversed_pairs(figures: [Votes], pattern: [Int]) -> List<(Size, Size)> {
  (reported, usual) = (figures.sum(), pattern.sum())
  if reported < min_sample or usual == 0 { return [] }

  var found = List<(Int, Size, Size)>()
  for first in 0..figures.size {
    for second in first + 1..figures.size {
      usual_gap = (pattern[first] - pattern[second]) * 100 / usual
      gap = (figures[first] - figures[second]) * 100 / reported
      reversal = min(usual_gap.abs(), gap.abs())
      if usual_gap.sign() != gap.sign() and reversal >= swap_gap_points {
        found.push((reversal, first, second))
      }
    }
  }

  found.sorted_by(((reversal, _, _)) => -reversal).map(((_, first, second)) => (first, second))
}
