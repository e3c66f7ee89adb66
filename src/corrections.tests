// Drawn nights that are thick with corrections, typed on the keys. What should happen is worked out
// from what the clerk typed and in which order, and not from what the desk made of it.
import random
import ./app { App }
import ./area_count { Kind, Report }
import ./clerks { Clerk }
import ./desk { Call, Desk }
import ./district { Source }
import ./fixtures { mill, millpond, north, school, south, typed, vale }

// A call's figures, the key that sent them, and the place that an area's report leaves out.
type Said { call: Size, source: Source, key: Text, left_out: Source? }

// `said` has the latest figures of each call, with the newest last.
type Shift { clerk: Clerk, rng: random.Rng, has_names: Bool, said: List<Said> = [] }

const steps = 40

// Keys for North's list of places, and the place that they leave out.
const namings: List<(Text, Source?)> = [("pa\r", none), ("pa \r", mill), ("pav \r", school)]

fn Shift.new(seed: u64) -> Shift {
  Shift {
    clerk: Clerk { desk: Desk.new(vale()) },
    rng: random.new(seed),
    has_names: each(false, true),
  }
}

fn Shift.dial(edit self, source: Source) {
  @clerk.app = App {}
  @clerk.enter("{@clerk.desk.district.caller(source).code}\r")
}

fn Shift.with_held(edit self, call: Size, keys: Str) {
  @clerk.app = App { tab: :held, chosen_call: call }
  @clerk.enter(keys)
}

// Fills in the open form with figures near those on the air, and sends it.
fn Shift.fill_in(edit self) {
  form = copy @clerk.app.form else return
  (source, area) = (form.source, copy @clerk.desk.count.areas[form.source.area])
  (kind, key) = match @rng.below(if source.place is none { 3 } else { 6 }) {
    0 | 1 => ("t", "y")
    2 | 3 => ("c", "w")
    4 => ("c", "m")
    else => ("a", "y")
  }

  var figures = List<Int>()
  for at, usual in [40, 20, 5] {
    so_far = if source.place is none {
      area.votes_for(at)
    } else {
      area.tally(source.place).votes[at]
    }

    batch = usual + @rng.below(usual)
    figures.push(match kind {
      "a" => batch
      "t" => so_far + batch
      else => so_far / 2 + batch
    })
  }

  if @rng.chance(0.25) { figures.swap(0, 1) }
  final_key = if @rng.chance(0.15) == form.is_final { "" } else { "f" }
  call = form.amends?.number else @clerk.desk.next_number()
  (list_keys, left_out) = if @has_names and source == north {
    namings[@rng.below(3)]
  } else {
    ("", none)
  }

  @clerk.enter(
    "n{kind}{typed(figures)}{list_keys}{final_key}{if kind == "c" { "y" } else { "" }}{key}"
  )
  expect @clerk.app.form is none
  @said.retain(said => said.call != call)
  @said.push(Said { call, source, key, left_out })
}

// Takes a call, or tries to amend, release or discard one of the last few that are held.
fn Shift.step(edit self) {
  held = @clerk.desk.calls.filter(call => call.status is :held).map(call => call.number)
  action = @rng.below(10)
  if held.is_empty() or action < 5 {
    @dial([mill, mill, mill, school, north, north, north, millpond, south][@rng.below(9)])
  } else {
    recent = held.last_items(4)
    @with_held(recent[@rng.below(recent.size)], ["e", "e", "ry", "ry", "dy"][action - 5])
  }

  @fill_in()
}

// Takes a call, releases it if it's held, and returns whether it's then on the air.
fn Shift.insist(edit self, source: Source, keys: Str) -> Bool {
  call = @clerk.desk.next_number()
  @dial(source)
  @clerk.enter(keys)
  expect @clerk.desk.calls.size == call
  if @clerk.desk.calls[call - 1].status is :held { @with_held(call, "ry") }
  @clerk.desk.calls[call - 1].status is :on_air(_)
}

test "whenever we mistype a place's total, mending it leaves the night as it was" (
  seed: u64,
  excess: [u8; 3],
) {
  var shift = Shift.new(seed)
  for _ in 0..shift.rng.below(steps) { shift.step() }
  before = copy shift.clerk.desk
  right = before.count.tally(mill)
  wrong = List.filled_by(3, at => right.votes[at] + excess[at])
  if not shift.insist(mill, "t{typed(wrong)}y") { return }

  figures = typed(right.votes)
  expect shift.insist(mill, "c{figures}{if right.is_final { "f" } else { "" }}ym")
  expect shift.clerk.desk.count == before.count
  for call in before.calls.filter(call => call.status is :held and call.source.place is none) {
    expect shift.clerk.desk.doubts_about(call) == before.doubts_about(call)
  }
}

fn is_overtaken_as(kind: Kind, call: Call, desk: Desk) -> Bool {
  retyped = Call { ..call, report: Report { ..call.report, kind } }
  desk.doubts_about(retyped).any(doubt => doubt is :overtaken(_))
}

test "e is offered, and opens the form, just when some kind of report wouldn't be overtaken" (
  seed: u64,
) {
  var shift = Shift.new(seed)
  for _ in 0..steps { shift.step() }
  desk = copy shift.clerk.desk
  for call in desk.calls.filter(call => call.status is :held) {
    var kinds: List<Kind> = [:running_total, :correction(desk.count.tally(call.source))]
    if call.source.place is not none { kinds.push(:addition) }
    could_air = kinds.any(kind => not is_overtaken_as(kind, call, desk))
    shift.with_held(call.number, "")
    expect shift.clerk.screen().contains("e amend") == could_air
    shift.clerk.enter("e")
    expect (shift.clerk.app.form is not none) == could_air
  }
}

// The latest withdrawal that an area's report covers, and that none of its reports on the air has
// covered since.
fn unanswered(said: [Said], report: Said, desk: Desk) -> Size? {
  var aired = List<Said>()
  for earlier in reverse said {
    if earlier.source.area != report.source.area { continue }
    status = desk.calls[earlier.call - 1].status
    if earlier.source.place is none {
      if status is :on_air(_) { aired.push(earlier) }
    } else if earlier.key == "w"
        and status is not :discarded
        and report.left_out != earlier.source
        and aired.all(total => total.left_out == earlier.source) {
      return earlier.call
    }
  }

  none
}

test "after a place withdraws figures, no newer area report that covers it airs by itself" (
  seed: u64,
) {
  var shift = Shift.new(seed)
  for _ in 0..steps {
    before = copy shift
    shift.step()
    desk = shift.clerk.desk
    event = desk.history.get(before.clerk.desk.history.size)?.event else continue
    latest = shift.said.last() else continue
    if event is :taken(_, _) | :amended(_, _)
        and latest.source.place is none
        and unanswered(before.said, latest, before.clerk.desk) is some(withdrawal) {
      call = desk.calls[latest.call - 1]
      expect call.status is :held and desk.doubts_about(call).has(:follows_withdrawal(withdrawal))
    }
  }
}

// Releases a place's held call, and compares what its question said with what then happened.
fn check_release(take shift: Shift, call: Call) {
  office = Source { area: call.source.area }
  before = copy shift.clerk.desk.count.tally(office)
  shift.with_held(call.number, "r")
  warning = copy shift.clerk.work().cut_text("Takes ").1 else ""
  shift.clerk.enter("y")
  expect shift.clerk.desk.calls[call.number - 1].status is :on_air(_)

  after = shift.clerk.desk.count.tally(office)
  is_withdrawal = shift.said.any(said => said.call == call.number and said.key == "w")
  expect warning.starts_with("nothing off") == (is_withdrawal and after.votes == before.votes)
  expect warning.contains("stops being final") == (before.is_final and not after.is_final)
  for at, name in shift.clerk.desk.district.candidates {
    lost = before.votes[at] - after.votes[at]
    expect warning.contains(name) == (lost > 0)
    expect lost == 0 or [",", "."].any(end => warning.contains("{name} {lost}{end}"))
  }
}

test "releasing a place's call does to its area's total just what the question said" (seed: u64) {
  var shift = Shift.new(seed)
  for _ in 0..steps {
    shift.step()
    desk = shift.clerk.desk
    for call in desk.calls {
      if call.source.place is not none and call.status is :held and desk.can_release(call) {
        check_release(shift, call)
      }
    }
  }
}
