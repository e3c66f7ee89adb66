// Drawn nights that are thick with corrections, typed on the keys. What should happen is worked out
// from what the clerk typed and in which order, and not from what the desk made of it.
import random
import ./app { App }
import ./clerks { Clerk }
import ./desk { Desk }
import ./district { Source }
import ./fixtures { mill, millpond, north, school, south, typed, vale }

// A call's figures, the key that sent them, and the place that an area's report leaves out.
pub data Said { call: Size, source: Source, key: Text, left_out: Source? }

// `said` has the latest figures of each call, with the newest last.
pub data Shift { clerk: Clerk, rng: random.Rng, has_names: Bool, said: List<Said> = [] }

pub const steps = 40

// Keys for North's list of places, and the place that they leave out.
const namings: List<(Text, Source?)> = [("pa\r", none), ("pa \r", mill), ("pav \r", school)]

pub fn Shift.new(seed: u64) -> Shift {
  Shift {
    clerk: Clerk { desk: Desk.new(vale()) },
    rng: random.new(seed),
    has_names: each(false, true),
  }
}

fn Shift.dial(edit self, source: Source) {
  @clerk.app = App {}
  @clerk.enter("{@clerk.desk.district.caller(source).code}\r")
}

pub fn Shift.with_held(edit self, call: Size, keys: Str) {
  @clerk.app = App { tab: :held, chosen_call: call }
  @clerk.enter(keys)
}

// Fills in the open form with figures near those on the air, and sends it.
fn Shift.fill_in(edit self) {
  form = copy @clerk.app.form else return
  (source, area) = (form.source, copy @clerk.desk.count.areas[form.source.area])
  (kind, key) = match @rng.below(if source.place is none { 3 } else { 6 }) {
    0 | 1 => ("t", "y")
    2 | 3 => ("c", "w")
    4 => ("c", "m")
    else => ("a", "y")
  }

  var figures = List<Int>()
  for at, usual in [40, 20, 5] {
    so_far = if source.place is none {
      area.votes_for(at)
    } else {
      area.tally(source.place).votes[at]
    }

    batch = usual + @rng.below(usual)
    figures.push(match kind {
      "a" => batch
      "t" => so_far + batch
      else => so_far / 2 + batch
    })
  }

  if @rng.chance(0.25) { figures.swap(0, 1) }
  final_key = if @rng.chance(0.15) == form.is_final { "" } else { "f" }
  call = form.amends?.number else @clerk.desk.next_number()
  (list_keys, left_out) = if @has_names and source == north {
    namings[@rng.below(3)]
  } else {
    ("", none)
  }

  @clerk.enter(
    "n{kind}{typed(figures)}{list_keys}{final_key}{if kind == "c" { "y" } else { "" }}{key}"
  )
  expect @clerk.app.form is none
  @said.retain(said => said.call != call)
  @said.push(Said { call, source, key, left_out })
}

// Takes a call, or tries to amend, release or discard one of the last few that are held.
pub fn Shift.step(edit self) {
  held = @clerk.desk.calls.filter(call => call.status is :held).map(call => call.number)
  action = @rng.below(10)
  if held.is_empty() or action < 5 {
    @dial([mill, mill, mill, school, north, north, north, millpond, south][@rng.below(9)])
  } else {
    recent = held.last_items(4)
    @with_held(recent[@rng.below(recent.size)], ["e", "e", "ry", "ry", "dy"][action - 5])
  }

  @fill_in()
}

// Takes a call, releases it if it's held, and returns whether it's then on the air.
pub fn Shift.insist(edit self, source: Source, keys: Str) -> Bool {
  call = @clerk.desk.next_number()
  @dial(source)
  @clerk.enter(keys)
  expect @clerk.desk.calls.size == call
  if @clerk.desk.calls[call - 1].status is :held { @with_held(call, "ry") }
  @clerk.desk.calls[call - 1].status is :on_air(_)
}
