// Whole nights against the real ballots, in which callers get figures wrong and put them right, the
// area's office passes wrong figures on, and clerks amend, release and discard as they like.
import random
import ../ballots { Batch, Phone, Pile, places }
import ../calls { Call }
import ../desk { Desk, Request }
import ../district { Votes }
import ../doubts { Doubt }
import ../fixtures { addition, correction, naming, total, vale }
import ../reports { Report }
import ../results { Results }

// Which of its places the office adds up, and whether it says so.
table Reach | ticks: Str | places: [Phone] {
  unnamed   | "--"       | [:mill, :school]
  mill      | "x-"       | [:mill]
  school    | "-x"       | [:school]
  both      | "xx"       | [:mill, :school]
}

type Slip = swap | extra_digit | lost_digit | early_final
type Message = batch | repeated_batch | running_total | correction

type Step =
  | count(Phone, [Batch; 3])
  | finish(Phone)
  | reach(Reach)
  | phone(Phone, Message, Slip?)
  // The rest choose among the held calls. To mend one is to give it the figures that were meant.
  | mend(u8)
  | amend(u8, is_correction: Bool)
  | release(u8)
  | discard(u8)

type World {
  desk: Desk,
  piles: List<Pile>,
  reach: Reach = :unnamed,
  // What each call should have said, by its number.
  meant: Map<Size, Report> = Map(),
  // The step of the history at which its caller worked that out. Mending a call doesn't change it.
  worked_out: Map<Size, Size> = Map(),
  // The callers whose own slip is on the air.
  mistaken: Set<Phone> = Set(),
  // What the results have said while no slip was on the air.
  trusted: List<Results> = [],
}

fn World.new() -> World {
  World { desk: Desk.new(vale()), piles: List.filled(3, Pile {}) }
}

fn phone_of(call: Call) -> Phone {
  Phone.all.first_where(phone => phone.source == call.source) else panic("an unknown caller")
}

fn with_slip(report: Report, slip: Slip?) -> Report {
  var said = copy report
  match slip else return said {
    :swap => said.figures.swap(0, 1)
    :extra_digit => said.figures[1] = Votes(said.figures[1] * 10)
    :lost_digit => said.figures[0] /= 10
    :early_final => said.is_final = said.kind is not :addition
  }

  said
}

// The office has a place's wrong figures too, until that place rings to correct them. It doesn't
// call its own total final while it rests on wrong figures that aren't.
fn World.known_to_office(self, place: Phone) -> (List<Votes>, Bool) {
  pile = @piles[Int(place)]
  is_correcting = @desk.calls.any(call => {
    call.source == place.source and call.status is :held and call.report.kind is :correction(_)
  })

  if is_correcting or not @mistaken.has(place) { return (pile.cast, pile.is_over) }
  wrong = @desk.count.tally(place.source)
  (wrong.votes, pile.is_over and wrong.is_final)
}

// What a caller would say now, if they made no slip.
fn World.truth(edit self, phone: Phone, message: Message) -> Report {
  var figures = List<Votes>(), is_final = false
  if phone is :north {
    known = @reach.places.map(place => @known_to_office(place))
    figures = List.filled_by(3, at => Votes(known.sum(((votes, _)) => votes[at])))
    is_final = known.all(((_, is_over)) => is_over)
  } else {
    edit pile = @piles[Int(phone)]
    batch = pile.unphoned()
    pile.phoned = pile.cast
    if message is :batch | :repeated_batch { return addition(batch) }
    (figures, is_final) = (pile.cast, pile.is_over)
  }

  withdrawn = @desk.count.tally(phone.source)
  report = if message is :correction { correction(withdrawn, figures) } else { total(figures) }
  naming(if phone is :north { @reach.ticks } else { "" }, Report { ..report, is_final })
}

// Sends a request, and checks what it does to the results.
fn World.send(edit self, request: Request) -> Call {
  (before, count_before) = (Results.of(@desk.district, @desk.count), copy @desk.count)
  call = @desk.handle(request, Moment.epoch())
  after = Results.of(@desk.district, @desk.count)
  if call.status is not :on_air(_) {
    expect after == before
    return call
  }

  is_correction = call.report.kind is :correction(_)
  for at, candidate in after.candidates {
    expect is_correction or candidate.votes >= before.candidates[at].votes
  }

  was_final = count_before.tally(call.source).is_final
  if call.report != @meant[call.number] {
    @mistaken.add(phone_of(call))
  } else if is_correction or (call.report.kind is :running_total and not was_final) {
    _ = @mistaken.swap_remove(phone_of(call))
  }

  @check_overlap(after)
  if @mistaken.is_empty() { @trusted.push(after) }
  call
}

// Beyond the real ballots, the air may show a slip that's still standing, but only once.
fn World.check_overlap(self, shown: Results) {
  for at, area in shown.areas {
    if at == 0 and @mistaken.has(:north) { continue }
    for candidate, votes in area.votes {
      most = places.filter(place => place.source.area == at).sum(place => {
        cast = @piles[Int(place)].cast[candidate]
        if @mistaken.has(place) {
          max(cast, @desk.count.tally(place.source).votes[candidate])
        } else {
          cast
        }
      })

      expect votes <= most
    }
  }
}

fn World.mean(edit self, number: Size, meant: Report) {
  @meant[number] = meant
  @worked_out[number] = @desk.history.size
}

fn World.submit(edit self, phone: Phone, meant: Report, slip: Slip? = none) -> Call {
  @mean(@desk.next_number(), meant)
  @send(:submit(phone.source, with_slip(meant, slip)))
}

fn World.release(edit self, call: Call) { _ = @send(:release(call, @desk.doubts_about(call))) }

fn World.held(self, choice: u8) -> Call? {
  held = @desk.calls.filter(call => call.status is :held)
  if held.is_empty() { none } else { held[choice % held.size] }
}

// Ringing back shows up a repeat, and an office's old figures that only a mend has made look newer
// than a place's correction. Callers stand by anything else.
fn World.stands_by(self, call: Call, doubt: Doubt) -> Bool {
  match doubt {
    :repeats(_) => false
    :follows_withdrawal(_) => not @desk.calls.any(other => {
      phone_of(other) is :mill | :school
        and other.report.kind is :correction(_)
        and @worked_out[call.number] < @worked_out[other.number]
        and other.heard < call.heard
    })
    else => doubt.can_be_waived()
  }
}

fn World.play(edit self, step: Step) {
  match step {
    :count(:north, _) => {}
    :count(place, batch) => @piles[Int(place)].count(batch, place.voters)
    :finish(:north) => for edit pile in @piles[..2] { pile.is_over = true }
    :finish(place) => @piles[Int(place)].is_over = true
    :reach(reach) => @reach = reach
    :phone(phone, message, slip) => {
      meant = @truth(phone, message)
      _ = @submit(phone, meant, slip)
      if message is :repeated_batch { _ = @submit(phone, meant, slip) }
    }
    :mend(choice) => if @held(choice) is some(call) and @desk.can_amend(call) {
      _ = @send(:amend(call, @meant[call.number]))
    }
    :amend(choice, is_correction) => if @held(choice) is some(call) and @desk.can_amend(call) {
      meant = @truth(phone_of(call), if is_correction { :correction } else { :running_total })
      @mean(call.number, meant)
      _ = @send(:amend(call, meant))
    }
    :release(choice) => if @held(choice) is some(call) {
      if @desk.doubts_about(call).all(doubt => @stands_by(call, doubt)) { @release(call) }
    }
    :discard(choice) => if @held(choice) is some(call) { _ = @send(:discard(call)) }
  }
}

fn World.insist(edit self, phone: Phone, report: Report) {
  call = @submit(phone, report)
  if call.status is :held { @release(call) }
}

// Ends the count, and checks all that the results said against how it came out.
fn World.close(edit self) {
  cast = List.filled_by(3, at => @piles.sum(pile => pile.cast[at]))
  for shown in @trusted {
    expect cast.sum() <= shown.counted + shown.most_outstanding
    if shown.unassailable {
      for at, rival in shown.candidates {
        expect (rival.name == shown.leader) == (cast[at] == cast.max())
      }
    }
  }

  // Whatever went wrong, withdrawing it and giving the final totals makes the air exact.
  for phone in @mistaken.keys() {
    @insist(phone, correction(@desk.count.tally(phone.source), [0, 0, 0]))
  }

  for edit pile in @piles { pile.is_over = true }
  @reach = :unnamed
  for phone in Phone.all { @insist(phone, @truth(phone, :running_total)) }
  expect @desk.count.votes() == cast and @desk.count.outstanding() == 0

  var replayed = Desk.new(vale())
  for entry in @desk.history { replayed.record(entry.event, entry.at) }
  expect replayed.calls == @desk.calls and replayed.count == @desk.count
}

test "a slip is never counted twice, and is gone once it's corrected" (steps: List<Step>) {
  var world = World.new()
  for step in steps { world.play(step) }
  world.close()
}

// Generated steps seldom make a night long enough for the rules to meet, so these are weighted.
fn likely_step(edit rng: random.Rng) -> Step {
  phone = Phone.all[rng.below(4)]
  message = Message.all[rng.below(4)]
  choice = u8(rng.below(256))
  match rng.below(24) {
    0..=4 => :count(phone, [Batch(rng.below(151)), Batch(rng.below(61)), Batch(rng.below(21))])
    5 => :finish(phone)
    6..=12 => :phone(phone, message, none)
    13..=15 => :phone(phone, message, Slip.all[rng.below(4)])
    16 => :mend(choice)
    17 | 18 => :amend(choice, rng.chance(0.5))
    19 | 20 => :discard(choice)
    else => :release(choice)
  }
}

fn long_night(seed: u64, has_names: Bool = false) -> World {
  var world = World.new(), rng = random.new(seed)
  for _ in 0..80 {
    if has_names and rng.chance(0.1) { world.play(:reach(Reach.all[rng.below(4)])) }
    world.play(likely_step(edit rng))
  }

  world
}

test "the same goes for a long night" (seed: u64) {
  var world = long_night(seed, has_names: each(false, true))
  world.close()
}

test "long nights do reach the places where the rules meet" {
  worlds = List.filled_by(40, seed => long_night(u64(seed)))
  aired = worlds.flat_map(world => world.desk.calls.filter(call => call.status is :on_air(_)))
  expect aired.count(call => call.source == fixtures.north and call.report.is_final) >= 10
  expect aired.count(call => call.heard > call.taken) >= 10
  expect aired.count(call => call.status is :on_air(change) and change.any(votes => votes < 0))
    >= 10
  expect worlds.count(world => world.trusted.any(shown => shown.unassailable)) >= 5
}

test "long nights with names do air totals that leave a place out, and final ones" {
  partial = List
    .filled_by(40, seed => long_night(u64(seed), has_names: true))
    .flat_map(world => world.desk.calls)
    .filter(call => call.status is :on_air(_) and call.report.names.has(false))
  expect partial.size >= 40 and partial.count(call => call.report.is_final) >= 10
}
