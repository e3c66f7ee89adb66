// Whole nights against the real ballots. Callers tell the truth, but in any order, and sometimes
// twice. Clerks release or discard held calls whenever they like.
import ../ballots { Batch, Pile, Place, cast_in, places }
import ../desk { Desk }
import ../fixtures { addition, final_total, north, now, release, submit, total, vale }
import ../reports { Report }

type Step =
  | count(Place, [Batch; 3])
  | phone_addition(Place, is_repeated: Bool)
  | phone_total(Place, is_final: Bool)
  | phone_north
  | release(u8)
  | discard(u8)

fn play(step: Step, edit piles: List<Pile>, edit desk: Desk) {
  match step {
    :count(place, batch) => piles[Int(place)].count(batch, place.voters)
    :phone_addition(place, is_repeated) => {
      edit pile = piles[Int(place)]
      batch = addition(pile.unphoned())
      _ = submit(edit desk, place.source, batch)
      if is_repeated { _ = submit(edit desk, place.source, batch) }
      pile.phoned = pile.cast
    }
    :phone_total(place, is_final) => {
      edit pile = piles[Int(place)]
      _ = submit(edit desk, place.source, Report { ..total(pile.cast), is_final })
      pile.phoned = pile.cast
      pile.is_over = pile.is_over or is_final
    }
    :phone_north => _ = submit(edit desk, north, total(cast_in(piles[..2])))
    :release(choice) | :discard(choice) => {
      held = desk.calls.filter(call => call.status is :held)
      if held.is_empty() { return }
      call = held[choice % held.size]
      found = desk.doubts_about(call)

      // Ringing back shows up a repeat, so no clerk waives that.
      if step is :release(_)
          and found.all(doubt => doubt.can_be_waived() and doubt is not :repeats(_)) {
        _ = release(edit desk, call)
      } else {
        _ = desk.handle(:discard(call), now)
      }
    }
  }
}

test "the air never runs ahead of the ballots, or calls the wrong winner" (steps: List<Step>) {
  var desk = Desk.new(vale()), piles = List.filled(3, Pile {}), called = Set<Size>()
  var lowest_ceiling = 1700
  for step in steps {
    before = desk.count.votes()
    play(step, edit piles, edit desk)
    for at, votes in desk.count.votes() { expect before[at] <= votes <= cast_in(piles)[at] }
    lowest_ceiling = min(lowest_ceiling, desk.count.votes().sum() + desk.count.outstanding())
    if desk.count.standing() is :unassailable(leader, _) { called.add(leader) }
  }

  cast = cast_in(piles)
  expect cast.sum() <= lowest_ceiling
  for leader in called { expect cast.count(votes => votes >= cast[leader]) == 1 }

  // Once every place has rung with its final total, the air is exact.
  for place in places {
    call = submit(edit desk, place.source, final_total(piles[Int(place)].cast))
    if call.status is :held { _ = release(edit desk, call) }
  }

  expect desk.count.votes() == cast.map(votes => Int(votes)) and desk.count.outstanding() == 0
}
