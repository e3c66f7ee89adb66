import ./fixtures {
  addition, correction, final_total, mill, millpond, naming, north, now, release, school, submit,
  total, vale,
}
import ./results

fn Desk.file(self) -> Text { results.file_text(@district, @count) }

test "a sound report goes straight on the air" {
  var desk = Desk.new(vale())
  expect submit(edit desk, mill, total([60, 30, 10])).status is :on_air(_)
  expect desk.count.votes() == [60, 30, 10]
}

test "a held report changes nothing until it's released, and is released only once" {
  var desk = Desk.new(vale())
  before = desk.file()
  call = submit(edit desk, mill, addition([30, 60, 10]))
  expect call.status is :held and desk.file() == before

  aired = release(edit desk, call)
  expect release(edit desk, call) fails :changed
  expect release(edit desk, aired) fails :not_held
  expect desk.handle(:discard(aired), now) fails :not_held
  expect desk.handle(:amend(aired, total([1, 1, 1])), now) fails :not_held
  expect desk.count.votes() == [30, 60, 10]
}

test "a discarded report can't be released" {
  var desk = Desk.new(vale())
  call = submit(edit desk, mill, total([30, 60, 10]))
  discarded = desk.handle(:discard(call), now)
  expect release(edit desk, discarded) fails :not_held
  expect desk.count.votes() == [0, 0, 0] and desk.held_count() == 0
}

test "a falling total can't be released, but can be amended into a correction" {
  var desk = Desk.new(vale())
  _ = submit(edit desk, mill, total([60, 30, 10]))
  call = submit(edit desk, mill, total([58, 30, 10]))
  expect release(edit desk, call) fails :impossible

  _ = desk.handle(:amend(call, correction(desk.count.tally(mill), [58, 30, 10])), now)
  expect desk.count.votes() == [58, 30, 10] and desk.held_count() == 0
}

test "a batch that's phoned in twice is held, even after other batches" {
  var desk = Desk.new(vale())
  _ = submit(edit desk, mill, addition([60, 30, 10]))
  _ = submit(edit desk, mill, addition([6, 3, 1]))
  again = submit(edit desk, mill, addition([60, 30, 10]))
  expect desk.doubts_about(again) == [:repeats(1)]
  expect submit(edit desk, school, addition([6, 3, 1])).status is :on_air(_)
}

test "a batch that a running total has already brought is held" {
  var desk = Desk.new(vale())
  _ = submit(edit desk, mill, total([60, 30, 10]))
  _ = submit(edit desk, mill, total([90, 40, 15]))
  late = submit(edit desk, mill, addition([30, 10, 5]))
  expect desk.doubts_about(late) == [:repeats(2)]
}

test "an addition waits behind its caller's held call" {
  var desk = Desk.new(vale())
  first = submit(edit desk, mill, addition([30, 60, 10]))
  second = submit(edit desk, mill, addition([5, 5, 1]))
  expect desk.doubts_about(second) == [:follows_held(1)]
  for call in each([first, second], [second, first]) { _ = release(edit desk, call) }
  expect desk.count.votes() == [35, 65, 11]
}

test "a batch that was mistyped and then corrected looks new if it's phoned in again" {
  var desk = Desk.new(vale())
  _ = submit(edit desk, mill, total([200, 100, 20]))
  _ = submit(edit desk, mill, addition([160, 30, 10]))
  _ = submit(edit desk, mill, correction(desk.count.tally(mill), [260, 130, 30]))
  expect submit(edit desk, mill, addition([60, 30, 10])).status is :on_air(_)
}

test "a release waives only the doubts that the clerk saw" {
  var desk = Desk.new(vale())
  first = submit(edit desk, mill, addition([30, 60, 10]))
  second = submit(edit desk, mill, addition([30, 60, 10]))
  seen = desk.doubts_about(second)
  _ = release(edit desk, first)
  expect desk.handle(:release(second, seen), now) fails :new_doubt
}
