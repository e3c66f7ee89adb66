import ./fixtures { addition, correction, mill, north, school, total, vale }
import ./results

const now = Moment.epoch()

fn Desk.submit(edit self, source: Source, report: Report) -> Call {
  @handle(:submit(source, report), now)
}

fn Desk.release(edit self, call: Call) -> Call { @handle(:release(call, @doubts_about(call)), now) }
fn Desk.file(self) -> Text { results.file_text(@district, @count) }

test "a sound report goes straight on the air" {
  var desk = Desk.new(vale())
  expect desk.submit(mill, total([60, 30, 10])).status is :on_air(_)
  expect desk.count.votes() == [60, 30, 10]
}

test "a held report changes nothing until it's released, and is released only once" {
  var desk = Desk.new(vale())
  before = desk.file()
  call = desk.submit(mill, addition([30, 60, 10]))
  expect call.status is :held and desk.file() == before

  aired = desk.release(call)
  expect desk.release(call) fails :changed
  expect desk.release(aired) fails :not_held
  expect desk.handle(:discard(aired), now) fails :not_held
  expect desk.handle(:amend(aired, total([1, 1, 1])), now) fails :not_held
  expect desk.count.votes() == [30, 60, 10]
}

test "a discarded report can't be released" {
  var desk = Desk.new(vale())
  call = desk.submit(mill, total([30, 60, 10]))
  discarded = desk.handle(:discard(call), now)
  expect desk.release(discarded) fails :not_held
  expect desk.count.votes() == [0, 0, 0] and desk.held_count() == 0
}

test "a falling total can't be released, but can be amended into a correction" {
  var desk = Desk.new(vale())
  _ = desk.submit(mill, total([60, 30, 10]))
  call = desk.submit(mill, total([58, 30, 10]))
  expect desk.release(call) fails :impossible

  _ = desk.handle(:amend(call, correction(desk.count.tally(mill), [58, 30, 10])), now)
  expect desk.count.votes() == [58, 30, 10] and desk.held_count() == 0
}

test "a batch that's phoned in twice is held, even after other batches" {
  var desk = Desk.new(vale())
  _ = desk.submit(mill, addition([60, 30, 10]))
  _ = desk.submit(mill, addition([6, 3, 1]))
  again = desk.submit(mill, addition([60, 30, 10]))
  expect desk.doubts_about(again) == [:repeats(1)]
  expect desk.submit(school, addition([6, 3, 1])).status is :on_air(_)
}

test "a batch that a running total has already brought is held" {
  var desk = Desk.new(vale())
  _ = desk.submit(mill, total([60, 30, 10]))
  _ = desk.submit(mill, total([90, 40, 15]))
  late = desk.submit(mill, addition([30, 10, 5]))
  expect desk.doubts_about(late) == [:repeats(2)]
}

test "an addition waits behind its caller's held call" {
  var desk = Desk.new(vale())
  first = desk.submit(mill, addition([30, 60, 10]))
  second = desk.submit(mill, addition([5, 5, 1]))
  expect desk.doubts_about(second) == [:follows_held(1)]
  for call in each([first, second], [second, first]) { _ = desk.release(call) }
  expect desk.count.votes() == [35, 65, 11]
}

test "a held batch can't be released on top of a later total" {
  var desk = Desk.new(vale())
  batch = desk.submit(mill, addition([30, 60, 10]))
  _ = desk.submit(mill, total([150, 100, 30]))
  expect desk.doubts_about(batch) == [:overtaken(2)]
  expect desk.release(batch) fails :impossible
}

test "a held area total can't bring back votes that a place has since withdrawn" {
  var desk = Desk.new(vale())
  _ = desk.submit(mill, total([600, 200, 50]))
  area = desk.submit(north, total([850, 450, 90]))
  _ = desk.submit(mill, correction(desk.count.tally(mill), [400, 200, 50]))
  expect desk.doubts_about(area) == [:overtaken(3)]
}

test "a release waives only the doubts that the clerk saw" {
  var desk = Desk.new(vale())
  first = desk.submit(mill, addition([30, 60, 10]))
  second = desk.submit(mill, addition([30, 60, 10]))
  seen = desk.doubts_about(second)
  _ = desk.release(first)
  expect desk.handle(:release(second, seen), now) fails :new_doubt
}
