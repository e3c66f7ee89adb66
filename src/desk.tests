import ./fixtures {
  addition, correction, final_total, mill, millpond, naming, north, now, release, school, submit,
  total, vale,
}
import ./results

fn Desk.file(self) -> Text { results.file_text(@district, @count) }

test "a sound report goes straight on the air" {
  var desk = Desk.new(vale())
  expect submit(edit desk, mill, total([60, 30, 10])).status is :on_air(_)
  expect desk.count.votes() == [60, 30, 10]
}

test "a held report changes nothing until it's released, and is released only once" {
  var desk = Desk.new(vale())
  before = desk.file()
  call = submit(edit desk, mill, addition([30, 60, 10]))
  expect call.status is :held and desk.file() == before

  aired = release(edit desk, call)
  expect release(edit desk, call) fails :changed
  expect release(edit desk, aired) fails :not_held
  expect desk.handle(:discard(aired), now) fails :not_held
  expect desk.handle(:amend(aired, total([1, 1, 1])), now) fails :not_held
  expect desk.count.votes() == [30, 60, 10]
}

test "a discarded report can't be released" {
  var desk = Desk.new(vale())
  call = submit(edit desk, mill, total([30, 60, 10]))
  discarded = desk.handle(:discard(call), now)
  expect release(edit desk, discarded) fails :not_held
  expect desk.count.votes() == [0, 0, 0] and desk.held_count() == 0
}

test "a falling total can't be released, but can be amended into a correction" {
  var desk = Desk.new(vale())
  _ = submit(edit desk, mill, total([60, 30, 10]))
  call = submit(edit desk, mill, total([58, 30, 10]))
  expect release(edit desk, call) fails :impossible

  _ = desk.handle(:amend(call, correction(desk.count.tally(mill), [58, 30, 10])), now)
  expect desk.count.votes() == [58, 30, 10] and desk.held_count() == 0
}

test "a batch that's phoned in twice is held, even after other batches" {
  var desk = Desk.new(vale())
  _ = submit(edit desk, mill, addition([60, 30, 10]))
  _ = submit(edit desk, mill, addition([6, 3, 1]))
  again = submit(edit desk, mill, addition([60, 30, 10]))
  expect desk.doubts_about(again) == [:repeats(1)]
  expect submit(edit desk, school, addition([6, 3, 1])).status is :on_air(_)
}

test "a batch that a running total has already brought is held" {
  var desk = Desk.new(vale())
  _ = submit(edit desk, mill, total([60, 30, 10]))
  _ = submit(edit desk, mill, total([90, 40, 15]))
  late = submit(edit desk, mill, addition([30, 10, 5]))
  expect desk.doubts_about(late) == [:repeats(2)]
}

test "an addition waits behind its caller's held call" {
  var desk = Desk.new(vale())
  first = submit(edit desk, mill, addition([30, 60, 10]))
  second = submit(edit desk, mill, addition([5, 5, 1]))
  expect desk.doubts_about(second) == [:follows_held(1)]
  for call in each([first, second], [second, first]) { _ = release(edit desk, call) }
  expect desk.count.votes() == [35, 65, 11]
}

test "a held batch can't be released on top of a later total" {
  var desk = Desk.new(vale())
  batch = submit(edit desk, mill, addition([30, 60, 10]))
  _ = submit(edit desk, mill, total([150, 100, 30]))
  expect desk.doubts_about(batch) == [:overtaken(2)]
  expect release(edit desk, batch) fails :impossible
}

test "a held batch can't be released on top of a total that was amended after it" {
  var desk = Desk.new(vale())
  first = submit(edit desk, mill, total([30, 60, 10]))
  batch = submit(edit desk, mill, addition([6, 3, 1]))
  _ = desk.handle(:amend(first, total([66, 33, 11])), now)
  expect desk.doubts_about(batch) == [:overtaken(1)]
  expect submit(edit desk, mill, total([70, 35, 12])).status is :on_air(_)
}

test "an amendment is refused if its call was overtaken while the form was open" {
  var desk = Desk.new(vale())
  batch = submit(edit desk, mill, addition([30, 60, 10]))
  _ = submit(edit desk, mill, total([150, 100, 30]))
  expect desk.handle(:amend(batch, total([160, 100, 30])), now) fails :overtaken
}

test "a total that only an addition has overtaken can still be amended into an addition" {
  var desk = Desk.new(vale())
  first = submit(edit desk, mill, total([30, 60, 10]))
  batch = submit(edit desk, mill, addition([120, 60, 20]))
  _ = release(edit desk, batch)
  expect desk.doubts_about(first) == [:overtaken(2)]
  _ = desk.handle(:amend(first, addition([60, 30, 10])), now)
  expect desk.count.votes() == [180, 90, 30]
}

test "a held area total can't bring back votes that a place has since withdrawn" {
  var desk = Desk.new(vale())
  _ = submit(edit desk, mill, total([600, 200, 50]))
  area = submit(edit desk, north, total([850, 450, 90]))
  _ = submit(edit desk, mill, correction(desk.count.tally(mill), [400, 200, 50]))
  expect desk.doubts_about(area) == [:overtaken(3)]
}

test "a held correction doesn't come off an area total that was phoned in after it" {
  var desk = Desk.new(vale())
  _ = submit(edit desk, mill, total([60, 30, 10]))
  upset = submit(edit desk, mill, correction(desk.count.tally(mill), [30, 60, 10]))
  area = submit(edit desk, north, total([230, 160, 40]))
  _ = release(edit desk, area)
  _ = release(edit desk, upset)
  expect desk.count.votes() == [230, 160, 40]
}

test "amending a place's held call takes nothing off its area's total" {
  var desk = Desk.new(vale())
  swapped = submit(edit desk, mill, total([30, 60, 10]))
  _ = submit(edit desk, north, total([70, 100, 20]))
  _ = submit(edit desk, school, total([40, 40, 10]))
  _ = release(edit desk, desk.calls[1])
  _ = desk.handle(:amend(swapped, total([60, 30, 10])), now)
  expect desk.count.votes() == [100, 100, 20]

  _ = submit(edit desk, north, correction(desk.count.tally(north), [100, 70, 20]))
  expect desk.count.votes() == [100, 70, 20]
}

test "a place's withdrawal comes off an area total that was phoned in before the slip" {
  var desk = Desk.new(vale())
  _ = submit(edit desk, north, total([500, 200, 40]))
  _ = submit(edit desk, mill, total([600, 30, 10]))
  _ = submit(edit desk, mill, correction(desk.count.tally(mill), [60, 30, 10]))
  expect desk.count.votes() == [60, 200, 40]
}

test "an area that repeats its old total doesn't bring back what a place has withdrawn" {
  var desk = Desk.new(vale())
  _ = submit(edit desk, mill, total([600, 30, 10]))
  _ = submit(edit desk, north, total([700, 100, 20]))
  _ = submit(edit desk, mill, correction(desk.count.tally(mill), [60, 30, 10]))
  expect desk.count.votes() == [160, 100, 20]
  again = submit(edit desk, north, total([700, 100, 20]))
  expect desk.doubts_about(again) == [:follows_withdrawal(3)]
  expect desk.count.votes() == [160, 100, 20]
}

// Call 2 is a withdrawal at the mill that's held as a swap, and call 3 is North's total.
fn disputed(area_report: Report = total([200, 190, 40])) -> Desk {
  var desk = Desk.new(vale())
  _ = submit(edit desk, mill, total([60, 30, 10]))
  _ = submit(edit desk, mill, correction(desk.count.tally(mill), [30, 60, 10]))
  _ = submit(edit desk, north, area_report)
  desk
}

fn Desk.say_again(edit self, number: Size) {
  call = @calls[number - 1]
  _ = @handle(:amend(call, call.report), now)
}

test "a withdrawal that's discarded, or turns out to be our mistake, raises no more doubt" {
  var desk = disputed()
  upset = desk.calls[1]
  expect desk.doubts_about(desk.calls[2]) == [:follows_withdrawal(2)]
  ours = Report { ..upset.report, is_our_mistake: true }
  _ = desk.handle(each(Request.discard(upset), :amend(upset, ours)), now)
  expect desk.doubts_about(desk.calls[2]) == [] and desk.calls[2].status is :held
}

test "an area total that's amended after a held withdrawal is asked about it, and not overtaken" {
  var desk = disputed()
  desk.say_again(2)
  expect desk.doubts_about(desk.calls[2]) == []
  desk.say_again(3)
  _ = release(edit desk, desk.calls[1])
  expect desk.doubts_about(desk.calls[2]) == [:follows_withdrawal(2)]
}

test "a withdrawal comes off an area's total just if it was taken or amended last" {
  (amended, ash) = each(([2, 2], 170), ([2, 3], 200), ([3, 2], 170), ([3, 3], 200))
  var desk = disputed(final_total([200, 80, 10]))
  for number in amended { desk.say_again(number) }
  for at in [2, 1] { _ = release(edit desk, desk.calls[at]) }
  expect desk.count.votes() == [ash, 80, 10]
}

test "a late withdrawal can't be released if the area's final total has no room for it" {
  var desk = disputed(final_total([300, 59, 40]))
  _ = release(edit desk, desk.calls[2])
  expect desk.doubts_about(desk.calls[1]).has(:conflict(:area_disagrees(400, 399)))
  expect release(edit desk, desk.calls[1]) fails :impossible
}

fn withdraw_at(edit desk: Desk, place: Source) {
  _ = submit(edit desk, place, total([50, 30, 10]))
  _ = submit(edit desk, place, correction(desk.count.tally(place), [40, 30, 10]))
}

test "a withdrawal overtakes only the area's held reports that cover its place" {
  (ticks, is_overtaken) = each(("x-", true), ("--", true), ("-x", false))
  var desk = Desk.new(vale())
  low = submit(edit desk, north, naming(ticks, final_total([50, 30, 10])))
  withdraw_at(edit desk, mill)
  expect desk.doubts_about(low)
    == [if is_overtaken { :overtaken(3) } else { :low_turnout(90, 500) }]
  expect desk.can_amend(low) == not is_overtaken
}

test "an area report answers only the withdrawals at places that it covers" {
  var desk = Desk.new(vale())
  withdraw_at(edit desk, mill)
  withdraw_at(edit desk, school)
  (ticks, answered, other) = each(("x-", 2, 4), ("-x", 4, 2))
  part = submit(edit desk, north, naming(ticks, total([60, 40, 10])))
  expect desk.doubts_about(part) == [:follows_withdrawal(answered)]
  _ = release(edit desk, part)
  expect submit(edit desk, north, naming(ticks, total([70, 40, 10]))).status is :on_air(_)

  whole = submit(edit desk, north, naming("xx", total([200, 100, 30])))
  expect desk.doubts_about(whole) == [:follows_withdrawal(other)]
}

test "a batch that was mistyped and then corrected looks new if it's phoned in again" {
  var desk = Desk.new(vale())
  _ = submit(edit desk, mill, total([200, 100, 20]))
  _ = submit(edit desk, mill, addition([160, 30, 10]))
  _ = submit(edit desk, mill, correction(desk.count.tally(mill), [260, 130, 30]))
  expect submit(edit desk, mill, addition([60, 30, 10])).status is :on_air(_)
}

test "a release waives only the doubts that the clerk saw" {
  var desk = Desk.new(vale())
  first = submit(edit desk, mill, addition([30, 60, 10]))
  second = submit(edit desk, mill, addition([30, 60, 10]))
  seen = desk.doubts_about(second)
  _ = release(edit desk, first)
  expect desk.handle(:release(second, seen), now) fails :new_doubt
}
