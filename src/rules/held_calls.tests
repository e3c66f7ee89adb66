// Releasing, amending and discarding a held call, at the desk and then by the keys.
import ../clerks { after }
import ../desk { Desk }
import ../fixtures { addition, correction, mill, now, release, submit, total, vale }
import ../results

test "a sound report goes straight on the air" {
  var desk = Desk.new(vale())
  expect submit(edit desk, mill, total([60, 30, 10])).status is :on_air(_)
  expect desk.count.votes() == [60, 30, 10]
}

test "a held report changes nothing until it's released, and is released only once" {
  var desk = Desk.new(vale())
  before = results.file_text(desk.district, desk.count)
  call = submit(edit desk, mill, addition([30, 60, 10]))
  expect call.status is :held and results.file_text(desk.district, desk.count) == before

  aired = release(edit desk, call)
  expect release(edit desk, call) fails :changed
  expect release(edit desk, aired) fails :not_held
  expect desk.handle(:discard(aired), now) fails :not_held
  expect desk.handle(:amend(aired, total([1, 1, 1])), now) fails :not_held
  expect desk.count.votes() == [30, 60, 10]
}

test "a discarded report can't be released" {
  var desk = Desk.new(vale())
  call = submit(edit desk, mill, total([30, 60, 10]))
  discarded = desk.handle(:discard(call), now)
  expect release(edit desk, discarded) fails :not_held
  expect desk.count.votes() == [0, 0, 0] and desk.held_count() == 0
}

test "a falling total can't be released, but can be amended into a correction" {
  var desk = Desk.new(vale())
  _ = submit(edit desk, mill, total([60, 30, 10]))
  call = submit(edit desk, mill, total([58, 30, 10]))
  expect release(edit desk, call) fails :impossible

  _ = desk.handle(:amend(call, correction(desk.count.tally(mill), [58, 30, 10])), now)
  expect desk.count.votes() == [58, 30, 10] and desk.held_count() == 0
}

test "a release waives only the doubts that the clerk saw" {
  var desk = Desk.new(vale())
  first = submit(edit desk, mill, addition([30, 60, 10]))
  second = submit(edit desk, mill, addition([30, 60, 10]))
  seen = desk.doubts_about(second)
  _ = release(edit desk, first)
  expect desk.handle(:release(second, seen), now) fails :new_doubt
}

// This is held as a swap.
const swapped_call = "11\rt30 60 10 y"

test "a held call is released only after the clerk says that they've rung back" {
  var clerk = after("{swapped_call}\t", vale())
  expect clerk.screen().contains("1 1h05 11 Mill HELD") and clerk.screen().contains("look swapped")
  clerk.enter("rnyr")
  expect clerk.screen().contains("Have you rung back") and clerk.desk.count.votes() == [0, 0, 0]
  clerk.enter("y")
  expect clerk.desk.count.votes() == [30, 60, 10] and clerk.screen().contains("There are none.")
}

test "an impossible call can be discarded but not released, and stays in the log" {
  var clerk = after("2\rt900 5 5 y\try", vale())
  expect clerk.desk.held_count() == 1 and not clerk.screen().contains("release")
  clerk.enter("dy\t")
  expect clerk.screen().contains("Millpond discarded") and clerk.desk.count.votes() == [0, 0, 0]
}

test "an amended call keeps its number, and goes on the air if it's now sound" {
  clerk = after("{swapped_call}\tesy", vale())
  expect clerk.screen().contains("Call 1 from Mill: on air.")
  expect clerk.desk.count.votes() == [60, 30, 10]
}

test "a call's age goes by when it was taken, and not when it was amended" {
  var clerk = after("12\rt40 40 10 y", vale())
  call = clerk.desk.handle(:submit(mill, total([30, 60, 10])), now + 20m)
  _ = clerk.desk.handle(:amend(call, total([31, 60, 10])), now + 50m)
  clerk.enter("\t\t")
  expect clerk.work().contains("1 1h05 12 School on air 2 45m 11 Mill HELD")
}

test "a call that's half taken survives a visit to the held calls" {
  clerk = after("{swapped_call}12\rt40 4\tedy!0 10 y", vale())
  expect clerk.desk.count.votes() == [40, 40, 10] and clerk.desk.held_count() == 0
}

test "settling a call closes the form that was amending it" {
  clerk = after("{swapped_call}\te\t{each("r", "d")}y!y", vale())
  expect clerk.app.form is none and clerk.desk.held_count() == 0
}

test "a confirmed correction that's held lowers the total when it's released" {
  var clerk = after("11\rt60 30 10 y11\rc30 60 10 yw", vale())
  expect clerk.desk.count.votes() == [60, 30, 10]
  clerk.enter("\try")
  expect clerk.desk.count.votes() == [30, 60, 10]
}
