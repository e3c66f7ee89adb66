import sim
import system { FakeDisk }
import tasks
import ./fixtures {
  addition, correction, final_total, mill, naming, north, school, total, vale_json,
}
import ./reports { Report }
import ./results { Results }

with Fs, Disk, FileInfo, FileControl = FakeDisk.new()

fn new_night() -> Night {
  io.make_folders("night")
  io.save("night/district.json", vale_json)
  begin("night")
  Night.open("night")
}

fn published() -> List<Int> {
  json.decode<Results>(io.read("night/results.json")).candidates.map(candidate => candidate.votes)
}

fn rewrite(name: Str, from: Str, to: Str) {
  io.save("night/{name}", io.read_text("night/{name}").replace(from, to))
}

fn complaint() -> Text {
  _ = Night.open("night") catch e { return e.message }
  "no complaint"
}

test "a night carries on where it stopped, with its held calls still held" {
  var night = new_night()
  expect published() == [0, 0, 0]
  _ = night.send(:submit(school, total([40, 40, 10])))
  _ = night.send(:submit(mill, total([30, 60, 10])))
  expect begin("night") fails Trouble { .. }

  io.remove("night/results.json")
  reopened = Night.open("night")
  expect reopened.desk().history == night.desk().history
  expect reopened.desk().calls == night.desk().calls and reopened.desk().held_count() == 1
  expect published() == [40, 40, 10]
}

test "files that don't fit together are refused, and the results are left alone" {
  var night = new_night()
  _ = night.send(:submit(school, total([40, 40, 10])))
  (name, from, to, expected) = each(
    ("district.json", `"Ash", "Birch"`, `"Birch", "Ash"`, "can't change after the first call"),
    ("district.json", "500", "50", "entry 2 doesn't fit"),
    ("calls.json", `"area":0`, `"area":7`, "no such caller"),
    ("calls.json", "[40,40,10]", "[40,40]", "don't match the ballot"),
    ("calls.json", `"aired":1`, `"aired":0`, "isn't held"),
    ("calls.json", "]", "", "calls.json: "),
  )
  rewrite(name, from, to)
  expect complaint().contains(expected)
  expect night.send(:submit(mill, total([6, 3, 1]))) fails Trouble { .. }
  night.refresh()
  expect night.warning is not none and published() == [40, 40, 10]
}

test "a calls file that goes missing doesn't wipe the results" {
  var night = new_night()
  _ = night.send(:submit(school, total([40, 40, 10])))
  io.remove("night/calls.json")
  night.refresh()
  expect night.warning is not none and published() == [40, 40, 10]
}

test "an open desk refuses an older calls file, and carries on once the latest is back" {
  var night = new_night()
  _ = night.send(:submit(school, total([40, 40, 10])))
  older = io.read("night/calls.json")
  _ = night.send(:submit(mill, total([60, 30, 10])))
  latest = io.read("night/calls.json")

  io.save("night/calls.json", older)
  night.refresh()
  expect published() == [100, 70, 20] and night.warning is not none
  expect night.send(:submit(mill, addition([6, 3, 1]))) fails Trouble { .. }

  io.save("night/calls.json", latest)
  _ = night.send(:submit(mill, addition([6, 3, 1])))
  expect published() == [106, 73, 21] and night.warning is none
}

test "an open desk keeps its calls if the night is begun again under it" {
  var night = new_night()
  _ = night.send(:submit(school, total([40, 40, 10])))
  io.remove("night/calls.json")
  expect begin("night") fails Trouble { .. }
  expect published() == [40, 40, 10]

  io.remove("night/results.json")
  begin("night")
  night.refresh()
  expect night.desk().calls.size == 1 and night.warning is not none
}

test "a wrong electorate can be mended during the night" {
  var night = new_night()
  call = night.send(:submit(school, total([400, 400, 10])))
  rewrite("district.json", "500", "1500")
  night.refresh()
  expect published() == [0, 0, 0]
  _ = night.send(:release(call, []))
  expect published() == [400, 400, 10]
}

test "an electorate can't be lowered below a figure that has since been corrected" {
  var night = new_night()
  _ = night.send(:submit(mill, total([600, 30, 10])))
  _ = night.send(:submit(mill, correction(night.desk().count.tally(mill), [60, 30, 10])))
  rewrite("district.json", "1000", "200")
  expect complaint().contains("entry 2 doesn't fit")
}

test "a desk that's started on an older calls file takes it as it stands" {
  var night = new_night()
  older = io.read("night/calls.json")
  _ = night.send(:submit(mill, total([60, 30, 10])))
  io.save("night/calls.json", older)
  expect Night.open("night").warning is none and published() == [0, 0, 0]
}

test "a call that can't be saved doesn't go on the air" {
  var night = new_night()
  Fs.free_bytes = 0
  expect night.send(:submit(mill, total([6, 3, 1]))) fails Trouble { .. }
  expect night.desk().calls.is_empty() and published() == [0, 0, 0]
}

test "a results file that can't be written is reported, and mended later" {
  var night = new_night()
  Fs.denied = ["night/results.json"]
  _ = night.send(:submit(mill, total([6, 3, 1])))
  expect night.warning is not none
  Fs.denied = []
  night.refresh()
  expect night.warning is none and published() == [6, 3, 1]
}

test "a correction is held if another clerk has changed what it withdraws" {
  var first = new_night()
  _ = first.send(:submit(mill, total([60, 30, 10])))
  var second = Night.open("night")
  _ = second.send(:submit(mill, total([120, 60, 20])))
  call = first.send(:submit(mill, correction(first.desk().count.tally(mill), [59, 30, 10])))
  expect call.status is :held and published() == [120, 60, 20]
}

test "clerks who send at once lose nothing and double nothing, whatever fails" {
  opened = new_night()
  requests: List<Request> = [
    :submit(mill, addition([6, 3, 1])),
    :submit(mill, addition([6, 3, 1])),
    :submit(school, addition([40, 40, 10])),
  ]
  answers = simulate(() => tasks.map_index(requests.size, at => {
    var night = copy opened
    some(night.send(requests[at])) catch _ { none }
  }))

  Disk.restart(Sim.below(9))

  reopened = Night.open("night")
  calls = reopened.desk().calls
  for answer in answers {
    if answer is some(call) { expect calls.has(call) }
  }

  from_mill = if calls.any(call => call.source == mill) { 6 } else { 0 }
  from_school = if calls.any(call => call.source == school) { 40 } else { 0 }
  expect published()[0] == from_mill + from_school
}

test "a power cut during a save leaves the results no further on than the calls" {
  var night = new_night()
  Disk.power_loss_after = each(0..14)
  is_saved = (night.send(:submit(mill, total([6, 3, 1]))).number == 1) catch _ { false }
  Disk.restart(each(0..10))

  before_reopening = published()
  votes = Night.open("night").desk().count.votes()
  expect votes == [6, 3, 1] or (votes == [0, 0, 0] and not is_saved)
  expect before_reopening <= votes and published() == votes
}

// Four clerks settle the night's first call at once. Each gets its answer, or none if that failed.
fn settle_at_once(opened: Night) -> List<Call?> {
  held = opened.desk().calls[0]
  waived = opened.desk().doubts_about(held)
  requests: List<Request> = [
    :release(held, waived),
    :release(held, waived),
    :amend(held, addition([60, 30, 10])),
    :discard(held),
  ]
  tasks.map_index(requests.size, at => {
    var night = copy opened
    some(night.send(requests[at])) catch _ { none }
  })
}

test "of the clerks who settle the same held call at once, exactly one does" {
  var opened = new_night()
  _ = opened.send(:submit(mill, addition([30, 60, 10])))
  answers = simulate(only: [], () => settle_at_once(opened))
  expect answers.filter_map(answer => answer) == Night.open("night").desk().calls
}

test "a held call is settled at most once, whatever fails" {
  var opened = new_night()
  _ = opened.send(:submit(mill, addition([30, 60, 10])))
  answers = simulate(() => settle_at_once(opened))
  Disk.restart(Sim.below(9))

  [call] = copy Night.open("night").desk().calls else panic("only one call was taken")
  settled = answers.filter_map(answer => answer)
  expect settled == [] or settled == [call]
  on_air = if call.status is :on_air(_) {
    call.report.figures.map(votes => Int(votes))
  } else {
    [0, 0, 0]
  }

  expect published() == on_air
}

test "a night with every kind of decision reads back the same" {
  var night = new_night()
  swapped = night.send(:submit(mill, total([30, 60, 10])))
  batch = night.send(:submit(mill, addition([6, 3, 1])))
  _ = night.send(:amend(swapped, total([66, 33, 11])))
  _ = night.send(:discard(batch))
  low = night.send(:submit(north, final_total([100, 70, 20])))
  _ = night.send(:release(low, night.desk().doubts_about(low)))
  _ = night.send(:submit(mill, correction(night.desk().count.tally(mill), [56, 33, 11])))

  io.remove("night/results.json")
  reopened = Night.open("night")
  expect reopened.desk().history == night.desk().history
  expect reopened.desk().calls == night.desk().calls and reopened.desk().count == night.desk().count
  expect published() == [90, 70, 20]
}

test "a desk that follows another's calls ends up as one that's opened afterwards" {
  var night = new_night(), watcher = Night.open("night")
  swapped = night.send(:submit(mill, total([30, 60, 10])))
  watcher.refresh()
  _ = night.send(:submit(north, total([100, 70, 20])))
  if each(false, true) { rewrite("district.json", "500", "600") }
  _ = night.send(:amend(swapped, total([60, 30, 10])))
  watcher.refresh()
  _ = night.send(:submit(mill, correction(night.desk().count.tally(mill), [50, 30, 10])))
  watcher.refresh()

  reopened = Night.open("night")
  expect watcher.desk().history == reopened.desk().history
  expect watcher.desk().calls == reopened.desk().calls
  expect watcher.desk().count == reopened.desk().count
  expect watcher.warning is none and published() == [90, 70, 20]
}

test "a correction that went on after a newer area total still leaves it alone after a restart" {
  var night = new_night()
  _ = night.send(:submit(mill, total([60, 30, 10])))
  upset = night.send(:submit(mill, correction(night.desk().count.tally(mill), [30, 60, 10])))
  area = night.send(:submit(north, final_total([200, 190, 40])))
  for call in [area, upset] {
    _ = night.send(:release(call, night.desk().doubts_about(call)))
  }

  expect Night.open("night").desk().count.tally(north).is_final and published() == [200, 190, 40]
}

test "clerks who release a correction and a newer area total at once take nothing off it" {
  var opened = new_night()
  _ = opened.send(:submit(mill, total([60, 30, 10])))
  _ = opened.send(:submit(mill, correction(opened.desk().count.tally(mill), [30, 60, 10])))
  _ = opened.send(:submit(north, total([200, 190, 40])))
  answers = simulate(only: [], () => tasks.map_index(2, at => {
    var night = copy opened
    call = opened.desk().calls[at + 1]
    night.send(:release(call, opened.desk().doubts_about(call)))
  }))

  expect answers.all(call => call.status is :on_air(_)) and published() == [200, 190, 40]
}

test "a withdrawal doesn't come off an area total that its clerk hasn't seen yet" {
  var night = new_night()
  _ = night.send(:submit(mill, total([60, 30, 10])))
  area = night.send(:submit(north, final_total([160, 90, 20])))
  was = night.desk().count.tally(mill)
  request: Request = if each(false, true) {
    upset = night.send(:submit(mill, correction(was, [30, 60, 10])))
    :release(upset, night.desk().doubts_about(upset))
  } else {
    :submit(mill, correction(was, [30, 30, 10]))
  }

  var other = Night.open("night")
  _ = other.send(:release(area, other.desk().doubts_about(area)))
  expect night.send(request) fails Trouble { .. }
  expect published() == [160, 90, 20]

  // The screen has now caught up.
  _ = night.send(request)
  expect published() == [130, 90, 20]
}

test "calls that name no places are saved without names" {
  var night = new_night()
  _ = night.send(:submit(north, total([60, 30, 10])))
  _ = night.send(:submit(north, correction(night.desk().count.tally(north), [50, 30, 10])))
  expect not io.read_text("night/calls.json").contains("names")
}

test "names read back the same, and are refused if they don't fit their caller" {
  var night = new_night()
  _ = night.send(:submit(north, naming("xx", total([60, 30, 10]))))
  _ = night.send(:submit(school, total([40, 40, 10])))
  renamed = naming("x-", correction(night.desk().count.tally(north), [60, 30, 10]))
  _ = night.send(:submit(north, renamed))
  expect Night.open("night").desk().calls == night.desk().calls and published() == [100, 70, 20]

  (from, to, expected) = each(
    ("[true,false]", "[true]", "places named don't match"),
    ("[true,false]", "[true,false,true]", "places named don't match"),
    ("[true,false]", "[false,false]", "needs a tick"),
    (`{"area":0}`, `{"area":0,"place":0}`, "places named don't match"),
  )
  rewrite("calls.json", from, to)
  expect complaint().contains(expected)
}

test "= rows are only saved if there are any, and are refused if they don't fit their figures" {
  var night = new_night()
  _ = night.send(:submit(mill, total([60, 30, 10])))
  expect not io.read_text("night/calls.json").contains("same_rows")
  _ = night.send(:submit(mill, Report { ..addition([6, 3, 0]), same_rows: [2] }))
  expect Night.open("night").desk().calls == night.desk().calls

  rewrite("calls.json", "[2]", each("[1]", "[3]"))
  expect complaint().contains("same as before")
}

test "of two clerks who rename an area's total at once, the second is held" {
  var opened = new_night()
  _ = opened.send(:submit(north, total([60, 30, 10])))
  _ = opened.send(:submit(school, total([40, 30, 10])))
  renamed = correction(opened.desk().count.tally(north), [60, 30, 10])
  answers = simulate(only: [], () => tasks.map_index(2, at => {
    var night = copy opened
    night.send(:submit(north, naming(["x-", "xx"][at], renamed)))
  }))

  expect answers.count(call => call.status is :held) == 1
  expect published() == if answers[0].status is :held { [60, 30, 10] } else { [100, 60, 20] }
}

// How a calls file for the sample begins.
const sample_heading = `{"layout":{"candidates":["Imogen Achebe","Tom Brandreth","Priya Castell",`
  + `"Owen Dunmore"],"codes":[["10","11","12","13","14"],["20","21","22","23"],`
  + `["30","31","32","33"],["40","41","42","43"]]},"history":[`

// A night on the sample, as it was saved when every correction came off its area's total.
const earlier_calls = sample_heading
  + `{"at":"2027-01-08T06:23:40.889396Z","event":{"taken":[{"area":0,"place":0},`
  + `{"kind":"running_total","figures":[600,300,100,50],"is_final":false}]}},`
  + `{"at":"2027-01-08T06:23:40.889396Z","event":{"aired":1}},`
  + `{"at":"2027-01-08T06:23:41.046260Z","event":{"taken":[{"area":0,"place":0},`
  + `{"kind":{"correction":{"votes":[600,300,100,50],"is_final":false}},`
  + `"figures":[300,600,100,50],"is_final":false}]}},`
  + `{"at":"2027-01-08T06:23:41.048814Z","event":{"taken":[{"area":0},`
  + `{"kind":"running_total","figures":[1100,1000,200,100],"is_final":false}]}},`
  + `{"at":"2027-01-08T06:23:41.048814Z","event":{"aired":3}},`
  + `{"at":"2027-01-08T06:23:41.203809Z","event":{"aired":2}}]}`

test "a night that an earlier release saved keeps its results" {
  begin("night")
  io.save("night/calls.json", earlier_calls)
  var night = Night.open("night")
  expect published() == [800, 1000, 200, 100] and night.desk().calls[1].report.is_withdrawal()

  _ = night.send(:submit(district.Source { area: 1 }, total([1, 1, 1, 1])))
  expect Night.open("night").warning is none and published() == [801, 1001, 201, 101]
}

// A night on the sample, as it was saved before an area could name its places.
const calls_without_names = sample_heading
  + `{"at":"2027-01-08T06:56:45.091953Z","event":{"taken":[{"area":0},`
  + `{"kind":"running_total","figures":[2155,1196,407,204],"is_final":true}]}},`
  + `{"at":"2027-01-08T06:56:45.091953Z","event":{"aired":1}},`
  + `{"at":"2027-01-08T06:56:45.095784Z","event":{"taken":[{"area":1},`
  + `{"kind":"running_total","figures":[700,750,370,70]}]}},`
  + `{"at":"2027-01-08T06:56:45.095784Z","event":{"aired":2}}]}`

test "the area totals in a night that was saved without names cover every place" {
  begin("night")
  io.save("night/calls.json", calls_without_names)
  count = copy Night.open("night").desk().count
  expect published() == [2855, 1946, 777, 274] and count.outstanding() == 7145
  expect count.places_reporting() == 4 and count.places() == 13
}
