// A small district with round numbers, and short ways to write reports.
import extra/tui { Key }
import ./calls { Call }
import ./count { Count }
import ./desk { Desk }
import ./district { District, Source, Votes }
import ./names
import ./reports { Report, Tally }

pub const vale_json = `{"name": "Vale", "candidates": ["Ash", "Birch", "Cedar"], "areas": [`
  + `{"code": "10", "name": "North", "places": [`
  + `{"code": "11", "name": "Mill", "electorate": 1000, "expected": [60, 30, 10]},`
  + `{"code": "12", "name": "School", "electorate": 500, "expected": [45, 45, 10]}]},`
  + `{"code": "20", "name": "South", "places": [`
  + `{"code": "2", "name": "Millpond", "electorate": 200}]}]}`

pub fn vale() -> District {
  district.parse(vale_json) catch e { panic("{e.reason}") }
}

pub fn sample() -> District {
  district.parse(district.sample_json) catch e { panic("{e.reason}") }
}

pub fn addition(figures: [Votes]) -> Report { Report { kind: :addition, figures } }
pub fn total(figures: [Votes]) -> Report { Report { kind: :running_total, figures } }
pub fn final_total(figures: [Votes]) -> Report { Report { ..total(figures), is_final: true } }

pub fn correction(withdrawn: Tally, figures: [Votes]) -> Report {
  Report { kind: :correction(withdrawn), figures }
}

// `ticks` has an x for each of the area's places that's named, and a dash for each that isn't.
pub fn naming(ticks: Str, report: Report) -> Report {
  Report { ..report, names: names.from_ticks(ticks.bytes.map(mark => mark == 'x')) }
}

pub const north = Source { area: 0 }
pub const mill = Source { area: 0, place: 0 }
pub const school = Source { area: 0, place: 1 }
pub const south = Source { area: 1 }
pub const millpond = Source { area: 1, place: 0 }

pub fn count_after(reports: [(Source, Report)]) -> Count {
  var count = Count.new(vale())
  for (source, report) in reports { count.add(source, report) }
  count
}

pub const now = Moment.epoch()

pub fn submit(edit desk: Desk, source: Source, report: Report) -> Call {
  desk.handle(:submit(source, report), now)
}

// Waives whatever doubts there are.
pub fn release(edit desk: Desk, call: Call) -> Call {
  desk.handle(:release(call, desk.doubts_about(call)), now)
}

// Lets a test write any key as one character.
pub table key_for(char: Char) -> Key {
  '\r' => :enter
  '\t' => :tab
  '<'  => :backspace
  '^'  => :up
  'v'  => :down
  '!'  => :escape
  else => :char(char)
}

// The keys that enter these figures, in ballot order.
pub fn typed<N: Shown>(figures: [N]) -> Text { figures.map(votes => "{votes} ").join("") }
