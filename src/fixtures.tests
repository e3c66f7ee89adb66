// A small district for the tests, with round numbers.
import ./district { District }

pub const vale_json = `{"name": "Vale", "candidates": ["Ash", "Birch", "Cedar"], "areas": [`
  + `{"code": "10", "name": "North", "places": [`
  + `{"code": "11", "name": "Mill", "electorate": 1000, "expected": [60, 30, 10]},`
  + `{"code": "12", "name": "School", "electorate": 500, "expected": [45, 45, 10]}]},`
  + `{"code": "20", "name": "South", "places": [`
  + `{"code": "2", "name": "Millpond", "electorate": 200}]}]}`

pub fn vale() -> District {
  district.parse(vale_json) catch e { panic("{e.reason}") }
}
