import ./fixtures { vale, vale_json }

fn complaint(from: Str, to: Str) -> Text {
  _ = parse(vale_json.replace(from, to)) catch e { return e.reason }
  "no complaint"
}

fn codes_for(typed: Str) -> List<Text> { vale().search(typed).map(caller => caller.code) }

test "the sample district is valid" { expect parse(sample_json).callers().size == 17 }

test "an area's electorate is that of its places" {
  expect vale().caller(Source { area: 0 }).electorate == 1500
}

test "a district that can't be counted is refused, with the reason" {
  expect complaint(`"12"`, `"10"`) == "the code 10 is used twice"
  expect complaint("Birch", "Ash") == "two candidates have the same name"
  expect complaint("60, 30, 10", "60, 30") == "Mill needs one expected figure for each candidate"
  expect complaint("1000", "999999999") == "North area has a billion voters or more"
  expect complaint(`{"code": "2", "name": "Millpond", "electorate": 200}`, "")
    == "South has no places"
  expect complaint(`, "Birch", "Cedar"`, "").contains("at least two candidates")
  expect complaint("1000", "-1").contains("electorate")
  expect complaint("School", " ").contains("can't be blank")
  expect complaint("expected", "expcted").contains("expcted")
  expect parse(`{"name": "X", "candidates": ["A", "B"], "areas": []}`) fails Invalid {
    reason: "there are no areas",
  }
}

test "callers are found by code or by name, and an exact code comes first" {
  expect codes_for("") == ["10", "11", "12", "20", "2"]
  expect codes_for("2") == ["2", "20"]
  expect codes_for("MILL") == ["11", "2"]
  expect codes_for("pond") == ["2"]
  expect codes_for("99") == []
}
