import ./fixtures { count_after, final_total, mill, millpond, north, total, vale }

fn published(count: Count) -> Results { json.decode<Results>(file_text(vale(), count)) }

test "before any call, there's no leader and every voter is outstanding" {
  expect file_text(vale(), count_after([])).contains(`"leader": null`)
  expect published(count_after([])).summary == "No votes are in. At most 1,700 votes could remain."
}

test "the file adds up the areas, and counts an overlap once" {
  count = count_after([
    (mill, total([300, 100, 20])),
    (north, final_total([500, 250, 50])),
    (millpond, total([10, 20, 0])),
  ])
  expect published(count) == Results {
    district: "Vale",
    summary: "Ash leads by 240. At most 170 votes could remain. The lead is unassailable.",
    leader: "Ash",
    lead: 240,
    most_outstanding: 170,
    unassailable: true,
    counted: 830,
    electorate: 1700,
    places: 3,
    places_reporting: 3,
    candidates: [
      CandidateResult { name: "Ash", votes: 510 },
      CandidateResult { name: "Birch", votes: 270 },
      CandidateResult { name: "Cedar", votes: 50 },
    ],
    areas: [
      AreaResult {
        name: "North",
        votes: [500, 250, 50],
        most_outstanding: 0,
        places: 2,
        places_reporting: 2,
      },
      AreaResult {
        name: "South",
        votes: [10, 20, 0],
        most_outstanding: 170,
        places: 1,
        places_reporting: 1,
      },
    ],
  }
}

test "a lead that a silent area could exactly wipe out isn't unassailable" {
  results = published(count_after([(north, final_total([300, 500, 0]))]))
  expect not results.unassailable and results.lead == 200 and results.most_outstanding == 200
  expect results.summary.ends_with("The lead could still be lost.")
}

test "a finished tie has no leader" {
  results =
    published(count_after([(north, final_total([5, 0, 0])), (millpond, final_total([0, 0, 5]))]))
  expect results.summary == "The lead is tied. No votes remain."
  expect results.leader is none and not results.unassailable
}
