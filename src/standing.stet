// Who is ahead, and whether they can still be caught.

pub type Standing =
  // Two or more candidates share first place, as they all do before any votes are in.
  | level
  | ahead(leader: Size, lead: Int)
  | unassailable(leader: Size, lead: Int)

pub spec fn leads_by_more_than(votes: [Int], leader: Int, margin: Int) -> Bool {
  0 <= leader < votes.size
    and every rival in 0..votes.size { rival == leader or votes[leader] - votes[rival] > margin }
}

pub fn Standing.of(votes: [Int], outstanding: Int) -> Standing {
  require votes.size >= 2, outstanding >= 0
  claim match result {
    :level => every at in 0..votes.size { not leads_by_more_than(votes, at, 0) }
    :ahead(leader, lead) => 0 < lead <= outstanding and is_exact_lead(votes, leader, lead)
    :unassailable(leader, lead) => lead > outstanding and is_exact_lead(votes, leader, lead)
  }

  var leader: Size = 0, second: Size = 1
  if votes[1] > votes[0] { (leader, second) = (1, 0) }
  for at in 2..votes.size {
    invariant leader < at and second < at and leader != second and votes[second] <= votes[leader]

    // `second` is the best of the rest, so the lead over it is the smallest.
    invariant every seen in 0..at { seen == leader or votes[seen] <= votes[second] }

    if votes[at] > votes[leader] {
      (leader, second) = (at, leader)
    } else if votes[at] > votes[second] {
      second = at
    }
  }

  lead = votes[leader] - votes[second]
  if lead == 0 { return :level }
  if lead > outstanding { :unassailable(leader, lead) } else { :ahead(leader, lead) }
}

pub spec fn is_exact_lead(votes: [Int], leader: Int, lead: Int) -> Bool {
  leads_by_more_than(votes, leader, lead - 1) and not leads_by_more_than(votes, leader, lead)
}

// However the outstanding votes are shared out, nobody catches an unassailable leader, even to tie.
pub proof fn unassailable_leader_wins(votes: [Int], outstanding: Int, late: [Int]) {
  require votes.size >= 2, outstanding >= 0, late.size == votes.size
  require late.sum() <= outstanding, every share in late { share >= 0 }
  claim if Standing.of(votes, outstanding) returns standing {
    if standing is :unassailable(leader, _) {
      every rival in 0..votes.size {
        rival == leader or votes[rival] + late[rival] < votes[leader] + late[leader]
      }
    }
  }
}

test "a lead has to exceed the outstanding votes, since a tie isn't a win" {
  expect Standing.of([10, 50, 30], 20) == :ahead(1, 20)
  expect Standing.of([10, 50, 30], 19) == :unassailable(1, 20)
  expect Standing.of([30, 10, 31], 0) == :unassailable(2, 1)
}

test "a tie has no leader, even when the count is over" {
  expect Standing.of([0, 0], 100) == :level
  expect Standing.of([7, 3, 7], 0) == :level
}
