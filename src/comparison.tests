// Ann has claimed, with 100 seedlings from 1,000 seeds, under a guarantee of 85%.
fn award_beside(others: [(Seeds, Seedlings)]) -> Award? {
  var reports: List<Report> = [Report { nursery_id: "ann", seeds: 1_000, seedlings: 100 }]
  for i, (seeds, seedlings) in others {
    reports.push(Report { nursery_id: "{i}", seeds, seedlings })
  }

  compare("ann", 85, reports).award
}

test "a claim waits for two other reports" {
  expect award_beside([]) is none
  expect award_beside([(1_000, 0)]) is none
  expect award_beside([(1_000, 0), (1_000, 0)]) == some(:full)
}

test "exactly the guaranteed share isn't a poor result, and the buyer's own doesn't make it one" {
  expect award_beside([(1_000, 800), (1_000, 900)]) == some(:half)
  expect award_beside([(1_000, 800), (1_000, 899)]) == some(:full)
}

test "a large nursery weighs more than a small one" {
  expect award_beside([(10_000, 8_000), (100, 100), (100, 100)]) == some(:full)
  expect award_beside([(10_000, 9_000), (100, 0), (100, 0)]) == some(:half)
}
