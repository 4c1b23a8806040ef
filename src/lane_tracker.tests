import ./targets { Target }

fn rechecked_batches(change: Change) -> List<Int> {
  all = List.filled_by(4, unit => Target { units: [u32(unit)], worth: Score { words: 1 } })
  words = Catalog.of(all, 2, 4)
  var fast = LaneTracker.new(words, [0b11, 0, 0b01, 0b10], 0.0)
  expect fast.try_change(change, 0.0) is :kept
  fast.findings.map(finding => finding.batch)
}

test "it rechecks the erased unit's spelled words, and the painted unit's others" {
  expect rechecked_batches(Change { first: 0, second: 1, cubes: 0b10 }) == [0, 1]
  expect rechecked_batches(Change { first: 0, second: 2, cubes: 0b10 }) == [0]
}
