test "a word with the repainted unit isn't rechecked unless the face matters to it" {
  words: List<List<Unit>> = [[0], [0, 0], [1], [2, 0]]
  all = words.map(units => Target { units, worth: Score { importance: 1, words: 1 } })
  var general = WatchTracker.new(all, 2, [0b11, 0, 0], 0.0)
  expect general.try_change(Change { first: 0, second: 1, cubes: 0b10 }, 0.0) is :kept
  expect bits.members(general.affected[0]) == [1, 2]
}
