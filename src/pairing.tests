test "waste is seen in a swap, in a longer ring of trades, and beside a new cube" {
  given = Plan { cubes: [[0, 1], [2, 3], [4, 5]] }
  expect not wastes_nothing(given, Plan { cubes: [[3, 2], [0, 1], [4, 5]] }, 4)
  expect not wastes_nothing(given, Plan { cubes: [[0, 1, 2], [2, 3], [4, 5], [0, 1]] }, 1)

  // Here no two cubes gain by trading, but all three do.
  ring = Plan { cubes: [[0, 4, 5], [2, 0, 1], [4, 2, 3]] }
  expect not wastes_nothing(given, ring, 6)
}

test "a tie isn't waste, but a face that only moves on its cube is" {
  given = Plan { cubes: [[0, 1], [0, 2, none]] }
  expect wastes_nothing(given, Plan { cubes: [[0, 3], [0, 4, none], [5]] }, 2)
  expect not wastes_nothing(given, Plan { cubes: [[1, 0], [0, 2]] }, 2)
}
