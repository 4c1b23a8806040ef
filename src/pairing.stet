// Whether it would save paint to choose differently which cube becomes which of a plan's cubes.
import ./plan { Plan }

// To become the goal, a cube needs at least the faces that it doesn't have yet, whatever order they
// go in. A new cube needs no repainting.
fn cost(given: Plan, cube: Int, repainted: Plan, goal: Int) -> Int {
  require 0 <= goal < repainted.cubes.size
  claim 0 <= result <= plan.faces_per_cube

  had = given.cubes.get(cube) else return 0
  repainted.cubes[goal].count(face => face is not none and not had.has(face))
}

// Whichever goal each cube is given, new ones included, at least so many faces have to change.
pub spec fn takes_at_least(given: Plan, repainted: Plan, changes: Int) -> Bool {
  every goals: List<Int> {
    if is_permutation(goals, range_list(0, repainted.cubes.size)) {
      range_list(0, goals.size).sum(cube => cost(given, cube, repainted, goals[cube])) >= changes
    }
  }
}

// The evidence is a price for each goal, at which no cube would gain by trading its own for
// another. The prices cancel out in any ring of trades, so that can't gain either.
pub fn wastes_nothing(given: Plan, repainted: Plan, changes: Int) -> Bool {
  claim if result { takes_at_least(given, repainted, changes) }

  count = repainted.cubes.size
  own = List.filled_by(count, cube => cost(given, cube, repainted, cube))
  prices = settled_prices(count, (cube, goal) => cost(given, cube, repainted, goal) - own[cube])
  if own.sum() < changes or not no_trade_gains(given, repainted, own, prices) { return false }

  prove every goals: List<Int> {
    if is_permutation(goals, range_list(0, count)) {
      range_list(0, goals.size).sum(cube => cost(given, cube, repainted, goals[cube])) >= own.sum()
    }
  } by {
    prices_cancel(given, repainted, own, prices, goals)
  }

  true
}

// These are shortest paths, by Bellman and Ford. They settle unless some ring of trades gains.
fn settled_prices(count: Size, extra_cost: fn(Int, Int) -> Int) -> List<Int> {
  claim result.size == count

  var prices = List.filled(count, 0)
  for _ in 0..count {
    for cube in 0..count {
      for goal in 0..count {
        prices[goal] = min(prices[goal], prices[cube] + extra_cost(cube, goal))
      }
    }
  }

  prices
}

fn no_trade_gains(given: Plan, repainted: Plan, own: [Int], prices: [Int]) -> Bool {
  own.size == prices.size == repainted.cubes.size and every cube in 0..own.size {
    every goal in 0..own.size {
      own[cube] - prices[cube] <= cost(given, cube, repainted, goal) - prices[goal]
    }
  }
}

proof fn prices_cancel(given: Plan, repainted: Plan, own: [Int], prices: [Int], goals: [Int]) {
  require no_trade_gains(given, repainted, own, prices)
  claim if is_permutation(goals, range_list(0, own.size)) {
    range_list(0, goals.size).sum(cube => cost(given, cube, repainted, goals[cube])) >= own.sum()
  }

  cubes = range_list(0, own.size)
  if is_permutation(goals, cubes) {
    // Each goal is sold once and bought once.
    permutation_sum(goals, cubes, goal => prices.get(goal) else 0)
    trades_add_up(given, repainted, own, prices, goals, own.size)
  }
}

// The first `count` cubes don't gain together, once they've paid the differences in price.
proof fn trades_add_up(
  given: Plan,
  repainted: Plan,
  own: [Int],
  prices: [Int],
  goals: [Int],
  count: Int,
) {
  require no_trade_gains(given, repainted, own, prices)
  require 0 <= count <= own.size,
    goals.size == own.size,
    every goal in goals { 0 <= goal < own.size }
  decreases count
  claim own[..count].sum() - range_list(0, count).sum(goal => prices.get(goal) else 0)
    <= range_list(0, count).sum(cube => cost(given, cube, repainted, goals[cube]))
      - goals[..count].sum(goal => prices.get(goal) else 0)

  if count > 0 {
    trades_add_up(given, repainted, own, prices, goals, count - 1)
  }
}
