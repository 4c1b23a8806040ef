import random
import ./model

test "each kind of verdict" {
  plan = Plan { cubes: [[0, 1, 2], [0]] }
  expect plan.judge([0, 1]) == :spelled([1, 0])
  expect plan.judge([1, 2]) == :short_of_cubes([0, 1], [0])
  expect plan.judge([0, 3]) == :short_of_cubes([1], [])
  expect plan.judge([0, 0, 0]) == :too_long
}

test "the checks refuse wrong evidence" {
  plan = Plan { cubes: [[0, 1, 2], [0]] }
  expect not plan.is_spelling([0, 1], [0, 0])
  expect not plan.is_spelling([0, 1], [0, 1])
  expect not plan.is_spelling([0, 1], [2, 0])
  expect not plan.is_spelling([0, 1], [1])
  expect not plan.is_shortage([0, 1], [0, 1], [0])
  expect not plan.is_shortage([0, 1], [1, 1], [0])
  expect not plan.is_shortage([0, 1], [1], [0])
}

test "a word is spelled just when some arrangement spells it" (seed: u32) {
  var rng = random.new(seed)
  faces: List<Face> = [none, 0, 1, 2, 3, 4, 5, 6, 7]
  plan = Plan {
    cubes: List.filled_by(5, _ => List.filled_by(rng.below(7), _ => faces[rng.below(faces.size)])),
  }

  for size in 1..=6 {
    word = List.filled_by(size, _ => u32(rng.below(8)))
    expect (plan.judge(word) is :spelled(_)) == model.can_spell(word, model.units_on(plan))
  }
}
