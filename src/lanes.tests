import random
import ./bits
import ./matching { Matcher }

fn outcome_for(words: [List<Unit>], painted: [Cubes], cube_count: Int) -> Outcome {
  var columns = Columns.new(cube_count)
  _ = columns.add([])
  span = columns.add(words.map(word => word[..]))
  columns.match_batch(span, Painting.of(painted))
}

test "it settles clashes, shortages and words whose units have to move" {
  words: List<List<Unit>> = [[0, 1], [4], [0, 2, 2], [2, 3, 3], [2, 2, 3, 3], [2, 5, 0]]
  outcome = outcome_for(words, [0b001, 0b001, 0b011, 0b101, 0, 0b110], each(8, 9))
  expect bits.members(~outcome.spelled) == [0, 1, 2, 4] and outcome.unsure == 0
}

test "the last unit can fill every cube" {
  cube_count = each(8, max_cubes)
  words = [List.filled(cube_count, u32(padding - 1)), List.filled(cube_count, u32(0))]
  all_cubes = bits.only(cube_count) - 1
  painted = List.filled(padding - 1, all_cubes >> 1) + [all_cubes]
  expect can_handle(cube_count, painted.size) and not can_handle(cube_count, painted.size + 1)
  expect outcome_for(words, painted, cube_count) == Outcome { spelled: ~u64(0b10), unsure: 0 }
}

test "where it's sure, it agrees with matching each word" (seed: u32) {
  var rng = random.new(seed), matcher = Matcher.new()
  cube_count = rng.between(1, max_cubes)
  painted = List.filled_by(rng.between(1, padding), _ => {
    var cubes: Cubes = 0
    for _ in 0..rng.below(8) { cubes |= bits.only(rng.below(cube_count)) }
    cubes
  })

  longest = rng.between(1, cube_count)
  words = List.filled_by(rng.between(1, lane_count), _ => {
    List.filled_by(rng.between(1, longest), _ => u32(rng.below(painted.size)))
  })

  outcome = outcome_for(words, painted, cube_count)
  for lane, word in words {
    can_spell = matcher.find_shortage(word, painted) is none
    expect bits.has(outcome.spelled, lane) == (can_spell and not bits.has(outcome.unsure, lane))
  }
}
