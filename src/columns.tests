import random
import ./bits
import ./matching { Matcher }

fn outcome_for(words: [List<Unit>], painted: [Cubes], cube_count: Int) -> Outcome {
  var columns = Columns.new(cube_count)
  _ = columns.add([])
  span = columns.add(words.map(word => word[..]))
  columns.match_batch(span, CubeMasks.of(painted))
}

test "it settles clashes, shortages and words whose units have to move" {
  words: List<List<Unit>> = [[0, 1], [4], [0, 2, 2], [2, 3, 3], [2, 2, 3, 3], [2, 5, 0]]

  // One long word has the whole batch matched greedily.
  last = List.filled(each(1, 7), u32(4))
  outcome = outcome_for(words + [last], [0b001, 0b001, 0b011, 0b101, 0, 0b110], each(8, 9))
  expect bits.members(~outcome.spelled) == [0, 1, 2, 4, 6] and outcome.unsure == 0
}

test "the last unit can fill every cube" {
  cube_count = each(8, max_cubes)
  words = [List.filled(cube_count, u32(max_units - 1)), List.filled(cube_count, u32(0))]
  all_cubes = bits.only(cube_count) - 1
  painted = List.filled(max_units - 1, all_cubes >> 1) + [all_cubes]
  expect can_handle(cube_count, painted.size) and not can_handle(cube_count, painted.size + 1)
  expect outcome_for(words, painted, cube_count) == Outcome { spelled: ~u64(0b10), unsure: 0 }
}

test "a shortage is found among any of a word's units, and one more cube ends it" {
  (size, cube_count) = (each(1..=6), each(8, 16))
  for subset in 1..1 << size {
    for spare in 0..2 {
      (word, painted) = crowded_word(size, u64(subset), spare, cube_count)
      expect outcome_for([word], painted, cube_count).spelled % 2 == u64(spare)
    }
  }
}

test "and so it is in a word that's matched alone" {
  for subset in 1..1 << hall.longest_alone {
    for spare in 0..2 {
      (word, painted) = crowded_word(hall.longest_alone, u64(subset), spare, 9)
      short = ShortWord.of(word) else panic("it fits")
      expect CubeMasks.of(painted).can_spell(short) == (spare == 1)
    }
  }
}

// The units in `subset` share one cube too few, but for the spare ones. The others are on every
// cube.
fn crowded_word(size: Int, subset: u64, spare: Int, cube_count: Int) -> (List<Unit>, List<Cubes>) {
  shared = bits.only(subset.count_ones() - 1 + spare) - 1
  (List.filled_by(size, at => u32((subset >> at) & 1)), [bits.only(cube_count) - 1, shared])
}

test "where it's sure, it agrees with matching each word" (seed: u32) {
  var rng = random.new(seed), matcher = Matcher.new()
  cube_count = rng.between(1, max_cubes)
  painted = List.filled_by(rng.between(1, max_units), _ => {
    var cubes: Cubes = 0
    for _ in 0..rng.below(8) { cubes |= bits.only(rng.below(cube_count)) }
    cubes
  })

  longest = rng.between(1, cube_count)
  words = List.filled_by(rng.between(1, lane_count), _ => {
    List.filled_by(rng.between(1, longest), _ => u32(rng.below(painted.size)))
  })

  outcome = outcome_for(words, painted, cube_count)
  masks = CubeMasks.of(painted)
  for lane, word in words {
    can_spell = matcher.find_shortage(word, painted) is none
    expect bits.has(outcome.spelled, lane) == (can_spell and not bits.has(outcome.unsure, lane))
    if ShortWord.of(word) is some(short) { expect masks.can_spell(short) == can_spell }
  }
}
