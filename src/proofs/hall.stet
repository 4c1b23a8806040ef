// Why counting each subset's cubes finds every shortage. A subset of a word's units is a number,
// whose lowest bit stands for the unit at `start`.
part of hall

spec fn lane_of<M: Lane + Plain, width>(vectors: [[M; width]], k: Int) -> [u16] {
  opaque

  claim result.size == vectors.size
  claim if 0 <= k < width {
    every at in 0..vectors.size { result[at] == vectors[at][k].widened() }
  }

  vectors.map(vector => if 0 <= k < width { vector[k].widened() } else { 0 })
}

spec fn cubes_of(choices: [u16], start: Int, subset: Int) -> u16 {
  opaque

  decreases subset

  if subset <= 0 { return 0 }
  rest = cubes_of(choices, start + 1, subset / 2)
  if subset % 2 == 1 { rest | (choices.get(start) else 0) } else { rest }
}

spec fn size_of(subset: Int) -> Int {
  opaque

  claim result >= 0
  decreases subset

  if subset <= 0 { 0 } else { size_of(subset / 2) + subset % 2 }
}

spec fn has_enough(choices: [u16], subset: Int) -> Bool {
  cubes_of(choices, 0, subset).count_ones() >= size_of(subset)
}

// Of the subsets before `end`, all those of so many units have enough cubes.
spec fn have_enough(choices: [u16], units: Int, end: Int) -> Bool {
  opaque

  every subset in 0..end { size_of(subset) != units or has_enough(choices, subset) }
}

spec fn has_cubes_of<M: Lane + Plain, width>(
  vector: [M; width],
  choices: [[M; width]],
  start: Int,
  subset: Int,
) -> Bool {
  every k in 0..width {
    vector[k].widened() == cubes_of(lane_of(choices, k), start, subset)
  }
}

spec fn tells_if_enough<M: Lane + Plain, width>(
  fewest: [M; width],
  choices: [[M; width]],
  units: Int,
  end: Int,
) -> Bool {
  every k in 0..width {
    (fewest[k].widened() >= units) == have_enough(lane_of(choices, k), units, end)
  }
}

// The units that are on no cubes but these.
spec fn confined_subset(choices: [u16], start: Int, cubes: u16) -> Int {
  decreases choices.size - start

  if not (0 <= start < choices.size) { return 0 }
  2 * confined_subset(choices, start + 1, cubes) + Int(is_within(choices[start], cubes))
}

proof fn subsets_find_every_shortage(choices: [u16]) {
  require choices.size <= 9
  claim shortage.exists_in(choices)
    == not every subset in 0..1 << choices.size { has_enough(choices, subset) }

  prove every subset in 0..1 << choices.size {
    has_enough(choices, subset) or shortage.exists_in(choices)
  } by {
    subset_is_confined(choices, 0, subset, cubes_of(choices, 0, subset))
  }

  if every subset in 0..1 << choices.size { has_enough(choices, subset) } {
    prove every cubes: u16 { confined_to(choices, cubes) <= cubes.count_ones() } by {
      confined_units_are_a_subset(choices, 0, cubes)
    }
  }
}

proof fn union_in_any_order(a: u16, b: u16, c: u16) { claim ((a | b) | c) == ((a | c) | b) by bits }

proof fn subset_is_confined(choices: [u16], start: Int, subset: Int, cubes: u16) {
  require 0 <= start <= choices.size <= 9, 0 <= subset < 1 << (choices.size - start)
  require is_within(cubes_of(choices, start, subset), cubes)
  claim confined_to(choices[start..], cubes) >= size_of(subset)
  decreases subset

  if subset > 0 {
    subset_is_confined(choices, start + 1, subset / 2, cubes)
    prove confined_to(choices[start..], cubes)
      == confined_to(choices[start + 1..], cubes) + Int(is_within(choices[start], cubes))
  }
}

proof fn confined_units_are_a_subset(choices: [u16], start: Int, cubes: u16) {
  require 0 <= start <= choices.size <= 9
  claim 0 <= confined_subset(choices, start, cubes) < 1 << (choices.size - start)
  claim is_within(cubes_of(choices, start, confined_subset(choices, start, cubes)), cubes)
  claim size_of(confined_subset(choices, start, cubes)) == confined_to(choices[start..], cubes)
  decreases choices.size - start

  if start < choices.size {
    confined_units_are_a_subset(choices, start + 1, cubes)
    prove confined_subset(choices, start, cubes) / 2 == confined_subset(choices, start + 1, cubes)
  }
}

// A subset is its first `count` units and the others.
proof fn subset_splits(choices: [u16], start: Int, count: Int, front: Int, back: Int) {
  require 0 <= count <= 9, 0 <= front < 1 << count, 0 <= back
  claim cubes_of(choices, start, front + (back << count))
    == (cubes_of(choices, start, front) | cubes_of(choices, start + count, back))
  claim size_of(front + (back << count)) == size_of(front) + size_of(back)
  decreases count

  if count > 0 {
    subset_splits(choices, start + 1, count - 1, front / 2, back)
    union_in_any_order(
      cubes_of(choices, start + 1, front / 2),
      cubes_of(choices, start + count, back),
      if front % 2 == 1 { choices.get(start) else 0 } else { 0 },
    )
  }
}

proof fn one_more_unit(choices: [u16], start: Int, at: Int, subset: Int) {
  require 0 <= start, 0 <= at <= 9, start + at < choices.size, 0 <= subset < 1 << at
  claim cubes_of(choices, start, subset + (1 << at))
    == (cubes_of(choices, start, subset) | choices[start + at])

  subset_splits(choices, start, at, subset, 1)
}

proof fn size_counts_bits(subset: Int) {
  require 0 <= subset < 512
  claim size_of(subset) == subset.count_ones()
  decreases subset

  if subset > 0 { size_counts_bits(subset / 2) }
}

// No subset of so many units comes before the one that has the first of them.
proof fn first_subset_of_its_size(subset: Int, size: Int) {
  require 0 <= size <= 9, 0 <= subset < 1 << size
  claim size_of(subset) <= size and (1 << size_of(subset)) - 1 <= subset
  claim size_of((1 << size) - 1) == size
  decreases size

  if size > 0 { first_subset_of_its_size(subset / 2, size - 1) }
}

proof fn one_more_subset(choices: [u16], units: Int, subset: Int) {
  require 1 <= units <= 9, 0 <= subset < 512
  claim have_enough(choices, units, subset + 1)
    == (have_enough(choices, units, subset)
      and (size_of(subset) != units or has_enough(choices, subset)))
  claim if subset <= (1 << units) - 1 { have_enough(choices, units, subset) }

  if subset <= (1 << units) - 1 {
    prove every earlier in 0..subset { size_of(earlier) != units }
  }
}

proof fn every_size_is_every_subset(choices: [u16]) {
  require choices.size <= 9
  claim shortage.exists_in(choices)
    == not every units in 1..choices.size + 1 { have_enough(choices, units, 1 << choices.size) }

  subsets_find_every_shortage(choices)
  if every units in 1..choices.size + 1 { have_enough(choices, units, 1 << choices.size) } {
    prove every subset in 0..1 << choices.size { has_enough(choices, subset) } by {
      first_subset_of_its_size(subset, choices.size)
      prove size_of(subset) == 0 or have_enough(choices, size_of(subset), 1 << choices.size)
    }
  }
}

proof fn one_more_bit(choices: [u16], at: Int, subset: Int) {
  require 0 <= at < 5, at < choices.size, 0 <= subset < 32
  claim cubes_of(choices, 0, subset % (1 << (at + 1)))
    == (cubes_of(choices, 0, subset % (1 << at))
      | if ((subset >> at) & 1) == 1 { choices[at] } else { 0 })

  one_more_unit(choices, 0, at, subset % (1 << at))
}

proof fn lanes_find_every_shortage(choices: [u16], enough: u64) {
  require choices.size == 9
  require every k in 0..64 {
    has_bit(enough, k) == (k < 32 and every back in 0..16 { has_enough(choices, k + 32 * back) })
  }

  claim (enough == 0xffff_ffff) != shortage.exists_in(choices)

  subsets_find_every_shortage(choices)
  low_half_is_full(enough)
  if enough == 0xffff_ffff {
    prove every subset in 0..512 { has_enough(choices, subset) }
  }
}

proof fn low_half_is_full(set: u64) {
  claim (set == 0xffff_ffff) == every k in 0..64 { has_bit(set, k) == (k < 32) } by bits
}
