// By Hall's theorem, a word can be spelled just when every subset of its units is on at least as
// many cubes as it has units. Counting them all takes no branches and hardly waits for a result, so
// for a short word it's quicker than looking for a match.
part proofs/hall

import ./lane { Lane, choices_in, code_count, lanes_at_least }
import ./shortage { confined_to, is_within }

pub const longest_in_lanes = 6
pub const longest_alone = 9

// Takes one word in each lane, with a column of codes for each position. Returns the lanes that can
// be spelled.
pub inline fn spelled_lanes<M: Lane + Plain, width, parts, size>(
  all_vectors: [[M; width]],
  painted: [M; code_count],
) -> u64 {
  claim every p in 0..parts {
    every k in 0..width {
      has_bit(result, p * width + k)
        != shortage.exists_in(choices_in<M, width, parts, size>(all_vectors, painted, p, k))
    }
  }

  vectors = all_vectors[..size * parts]
  var spelled: u64 = 0
  for part in 0..parts {
    invariant every p in 0..parts {
      every k in 0..width {
        has_bit(spelled, p * width + k)
          == (p < part
            and not shortage.exists_in(
              choices_in<M, width, parts, size>(all_vectors, painted, p, k)
            ))
      }
    }

    var choices = [[M.empty(); width]; size]
    for at in 0..size { choices[at] = look_up(vectors[at * parts + part], painted) }

    prove every k in 0..width {
      lane_of(choices, k) == choices_in<M, width, parts, size>(all_vectors, painted, part, k)
    }

    in_part = spelled_in_vector(choices)
    spelled |= in_part << (part * width)
  }

  spelled
}

inline fn spelled_in_vector<M: Lane + Plain, width, size>(choices: [[M; width]; size]) -> u64 {
  claim every k in 0..64 {
    has_bit(result, k) == (k < width and not shortage.exists_in(lane_of(choices, k)))
  }

  fewest = fewest_cubes(choices)
  var enough = u64.max_value()
  for at in 0..size {
    invariant every k in 0..64 {
      has_bit(enough, k)
        == (at == 0
          or (k < width
            and every units in 1..at + 1 { have_enough(lane_of(choices, k), units, 1 << size) }))
    }

    these = lanes_at_least([fewest[at]], [[M.number(at + 1); width]])
    prove every k in 0..64 {
      has_bit(these, k) == (k < width and have_enough(lane_of(choices, k), at + 1, 1 << size))
    }

    enough &= these
  }

  prove every k in 0..width {
    has_bit(enough, k) != shortage.exists_in(lane_of(choices, k))
  } by {
    every_size_is_every_subset(lane_of(choices, k))
  }

  enough
}

// The fewest cubes that any one unit is on, then any two units, and so on.
inline fn fewest_cubes<M: Lane + Plain, width, size>(
  choices: [[M; width]; size],
) -> [[M; width]; size] {
  claim every at in 0..size { tells_if_enough(result[at], choices, at + 1, 1 << size) }

  front = cubes_by_subset<M, width, size, 8>(choices, 0, 3)
  back = cubes_by_subset<M, width, size, 8>(choices, 3, size - 3)
  var fewest = [[M.empty(); width]; size]
  for subset in 1..1 << size {
    invariant every at in 0..size {
      subset < 1 << (at + 1) or tells_if_enough(fewest[at], choices, at + 1, subset)
    }

    units = subset.count_ones()
    is_first = subset == (1 << units) - 1
    cubes = count(union(front[subset % 8], back[subset / 8]))
    proof size_counts_bits(subset)
    prove every k in 0..width {
      cubes[k].widened() == cubes_of(lane_of(choices, k), 0, subset).count_ones()
    } by {
      subset_splits(lane_of(choices, k), 0, 3, subset % 8, subset / 8)
    }

    fewest[units - 1] = if is_first { cubes } else { least(fewest[units - 1], cubes) }
    prove every at in 0..size {
      every k in 0..width {
        subset + 1 < 1 << (at + 1)
          or (fewest[at][k].widened() >= at + 1)
            == have_enough(lane_of(choices, k), at + 1, subset + 1)
      }
    } by {
      one_more_subset(lane_of(choices, k), at + 1, subset)
      first_subset_of_its_size(0, at + 1)
    }
  }

  fewest
}

// Takes one word of nine units, with a lane for each subset of the first five. `choices` has the
// cubes that the unit at each position is on.
pub inline fn can_spell(choices: [u16; longest_alone]) -> Bool {
  claim result != shortage.exists_in(choices)

  front = cubes_by_lane(choices)
  rest = [[choices[5]; 32], [choices[6]; 32], [choices[7]; 32], [choices[8]; 32]]
  back = cubes_by_subset<u16, 32, 4, 16>(rest, 0, 4)
  prove every subset in 0..16 {
    every k in 0..32 { back[subset][k] == cubes_of(choices, 5, subset) }
  }

  // The units that a subset leaves out make up its cubes to nine.
  prove every k in 0..32 { size_of(k) <= 5 }
  var fewest = [u16(longest_alone); 32]
  for subset in 0..16 {
    invariant every k in 0..32 {
      (fewest[k] >= 4 + size_of(k))
        == every done in 0..subset { has_enough(choices, k + 32 * done) }
    }

    left_out = u16(4 - subset.count_ones())
    counts = count(union(front, back[subset]))
    made_up = vector_of<u16, 32>(k => counts[k] + left_out)
    proof size_counts_bits(subset)
    prove every k in 0..32 {
      (made_up[k] >= 4 + size_of(k)) == has_enough(choices, k + 32 * subset)
    } by {
      subset_splits(choices, 0, 5, k, subset)
    }

    fewest = least(fewest, made_up)
  }

  enough = lanes_at_least([fewest], [front_subsets.needed])
  prove every k in 0..64 {
    has_bit(enough, k)
      == (k < 32 and every subset in 0..16 { has_enough(choices, k + 32 * subset) })
  }

  proof lanes_find_every_shortage(choices, enough)
  enough == u64(u32.max_value())
}

inline fn cubes_by_lane(choices: [u16; longest_alone]) -> [u16; 32] {
  claim every k in 0..32 { result[k] == cubes_of(choices, 0, k) }

  var front = [u16(0); 32]
  for at in 0..5 {
    invariant every k in 0..32 { front[k] == cubes_of(choices, 0, k % (1 << at)) }

    added = vector_of<u16, 32>(k => choices[at] & front_subsets.has[at][k])
    prove every k in 0..32 {
      (front[k] | added[k]) == cubes_of(choices, 0, k % (1 << (at + 1)))
    } by {
      one_more_bit(choices, at, k)
    }

    front = union(front, added)
  }

  front
}

// By lane: all ones if its subset has a position, and nine less the units that it leaves out.
type FrontSubsets { has: [[u16; 32]; 5], needed: [u16; 32] }
  claim every at in 0..5 {
    every k in 0..32 {
      @has[at][k] == if ((k >> at) & 1) == 1 { u16.max_value() } else { 0 }
    }
  }
  claim every k in 0..32 { @needed[k] == 4 + size_of(k) }

const front_subsets = FrontSubsets.new()

fn FrontSubsets.new() -> FrontSubsets {
  var has = [[u16(0); 32]; 5]
  for at in 0..5 {
    has[at] = vector_of<u16, 32>(k => if ((k >> at) & 1) == 1 { u16.max_value() } else { 0 })
  }

  prove every k in 0..32 { size_of(k) == k.count_ones() }
  FrontSubsets { has, needed: vector_of<u16, 32>(k => u16(4 + k.count_ones())) }
}

// The cubes that each subset of some units is on. They're the `units` positions from `start`.
inline fn cubes_by_subset<M: Lane + Plain, width, size, room>(
  choices: [[M; width]; size],
  start: Int,
  units: Int,
) -> [[M; width]; room] {
  proved require 0 <= start
    and 0 <= units <= 4
    and start + units <= choices.size
    and 1 << units <= room
  claim every subset in 0..1 << units { has_cubes_of(result[subset], choices, start, subset) }

  var cubes = [[M.empty(); width]; room]
  for at in 0..units {
    for subset in 0..1 << at {
      invariant every done in 0..subset + (1 << at) {
        has_cubes_of(cubes[done], choices, start, done)
      }

      more = union(cubes[subset], choices[start + at])
      prove every k in 0..width {
        more[k].widened() == cubes_of(lane_of(choices, k), start, subset + (1 << at))
      } by {
        one_more_unit(lane_of(choices, k), start, at, subset)
      }

      cubes[subset + (1 << at)] = more
    }
  }

  cubes
}

inline fn look_up<M: Lane + Plain, width>(
  codes: [M; width],
  painted: [M; code_count],
) -> [M; width] {
  claim every k in 0..width { result[k].widened() == codes[k].look_up(painted).widened() }

  vector_of<M, width>(k => codes[k].look_up(painted))
}

inline fn union<M: Lane + Plain, width>(a: [M; width], b: [M; width]) -> [M; width] {
  claim every k in 0..width { result[k].widened() == (a[k].widened() | b[k].widened()) }

  vector_of<M, width>(k => a[k].plus(b[k]))
}

inline fn count<M: Lane + Plain, width>(sets: [M; width]) -> [M; width] {
  claim every k in 0..width { result[k].widened() == sets[k].widened().count_ones() }

  vector_of<M, width>(k => sets[k].count())
}

inline fn least<M: Lane + Plain, width>(a: [M; width], b: [M; width]) -> [M; width] {
  claim every k in 0..width { result[k].widened() == min(a[k].widened(), b[k].widened()) }

  vector_of<M, width>(k => a[k].least(b[k]))
}

inline fn vector_of<M: Lane + Plain, width>(value: fn(Int) -> M) -> [M; width] {
  var vector = [M.empty(); width]
  for k in 0..width { vector[k] = value(k) }
  vector
}
