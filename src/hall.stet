// By Hall's theorem, a word can be spelled just when every subset of its units is on at least as
// many cubes as it has units. Counting them all takes no branches and hardly waits for a result, so
// for a short word it's quicker than looking for a match.
import ./lane { Lane, code_count, lanes_at_least }

pub const longest_in_lanes = 6
pub const longest_alone = 9

// Takes one word in each lane, with a column of codes for each position. Returns the lanes that can
// be spelled.
pub inline fn spelled_lanes<M: Lane + Plain, width, parts, size>(
  all_vectors: [[M; width]],
  painted: [M; code_count],
) -> u64 {
  vectors = all_vectors[..size * parts]
  var spelled: u64 = 0
  for part in 0..parts {
    front =
      cubes_by_subset<M, width, 8>(3, (at, k) => vectors[at * parts + part][k].look_up(painted))
    back = cubes_by_subset<M, width, 8>(
      size - 3,
      (at, k) => vectors[(at + 3) * parts + part][k].look_up(painted),
    )

    // The fewest cubes that any one unit is on, then any two units, and so on.
    var fewest = [[M.empty(); width]; size]
    for subset in 1..1 << size {
      units = subset.count_ones()
      is_first = subset == (1 << units) - 1
      for k in 0..width {
        cubes = front[subset % 8][k].plus(back[subset / 8][k]).count()
        fewest[units - 1][k] = if is_first { cubes } else { fewest[units - 1][k].least(cubes) }
      }
    }

    var enough = u64.max_value()
    for at in 0..size {
      enough &= lanes_at_least([fewest[at]], [[M.number(at + 1); width]])
    }

    spelled |= enough << (part * width)
  }

  spelled
}

// Takes one word of nine units, with a lane for each subset of the first five. `choices` gives the
// cubes that the unit at a position is on.
pub inline fn can_spell(choices: fn(Int) -> u16) -> Bool {
  var front = [u16(0); 32]
  for at in 0..5 {
    cubes = choices(at)
    for k in 0..32 { front[k] |= cubes & front_subsets.has[at][k] }
  }

  // The units that a subset leaves out make up its cubes to nine.
  rest = [choices(5), choices(6), choices(7), choices(8)]
  back = cubes_by_subset<u16, 32, 16>(4, (at, _) => rest[at])
  var fewest = [u16(longest_alone); 32]
  for subset in 0..16 {
    left_out = u16(4 - subset.count_ones())
    for k in 0..32 {
      fewest[k] = min(fewest[k], u16((front[k] | back[subset][k]).count_ones()) + left_out)
    }
  }

  lanes_at_least([fewest], [front_subsets.needed]) == u64(u32.max_value())
}

// By lane: all ones if its subset has a position, and nine less the units that it leaves out.
type FrontSubsets { has: [[u16; 32]; 5] = [[0; 32]; 5], needed: [u16; 32] = [longest_alone; 32] }

const front_subsets = FrontSubsets.new()

fn FrontSubsets.new() -> FrontSubsets {
  var all = FrontSubsets {}
  for subset in 0..32 {
    for at in 0..5 {
      if ((subset >> at) & 1) == 1 {
        all.has[at][subset] = u16.max_value()
      } else {
        all.needed[subset] -= 1
      }
    }
  }

  all
}

inline fn cubes_by_subset<M: Lane + Plain, width, room>(
  units: Int,
  choices: fn(Int, Int) -> M,
) -> [[M; width]; room] {
  var cubes = [[M.empty(); width]; room]
  for at in 0..units {
    for subset in 0..1 << at {
      for k in 0..width {
        cubes[subset + (1 << at)][k] = cubes[subset][k].plus(choices(at, k))
      }
    }
  }

  cubes
}
