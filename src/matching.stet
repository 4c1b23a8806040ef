// Gives each unit of a word a different cube, or shows why that can't be done. This is bipartite
// matching by augmenting paths, with every set of cubes held as a bitmask.
part proofs/matching

import ./bits

pub const max_cubes = 64

// Bit i stands for cube i.
pub type Cubes = u64

// A letter or a letter group, by its number in the word list's alphabet.
pub type Unit = u32

// Why a word can't be spelled: the units at `positions` are painted only on `cubes`, and there are
// fewer of those cubes than of positions. By Hall's theorem, every such word has a shortage.
pub data Shortage { positions: u64, cubes: Cubes }

pub spec fn is_within(part: Cubes, whole: Cubes) -> Bool {
  every cube in 0..64 { not has_bit(part, cube) or has_bit(whole, cube) }
}

// Scratch space, which is reused so that a match neither allocates nor clears anything.
pub type Matcher {
  cube_at: [u8; max_cubes] = [0; max_cubes],  // by position in the word
  holder: [u8; max_cubes] = [0; max_cubes],  // by cube: the position that has it
  choices: [Cubes; max_cubes] = [0; max_cubes],  // by cube: all the cubes that its holder could use
  visited: [u8; max_cubes] = [0; max_cubes],  // by step of `make_room`: the cube that it looked at
  opened: [Cubes; max_cubes] = [0; max_cubes],  // by step: the cubes that it was first to reach
}

pub fn Matcher.new() -> Matcher { Matcher {} }

// The cube that a position got in the last match, if that found no shortage.
pub inline fn Matcher.cube(self, position: bits.Index) -> bits.Index { @cube_at[position] }

// Matches a word's units to cubes, where `painted[unit]` is the cubes that have a unit. Returns
// none if every unit got a cube.
pub inline fn Matcher.find_shortage(edit self, word: [Unit], painted: [Cubes]) -> Shortage? {
  require word.size <= max_cubes
  claim if result is none {
    every at, unit in word {
      has_bit(painted[unit], @cube_at[at])
        and every earlier in 0..at { @cube_at[earlier] != @cube_at[at] }
    }
  }

  claim if result is some(shortage) {
    shortage.cubes.count_ones() < shortage.positions.count_ones() and every at in 0..64 {
      if has_bit(shortage.positions, at) {
        at < word.size and is_within(painted[word[at]], shortage.cubes)
      }
    }
  }

  spec needs = word.map(unit => painted.get(unit) else 0)
  var used: Cubes = 0
  for position, unit in word {
    // The units so far are matched.
    invariant @has_placed(needs, position, used, -1)

    choices = painted[unit]
    free = choices & ~used
    if free != 0 {
      @give(bits.lowest(free), u8(position), choices)
      used |= bits.only(bits.lowest(free))
      continue
    }

    match @make_room(choices, edit used, proof_only(needs), proof_only(position)) {
      :freed(cube) => @give(cube, u8(position), choices)
      :crowded(cubes) => {
        return Shortage { positions: @rivals_of(position, cubes), cubes }
      }
    }
  }

  none
}

// A position that has no cube, and the holders of some cubes.
inline fn Matcher.rivals_of(self, position: bits.Index, cubes: Cubes) -> u64 {
  proved require every cube in 0..64 {
    if has_bit(cubes, cube) { @holder[cube] < position and @cube_at[@holder[cube]] == cube }
  }

  claim result.count_ones() == cubes.count_ones() + 1
  claim every at in 0..64 {
    if has_bit(result, at) {
      at == position or (at < position and has_bit(cubes, @cube_at[at]))
    }
  }

  var positions = bits.only(position), rest = cubes
  while rest != 0 {
    invariant is_within(rest, cubes)
      and positions.count_ones() + rest.count_ones() == cubes.count_ones() + 1
    invariant every at in 0..64 {
      if has_bit(positions, at) {
        at == position
          or (at < position and has_bit(cubes, @cube_at[at]) and not has_bit(rest, @cube_at[at]))
      }
    }

    holder = @holder[bits.lowest(rest)]
    proof lowest_member(rest)
    proof one_more_member(positions, holder)
    positions |= bits.only(holder)
    rest &= rest - 1
  }

  positions
}

type Room = freed(bits.Index) | crowded(Cubes)

// Frees one of the `wanted` cubes, which are all in use, by moving their holders to other cubes.
// For the proof, `needs` has each position's choices, and `count` of them have been placed.
inline fn Matcher.make_room(
  edit self,
  wanted: Cubes,
  edit used: Cubes,
  needs: ProofOnly<[Cubes]>,
  count: ProofOnly<Int>,
) -> Room {
  proved require @has_placed(needs, count, used, -1), is_within(wanted, used)
  claim match result {
    :freed(cube) =>
      has_bit(wanted, cube) and has_bit(used, cube) and @has_placed(needs, count, used, cube)
    :crowded(cubes) => @has_placed(needs, count, used, -1)
      and is_within(wanted, cubes)
      and is_within(cubes, used)
      and every cube in 0..64 { not has_bit(cubes, cube) or is_within(@choices[cube], cubes) }
  }

  var reached = wanted, waiting = wanted, steps = 0
  while waiting != 0 {
    invariant @has_placed(needs, count, used, -1) and used == old used
    invariant is_within(wanted, reached)
      and is_within(waiting, reached)
      and is_within(reached, used)
    invariant every step in 0..steps {
      has_bit(reached, @visited[step]) and not has_bit(waiting, @visited[step])
    }

    invariant every each in 0..64 {
      not has_bit(reached, each) or is_reached(each, wanted, @opened, steps)
    }

    invariant every each in 0..64 {
      not has_bit(reached, each) or has_bit(waiting, each) or is_within(@choices[each], reached)
    }

    cube = bits.lowest(waiting)
    opened = @choices[cube] & ~reached
    proof lowest_member(waiting)
    proof bit_by_bit(opened, used)
    @visited[steps] = u8(cube)
    @opened[steps] = opened
    steps += 1

    prove @has_trail(steps, wanted, used)
    free = opened & ~used
    if free != 0 {
      proof lowest_member(free)
      proof one_more_member(used, bits.lowest(free))
      used |= bits.only(bits.lowest(free))
      return :freed(
        @shift_holders(steps, bits.lowest(free), needs, count, proof_only(wanted), proof_only(used))
      )
    }

    reached |= opened
    waiting = (waiting & (waiting - 1)) | opened
  }

  :crowded(reached)
}

// Walks back along the path that led to a free cube, and moves each holder on it one cube along.
// Returns the cube at the start of the path, which is then vacant.
inline fn Matcher.shift_holders(
  edit self,
  steps: Int,
  free: bits.Index,
  needs: ProofOnly<[Cubes]>,
  count: ProofOnly<Int>,
  wanted: ProofOnly<Cubes>,
  used: ProofOnly<Cubes>,
) -> bits.Index {
  proved require @has_placed(needs, count, used, free),
    has_bit(used, free),
    @has_trail(steps, wanted, used)
  proved require is_reached(free, wanted, @opened, steps),
    every step in 0..steps { @visited[step] != free }
  claim has_bit(wanted, result)
    and has_bit(used, result)
    and @has_placed(needs, count, used, result)

  var vacant: bits.Index = free
  for step in reverse 0..steps {
    // They stay matched at each move, with one cube empty.
    invariant @has_placed(needs, count, used, vacant) and has_bit(used, vacant)
    invariant @has_trail(step, wanted, used)
    invariant is_reached(vacant, wanted, @opened, step)
      and every earlier in 0..step { @visited[earlier] != vacant }

    if not bits.has(@opened[step], vacant) { continue }
    cube = @visited[step]
    @give(vacant, @holder[cube], @choices[cube])
    vacant = cube
  }

  vacant
}

inline fn Matcher.give(edit self, cube: bits.Index, position: u8, choices: Cubes) {
  @cube_at[position] = u8(cube)
  @holder[cube] = position
  @choices[cube] = choices
}
