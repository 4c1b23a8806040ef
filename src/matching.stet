// Gives each unit of a word a different cube, or shows why that can't be done. This is bipartite
// matching by augmenting paths, with every set of cubes held as a bitmask.
import ./bits

pub const max_cubes = 64

// Bit i stands for cube i.
pub type Cubes = u64

// A letter or a letter group, by its number in the word list's alphabet.
pub type Unit = u32

// Why a word can't be spelled: the units at `positions` are painted only on `cubes`, and there are
// fewer of those cubes than of positions. By Hall's theorem, every such word has a shortage.
pub data Shortage { positions: u64, cubes: Cubes }

// Scratch space, which is reused so that a match neither allocates nor clears anything.
pub type Matcher {
  cube_at: [u8; max_cubes] = [0; max_cubes],  // by position in the word
  holder: [u8; max_cubes] = [0; max_cubes],  // by cube: the position that has it
  choices: [Cubes; max_cubes] = [0; max_cubes],  // by cube: all the cubes that its holder could use
  visited: [u8; max_cubes] = [0; max_cubes],  // by step of `make_room`: the cube that it looked at
  opened: [Cubes; max_cubes] = [0; max_cubes],  // by step: the cubes that it was first to reach
}

pub fn Matcher.new() -> Matcher { Matcher {} }

// The cube that a position got in the last match, if that found no shortage.
pub inline fn Matcher.cube(self, position: bits.Index) -> bits.Index { @cube_at[position] }

// Matches a word's units to cubes, where `painted[unit]` is the cubes that have a unit. Returns
// none if every unit got a cube.
pub inline fn Matcher.find_shortage(edit self, word: [Unit], painted: [Cubes]) -> Shortage? {
  require word.size <= max_cubes

  var used: Cubes = 0
  for position, unit in word {
    choices = painted[unit]
    free = choices & ~used
    if free != 0 {
      @give(bits.lowest(free), u8(position), choices)
      used |= bits.only(bits.lowest(free))
      continue
    }

    match @make_room(choices, edit used) {
      :freed(cube) => @give(cube, u8(position), choices)
      :crowded(cubes) => {
        var positions = bits.only(position)
        bits.for_each(cubes, cube => { positions |= bits.only(@holder[cube]) })
        return Shortage { positions, cubes }
      }
    }
  }

  none
}

type Room = freed(bits.Index) | crowded(Cubes)

// Frees one of the `wanted` cubes, which are all in use, by moving their holders to other cubes.
inline fn Matcher.make_room(edit self, wanted: Cubes, edit used: Cubes) -> Room {
  var reached = wanted, waiting = wanted, steps = 0
  while waiting != 0 {
    cube = bits.lowest(waiting)
    opened = @choices[cube] & ~reached
    @visited[steps] = u8(cube)
    @opened[steps] = opened
    steps += 1

    free = opened & ~used
    if free != 0 {
      used |= bits.only(bits.lowest(free))
      return :freed(@shift_holders(steps, bits.lowest(free)))
    }

    reached |= opened
    waiting = (waiting & (waiting - 1)) | opened
  }

  :crowded(reached)
}

// Walks back along the path that led to a free cube, and moves each holder on it one cube along.
// Returns the cube at the start of the path, which is then vacant.
inline fn Matcher.shift_holders(edit self, steps: Int, free: bits.Index) -> bits.Index {
  var vacant: bits.Index = free
  for step in reverse 0..steps {
    if not bits.has(@opened[step], vacant) { continue }
    cube = @visited[step]
    @give(vacant, @holder[cube], @choices[cube])
    vacant = cube
  }

  vacant
}

inline fn Matcher.give(edit self, cube: bits.Index, position: u8, choices: Cubes) {
  @cube_at[position] = u8(cube)
  @holder[cube] = position
  @choices[cube] = choices
}
