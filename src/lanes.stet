// Matches 64 words to the cubes side by side, with one word in each lane of a vector.
//
// Each unit in turn takes a free cube, if it can one that no later unit is on. That spells nearly
// every word that can be spelled. Two sweeps then spread from the units that got no cube, through
// the units that hold their cubes, to those units' other cubes. They either reach a free cube, or
// close in on a shortage. The few words that this doesn't settle are left for src/matching.stet.
import ./matching { Cubes, Unit }

pub const lane_count = 64

// One shuffle looks up a unit's cubes in a table of this size. Its last entry is on no cube, and
// pads the shorter words.
const code_count = 64
const padding = code_count - 1
const max_cubes = 16

pub fn can_handle(cube_count: Int, unit_count: Int) -> Bool {
  cube_count <= max_cubes and unit_count <= padding
}

// The cubes that each unit is on, in both widths of lane. `narrow` has only the first eight.
pub type Painting {
  narrow: [u8; code_count] = [0; code_count],
  wide: [u16; code_count] = [0; code_count],
}

pub fn Painting.of(painted: [Cubes]) -> Painting {
  var painting = Painting {}
  for unit, cubes in painted { painting.set(u32(unit), cubes) }
  painting
}

pub inline fn Painting.set(edit self, unit: Unit, cubes: Cubes) {
  @narrow[unit] = u8(cubes % 256)
  @wide[unit] = u16(cubes)
}

// Batches of words, laid end to end. Each has a column of 64 lanes for each position in its words,
// and then a column of their sizes. A column is one vector for up to eight cubes, and else two.
pub type Columns = narrow(List<[u8; 64]>) | wide(List<[u16; 32]>)

// Where a batch's first vector is, and how many positions it has.
pub type Span { start: u32, size: u8 }

pub fn Columns.new(cube_count: Int) -> Columns {
  if cube_count <= 8 { :narrow([]) } else { :wide([]) }
}

pub fn Columns.add(edit self, words: [[Unit]]) -> Span {
  require words.size <= lane_count

  size = max(words.map(word => word.size).max() else 0, 3)
  var cells = List.filled(size * lane_count, u8(padding)) + List.filled(lane_count, u8(0))
  for lane, word in words {
    for at, unit in word { cells[at * lane_count + lane] = u8(unit) }
    cells[size * lane_count + lane] = u8(word.size)
  }

  start = match edit self {
    :narrow(vectors) => add_vectors(edit vectors, cells)
    :wide(vectors) => add_vectors(edit vectors, cells.map(cell => u16(cell)))
  }

  Span { start: u32(start), size: u8(size) }
}

// Returns where they start.
fn add_vectors<M: Mask + Plain, width>(edit vectors: List<[M; width]>, cells: [M]) -> Size {
  start = vectors.size
  for chunk in cells.chunks(width) {
    var vector = [M.empty(); width]
    vector[..].copy_from(chunk)
    vectors.push(vector)
  }

  start
}

// Sets of lanes. A word that's in neither can't be spelled, and an empty lane counts as spelled.
pub data Outcome { spelled: u64, unsure: u64 }

pub inline fn Columns.match_batch(self, span: Span, painting: Painting) -> Outcome {
  match self {
    :narrow(vectors) => match_any_size<u8, 64, 1>(vectors[span.start..], span.size, painting.narrow)
    :wide(vectors) => match_any_size<u16, 32, 2>(vectors[span.start..], span.size, painting.wide)
  }
}

// Each common size gets its own copy of the code, which keeps its columns in registers.
simd fn match_any_size<M: Mask + Plain, width, parts>(
  vectors: [[M; width]],
  size: Int,
  painted: [M; code_count],
) -> Outcome {
  match size {
    3 => match_columns<M, width, parts, 3>(vectors, 3, painted)
    4 => match_columns<M, width, parts, 4>(vectors, 4, painted)
    5 => match_columns<M, width, parts, 5>(vectors, 5, painted)
    6 => match_columns<M, width, parts, 6>(vectors, 6, painted)
    7 => match_columns<M, width, parts, 7>(vectors, 7, painted)
    8 => match_columns<M, width, parts, 8>(vectors, 8, painted)
    9 => match_columns<M, width, parts, 9>(vectors, 9, painted)
    else => match_columns<M, width, parts, max_cubes>(vectors, size, painted)
  }
}

// A column's parts take each step together, so that one can run while the other waits for a result.
inline fn match_columns<M: Mask + Plain, width, parts, room>(
  all_vectors: [[M; width]],
  size: Int,
  painted: [M; code_count],
) -> Outcome {
  vectors = all_vectors[..(size + 1) * parts]
  var choices = [[[M.empty(); width]; parts]; room], rivaled = [[[M.empty(); width]; parts]; room]
  var wanted = [[M.empty(); width]; parts]
  for at in reverse 0..size {
    each_lane(parts, width, (p, k) => {
      choices[at][p][k] = vectors[at * parts + p][k].look_up(painted)
      rivaled[at][p][k] = wanted[p][k]
      wanted[p][k] = wanted[p][k].plus(choices[at][p][k])
    })
  }

  var held = [[[M.empty(); width]; parts]; room], used = [[M.empty(); width]; parts]
  for at in 0..size {
    each_lane(parts, width, (p, k) => {
      free = choices[at][p][k].minus(used[p][k])
      best = free.minus(rivaled[at][p][k])
      held[at][p][k] = (if best.is_empty() { free } else { best }).lowest()
      used[p][k] = used[p][k].plus(held[at][p][k])
    })
  }

  // A unit has to look for a cube if it holds none, or if a sweep has reached the one it holds. The
  // first sweep goes backward, since a unit is only kept from a cube by an earlier one.
  var reached = [[M.empty(); width]; parts], further = [[M.empty(); width]; parts]
  for at in reverse 0..size {
    each_lane(parts, width, (p, k) => {
      is_looking = held[at][p][k].minus(reached[p][k]).is_empty()
      reached[p][k] = if is_looking { reached[p][k].plus(choices[at][p][k]) } else { reached[p][k] }
    })
  }

  each_lane(parts, width, (p, k) => { further[p][k] = reached[p][k] })
  for at in 1..size {
    each_lane(parts, width, (p, k) => {
      is_looking = held[at][p][k].minus(reached[p][k]).is_empty()
      further[p][k] = if is_looking { further[p][k].plus(choices[at][p][k]) } else { further[p][k] }
    })
  }

  // Reaching a free cube makes room for one more unit, though perhaps not for two.
  spelled = lanes_where(parts, width, (p, k) => {
    freed = further[p][k].minus(used[p][k]).lowest()
    used[p][k].plus(freed).has_at_least(vectors[size * parts + p][k])
  })

  closed = lanes_where(
    parts,
    width,
    (p, k) => further[p][k].minus(used[p][k].among(reached[p][k])).is_empty(),
  )
  Outcome { spelled, unsure: ~(spelled | closed) }
}

inline fn each_lane(parts: Int, width: Int, visit: fn(Int, Int)) {
  for part in 0..parts {
    for k in 0..width { visit(part, k) }
  }
}

inline fn lanes_where(parts: Int, width: Int, holds: fn(Int, Int) -> Bool) -> u64 {
  var found: u64 = 0
  for part in 0..parts {
    var in_part: u64 = 0
    for k in 0..width {
      in_part |= if holds(part, k) { u64(1) << k } else { 0 }
    }

    found |= in_part << (part * width)
  }

  found
}

// One lane's set of cubes. A lane holds a unit's number or a word's size in the same type.
trait Mask {
  empty() -> Self
  plus(self, other: Self) -> Self
  among(self, other: Self) -> Self
  minus(self, other: Self) -> Self
  lowest(self) -> Self
  is_empty(self) -> Bool
  has_at_least(self, count: Self) -> Bool
  look_up(self, painted: [Self; code_count]) -> Self
}

u8 is Mask {
  inline fn empty() -> u8 { 0 }
  inline fn plus(self, other: u8) -> u8 { self | other }
  inline fn among(self, other: u8) -> u8 { self & other }
  inline fn minus(self, other: u8) -> u8 { self & ~other }
  inline fn lowest(self) -> u8 { self & (0 -% self) }
  inline fn is_empty(self) -> Bool { self == 0 }
  inline fn has_at_least(self, count: u8) -> Bool { u8(@count_ones()) >= count }
  inline fn look_up(self, painted: [u8; code_count]) -> u8 { painted[Int(self % code_count)] }
}

u16 is Mask {
  inline fn empty() -> u16 { 0 }
  inline fn plus(self, other: u16) -> u16 { self | other }
  inline fn among(self, other: u16) -> u16 { self & other }
  inline fn minus(self, other: u16) -> u16 { self & ~other }
  inline fn lowest(self) -> u16 { self & (0 -% self) }
  inline fn is_empty(self) -> Bool { self == 0 }
  inline fn has_at_least(self, count: u16) -> Bool { u16(@count_ones()) >= count }
  inline fn look_up(self, painted: [u16; code_count]) -> u16 { painted[Int(self % code_count)] }
}
