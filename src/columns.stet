// Lays words out for vector code, and matches 64 of them to the cubes at once.
import ./greedy { Outcome }
import ./hall
import ./lane { Lane, code_count }
import ./matching { Cubes, Unit }

pub const lane_count = 64

// A unit's code is its number. The last two codes pad the shorter words: a unit on every cube is
// never short of them, and one on no cube never takes any.
const max_units = code_count - 2
const everywhere = max_units
const nowhere = max_units + 1

pub const max_narrow_cubes = 8
const max_cubes = 16

pub fn can_handle(cube_count: Int, unit_count: Int) -> Bool {
  cube_count <= max_cubes and unit_count <= max_units
}

// The cubes that each unit is on, in both widths of lane. `narrow` has only the first eight.
pub type CubeMasks {
  narrow: [u8; code_count] = [0; code_count],
  wide: [u16; code_count] = [0; code_count],
}

pub fn CubeMasks.of(painted: [Cubes]) -> CubeMasks {
  var masks = CubeMasks {}
  for unit, cubes in painted { masks.set(u32(unit), cubes) }
  masks.set(everywhere, u16.max_value())
  masks
}

pub inline fn CubeMasks.set(edit self, unit: Unit, cubes: Cubes) {
  @narrow[unit] = u8(cubes % 256)
  @wide[unit] = u16(cubes)
}

// Batches of words, laid end to end. Each has a column of 64 lanes for each position in its words,
// and if they're long, a column of their sizes. A column is one vector for up to eight cubes, and
// else two.
pub type Columns = narrow(List<[u8; 64]>) | wide(List<[u16; 32]>)

// Where a batch's first vector is, and how many positions it has.
pub type Span { start: u32, size: u8 }

pub fn Columns.new(cube_count: Int) -> Columns {
  if cube_count <= max_narrow_cubes { :narrow([]) } else { :wide([]) }
}

pub fn Columns.add(edit self, words: [[Unit]]) -> Span {
  require words.size <= lane_count

  size = padded_size(words.map(word => word.size).max() else 0)
  is_long = size > hall.longest_in_lanes
  var cells = List.filled(size * lane_count, u8(if is_long { nowhere } else { everywhere }))
  if is_long { cells.grow_by(lane_count, 0) }
  for lane, word in words {
    for at, unit in word { cells[at * lane_count + lane] = u8(unit) }
    if is_long { cells[size * lane_count + lane] = u8(word.size) }
  }

  start = match edit self {
    :narrow(vectors) => add_vectors(edit vectors, cells)
    :wide(vectors) => add_vectors(edit vectors, cells.map(cell => u16(cell)))
  }

  Span { start: u32(start), size: u8(size) }
}

// Returns where they start.
fn add_vectors<M: Lane + Plain, width>(edit vectors: List<[M; width]>, cells: [M]) -> Size {
  start = vectors.size
  for chunk in cells.chunks(width) {
    var vector = [M.empty(); width]
    vector[..].copy_from(chunk)
    vectors.push(vector)
  }

  start
}

pub inline fn Columns.match_batch(self, span: Span, masks: CubeMasks) -> Outcome {
  match self {
    :narrow(vectors) => match_any_size<u8, 64, 1>(vectors[span.start..], span.size, masks.narrow)
    :wide(vectors) => match_any_size<u16, 32, 2>(vectors[span.start..], span.size, masks.wide)
  }
}

// Each of these sizes gets its own copy of the code, which keeps its columns in registers.
fn padded_size(longest: Size) -> Size {
  match longest {
    0..=3 => 3
    4..=9 => longest
    10..=12 => 12
    else => max_cubes
  }
}

simd fn match_any_size<M: Lane + Plain, width, parts>(
  vectors: [[M; width]],
  size: Int,
  painted: [M; code_count],
) -> Outcome {
  match size {
    3 => Outcome { spelled: hall.spelled_lanes<M, width, parts, 3>(vectors, painted) }
    4 => Outcome { spelled: hall.spelled_lanes<M, width, parts, 4>(vectors, painted) }
    5 => Outcome { spelled: hall.spelled_lanes<M, width, parts, 5>(vectors, painted) }
    6 => Outcome { spelled: hall.spelled_lanes<M, width, parts, 6>(vectors, painted) }
    7 => greedy.match_words<M, width, parts, 7>(vectors, painted)
    8 => greedy.match_words<M, width, parts, 8>(vectors, painted)
    9 => greedy.match_words<M, width, parts, 9>(vectors, painted)
    12 => greedy.match_words<M, width, parts, 12>(vectors, painted)
    else => greedy.match_words<M, width, parts, max_cubes>(vectors, painted)
  }
}

type Code = u8 where it < code_count

pub type ShortWord { codes: [Code; hall.longest_alone] }

// Returns none if the word is too long.
pub fn ShortWord.of(units: [Unit]) -> ShortWord? {
  var codes = [Code(everywhere); hall.longest_alone]
  if units.size > codes.size { return none }
  for at, unit in units { codes[at] = u8(unit) }
  ShortWord { codes }
}

pub simd fn CubeMasks.can_spell(self, word: ShortWord) -> Bool {
  var choices = [u16(0); hall.longest_alone]
  for at in 0..hall.longest_alone { choices[at] = @wide[word.codes[at]] }
  hall.can_spell(choices)
}
