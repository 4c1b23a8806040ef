// One lane of a vector, which holds a set of cubes, a count or a unit's code. With up to eight
// cubes it's a byte, so that an instruction handles twice as many words.

// One shuffle can look up each lane's code in a table of this size.
pub const code_count = 64

pub trait Lane {
  empty() -> Self
  plus(self, other: Self) -> Self
  among(self, other: Self) -> Self
  minus(self, other: Self) -> Self
  lowest(self) -> Self
  is_empty(self) -> Bool
  count(self) -> Self
  widened(self) -> u16

  number(n: Int) -> Self
  least(self, other: Self) -> Self
  greatest(self, other: Self) -> Self
  is_at_least(self, other: Self) -> Bool

  look_up(self, painted: [Self; code_count]) -> Self
}

pub u8 is Lane {
  inline fn empty() -> u8 { 0 }
  inline fn plus(self, other: u8) -> u8 { self | other }
  inline fn among(self, other: u8) -> u8 { self & other }
  inline fn minus(self, other: u8) -> u8 { self & ~other }
  inline fn lowest(self) -> u8 { self & (0 -% self) }
  inline fn is_empty(self) -> Bool { self == 0 }
  inline fn count(self) -> u8 { u8(@count_ones()) }
  inline fn widened(self) -> u16 { u16(self) }
  inline fn number(n: Int) -> u8 { u8(n) }
  inline fn least(self, other: u8) -> u8 { min(self, other) }
  inline fn greatest(self, other: u8) -> u8 { max(self, other) }
  inline fn is_at_least(self, other: u8) -> Bool { self >= other }
  inline fn look_up(self, painted: [u8; code_count]) -> u8 { painted[Int(self % code_count)] }
}

pub u16 is Lane {
  inline fn empty() -> u16 { 0 }
  inline fn plus(self, other: u16) -> u16 { self | other }
  inline fn among(self, other: u16) -> u16 { self & other }
  inline fn minus(self, other: u16) -> u16 { self & ~other }
  inline fn lowest(self) -> u16 { self & (0 -% self) }
  inline fn is_empty(self) -> Bool { self == 0 }
  inline fn count(self) -> u16 { u16(@count_ones()) }
  inline fn widened(self) -> u16 { self }
  inline fn number(n: Int) -> u16 { u16(n) }
  inline fn least(self, other: u16) -> u16 { min(self, other) }
  inline fn greatest(self, other: u16) -> u16 { max(self, other) }
  inline fn is_at_least(self, other: u16) -> Bool { self >= other }
  inline fn look_up(self, painted: [u16; code_count]) -> u16 { painted[Int(self % code_count)] }
}

// The cubes that each of a lane's first `size` units is on.
pub spec fn choices_in<M: Lane + Plain, width, parts, size>(
  vectors: [[M; width]],
  painted: [M; code_count],
  part: Int,
  k: Int,
) -> [u16] {
  opaque

  claim result.size == size
  claim if 0 <= part < parts and 0 <= k < width and size * parts <= vectors.size {
    every at in 0..size {
      result[at] == vectors[at * parts + part][k].look_up(painted).widened()
    }
  }

  range_list(0, size)
    .map(at => if vectors.get(at * parts + part) is some(vector) and 0 <= k < width {
      vector[k].look_up(painted).widened()
    } else {
      0
    })
}

// A column of lanes is made of `parts` vectors, each of `width` lanes.
pub inline fn column_of<M: Lane + Plain, width, parts>(
  value: fn(Int, Int) -> M,
) -> [[M; width]; parts] {
  var column = [[M.empty(); width]; parts]
  for part in 0..parts {
    for k in 0..width { column[part][k] = value(part, k) }
  }

  column
}

// Lanes are numbered part by part.
pub inline fn lanes_at_least<M: Lane + Plain, width, parts>(
  column: [[M; width]; parts],
  least: [[M; width]; parts],
) -> u64 {
  claim every part in 0..parts {
    every k in 0..width {
      has_bit(result, part * width + k) == (column[part][k].widened() >= least[part][k].widened())
    }
  }

  claim every lane in parts * width..64 { not has_bit(result, lane) }

  var found: u64 = 0
  for part in 0..parts {
    invariant every done in 0..parts {
      every k in 0..width {
        has_bit(found, done * width + k)
          == (done < part and column[done][k].widened() >= least[done][k].widened())
      }
    }

    var in_part: u64 = 0
    for k in 0..width {
      invariant every j in 0..64 {
        has_bit(in_part, j) == (j < k and column[part][j].widened() >= least[part][j].widened())
      }

      in_part |= if column[part][k].is_at_least(least[part][k]) { u64(1) << k } else { 0 }
    }

    found |= in_part << (part * width)
  }

  found
}
