// One lane of a vector, which holds a set of cubes, a count or a unit's code. With up to eight
// cubes it's a byte, so that an instruction handles twice as many words.

// One shuffle can look up each lane's code in a table of this size.
pub const code_count = 64

pub trait Lane {
  empty() -> Self
  plus(self, other: Self) -> Self
  among(self, other: Self) -> Self
  minus(self, other: Self) -> Self
  lowest(self) -> Self
  is_empty(self) -> Bool
  count(self) -> Self

  number(n: Int) -> Self
  least(self, other: Self) -> Self
  greatest(self, other: Self) -> Self
  is_at_least(self, other: Self) -> Bool

  look_up(self, painted: [Self; code_count]) -> Self
}

pub u8 is Lane {
  inline fn empty() -> u8 { 0 }
  inline fn plus(self, other: u8) -> u8 { self | other }
  inline fn among(self, other: u8) -> u8 { self & other }
  inline fn minus(self, other: u8) -> u8 { self & ~other }
  inline fn lowest(self) -> u8 { self & (0 -% self) }
  inline fn is_empty(self) -> Bool { self == 0 }
  inline fn count(self) -> u8 { u8(@count_ones()) }
  inline fn number(n: Int) -> u8 { u8(n) }
  inline fn least(self, other: u8) -> u8 { min(self, other) }
  inline fn greatest(self, other: u8) -> u8 { max(self, other) }
  inline fn is_at_least(self, other: u8) -> Bool { self >= other }
  inline fn look_up(self, painted: [u8; code_count]) -> u8 { painted[Int(self % code_count)] }
}

pub u16 is Lane {
  inline fn empty() -> u16 { 0 }
  inline fn plus(self, other: u16) -> u16 { self | other }
  inline fn among(self, other: u16) -> u16 { self & other }
  inline fn minus(self, other: u16) -> u16 { self & ~other }
  inline fn lowest(self) -> u16 { self & (0 -% self) }
  inline fn is_empty(self) -> Bool { self == 0 }
  inline fn count(self) -> u16 { u16(@count_ones()) }
  inline fn number(n: Int) -> u16 { u16(n) }
  inline fn least(self, other: u16) -> u16 { min(self, other) }
  inline fn greatest(self, other: u16) -> u16 { max(self, other) }
  inline fn is_at_least(self, other: u16) -> Bool { self >= other }
  inline fn look_up(self, painted: [u16; code_count]) -> u16 { painted[Int(self % code_count)] }
}

// A column of lanes is made of `parts` vectors, each of `width` lanes.
pub inline fn each_lane(parts: Int, width: Int, visit: fn(Int, Int)) {
  for part in 0..parts {
    for k in 0..width { visit(part, k) }
  }
}

pub inline fn lanes_where(parts: Int, width: Int, holds: fn(Int, Int) -> Bool) -> u64 {
  var found: u64 = 0
  for part in 0..parts {
    var in_part: u64 = 0
    for k in 0..width {
      in_part |= if holds(part, k) { u64(1) << k } else { 0 }
    }

    found |= in_part << (part * width)
  }

  found
}
