// Sets of the numbers from 0 to 63, each held in one machine word.

pub type Index = Int where 0 <= it < 64

pub inline fn only(index: Index) -> u64 { u64(1) << index }

pub inline fn all_if(condition: Bool) -> u64 {
  if condition { u64.max_value() } else { 0 }
}

pub inline fn has(set: u64, index: Index) -> Bool { (set & only(index)) != 0 }

pub inline fn lowest(set: u64) -> Index {
  require set != 0

  set.trailing_zeros()
}

// Visits the members in rising order.
pub inline fn for_each(set: u64, visit: fn(Index)) {
  var rest = set
  while rest != 0 {
    visit(lowest(rest))
    rest &= rest - 1
  }
}

pub fn members(set: u64) -> List<Int> {
  var found = List<Int>()
  for_each(set, index => found.push(index))
  found
}

expect members(0).is_empty()
expect members(only(63) | 0b101) == [0, 2, 63]
