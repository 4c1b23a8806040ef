// Sets of the numbers below 1,024. In a `simd fn`, an operation on them takes two instructions with
// AVX-512, or four with AVX2.
import ./bits

const row_count = 2
const lane_count = 8

pub const capacity = 64 * lane_count * row_count

pub type Member = Int where 0 <= it < capacity

pub type WideSet { rows: [[u64; lane_count]; row_count] }

inline fn from_lanes(lane_at: fn(Int, Int) -> u64) -> WideSet {
  var rows = [[u64(0); lane_count]; row_count]
  for row in 0..row_count {
    for lane in 0..lane_count { rows[row][lane] = lane_at(row, lane) }
  }

  WideSet { rows }
}

pub inline fn WideSet.empty() -> WideSet { from_lanes((_, _) => 0) }

pub inline fn WideSet.full() -> WideSet { from_lanes((_, _) => u64.max_value()) }

// Union.
pub inline fn WideSet.plus(self, other: WideSet) -> WideSet {
  from_lanes((row, lane) => @rows[row][lane] | other.rows[row][lane])
}

// Intersection.
pub inline fn WideSet.among(self, other: WideSet) -> WideSet {
  from_lanes((row, lane) => @rows[row][lane] & other.rows[row][lane])
}

// Difference.
pub inline fn WideSet.minus(self, other: WideSet) -> WideSet {
  from_lanes((row, lane) => @rows[row][lane] & ~other.rows[row][lane])
}

pub inline fn WideSet.is_empty(self) -> Bool {
  var any: u64 = 0
  for lane in 0..lane_count { any |= @rows[0][lane] | @rows[1][lane] }
  any == 0
}

pub inline fn WideSet.size(self) -> Int {
  var total = 0
  for lane in 0..lane_count {
    total += @rows[0][lane].count_ones() + @rows[1][lane].count_ones()
  }

  total
}

pub inline fn WideSet.add(edit self, member: Member) {
  @rows[member / 64 / lane_count][member / 64 % lane_count] |= bits.only(member % 64)
}

pub inline fn WideSet.remove(edit self, member: Member) {
  @rows[member / 64 / lane_count][member / 64 % lane_count] &= ~bits.only(member % 64)
}

// Visits the members in rising order.
pub inline fn WideSet.for_each(self, visit: fn(Member)) {
  var occupied: u64 = 0
  for row in 0..row_count {
    var in_row: u8 = 0
    for lane in 0..lane_count {
      in_row |= if @rows[row][lane] != 0 { u8(1) << lane } else { 0 }
    }

    occupied |= u64(in_row) << (lane_count * row)
  }

  bits.for_each(occupied, at => {
    bits.for_each(@rows[at / lane_count][at % lane_count], bit => visit(64 * at + bit))
  })
}

pub fn WideSet.members(self) -> List<Int> {
  var found = List<Int>()
  @for_each(member => found.push(member))
  found
}

// An amount for each member, held as a set for each binary digit, with the highest first.
pub type Amounts { digits: List<WideSet> }

pub fn Amounts.of(amounts: [Int]) -> Amounts {
  require amounts.size <= capacity, amounts.all(amount => amount >= 0)

  width = u64(amounts.max() else 0).bit_width()
  var digits = List.filled(width, WideSet.empty())
  for member, amount in amounts {
    bits.for_each(u64(amount), digit => digits[width - 1 - digit].add(member))
  }

  Amounts { digits }
}

// The total for one set, less the total for another.
pub inline fn Amounts.balance(self, added: WideSet, removed: WideSet) -> Int {
  var totals = [0; lane_count]
  for digit in @digits {
    (up, down) = (digit.among(added).rows, digit.among(removed).rows)
    for lane in 0..lane_count {
      gain = up[0][lane].count_ones() + up[1][lane].count_ones()
      loss = down[0][lane].count_ones() + down[1][lane].count_ones()
      totals[lane] = 2 * totals[lane] + (gain - loss)
    }
  }

  var total = 0
  for lane in 0..lane_count { total += totals[lane] }
  total
}
