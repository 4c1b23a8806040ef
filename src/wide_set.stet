// Sets of the numbers below 1,024. In a `simd fn`, an operation on them takes two instructions with
// AVX-512, or four with AVX2.
import ./bits

const lane_count = 8

pub const capacity = 2 * lane_count * 64

pub type Member = Int where 0 <= it < capacity

type Row = [u64; lane_count]

// As two fields these stay in registers. An array of two rows would pass through the stack.
pub type WideSet { low: Row, high: Row }

inline fn row(lane_at: fn(Int) -> u64) -> Row {
  var lanes = [u64(0); lane_count]
  for k in 0..lane_count { lanes[k] = lane_at(k) }
  lanes
}

inline fn WideSet.combine(self, other: WideSet, lanes: fn(u64, u64) -> u64) -> WideSet {
  WideSet {
    low: row(k => lanes(@low[k], other.low[k])),
    high: row(k => lanes(@high[k], other.high[k])),
  }
}

pub inline fn WideSet.empty() -> WideSet { WideSet { low: row(_ => 0), high: row(_ => 0) } }

pub inline fn WideSet.full() -> WideSet { WideSet.empty().complement() }

pub inline fn WideSet.complement(self) -> WideSet { @combine(self, (a, _) => ~a) }

// Union, intersection and difference.
pub inline fn WideSet.plus(self, other: WideSet) -> WideSet { @combine(other, (a, b) => a | b) }
pub inline fn WideSet.among(self, other: WideSet) -> WideSet { @combine(other, (a, b) => a & b) }
pub inline fn WideSet.minus(self, other: WideSet) -> WideSet { @combine(other, (a, b) => a & ~b) }

pub inline fn WideSet.is_empty(self) -> Bool { occupied_lanes(row(k => @low[k] | @high[k])) == 0 }

pub inline fn WideSet.size(self) -> Int {
  var total = 0
  for k in 0..lane_count { total += @low[k].count_ones() + @high[k].count_ones() }
  total
}

pub inline fn WideSet.add(edit self, member: Member) {
  (lane, bit) = (member / 64, bits.only(member % 64))
  if lane < lane_count { @low[lane] |= bit } else { @high[lane - lane_count] |= bit }
}

pub inline fn WideSet.remove(edit self, member: Member) {
  (lane, bit) = (member / 64, bits.only(member % 64))
  @low = row(k => if k == lane { @low[k] & ~bit } else { @low[k] })
  @high = row(k => if k + lane_count == lane { @high[k] & ~bit } else { @high[k] })
}

// Visits the members in rising order.
pub inline fn WideSet.for_each(self, visit: fn(Member)) {
  rows = [@low, @high]
  occupied = u64(occupied_lanes(@low)) | (u64(occupied_lanes(@high)) << lane_count)
  bits.for_each(occupied, lane => {
    bits.for_each(rows[lane / lane_count][lane % lane_count], bit => visit(64 * lane + bit))
  })
}

inline fn occupied_lanes(lanes: Row) -> u8 {
  var occupied: u8 = 0
  for k in 0..lane_count {
    occupied |= if lanes[k] != 0 { u8(1) << k } else { 0 }
  }

  occupied
}

pub fn WideSet.members(self) -> List<Int> {
  var found = List<Int>()
  @for_each(member => found.push(member))
  found
}

// An amount for each member, held as a set for each binary digit, with the highest first.
pub type Amounts { digits: List<WideSet> }

pub fn Amounts.of(amounts: [Int]) -> Amounts {
  require amounts.size <= capacity, amounts.all(amount => amount >= 0)

  width = u64(amounts.max() else 0).bit_width()
  var digits = List.filled(width, WideSet.empty())
  for member, amount in amounts {
    bits.for_each(u64(amount), digit => digits[width - 1 - digit].add(member))
  }

  Amounts { digits }
}

// The total for one set, less the total for another.
pub inline fn Amounts.balance(self, added: WideSet, removed: WideSet) -> Int {
  var total = 0
  for digit in @digits {
    (up, down) = (digit.among(added), digit.among(removed))
    var net = 0
    for k in 0..lane_count {
      net += up.low[k].count_ones()
        + up.high[k].count_ones()
        - down.low[k].count_ones()
        - down.high[k].count_ones()
    }

    total = 2 * total + net
  }

  total
}
