// The tracker for any number of cubes and units. It rechecks words one at a time.
//
// Each target watches the (unit, cube) pairs that its last answer depends on. If it was spelled,
// those are the faces that it used. If it wasn't, they're the faces that would ease its shortage.
// Until one of those is painted or erased, the answer stands. Each pair has a bitset of its
// watchers, so the targets to recheck are the union of a few bitsets.
import ./bits
import ./matching { Cubes, Matcher, Unit }
import ./plan { CubeCount }
import ./targets { Score, Target }
import ./tracker { Change, Decision, Tracker }

type Tracked { start: u32, end: u32, worth: Score }

pub type WatchTracker {
  painted: List<Cubes>,  // by unit
  score: Score = Score {},
  bonus: F64,
  cube_count: CubeCount,
  tracked: List<Tracked>,  // by target
  units: List<Unit>,       // all the targets' units, end to end
  watched: List<Cubes>,    // the cubes that each of those watches
  watchers: Watchers,
  spelled: List<u64>,   // a bitset of targets
  affected: List<u64>,  // a bitset of the targets that the last change could affect
  matcher: Matcher = Matcher.new(),
}

// A target weighs as much as its importance, and `bonus` more for each required word.
pub fn WatchTracker.new(
  all: [Target],
  cube_count: CubeCount,
  take painted: List<Cubes>,
  bonus: F64,
) -> WatchTracker {
  var tracked = List<Tracked>(), units = List<Unit>()
  for target in all {
    start = u32(units.size)
    units.extend(target.units)
    tracked.push(Tracked { start, end: u32(units.size), worth: target.worth })
  }

  blocks = all.size.ceil_div(64)
  var made = WatchTracker {
    bonus,
    cube_count,
    tracked,
    watched: List.filled(units.size, u64(0)),
    units,
    spelled: List.filled(blocks, u64(0)),
    affected: List.filled(blocks, u64(0)),
    watchers: Watchers {
      cube_count,
      blocks,
      bitsets: List.filled(painted.size * cube_count * blocks, u64(0)),
    },
    painted,
  }

  for target in 0..all.size { made.refresh(target) }
  made
}

pub WatchTracker is Tracker {
  inline fn current_score(self) -> Score { @score }

  inline fn cubes_with(self, unit: Unit) -> Cubes { @painted[unit] }

  simd fn try_change(edit self, change: Change, tolerance: F64) -> Decision {
    @watchers.find_affected(change, edit @affected)
    @toggle(change)
    if @loss_beyond(tolerance) is some(loss) {
      @toggle(change)
      return :refused(loss)
    }

    for block in 0..@affected.size {
      bits.for_each(@affected[block], bit => @refresh(64 * block + bit))
    }

    :kept
  }
}

inline fn WatchTracker.toggle(edit self, change: Change) {
  @painted[change.first] ^= change.cubes
  @painted[change.second] ^= change.cubes
}

// Starts from the best case, in which all the affected targets are spelled, and stops as soon as
// too many turn out not to be. Most trials end there, having recorded nothing that needs to be
// undone. The loss is added up in whole numbers, since rounding would depend on the targets' order.
inline fn WatchTracker.loss_beyond(edit self, tolerance: F64) -> F64? {
  var loss = Score {}
  for block, affected in @affected {
    bits.for_each(affected & ~@spelled[block], bit => {
      loss.add(@tracked[64 * block + bit].worth, times: -1)
    })
  }

  for block, affected in @affected {
    var rest = affected
    while rest != 0 {
      target = @tracked[64 * block + bits.lowest(rest)]
      rest &= rest - 1
      if @matcher.find_shortage(@units[target.start..target.end], @painted) is none { continue }
      loss.add(target.worth)
      if loss.weight(@bonus) > tolerance { return loss.weight(@bonus) }
    }
  }

  none
}

// Matches a target again, and records the answer and what it depends on.
inline fn WatchTracker.refresh(edit self, target: Size) {
  start = Int(@tracked[target].start)
  word = @units[start..@tracked[target].end]
  block = target / 64
  bit = bits.only(target % 64)

  found = @matcher.find_shortage(word, @painted)
  was_spelled = (@spelled[block] & bit) != 0
  if was_spelled != (found is none) {
    @spelled[block] ^= bit
    @score.add(@tracked[target].worth, times: if was_spelled { -1 } else { 1 })
  }

  all_cubes = u64.max_value() >> (64 - @cube_count)
  for position, unit in word {
    // Bits in `watchers` are toggled, so repeats of a unit mustn't watch the same cube. A shortage
    // that has any repeat has the first one, which watches for them all.
    wanted: Cubes = if found is some(shortage) {
      is_first = position == 0 or word[position - 1] != unit
      if is_first and bits.has(shortage.positions, position) {
        all_cubes & ~shortage.cubes
      } else {
        0
      }
    } else {
      bits.only(@matcher.cube(position))
    }

    @watchers.toggle(target, unit, wanted ^ @watched[start + position])
    @watched[start + position] = wanted
  }
}

// A bitset of targets for each pair of a unit and a cube, laid end to end. Each is `blocks` long.
type Watchers { cube_count: CubeCount, blocks: Size, bitsets: List<u64> }

inline fn Watchers.start(self, unit: Unit, cube: bits.Index) -> Int {
  (Int(unit) * @cube_count + cube) * @blocks
}

inline fn Watchers.toggle(edit self, target: Size, unit: Unit, cubes: Cubes) {
  bits.for_each(cubes, cube => {
    @bitsets[@start(unit, cube) + target / 64] ^= bits.only(target % 64)
  })
}

inline fn Watchers.find_affected(self, change: Change, edit affected: [u64]) {
  affected.fill(0)
  bits.for_each(change.cubes, cube => {
    first = @bitsets[@start(change.first, cube)..][..affected.size]
    second = @bitsets[@start(change.second, cube)..][..affected.size]
    for block in 0..affected.size { affected[block] |= first[block] | second[block] }
  })
}
