// Matches up to 1,024 targets to the cubes at once, with one bit for each target in every set.
//
// Each unit in turn takes the first of its cubes that's free, which spells most targets. For one
// that's stuck, a sweep then spreads from the unit that has no cube, through the units that hold
// its cubes, to their other cubes. It either reaches a free cube, or closes in on a shortage. The
// few targets that this doesn't settle are left for the caller to match one by one.
import ./bits
import ./layout { Layout, Placement }
import ./matching { Cubes, Unit }
import ./targets { Target }
import ./wide_set { Amounts, WideSet }

// So many repeats of a unit are counted in registers. More take a slower path.
const quick_repeats = 4

// `layers[k]` says which layer has the targets that use a unit more than k times. A unit's layers
// are next to each other, and layer 0 is empty.
type Usage { most_repeats: u32 = 0, layers: [u32; quick_repeats] = [0; quick_repeats] }

pub type Batch {
  pub readonly all: WideSet,
  pub readonly required: Amounts,
  pub readonly importance: Amounts,
  pub readonly words: Amounts,
  usage: List<Usage>,  // by unit
  layers: List<WideSet>,
}

pub fn Batch.of(members: [Target], unit_count: Size) -> Batch {
  var usage = List.filled(unit_count, Usage {})
  for_each_use(members, (_, unit, repeat) => {
    usage[unit].most_repeats = max(usage[unit].most_repeats, repeat + 1)
  })

  var layer_count: u32 = 1
  for edit each in usage {
    for k in 0..min(Int(each.most_repeats), quick_repeats) { each.layers[k] = layer_count + u32(k) }
    layer_count += each.most_repeats
  }

  var layers = List.filled(layer_count, WideSet.empty()), all = WideSet.empty()
  for_each_use(
    members,
    (member, unit, repeat) => layers[usage[unit].layers[0] + repeat].add(member),
  )
  for member in 0..members.size { all.add(member) }
  Batch {
    all,
    required: Amounts.of(members.map(target => target.worth.required)),
    importance: Amounts.of(members.map(target => target.worth.importance)),
    words: Amounts.of(members.map(target => target.worth.words)),
    usage,
    layers,
  }
}

// Visits each unit of each target, with the number of times that the target has already used it.
fn for_each_use(members: [Target], visit: fn(Int, Unit, u32)) {
  for member, target in members {
    var repeat: u32 = 0
    for at, unit in target.units {
      repeat = if at > 0 and target.units[at - 1] == unit { repeat + 1 } else { 0 }
      visit(member, unit, repeat)
    }
  }
}

pub inline fn Batch.has_unit(self, unit: Unit) -> Bool { @usage[unit].most_repeats > 0 }

// The targets that use the unit more than so many times.
pub inline fn Batch.users(self, unit: Unit, more_than: Int = 0) -> WideSet {
  @layers[@usage[unit].layers[more_than]]
}

// Why a batch's targets can or can't be spelled. An unspellable one is either `blocked`, or
// `unsure`, or has more units than cubes among those where it's `crowded`.
pub type Evidence {
  pub readonly unsure: WideSet = WideSet.empty(),
  blocked: WideSet = WideSet.empty(),  // by units that are on one cube or none
  pinned: List<WideSet>,               // by cube: the targets with a unit that's only on that cube
  crowded: List<WideSet>,              // by cube
}

pub fn Evidence.new(cube_count: Size) -> Evidence {
  Evidence { pinned: empty_sets(cube_count), crowded: empty_sets(cube_count) }
}

// For one unit: the targets whose sweep starts from it, and those in which it left a cube free.
type Turn { starts: WideSet = WideSet.empty(), passed_over: WideSet = WideSet.empty() }

// Scratch space, which is reused so that a match doesn't allocate.
pub type BatchMatcher {
  taken: List<WideSet>,         // by cube
  holders: List<WideSet>,       // by face of a movable unit: the targets that use it
  turns: List<Turn>,            // by movable unit
  lacking: List<WideSet> = [],  // by k: the targets that lack more than k cubes for a unit
}

pub fn BatchMatcher.new(cube_count: Size, face_count: Size) -> BatchMatcher {
  BatchMatcher {
    taken: empty_sets(cube_count),
    holders: empty_sets(face_count),
    turns: List.filled(face_count / 2, Turn {}),
  }
}

fn empty_sets(count: Size) -> List<WideSet> { List.filled(count, WideSet.empty()) }

// Returns targets that can be spelled. The others can't be, unless they're in `evidence.unsure`.
pub simd fn BatchMatcher.find_spelled(
  edit self,
  batch: Batch,
  painting: Layout,
  edit evidence: Evidence,
) -> WideSet {
  blocked = batch.pin(painting, edit evidence.pinned)
  for cube, pinned in evidence.pinned {
    @taken[cube] = pinned
    evidence.crowded[cube] = WideSet.empty()
  }

  var stuck = blocked, stuck_twice = WideSet.empty(), face_count = 0
  for at, placement in painting.movable() {
    left = @take_cubes(batch, placement, face_count)
    @turns[at] = Turn { starts: left.one.minus(stuck), passed_over: left.passed_over }
    stuck_twice = stuck_twice.plus(left.one.among(stuck)).plus(left.several)
    stuck = stuck.plus(left.one)
    face_count += placement.cubes().size
  }

  var spreading = WideSet.empty()
  for _ in 0..2 {
    spreading = @sweep(painting.movable(), face_count, edit evidence.crowded)
  }

  var freed = WideSet.empty()
  for cube, crowded in evidence.crowded { freed = freed.plus(crowded.minus(@taken[cube])) }

  evidence.blocked = blocked
  evidence.unsure = freed.among(stuck_twice).plus(spreading.minus(freed))
  batch.all.minus(stuck).plus(freed.minus(stuck_twice))
}

// Places the units that have no choice of cube, and returns the targets for which that fails.
inline fn Batch.pin(self, painting: Layout, edit pinned: [WideSet]) -> WideSet {
  var blocked = WideSet.empty()
  for edit each in pinned { each = WideSet.empty() }
  for placement in painting.unpainted() { blocked = blocked.plus(@users(placement.unit)) }
  for placement in painting.fixed() {
    (users, cube) = (@users(placement.unit), placement.cubes()[0])
    blocked = blocked.plus(users.among(pinned[cube])).plus(@users(placement.unit, more_than: 1))
    pinned[cube] = pinned[cube].plus(users)
  }

  blocked
}

// The targets in which a unit lacks at least one cube, lacks several, or left one free.
type Leftovers { one: WideSet, several: WideSet, passed_over: WideSet }

inline fn BatchMatcher.take_cubes(
  edit self,
  batch: Batch,
  placement: Placement,
  first_face: Int,
) -> Leftovers {
  unit = placement.unit
  var one = batch.users(unit), two = batch.users(unit, more_than: 1), passed_over = WideSet.empty()
  usage = batch.usage[unit]
  if usage.most_repeats <= quick_repeats {
    var three = batch.users(unit, more_than: 2), four = batch.users(unit, more_than: 3)
    for at, cube in placement.cubes() {
      taken = @offer(cube, first_face + at, one, edit passed_over)
      one = one.among(taken).plus(two)
      two = two.among(taken).plus(three)
      three = three.among(taken).plus(four)
      four = four.among(taken)
    }
  } else {
    @lacking.clear()
    @lacking.extend(batch.layers[usage.layers[0]..][..usage.most_repeats])
    @lacking.push(WideSet.empty())
    for at, cube in placement.cubes() {
      taken = @offer(cube, first_face + at, @lacking[0], edit passed_over)
      for k in 0..@lacking.size - 1 { @lacking[k] = @lacking[k].among(taken).plus(@lacking[k + 1]) }
    }

    (one, two) = (@lacking[0], @lacking[1])
  }

  Leftovers { one, several: two, passed_over }
}

// Gives a cube to the targets that want it, and returns those in which it was already taken.
inline fn BatchMatcher.offer(
  edit self,
  cube: Int,
  face: Int,
  wanting: WideSet,
  edit passed_over: WideSet,
) -> WideSet {
  taken = @taken[cube]
  @holders[face] = wanting.minus(taken)
  @taken[cube] = taken.plus(wanting)
  passed_over = passed_over.plus(taken.plus(wanting).complement())
  taken
}

// Takes the units from last to first, since a unit is only kept from a cube by an earlier one.
// Returns the targets that reached a cube which a later unit may hold, and so need another sweep.
inline fn BatchMatcher.sweep(
  self,
  movable: [Placement],
  face_count: Int,
  edit crowded: [WideSet],
) -> WideSet {
  var spreading = WideSet.empty(), first_face = face_count
  for turn, placement in reverse movable {
    cubes = placement.cubes()
    first_face -= cubes.size
    var moving = @turns[turn].starts, known = WideSet.full()
    for at, cube in cubes {
      moving = moving.plus(crowded[cube].among(@holders[first_face + at]))
      known = known.among(crowded[cube])
    }

    for cube in cubes { crowded[cube] = crowded[cube].plus(moving) }
    spreading = spreading.plus(moving.minus(known).among(@turns[turn].passed_over))
  }

  spreading
}

// What a change will do, as far as the evidence shows. Only targets that are `at_risk` can be lost,
// and only `hopeful` ones gained. The `doomed` ones can't be spelled after it.
pub data Forecast { at_risk: WideSet, doomed: WideSet, hopeful: WideSet }

pub inline fn Evidence.forecast(
  self,
  batch: Batch,
  painted: [Cubes],
  change: layout.Change,
) -> Forecast {
  first = @forecast_for(batch, painted, change.first, change.second, change.cubes)
  second = @forecast_for(batch, painted, change.second, change.first, change.cubes)
  doomed = first.doomed.plus(second.doomed)
  Forecast {
    at_risk: first.at_risk.plus(second.at_risk),
    doomed,
    hopeful: first.hopeful.plus(second.hopeful).minus(doomed),
  }
}

inline fn Evidence.forecast_for(
  self,
  batch: Batch,
  painted: [Cubes],
  unit: Unit,
  other: Unit,
  changed: Cubes,
) -> Forecast {
  before = painted[unit]
  unpinned =
    batch.layers[if painted[other].count_ones() == 1 { batch.usage[other].layers[0] } else { 0 }]

  // A shortage ends only if one of its units gains a cube that's outside it.
  var in_shortage = WideSet.full(), eased = WideSet.empty()
  if (changed & ~before) != 0 {
    bits.for_each(before, cube => { in_shortage = in_shortage.among(@crowded[cube]) })
    if before.count_ones() == 1 { in_shortage = in_shortage.plus(@blocked) }
    bits.for_each(changed & ~before, cube => {
      helped = in_shortage.minus(@crowded[cube]).plus(@unsure)
      eased = eased.plus(helped.minus(@pinned[cube].minus(unpinned)))
    })
  }

  // A unit can't have a cube that another is pinned to.
  var at_risk = WideSet.empty(), one = WideSet.empty()
  if (changed & before) != 0 {
    at_risk = batch.users(unit)
    one = at_risk
    var two = batch.users(unit, more_than: 1), three = batch.users(unit, more_than: 2)
    bits.for_each(before ^ changed, cube => {
      taken = @pinned[cube].minus(unpinned)
      one = one.among(taken).plus(two)
      two = two.among(taken).plus(three)
      three = three.among(taken)
    })
  }

  Forecast { at_risk, doomed: one, hopeful: batch.users(unit).among(eased) }
}
