import random { Rng }
import ./bits
import ./catalog { Catalog }
import ./lane_tracker { LaneTracker }
import ./columns
import ./matching { Matcher }
import ./model
import ./plan { CubeCount }
import ./targets { Target }
import ./watch_tracker { WatchTracker }

const alphabet: List<Unit> = [0, 1, 2, 3, 4, 5]

// The plain version rechecks every target, by trying every arrangement.
fn plain_score(all: [Target], cube_count: Size, painted: [Cubes]) -> Score {
  cubes = List.filled_by(cube_count, cube => alphabet.filter(unit => bits.has(painted[unit], cube)))
  spelled = all.filter(target => model.can_spell(target.units, cubes))
  Score {
    required: spelled.sum(target => target.worth.required),
    importance: spelled.sum(target => target.worth.importance),
    words: spelled.size,
  }
}

test "both decide and score each change as rechecking everything would" (seed: u32) {
  var rng = random.new(seed)
  cube_count = rng.between(1, 5)
  all = List.filled_by(rng.below(90), _ => Target {
    units: List.filled_by(rng.between(1, cube_count), _ => u32(rng.below(6))).sorted(),
    worth: Score { required: rng.below(2), importance: rng.between(1, 5), words: 1 },
  })

  var painted = List.filled_by(6, _ => u64(rng.below(1 << cube_count)))
  var score = plain_score(all, cube_count, painted)
  words = Catalog.of(all, cube_count, 6)
  var fast = LaneTracker.new(words, painted, 0.0)
  var general = WatchTracker.new(all, cube_count, painted, 0.0)
  for _ in 0..25 {
    pair = rng.sample(alphabet, 2)
    cubes = bits.only(rng.below(cube_count)) | bits.only(rng.below(cube_count))
    tolerance = rng.below(12)

    var repainted = copy painted
    for unit in pair { repainted[unit] ^= cubes }
    new_score = plain_score(all, cube_count, repainted)
    loss = score.importance - new_score.importance
    is_kept = loss <= tolerance
    if is_kept { (painted, score) = (repainted, new_score) }

    change = Change { first: pair[0], second: pair[1], cubes }
    expect outcome(edit fast, change, tolerance, loss) == (is_kept, painted, score)
    expect outcome(edit general, change, tolerance, loss) == (is_kept, painted, score)
  }
}

fn outcome(
  edit tracker: any Tracker,
  change: Change,
  tolerance: Int,
  loss: Int,
) -> (Bool, List<Cubes>, Score) {
  decision = tracker.try_change(change, F64(tolerance))
  if decision is :refused(least) { expect F64(tolerance) < least <= F64(loss) }
  (decision is :kept, alphabet.map(unit => tracker.cubes_with(unit)), tracker.current_score())
}

// As `plain_score`, for sizes at which trying every arrangement would take too long.
fn matched_score(all: [Target], painted: [Cubes]) -> Score {
  var matcher = Matcher.new(), score = Score {}
  for target in all {
    if matcher.find_shortage(target.units, painted) is none { score.add(target.worth) }
  }

  score
}

// A target's worth may be several anagrams' together. Some importances are on each side of what a
// batch's digits hold.
fn any_worth(edit rng: Rng) -> Score {
  words = if rng.chance(0.2) { rng.between(2, 4) } else { 1 }
  importances = [rng.between(1, 5), rng.between(6, 9), rng.between(1, 1_000_000), 1_000_000]
  Score {
    required: if rng.chance(0.3) { rng.between(1, words) } else { 0 },
    importance: words * importances[rng.below(importances.size)],
    words,
  }
}

// Each change is tried first with a little less tolerance than it needs, and then with just enough.
fn expect_exact_decisions(cube_count: CubeCount, unit_count: Size, seed: u32) {
  var rng = random.new(seed)
  units = rng.sample(List.filled_by(unit_count - 1, unit => u32(unit)), 6) + [u32(unit_count - 1)]
  all = List.filled_by(rng.between(1, 150), _ => Target {
    units: List.filled_by(rng.between(1, min(cube_count, 20)), _ => units[rng.below(7)]).sorted(),
    worth: any_worth(edit rng),
  })

  bonus = [1.0, 0.1, 0.03][rng.below(3)] * F64(all.sum(target => target.worth.importance))
  var painted = List.filled(unit_count, u64(0))
  for unit in units {
    for _ in 0..rng.below(9) { painted[unit] |= bits.only(rng.below(cube_count)) }
  }

  changes = List.filled_by(12, _ => {
    pair = rng.sample(units, 2)
    cubes = bits.only(rng.below(cube_count)) | bits.only(rng.below(cube_count))
    Change { first: pair[0], second: pair[1], cubes }
  })

  expect_follows(WatchTracker.new(all, cube_count, painted, bonus), all, painted, bonus, changes)
  if columns.can_handle(cube_count, unit_count) {
    words = Catalog.of(all, cube_count, unit_count)
    expect_follows(LaneTracker.new(words, painted, bonus), all, painted, bonus, changes)
  }
}

fn expect_follows<T: Tracker>(
  take tracker: T,
  all: [Target],
  take painted: List<Cubes>,
  bonus: F64,
  changes: [Change],
) {
  for change in changes {
    before = matched_score(all, painted)
    for unit in [change.first, change.second] { painted[unit] ^= change.cubes }
    after = matched_score(all, painted)
    loss = F64(before.importance - after.importance) + bonus * F64(before.required - after.required)
    if loss > 0.0 {
      tolerance = F64.from_bits(loss.bits() - 1)
      expect tracker.try_change(change, tolerance) == :refused(loss)
    }

    expect tracker.current_score() == before
    expect tracker.try_change(change, if loss > 0.0 { loss } else { 0.0 }) is :kept
    expect tracker.current_score() == after
    for unit, cubes in painted { expect tracker.cubes_with(u32(unit)) == cubes }
  }
}

test "both decide exactly, whatever the importances and the required words' bonus" (seed: u32) {
  expect_exact_decisions(1 + Int(seed % 16), 7 + Int(seed / 16 % 56), seed)
}

test "and on each side of every limit on cubes and units" {
  expect_exact_decisions(each(8, 9, 16, 17, 64), each(62, 63, 300), each(1, 2))
}
