import random
import ./bits
import ./catalog { Catalog }
import ./lane_tracker { LaneTracker }
import ./model
import ./targets { Target }
import ./watch_tracker { WatchTracker }

const alphabet: List<Unit> = [0, 1, 2, 3, 4, 5]

// The plain version rechecks every target, by trying every arrangement.
fn plain_score(all: [Target], cube_count: Size, painted: [Cubes]) -> Score {
  cubes = List.filled_by(cube_count, cube => alphabet.filter(unit => bits.has(painted[unit], cube)))
  spelled = all.filter(target => model.can_spell(target.units, cubes))
  Score {
    required: spelled.sum(target => target.worth.required),
    importance: spelled.sum(target => target.worth.importance),
    words: spelled.size,
  }
}

test "both decide and score each change as rechecking everything would" (seed: u32) {
  var rng = random.new(seed)
  cube_count = rng.between(1, 5)
  all = List.filled_by(rng.below(90), _ => Target {
    units: List.filled_by(rng.between(1, cube_count), _ => u32(rng.below(6))).sorted(),
    worth: Score { required: rng.below(2), importance: rng.between(1, 5), words: 1 },
  })

  var painted = List.filled_by(6, _ => u64(rng.below(1 << cube_count)))
  var score = plain_score(all, cube_count, painted)
  words = Catalog.of(all, cube_count, 6)
  var fast = LaneTracker.new(words, painted, 0.0)
  var general = WatchTracker.new(all, cube_count, painted, 0.0)
  for _ in 0..25 {
    pair = rng.sample(alphabet, 2)
    cubes = bits.only(rng.below(cube_count)) | bits.only(rng.below(cube_count))
    tolerance = rng.below(12)

    var repainted = copy painted
    for unit in pair { repainted[unit] ^= cubes }
    new_score = plain_score(all, cube_count, repainted)
    loss = score.importance - new_score.importance
    is_kept = loss <= tolerance
    if is_kept { (painted, score) = (repainted, new_score) }

    change = Change { first: pair[0], second: pair[1], cubes }
    expect outcome(edit fast, change, tolerance, loss) == (is_kept, painted, score)
    expect outcome(edit general, change, tolerance, loss) == (is_kept, painted, score)
  }
}

fn outcome(
  edit tracker: any Tracker,
  change: Change,
  tolerance: Int,
  loss: Int,
) -> (Bool, List<Cubes>, Score) {
  decision = tracker.try_change(change, F64(tolerance))
  if decision is :refused(least) { expect F64(tolerance) < least <= F64(loss) }
  (decision is :kept, alphabet.map(unit => tracker.cubes_with(unit)), tracker.current_score())
}
