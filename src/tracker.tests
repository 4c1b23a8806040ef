import random
import ./bits
import ./model

const alphabet: List<Unit> = [0, 1, 2, 3, 4, 5]

// The plain version rechecks every target, by trying every arrangement.
fn plain_score(all: [Target], cube_count: Size, painted: [Cubes]) -> Score {
  cubes = List.filled_by(cube_count, cube => alphabet.filter(unit => bits.has(painted[unit], cube)))
  spelled = all.filter(target => model.can_spell(target.units, cubes))
  Score {
    required: spelled.sum(target => target.worth.required),
    importance: spelled.sum(target => target.worth.importance),
    words: spelled.size,
  }
}

test "it decides and scores each change as rechecking everything would" (seed: u32) {
  var rng = random.new(seed)
  cube_count = rng.between(1, 5)
  all = List.filled_by(rng.below(90), _ => Target {
    units: List.filled_by(rng.between(1, cube_count), _ => u32(rng.below(6))).sorted(),
    worth: Score { required: rng.below(2), importance: rng.between(1, 5), words: 1 },
  })

  var painted = List.filled_by(6, _ => u64(rng.below(1 << cube_count)))
  var score = plain_score(all, cube_count, painted)
  catalog = Catalog.of(all, 6)
  var tracker = Tracker.new(catalog, cube_count, painted, 0.0)
  for _ in 0..25 {
    pair = rng.sample(alphabet, 2)
    cubes = bits.only(rng.below(cube_count)) | bits.only(rng.below(cube_count))
    tolerance = rng.below(12)

    var repainted = copy painted
    for unit in pair { repainted[unit] ^= cubes }
    new_score = plain_score(all, cube_count, repainted)
    is_kept = new_score.importance >= score.importance - tolerance
    if is_kept { (painted, score) = (repainted, new_score) }

    expect tracker.try_change(Change { first: pair[0], second: pair[1], cubes }, F64(tolerance))
      == is_kept
    expect tracker.painted() == painted and tracker.score == score
  }
}

test "a change affects the words whose unit loses a face, and those whose shortage it eases" {
  words: List<List<Unit>> = [[0], [0, 0], [1], [2, 0], [3], [3, 1]]
  catalog = Catalog.of(words.map(units => Target { units, worth: Score { words: 1 } }), 4)
  var tracker = Tracker.new(catalog, 2, [0b11, 0, 0, 0b10], 0.0)
  tracker.forecast(Change { first: 0, second: 1, cubes: 0b10 })
  expect tracker.standings[0].pending.members() == [0, 1, 2]
}
