import random { Rng }
import ./layout { Change }
import ./matching { Matcher }
import ./targets { Score }

fn batch_of(words: [List<Unit>], painted: [Cubes]) -> Batch {
  Batch.of(words.map(units => Target { units, worth: Score { words: 1 } }), painted.size)
}

fn match_all(words: [List<Unit>], painted: [Cubes], cube_count: Size) -> (List<Int>, Evidence) {
  var matcher = BatchMatcher.new(cube_count, painted.sum(cubes => cubes.count_ones()))
  var evidence = Evidence.new(cube_count)
  painting = Layout.new(painted, List.filled(painted.size, F32(1)))
  spelled = matcher.find_spelled(batch_of(words, painted), painting, edit evidence)
  (spelled.members(), evidence)
}

fn can_spell(word: [Unit], painted: [Cubes]) -> Bool {
  var matcher = Matcher.new()
  matcher.find_shortage(word, painted) is none
}

fn any_words(cube_count: Int, unit_count: Int, edit rng: Rng) -> List<List<Unit>> {
  List.filled_by(40, _ => {
    List.filled_by(rng.between(1, cube_count), _ => u32(rng.below(unit_count))).sorted()
  })
}

fn any_painting(cube_count: Int, edit rng: Rng) -> List<Cubes> {
  List.filled_by(rng.between(2, 12), _ => {
    var cubes: Cubes = 0
    draws = if rng.chance(0.2) { 2 * cube_count } else { rng.below(5) }
    for _ in 0..draws { cubes |= bits.only(rng.below(cube_count)) }
    cubes
  })
}

test "it settles clashes, shortages and words whose units have to move" {
  words: List<List<Unit>> = [[0, 1], [4], [0, 2, 2], [2, 3, 3], [2, 2, 3, 3], [0, 2, 3]]
  (spelled, evidence) = match_all(words, [0b001, 0b001, 0b011, 0b101, 0], 3)
  expect spelled == [3, 5] and evidence.unsure.is_empty()
}

test "it counts any number of repeats" {
  words = List.filled_by(64, size => List.filled(size + 1, u32(0)))
  (spelled, evidence) = match_all(words, [u64.max_value() >> 1], 64)
  expect spelled == List.filled_by(63, at => at) and evidence.unsure.is_empty()
}

test "where it's sure, it agrees with matching each word" (seed: u32) {
  var rng = random.new(seed)
  cube_count = rng.between(1, 12)
  painted = any_painting(cube_count, edit rng)
  words = any_words(cube_count, painted.size, edit rng)
  (spelled, evidence) = match_all(words, painted, cube_count)
  unsure = evidence.unsure.members()
  for at, word in words {
    expect spelled.has(at) == (can_spell(word, painted) and not unsure.has(at))
  }
}

test "a forecast never rules out a word that can be spelled after the change" (seed: u32) {
  var rng = random.new(seed)
  cube_count = rng.between(1, 8)
  painted = any_painting(cube_count, edit rng)
  words = any_words(cube_count, painted.size, edit rng)
  cubes = bits.only(rng.below(cube_count)) | bits.only(rng.below(cube_count))
  repainted = [painted[0] ^ cubes, painted[1] ^ cubes] + painted[2..]

  (_, evidence) = match_all(words, painted, cube_count)
  forecast =
    evidence.forecast(batch_of(words, painted), painted, Change { first: 0, second: 1, cubes })
  (doomed, hopeful) = (forecast.doomed.members(), forecast.hopeful.members())
  for at, word in words {
    if not can_spell(word, repainted) { continue }
    expect not doomed.has(at) and (can_spell(word, painted) or hopeful.has(at))
  }
}
