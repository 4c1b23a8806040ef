import ./model
import ./word_list { Word }

fn plain_score(list: WordList, cubes: [List<Unit>]) -> (Int, Int, Int) {
  spelled = list.words.filter(word => model.can_spell(word.units, cubes))
  (spelled.count(word => word.is_required), spelled.sum(word => Int(word.importance)), spelled.size)
}

fn plain_cubes(faces: [Unit]) -> List<List<Unit>> { faces.chunks(6).map(units => copy units) }

fn spelled_words(file: Str, cube_count: CubeCount, trials: Size = 5000) -> List<Text> {
  list = word_list.parse(file)
  found = best_plan(list, Settings { cube_count, trials, seed: 1 })
  list.words
    .filter(word => model.can_spell(word.units, model.units_on(found)))
    .map(word => word.text)
}

test "a required word comes before any importance" {
  file = "a 1000000\nb 1000000\nc 1000000\nd 1000000\ne 1000000\nf 999999\ng 1 required"
  expect spelled_words(file, 1) == ["a", "b", "c", "d", "e", "g"]
}

test "a required word of rare units is painted without any luck" {
  common = List.filled_by(20, at => "{Char(u8(97 + at))}a 9").join("\n")
  expect spelled_words("{common}\nZZZZXY required", 6, trials: 0).has("ZZZZXY")
}

test "with few units, every cube has them all" {
  settings = Settings { cube_count: 2, trials: 100, seed: 1 }
  expect best_plan(word_list.parse("ab\ncdefghi"), settings).cubes == [[0, 1], [0, 1]]
  expect best_plan(word_list.parse("abc"), settings).cubes.all(faces => faces.is_empty())
}

test "on two cubes it does as well as trying every plan" {
  var rng = random.new(each(0..6))
  alphabet = List.filled_by(8, unit => u32(unit))
  words = List.filled_by(40, _ => Word {
    text: "",
    units: [u32(rng.below(8)), u32(rng.below(8))],
    importance: rng.between(1, 9),
    is_required: rng.chance(0.3),
  })

  list = WordList { alphabet: alphabet.map(unit => "{unit}"), words }

  choices = List
    .filled_by(256, set => alphabet.filter(unit => bits.has(u64(set), unit)))
    .filter(faces => faces.size == 6)
  best = choices.flat_map(first => choices.map(second => plain_score(list, [first, second]))).max()
  found = best_plan(list, Settings { cube_count: 2, trials: 8000, seed: 1 })
  expect plain_score(list, model.units_on(found)) == best
}

test "a run reports the true score of a plan with six different units on each cube" (seed: u32) {
  var rng = random.new(seed)
  cube_count = rng.between(1, 4)
  words = List.filled_by(20, _ => Word {
    text: "",
    units: List.filled_by(rng.between(1, cube_count), _ => u32(rng.below(16))),
    importance: rng.between(1, 9),
    is_required: rng.chance(0.2),
  })

  list = WordList { alphabet: List.filled_by(16, unit => "{unit}"), words }
  palette = List.filled_by(16, unit => u32(unit))
  puzzle = Puzzle { targets: targets.of(list, cube_count), palette, unit_count: 16, cube_count }
  Candidate { faces, rank: score } = puzzle.anneal(puzzle.catalog(), 150, 0.1, edit rng)
  cubes = plain_cubes(faces)
  expect (score.required, score.importance, score.words) == plain_score(list, cubes)
  expect cubes.size == cube_count
    and cubes.all(units => units.size == 6 and Set.of(units).size == 6)
}

// `faces` has the units on each cube.
data PlainCandidate { faces: List<List<Unit>>, score: Score }

// A run as it's defined, with no shortcuts: every trial matches every target again.
fn Puzzle.plain_anneal(self, trials: Size, how_strict: F64, edit rng: Rng) -> Candidate<Score> {
  bonus = how_strict * F64(@targets.sum(target => target.worth.importance))
  Cooling { hot, cold } = Cooling.of(@targets.map(target => target.worth.weight(bonus)))
  var current = @plain_candidate(plain_cubes(@first_guess(edit rng)))
  var best = current
  for step in 0..cooling_steps {
    if best.score.words == @targets.sum(target => target.worth.words) { break }
    temperature = hot * (cold / hot).pow(F64(step) / F64(cooling_steps - 1))
    for _ in 0..share(trials, step, cooling_steps) {
      faces = @plain_change(copy current.faces, edit rng) else continue
      next = @plain_candidate(faces)
      lost = F64(current.score.importance - next.score.importance)
        + bonus * F64(current.score.required - next.score.required)
      if lost <= -temperature * (1.0 - rng.float()).ln() { current = next }
      if current.score > best.score { best = current }
    }
  }

  Candidate { faces: best.faces.flat_map(units => units), rank: best.score }
}

fn Puzzle.plain_change(self, take faces: List<List<Unit>>, edit rng: Rng) -> List<List<Unit>>? {
  is_repaint = rng.below(3) == 0
  (cube, side) = (rng.below(@cube_count), rng.below(6))
  if is_repaint {
    unit = @palette[rng.below(@palette.size)]
    if faces[cube].has(unit) { return none }
    faces[cube][side] = unit
  } else {
    (other_cube, other_side) = (rng.below(@cube_count), rng.below(6))
    (first, second) = (faces[cube][side], faces[other_cube][other_side])
    if faces[other_cube].has(first) or faces[cube].has(second) { return none }
    faces[cube][side] = second
    faces[other_cube][other_side] = first
  }

  faces
}

fn Puzzle.plain_candidate(self, take faces: List<List<Unit>>) -> PlainCandidate {
  painted = @cubes_by_unit(faces)
  var matcher = Matcher.new(), score = Score {}
  for target in @targets {
    if matcher.find_shortage(target.units, painted) is none { score.add(target.worth) }
  }

  PlainCandidate { faces, score }
}

fn expect_plain_run(file: [u8], cube_count: CubeCount, trials: Size, seed: u32) {
  list = word_list.parse(file)
  unit_count = max(list.alphabet.size, 7)
  palette = List.filled_by(unit_count, unit => u32(unit))
  puzzle = Puzzle { targets: targets.of(list, cube_count), palette, unit_count, cube_count }
  how_strict = annealing.strictness[seed % 4]
  var plain_rng = random.new(seed)
  plain = puzzle.plain_anneal(trials, how_strict, edit plain_rng)
  next_number = plain_rng.next()
  for filed in [puzzle.catalog(), none] {
    var rng = random.new(seed)
    expect puzzle.anneal(filed, trials, how_strict, edit rng) == plain

    // A trial that was decided wrongly would soon have used other random numbers.
    expect rng.next() == next_number
  }
}

const luganda: [u8] = embed "../examples/luganda.txt"

test "a run on real words goes just as the plain one does" {
  expect_plain_run(luganda, each(3, 5), 1500, each(1, 3))
}

fn any_list(word_count: Int, longest: Int, edit rng: Rng, most_importance: Int = 5) -> Text {
  var file = "a\n"
  for _ in 0..word_count {
    for _ in 0..rng.between(1, longest) {
      file.push_char(Char(u8(97 + rng.below(rng.between(1, 26)))))
    }

    importance = rng.between(1, most_importance)
    file.add(" {importance} {if rng.chance(0.1) { "required" } else { "" }}\n")
  }

  file
}

test "a run on generated words goes just as the plain one does" (seed: u32) {
  var rng = random.new(seed)
  cube_count = rng.between(1, 10)
  word_count = rng.below(50)
  expect_plain_run(any_list(word_count, cube_count, edit rng), cube_count, 200, seed)
}

test "so does a run with a few words of more than nine units" {
  var rng = random.new(2)
  cube_count = each(12, 16, 17)
  file = any_list(60, 9, edit rng)
    + any_list(25, 16, edit rng)
    + "AAAAAAAAAAAA\nBBBBBBBBBBBB\nCDEFGHIJKLMN\nOPQRSTUVWXYZ"
  expect_plain_run(file, cube_count, 1500, 3)
}

test "so does a run on many batches of words, with some rare units" {
  var rng = random.new(1)
  expect_plain_run(any_list(1700, 7, edit rng) + "AB 9\nCDE 9\nFGHIJK 9", 7, 600, each(1, 3))
}

// The light words let a run end cold enough for most of its trials to repeat a refused move.
test "so does a run on importances from the least to the greatest" (seed: u32) {
  var rng = random.new(seed)
  cube_count = rng.between(1, 10)
  file = any_list(10, cube_count, edit rng, most_importance: 20)
    + any_list(rng.below(30), cube_count, edit rng, most_importance: 1_000_000)
    + "b 1000000"
  expect_plain_run(file, cube_count, 300, seed)
}

test "so does a run on each side of the fast tracker's limit on units" {
  (unit_count, cube_count) = (each(62, 63, 130), each(3, 9))
  var rng = random.new(unit_count)
  letters = List.filled_by(unit_count, at => "{Char.of(u32(0x100 + at)) else panic("a letter")}")

  // The alphabet is numbered as it's first met, so the longer words have its last units.
  words = List.filled_by(40, _ => {
    word = List.filled_by(rng.between(2, cube_count), _ => letters[unit_count - 1 - rng.below(9)])
    "{word.join("")} {rng.between(1, 1_000_000)} {if rng.chance(0.2) { "required" } else { "" }}"
  })

  file = (letters + words).join("\n")
  expect word_list.parse(file).alphabet.size == unit_count
  expect_plain_run(file, cube_count, 2000, u32(unit_count))
}

// The less strict runs give up required words here, for plans of more importance.
test "other words cost no required word its place" {
  var rng = random.new(each(0..3))
  list = word_list.parse(any_list(400, 3, edit rng))
  alone = WordList { ..list, words: list.words.filter(word => word.is_required) }
  settings = Settings { cube_count: 3, trials: 100_000, seed: 1 }
  expect plain_score(list, model.units_on(best_plan(list, settings))).0
    == plain_score(list, model.units_on(best_plan(alone, settings))).0
}
