import ./model
import ./word_list { Word }

fn plain_score(list: WordList, cubes: [List<Unit>]) -> (Int, Int, Int) {
  spelled = list.words.filter(word => model.can_spell(word.units, cubes))
  (spelled.count(word => word.is_required), spelled.sum(word => Int(word.importance)), spelled.size)
}

fn spelled_words(file: Str, cube_count: CubeCount, trials: Size = 5000) -> List<Text> {
  list = word_list.parse(file)
  found = best_plan(list, Settings { cube_count, trials, seed: 1 })
  list.words.filter(word => model.can_spell(word.units, found.cubes)).map(word => word.text)
}

test "a required word comes before any importance" {
  file = "a 1000000\nb 1000000\nc 1000000\nd 1000000\ne 1000000\nf 999999\ng 1 required"
  expect spelled_words(file, 1) == ["a", "b", "c", "d", "e", "g"]
}

test "a required word of rare units is painted without any luck" {
  common = List.filled_by(20, at => "{Char(u8(97 + at))}a 9").join("\n")
  expect spelled_words("{common}\nZZZZXY required", 6, trials: 0).has("ZZZZXY")
}

test "with few units, every cube has them all" {
  settings = Settings { cube_count: 2, trials: 100, seed: 1 }
  expect best_plan(word_list.parse("ab\ncdefghi"), settings).cubes == [[0, 1], [0, 1]]
  expect best_plan(word_list.parse("abc"), settings).cubes.all(faces => faces.is_empty())
}

test "on two cubes it does as well as trying every plan" {
  var rng = random.new(each(0..6))
  alphabet = List.filled_by(8, unit => u32(unit))
  words = List.filled_by(40, _ => Word {
    text: "",
    units: [u32(rng.below(8)), u32(rng.below(8))],
    importance: rng.between(1, 9),
    is_required: rng.chance(0.3),
  })

  list = WordList { alphabet: alphabet.map(unit => "{unit}"), words }

  choices = List
    .filled_by(256, set => alphabet.filter(unit => bits.has(u64(set), unit)))
    .filter(faces => faces.size == 6)
  best = choices.flat_map(first => choices.map(second => plain_score(list, [first, second]))).max()
  found = best_plan(list, Settings { cube_count: 2, trials: 8000, seed: 1 })
  expect plain_score(list, found.cubes) == best
}

test "a run reports the true score of a plan with six different units on each cube" (seed: u32) {
  var rng = random.new(seed)
  cube_count = rng.between(1, 4)
  words = List.filled_by(20, _ => Word {
    text: "",
    units: List.filled_by(rng.between(1, cube_count), _ => u32(rng.below(16))),
    importance: rng.between(1, 9),
    is_required: rng.chance(0.2),
  })

  list = WordList { alphabet: List.filled_by(16, unit => "{unit}"), words }
  palette = List.filled_by(16, unit => u32(unit))
  puzzle = Puzzle { targets: targets.of(list, cube_count), palette, unit_count: 16, cube_count }
  Candidate { faces, score } = puzzle.anneal(150, 0.1, edit rng)
  expect (score.required, score.importance, score.words) == plain_score(list, faces)
  expect faces.all(units => units.size == 6 and Set.of(units).size == 6)
}

test "every trial is given to some run" (total: u16) {
  expect List.filled_by(run_count, run => share(total, run, run_count)).sum() == total
}
