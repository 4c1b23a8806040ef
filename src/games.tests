import ./model

fn all_games(list: WordList, painting: Plan) -> List<Games> {
  var all = List<Games>()
  for_each_lesson(list, painting, (_, games) => all.push(games))
  all
}

fn steps_of(file: Str, cubes: List<List<Unit>>) -> List<(List<Int>, Int)> {
  steps = all_games(word_list.parse(file), Plan.of(cubes)).flat_map(games => games.steps)
  steps.map(step => (step.start.cubes, step.cube))
}

test "a step turns a cube if it can, and otherwise brings in a spare one" {
  expect steps_of("ab\nac", [[0], [1], [1, 2]]) == [([0, 2], 2)]
  expect steps_of("ab\nac", [[0], [1], [2]]) == [([0, 1], 2)]
}

test "there's no step if the other cubes would have to move" {
  expect steps_of("ab\nac", [[0, 1], [0, 2]]).is_empty()
}

test "a step may start from an earlier lesson's word, but not a later one's" {
  all = all_games(word_list.parse("ab\nLesson 2:\nac"), Plan { cubes: [[0], [1, 2]] })
  expect all.map(games => games.steps.size) == [0, 1]
}

fn expect_playable(word: Word, cubes: [Int], painting: Plan) {
  expect cubes.size == word.units.size and Set.of(cubes).size == cubes.size
  for position, cube in cubes { expect painting.cubes[cube].has(word.units[position]) }
}

test "every spellable word is built, and every round can be played" (seed: u32) {
  var rng = random.new(seed), file = ""
  for line in 0..30 {
    if line % 10 == 0 { file.add("Lesson:\n") }
    for _ in 0..rng.between(1, 4) { file.push_char(Char(u8(97 + rng.below(4)))) }
    file.add("\n")
  }

  list = word_list.parse(file)
  painting = Plan.of(List.filled_by(4, _ => List.filled_by(2, _ => u32(rng.below(4)))))
  for number, games in all_games(list, painting) {
    words = list.lessons[number].words.map(at => list.words[at])
    expect games.builds.map(build => build.word)
      == words.filter(word => model.can_spell(word.units, model.units_on(painting)))
    for build in games.builds { expect_playable(build.word, build.cubes, painting) }
    for gap in games.gaps {
      expect games.builds.has(gap.build) and gap.position < gap.build.cubes.size
    }

    for mix_up in games.mix_ups {
      units = mix_up.build.word.units
      mixed = mix_up.order.map(position => units[position])
      expect games.builds.has(mix_up.build) and mixed != units and mixed.sorted() == units.sorted()
    }

    for step in games.steps {
      expect_playable(step.start.word, step.start.cubes, painting)
      var cubes = copy step.start.cubes, units = copy step.start.word.units
      cubes[step.position] = step.cube
      units[step.position] = step.goal.units[step.position]
      expect words.has(step.goal) and units == step.goal.units and step.goal != step.start.word
      expect_playable(step.goal, cubes, painting)
    }
  }
}

// What the faces read, in each of their orders.
fn readings(faces: [Text]) -> List<Text> {
  if faces.is_empty() { return [""] }

  var found = List<Text>()
  for at, face in faces {
    for rest in readings(faces[..at] + faces[at + 1..]) { found.push(unicode.nfc(face + rest)) }
  }

  found
}

test "a word gets a mix-up just if some order reads differently, and then that does" (seed: u32) {
  var rng = random.new(seed)
  choices: List<Text> = ["\u{e1}", "a\u{301}a\u{301}", "n", "n\u{e1}"]
  faces = List.filled_by(rng.between(1, 4), _ => choices[rng.below(choices.size)])
  list = word_list.parse("Groups: {choices.join(" ")}\n{faces.join("|")}")
  mix_ups = all_games(list, Plan.of(List.filled(4, list.words[0].units)))[0].mix_ups

  expect mix_ups.size == Int(Set.of(readings(faces)).size > 1)
  for mix_up in mix_ups {
    expect unicode.nfc(mix_up.order.map(at => faces[at]).join("")) != unicode.nfc(faces.join(""))
  }
}
