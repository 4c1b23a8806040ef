import ./model
import ./painted
import ./plan { Face }

data Case { list: WordList, given: Plan }

fn case_of(words: Str, cubes: Str) -> Case {
  var list = word_list.parse(words)
  given = painted.parse(cubes, edit list)
  Case { list, given }
}

fn letter(below: Int, edit rng: Rng) -> Text { "{Char(u8(97 + rng.below(below)))}" }

// Its cubes have blanks, repeats and faces in no word, and a few of its words are too long.
fn any_case(cube_count: Int, edit rng: Rng, word_count: Size? = none) -> Case {
  letters = rng.between(2, 16)
  most_importance = [1, 3, 1_000_000][rng.below(3)]
  required = [0.0, 0.2, 0.8][rng.below(3)]
  words = List.filled_by(word_count else rng.between(1, 30), _ => {
    size = rng.between(1, cube_count + Int(rng.chance(0.2)))
    word = List.filled_by(size, _ => letter(letters, edit rng)).join("")
    "{word} {rng.between(1, most_importance)} {if rng.chance(required) { "required" } else { "" }}"
  })

  cubes = List.filled_by(cube_count, cube => {
    size = if rng.chance(0.7) { 6 } else { rng.below(6) }
    faces = List.filled_by(size, _ => if rng.chance(0.05) {
      "(blank)"
    } else {
      letter(letters + 1, edit rng)
    })

    "Cube {cube + 1}: {faces.join(" ")}"
  })

  case_of(words.join("\n"), cubes.join("\n"))
}

fn Case.search(self, most_changes: ChangeCount, trials: Size, new_count: Int = 0) -> Plan {
  settings = Settings { cube_count: @given.cubes.size + new_count, trials, seed: 1 }
  best_plan(@list, @given, most_changes, settings)
}

// Plans are ranked by required words, then total importance, then the number of words, and then by
// fewest changes. A plan that gives up a required word has no rank.
fn Case.plain_rank(self, repainted: Plan) -> (Int, Int, Int, Int)? {
  (before, after) = (model.units_on(@given), model.units_on(repainted))
  var required = 0, importance = 0, words = 0, changes = 0
  for word in @list.words {
    if model.can_spell(word.units, after) {
      required += Int(word.is_required)
      importance += word.importance
      words += 1
    } else if word.is_required and model.can_spell(word.units, before) {
      return none
    }
  }

  for cube in 0..before.size {
    for place in 0..6 {
      changes += Int(@given.face(cube, place) != repainted.face(cube, place))
    }
  }

  (required, importance, words, -changes)
}

fn with_face(painting: Plan, cube: Int, place: Int, face: Face) -> Plan {
  var cubes = copy painting.cubes
  cubes[cube].grow_to(6, none)
  cubes[cube][place] = face
  Plan { cubes }
}

// Tries every way to change up to so many faces, from `first_face` on.
fn Case.best_rank(
  self,
  start: Plan,
  most_changes: Int,
  first_face: Int = 0,
) -> (Int, Int, Int, Int) {
  var best = @plain_rank(start) else (-1, 0, 0, 0)
  if most_changes == 0 { return best }
  for face in first_face..6 * start.cubes.size {
    for unit in 0..@list.alphabet.size {
      changed = with_face(start, face / 6, face % 6, u32(unit))
      best = max(best, @best_rank(changed, most_changes - 1, face + 1))
    }
  }

  best
}

test "one change is as good as trying them all, whatever the trials" (seed: u32) {
  var rng = random.new(seed)
  case = any_case(rng.between(1, 3), edit rng)
  expect case.plain_rank(case.search(1, rng.below(2) * 50)) == case.best_rank(case.given, 1)
}

test "a required word that's spelled isn't given up, even for several others" {
  words = "ax required\nbx required\ncx required\ndx required\nex required\nfx required\n"
  case = case_of(
    words + "gx 9 required\ngy 9 required\ngz 9 required",
    "Cube 1: a b c d e f\nCube 2: x y z",
  )
  expect model.units_on(case.search(1, 0)) == model.units_on(case.given)
}

test "a change that gains no importance is made only if it spells more words" {
  case = case_of("a 2\nb 9\nc 9\nd 9\ne 9\nf 9\ng 2", "Cube 1: a b c d e f")
  expect case.search(1, 0).cubes == case.given.cubes
  more = case_of("ax 2\nbx 9\ncx 9\ndx 9\nex 9\nfx 9\ngx\nxg", "Cube 1: a b c d e f\nCube 2: x")
  expect more.plain_rank(more.search(1, 0)) == (0, 47, 7, -1)
}

test "two changes are as good as trying them all" {
  var rng = random.new(each(0..8))
  case = any_case(2, edit rng)
  expect case.plain_rank(case.search(2, 30_000)) == case.best_rank(case.given, 2)
}

fn Case.spelled(self, painting: Plan) -> List<Bool> {
  cubes = model.units_on(painting)
  @list.words.map(word => model.can_spell(word.units, cubes))
}

// Blanks are used first, each change is needed, and new cubes are filled.
fn Case.expect_rules_kept(self, found: Plan) {
  spelled = @spelled(found)
  for cube in 0..@given.cubes.size {
    for place in 0..6 {
      before = @given.face(cube, place)
      if found.face(cube, place) == before { continue }

      // No blank is made, or passed over.
      for other in 0..if before is none { place + 1 } else { 6 } {
        expect found.face(cube, other) is not none
      }

      undone = @spelled(with_face(found, cube, place, before))
      expect any at in 0..spelled.size { spelled[at] and not undone[at] }
    }
  }

  fitting = @list.words.filter(word => word.units.size <= found.cubes.size)
  palette = Set.of(fitting.flat_map(word => word.units))
  for units in model.units_on(found)[@given.cubes.size..] {
    expect units.is_sorted() and units.all(unit => palette.has(unit))
    expect units.size == min(palette.size, 6) and Set.of(units).size == units.size
  }
}

// A short search is the likeliest to leave changes that aren't needed.
test "any repainting is within its limit, is no worse, and makes only the changes it needs" (
  seed: u32,
) {
  var rng = random.new(seed)
  case = any_case(rng.between(1, 3), edit rng)
  most_changes = [0, 1, 2, 3, 6, 384][rng.below(6)]
  new_count = rng.below(4) / 2 * rng.between(1, 2)
  found = case.search(most_changes, rng.below(3) * 800, new_count)
  given = case.given

  rank = case.plain_rank(found) else panic("a required word was given up")
  expect -rank.3 <= most_changes and rank >= (case.plain_rank(given) else panic("it's as given"))
  expect found.cubes.size == given.cubes.size + new_count
  case.expect_rules_kept(found)
}

// Each face is a word of its own, and a cube's last is less important than its others.
fn one_letter_words(cube_count: Int) -> (Text, Text) {
  cubes = List.filled_by(cube_count, cube => List.filled_by(6, side => {
    "{Char.of(u32(0x100 + 6 * cube + side)) else panic("a letter")}"
  }))

  var words = "", lines = ""
  for cube, faces in cubes {
    lines.add("Cube {cube + 1}: {faces.join(" ")}\n")
    for face in faces[..5] { words.add("{face} 9\n") }
    words.add("{faces[5]}\n")
  }

  (words, lines)
}

test "a word that lacks six units gets them all, over the faces that matter least" {
  (words, cubes) = one_letter_words(6)
  case = case_of(words + "uvwxyz 7", cubes)
  expect case.plain_rank(case.search(6, 2000)) == (0, 30 * 9 + 7, 31, -6)
  expect case.plain_rank(case.search(5, 2000)) == case.plain_rank(case.given)
}

// Only cube 1 can take s. It can cover a, if that goes on cube 2, and so on to cube 4's blank.
test "faces that required words need are moved along to make room" {
  cubes = "Cube 1: a A B C D E\nCube 2: b F G H I J\nCube 3: c K L M N O\nCube 4: P Q R S T"
  others: List<Text> = ["AFKP", "BGLQ", "CHMR", "DINS", "EJOT"]
  file = "sFKP\naKP required\nbAP required\ncAF required\n"
  case = case_of(file + others.join(" required\n") + " required", cubes)
  expect case.plain_rank(case.search(4, 100_000)) == (8, 9, 9, -4)
}

test "two cubes aren't each repainted as what the other nearly is" {
  words = "qp mf fi dg pi gm jj nk id kf dq qq fm be md jl eo dn fm im"
  case = case_of(words.replace(" ", "\n"), "Cube 1: p m c o\nCube 2: g c e q k o")
  expect case.plain_rank(case.search(384, 1600)) is some(rank) and rank >= (0, 15, 15, -7)
}

test "an old cube isn't repainted as what a new one could be for nothing" {
  words = "ffe hef dn am okk ga ln njh hno mb df jcf oe ib hn fo jla ic neg fi"
  case = case_of(words.replace(" ", "\n"), "Cube 1: a c k m m o\nCube 2: l c o e c j")
  expect case.plain_rank(case.search(384, 1600, 1)) is some(rank) and rank >= (0, 20, 20, -6)
}

// Tries every way to choose which of the goals each cube becomes. The rest are new cubes.
fn fewest_changes(cubes: [List<Unit>], goals: [List<Unit>]) -> Int? {
  if cubes.is_empty() { return 0 }
  var counts = List<Int>()
  for at, goal in goals {
    if goal.size < cubes[0].size { continue }  // A face would be made blank.
    var to_paint = copy goal, others = copy goals
    for unit in cubes[0] {
      if to_paint.find(unit) is some(place) { _ = to_paint.remove(place) }
    }

    _ = others.remove(at)
    if fewest_changes(cubes[1..], others) is some(rest) { counts.push(to_paint.size + rest) }
  }

  counts.min()
}

// Many words and a generous limit take a plan far from the cubes as given.
test "no other choice of which cube becomes which takes fewer changes" (seed: u32) {
  var rng = random.new(seed)
  case = any_case(rng.between(2, 4), edit rng, word_count: 80)
  found = case.search([6, 12, 384][rng.below(3)], rng.between(0, 2) * 800, rng.below(3))
  rank = case.plain_rank(found) else panic("a required word was given up")
  expect fewest_changes(model.units_on(case.given), model.units_on(found)) == -rank.3
  case.expect_rules_kept(found)
}
