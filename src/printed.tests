// Reads printed reports as a teacher would, and checks the rules in NOTES.md against the text
// alone.
import random { Rng }
import ./draw { some_of }
import ./model
import ./plan { Plan }
import ./report { Report, text_of }
import ./word_list

// No group can be made by putting two of these side by side, so each word's units are known.
const groups = "Groups: ny ng'"
const alphabet: List<Text> = ["a", "A", "á", "ɔ\u{301}\u{331}", "ny", "ng'"]

data Written { units: List<Text>, importance: Int, is_required: Bool }

fn Written.text(self) -> Text { @units.join("") }

fn any_lesson(edit rng: Rng) -> List<Written> {
  List.filled_by(rng.between(1, 12), _ => Written {
    units: some_of(alphabet, rng.between(1, rng.between(2, 5)), edit rng),
    importance: rng.between(1, 1_000_000),
    is_required: rng.chance(0.1),
  })
}

// The plan is drawn at random, so that it leaves out more than a good one would.
fn printed_report(lessons: [List<Written>], cube_count: Size, edit rng: Rng) -> Text {
  var file = "{groups}\n"
  for number, lesson in lessons {
    file.add("Lesson {number}:\n")
    for word in lesson {
      file.add("{word.text()} {word.importance} {if word.is_required { "required" } else { "" }}\n")
    }
  }

  list = word_list.parse(file)
  units = List.filled_by(list.alphabet.size, unit => u32(unit))
  cubes = List.filled_by(cube_count, _ => rng.sample(units, rng.between(0, units.size)))
  text_of(Report.new(list, Plan.of(cubes)))
}

fn fields(text: Str, separator: Str) -> List<Text> {
  text.split_text(separator).map(field => "{field.trim()}").filter(field => not field.is_empty())
}

// The rows from just after `marker` to the next blank line, if the text has it.
fn rows_after(text: Str, marker: Str) -> List<List<Text>> {
  rest = text.cut_text(marker).1 else return []
  fields(rest.cut_text("\n\n").0, "\n").map(line => fields(line, "  "))
}

fn rounds(section: Str, game: Str) -> List<List<Text>> {
  rows = rows_after(section, "\n{game}. ")
  if rows.is_empty() { [] } else { rows[2..] }  // Past its rules and its column names.
}

// Cubes are named by their printed numbers.
fn expect_laid_out(faces: [Text], numbers: [Text], cubes: [List<Text>]) {
  expect faces.size == numbers.size and Set.of(numbers).size == numbers.size
  for at, number in numbers {
    expect cubes[(number.to_int() else panic("a cube's number")) - 1].has(faces[at])
  }
}

fn expect_playable(section: Str, words: [Written], cubes: [List<Text>]) {
  builds = rounds(section, "Build it")
  for row in builds {
    expect words.any(word => word.text() == row[0] and word.units == fields(row[1], " "))
    expect_laid_out(fields(row[1], " "), fields(row[2], " "), cubes)
  }

  for row in rounds(section, "Fill the gap") {
    [unit, "on", "cube", number] = fields(row[3], " ") else panic("an answer")
    faces = fields(row[1].replace("_", unit), " ")
    expect row[1].count("_") == 1
      and builds.any(build => build[0] == row[0])
      and faces.join("") == row[0]
    expect_laid_out(faces, fields(row[2].replace("_", number), " "), cubes)
  }

  for row in rounds(section, "Mix-up") {
    faces = fields(row[1], " ")
    expect faces.join("") != row[0]
    expect words.any(word => word.text() == row[0] and word.units.sorted() == faces.sorted())
    expect_laid_out(faces, fields(row[2], " "), cubes)
  }

  for row in rounds(section, "Change one") {
    var faces = fields(row[1], " "), numbers = fields(row[2], " ")
    expect faces.join("") == row[0] and row[3] != row[0] and builds.any(build => build[0] == row[3])
    expect_laid_out(faces, numbers, cubes)

    answer = fields(row[4], " ")
    at = numbers.find(answer[2]) else panic("it changes one of the word's cubes")
    faces[at] = answer[4]
    if answer[0] == "swap" { numbers[at] = answer[7] }
    expect faces.join("") == row[3]
    expect_laid_out(faces, numbers, cubes)
  }
}

fn texts_of(words: [Written]) -> List<Text> {
  Set.of(words.map(word => word.text())).keys().sorted()
}

fn first_column(rows: [List<Text>]) -> List<Text> { rows.map(row => row[0]).sorted() }

// A repeated word counts once, at its highest.
fn total(words: [Written], amount: fn(Written) -> Int) -> Int {
  texts_of(words)
    .sum(text => words.filter(word => word.text() == text).map(word => amount(word)).max() else 0)
}

fn tally(label: Str, all: [Written], lost: [Written], amount: fn(Written) -> Int) -> List<Text> {
  [label, "{total(all, amount) - total(lost, amount)} of {total(all, amount)}"]
}

test "a printed report keeps every rule" (seed: u32) {
  var rng = random.new(seed)
  lessons = List.filled_by(rng.between(1, 3), _ => any_lesson(edit rng))
  cube_count = rng.between(1, 5)
  text = printed_report(lessons, cube_count, edit rng)

  painting = rows_after(text, "in a corner.\n\n")
  expect painting.map(row => row[0]) == List.filled_by(cube_count, cube => "Cube {cube + 1}:")
  cubes = painting.map(row => copy row[1..])
  expect cubes.all(
    faces => faces.size == 6 and faces.all(face => face == "(blank)" or alphabet.has(face))
  )

  for number, words in lessons {
    rest = text.cut_text("\nLesson {number}:\n").1 else panic("every lesson is there")
    section = rest.cut_text("\nLesson ").0.cut_text("\nWORDS LEFT OUT").0
    named = (section.cut_text("Left out of this lesson: ").1 else "").cut('\n').0
    expect fields(named, ", ").sorted()
      == texts_of(words.filter(word => not model.can_spell(word.units, cubes)))
    expect first_column(rounds(section, "Build it"))
      == texts_of(words.filter(word => model.can_spell(word.units, cubes)))
    expect_playable(section, words, cubes)
  }

  all = lessons.flat_map(words => words)
  lost = all.filter(word => not model.can_spell(word.units, cubes))
  expect first_column(rows_after(text, "Why\n")) == texts_of(lost)
  expect rows_after(text, "LETTER CUBES\n")[1..] == [
    tally("Words spelled", all, lost, _ => 1),
    tally("Required words spelled", all, lost, word => Int(word.is_required)),
    tally("Importance covered", all, lost, word => word.importance),
  ]

  missing = texts_of(lost.filter(word => word.is_required))
  if missing.is_empty() {
    expect text.starts_with("LETTER CUBES\n")
  } else {
    top = "{"!".repeat(72)}\nWARNING: this plan cannot spell {missing.size.with_noun("REQUIRED word")}.\n\n"
    expect text.starts_with(top) and first_column(rows_after(text, top)) == missing
  }
}

test "each face to paint that's neither a letter nor a group is named above the plan" (seed: u32) {
  var rng = random.new(seed)
  strays: List<Text> = ["ˊ", "ʼ", "'", ".", `"`, "7"]
  units = alphabet + strays
  words = List.filled_by(rng.between(1, 8), _ => {
    "a" + some_of(units, rng.below(4), edit rng).join("")
  })

  list = word_list.parse("{groups}\n{words.join("\n")}")
  cubes: List<List<u32>> = List.filled_by(list.alphabet.size, unit => [u32(unit)])
  text = text_of(Report.new(list, Plan.of(cubes)))

  above = text.cut_text("PAINTING PLAN").0
  for row in rows_after(text, "in a corner.\n\n") {
    expect above.count(": {row[1]} in ") == if alphabet.has(row[1]) { 0 } else { 1 }
  }
}

// The cubes that have any of the units, by their printed numbers.
fn cubes_with(units: [Text], cubes: [List<Text>]) -> List<Text> {
  List
    .filled_by(cubes.size, cube => cube)
    .filter(cube => units.any(unit => cubes[cube].has(unit)))
    .map(cube => "{cube + 1}")
}

fn expect_true(reason: Str, word: [Text], cubes: [List<Text>]) {
  plain = reason.replace(",", "").replace(" and ", " ")
  match fields(plain, " ") {
    ["needs", count, "cubes"] => expect count == "{word.size}" and word.size > cubes.size
    ["no", "cube", "has", unit] => expect word.has(unit) and cubes_with([unit], cubes).is_empty()
    else => {
      (what, some(where_to)) = plain.cut_text(" only on ") else panic("a reason")
      units = match fields(what, " ") {
        ["needs", unit, count, "times", "but", "it's"] => {
          expect count == "{word.count(each => each == unit)}"
          word.filter(each => each == unit)
        }
        else => fields(what.trim_suffix(" are"), " ")
      }

      named = fields(where_to, " ")[1..]
      expect named == cubes_with(units, cubes) and named.size < units.size
      for unit in units {
        expect units.count(each => each == unit) <= word.count(each => each == unit)
      }
    }
  }
}

// A word's units are drawn from a few, so that it often has one several times.
test "every printed reason is true, counts included" (seed: u32) {
  var rng = random.new(seed)
  cube_count = rng.between(1, 7)
  words = List.filled_by(20, _ => {
    few = rng.sample(alphabet, rng.between(1, 4))
    units = some_of(few, rng.between(1, cube_count + 1), edit rng)
    Written { units, importance: 1, is_required: rng.chance(0.3) }
  })

  text = printed_report([words], cube_count, edit rng)
  cubes = rows_after(text, "in a corner.\n\n").map(row => copy row[1..])
  warned = rows_after(text, "word.\n\n") + rows_after(text, "words.\n\n")
  for row in warned + rows_after(text, "Why\n") {
    word = words.first_where(each => each.text() == row[0]) else panic("it's in the list")
    expect_true(row[row.size - 1], word.units, cubes)
  }
}
