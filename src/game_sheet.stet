// Writes out one lesson's games, with their answers, for the teacher to read from.
import unicode
import ./games { Build, Games, Gap, MixUp, Step }

pub fn text(lesson: Games, alphabet: [Text]) -> Text {
  if lesson.builds.is_empty() {
    return "There are no games, as this lesson has no word that the cubes can spell.\n"
  }

  var sheet = List<Text>()
  add_game(
    edit sheet,
    "Build it. Say the word, and the children build it.",
    ["Word", "Faces", "Cubes"],
    lesson.builds.map(build => build_row(build, alphabet)),
  )
  add_game(
    edit sheet,
    "Fill the gap. Lay out the cubes and say the word. What is missing?",
    ["Word", "Lay out", "Cubes", "Answer"],
    lesson.gaps.map(gap => gap_row(gap, alphabet)),
  )
  add_game(
    edit sheet,
    "Mix-up. Lay out the cubes and say the word. The children put them in order.",
    ["Word", "Lay out", "Cubes"],
    lesson.mix_ups.map(mix_up => mix_up_row(mix_up, alphabet)),
  )
  add_game(
    edit sheet,
    "Change one. Build the word. The children change one cube to make the new word.",
    ["Word", "Faces", "Cubes", "New word", "Answer"],
    lesson.steps.map(step => step_row(step, alphabet)),
  )
  sheet.join("\n")
}

fn add_game(
  edit sheet: List<Text>,
  rules: Str,
  take columns: List<Text>,
  take rows: List<List<Text>>,
) {
  if rows.is_empty() { return }

  rows.insert(0, columns)
  for edit row in rows { row.insert(0, "") }  // An empty first column indents the table.
  sheet.push("{rules}\n{unicode.format_table(rows, [])}")
}

fn build_row(build: Build, alphabet: [Text]) -> List<Text> {
  layout_row(build, List.filled_by(build.cubes.size, at => some(at)), alphabet)
}

fn gap_row(gap: Gap, alphabet: [Text]) -> List<Text> {
  build = gap.build
  var shown = List.filled_by(build.cubes.size, at => some(at))
  shown[gap.position] = none
  answer = "{alphabet[build.word.units[gap.position]]} on cube {build.cubes[gap.position] + 1}"
  layout_row(build, shown, alphabet) + [answer]
}

fn mix_up_row(mix_up: MixUp, alphabet: [Text]) -> List<Text> {
  layout_row(mix_up.build, mix_up.order.map(at => some(at)), alphabet)
}

fn step_row(step: Step, alphabet: [Text]) -> List<Text> {
  old_cube = step.start.cubes[step.position]
  unit = alphabet[step.goal.units[step.position]]
  answer = if step.cube == old_cube {
    "turn cube {old_cube + 1} to {unit}"
  } else {
    "swap cube {old_cube + 1} for {unit} on cube {step.cube + 1}"
  }

  build_row(step.start, alphabet) + [step.goal.text, answer]
}

// A word, and the faces and cubes at the given positions of it. A none is a gap.
fn layout_row(build: Build, positions: [Int?], alphabet: [Text]) -> List<Text> {
  faces = positions.map(position => position.map(at => alphabet[build.word.units[at]]) else "_")
  cubes = positions.map(position => position.map(at => "{build.cubes[at] + 1}") else "_")
  [build.word.text, faces.join(" "), cubes.join(" ")]
}
