// Rules that hold for any run, tried on lists, cubes and options that are drawn at random.
import random { Rng }
import server/scenarios { CommandResult }
import ../draw { some_of }
import ../main { run }
import ./sections { advice_in, from_plan_on, repainting_in }

// These are the likeliest to be misread in a report.
const odd_units: List<Text> = [
  "a",
  "cube",
  "1",
  `"`,
  "(",
  "e\u{301}",
  "\u{e9}",
  "ɔ\u{301}\u{331}",
  "ng'",
  "n",
  "y",
  "ˊ",
  "_",
]

const odd_faces: List<Text> = odd_units + ["(blank)", "(blank)", "ny", "Cube2:", ":", "n|y"]

fn odd_words(edit rng: Rng) -> List<Text> {
  List.filled_by(rng.between(1, 10), _ => {
    word = some_of(odd_units, rng.between(1, 3), edit rng).join("")
    "{word} {rng.between(1, 3)} {if rng.chance(0.3) { "required" } else { "" }}"
  })
}

fn odd_cubes(edit rng: Rng) -> Text {
  cubes =
    List.filled_by(2, at => "Cube {at + 1}: {some_of(odd_faces, rng.below(7), edit rng).join(" ")}")
  cubes.join("\n")
}

// Any painted cubes are read from standard input.
fn any_options(edit rng: Rng) -> Text {
  repaint = if rng.chance(0.7) { "--painted - --repaint {rng.below(4)}" } else { "" }
  "--cubes {rng.between(2, 3)} --trials 50 {repaint}"
}

test "any report, given back, gives the same cubes and the same games" (seed: u32) with scenarios {
  var rng = random.new(seed)
  words = odd_words(edit rng)
  cubes = odd_cubes(edit rng)
  options = any_options(edit rng)
  list = "Groups: cube ng'\nLesson 1: Cube 1: a\n{words.join("\n")}"
  first = run("list.txt {options}", list, input: cubes)
  again = run("list.txt --painted -", list, input: first.stdout)
  expect from_plan_on(again) == from_plan_on(first)
  expect repainting_in(again) == ["None."]
  expect (again.exit_code, again.stderr) == (first.exit_code, first.stderr)
}

// The faces that a full report says to paint, as opposed to those that are painted already.
fn new_faces(full: Str) -> List<Text> {
  var faces = List<Text>()
  for line in full.lines() {
    match line.words().list() {
      ["On", "cube", _, "paint", face, ..] => faces.push(face)
      ["Cube", label, ..] if label.ends_with(":") => {
        is_new = not full.contains("FACES TO REPAINT")
          or full.contains("Cube {label.trim_suffix(":")} is new.")
        if is_new { faces.append(line.words().list()[2..].map(face => "{face}")) }
      }
      else => {}
    }
  }

  faces
}

// Cuts a full report down to a short one, going by its text alone.
fn shortened(full: Str) -> Text {
  dropped = ["LETTER CUBES", "Fill the gap.", "Mix-up.", "Change one.", "WORDS LEFT OUT"]
  var kept = List<Text>()
  for paragraph in full.split_text("\n\n") {
    if paragraph.starts_with("FACES TO REPAINT") {
      // Its title is kept only if some line under it is.
      lines = paragraph.lines()
      needed = lines[2..].filter(line => line.starts_with("On cube ") or line.ends_with(" is new."))
      if not needed.is_empty() { kept.push((lines[..2] + needed).join("\n")) }
    } else if not dropped.any(start => paragraph.starts_with(start)) {
      kept.push(paragraph)
    }
  }

  kept.join("\n\n") + "\n"
}

test "any short report is the full one cut down, and can be given back" (seed: u32) with scenarios {
  var rng = random.new(seed)
  var lines = odd_words(edit rng)
  for number in 0..rng.below(4) { lines.insert(rng.between(0, lines.size), "Lesson {number}:") }
  cubes = odd_cubes(edit rng)
  options = "{any_options(edit rng)} --seed {rng.below(9)}"
  list = "Groups: cube ng'\n{lines.join("\n")}"
  full = run("list.txt {options}", list, input: cubes)
  short = run("list.txt {options} --short", list, input: cubes)
  expect short == CommandResult { ..full, stdout: shortened(full.stdout) }

  above = short.stdout.cut_text("PAINTING PLAN").0
  for face in new_faces(full.stdout) {
    is_wasted = ["1", `"`, "(", "ˊ", "_", "ny", "Cube2:", ":", "n|y"].has(face)
    expect above.contains(": {face} in ") == is_wasted
  }

  again = run("list.txt --painted -", list, input: short.stdout)
  expect from_plan_on(again) == from_plan_on(full)
}

test "the warning advises just what could help" (seed: u32) with scenarios {
  var rng = random.new(seed)
  cube_count = rng.between(1, 3)
  painted_count = rng.between(0, cube_count)
  repaint = rng.below(4)
  letters = "abcdefghijklmnopqrstuvwxyz".char_list().map(letter => "{letter}")
  longest = cube_count + rng.below(2)
  words = List.filled_by(rng.between(1, 30), _ => {
    "{some_of(letters, rng.between(1, longest), edit rng).join("")} {if rng.chance(0.7) { "required" } else { "" }}"
  })

  cubes = List.filled_by(
    painted_count,
    at => "Cube {at + 1}: {some_of(letters, 6, edit rng).join(" ")}\n",
  )
  options =
    "--cubes {cube_count} {if painted_count > 0 { "--painted - --repaint {repaint}" } else { "" }}"
  list = words.join("\n")
  ran = run("list.txt {options} --trials 50", list, input: cubes.join(""))
  missing = ran.stderr.cut_text("spell: ").1 else return
  could_fit = missing.trim().split_text(", ").any(word => word.size <= cube_count)

  var expected = List<Text>()
  if could_fit and (painted_count < cube_count or repaint >= 2) {
    expected.push("First try another --seed, or more --trials.")
  } else {
    // Where it isn't advised, another try leaves no fewer required words out.
    again = run("list.txt {options} --trials 500 --seed 2", list, input: cubes.join(""))
    expect again.stderr.count(",") >= ran.stderr.count(",") and again.exit_code == 1
  }

  remedy = if could_fit and painted_count > 0 { "Repaint more faces, use" } else { "Use" }
  expect advice_in(ran) == expected + ["{remedy} more cubes, or require fewer words."]
}
