import random
import ./draw { jumble_of, one_of, some_of }

// The cubes as they'd be printed, with _ for a blank face.
fn faces_in(file: [u8], words: Str = "a") -> List<Text> {
  var list = word_list.parse(words)
  cubes = parse(file, edit list).cubes
  cubes.map(faces => faces.map(face => face.map(unit => list.alphabet[unit]) else "_").join(" "))
}

test "faces keep their places, and may be blank, repeated or in no word" {
  expect faces_in("Cube 1: m t (blank) a a\nCube 2:\n") == ["m t _ a a", ""]
}

test "faces are written as groups are" {
  file = "\u{feff}CUBE 1: a,b;c\td # e\r\n,\"cube 2:\",\"\"\"\",\"f\"\rCube;03:;g\nCube4:h :"
  expect faces_in(file) == ["a b c d", "\" f", "g", "h :"]
}

test "no other line counts, whatever is in it, unless it comes next after a cube" {
  line = each(
    "Cube 2 is new.",
    "On cube 2: b",
    "Cube two: b",
    "Cubes 2: b",
    "Cube 2 3: b",
    "Cube: b",
    "# Cube 2: b",
    "Cube 2 # note: b",
    "\u{1b}[0m",
    "Cube2: on cube 1 isn't one of this list's groups, so no word can use it.",
  )
  expect faces_in(concat([line, "\n", [0xe9], "\nCube 1: a"])) == ["a"]
  expect faces_in("Cube 1: a\nOurs\n\n{line}") == ["a"]
}

test "the next line after a cube is refused only if it begins with Cube" {
  gap = "Cube 1: a\n\n # red\n,,\n"
  for line in ["Cube 2 b", " cubes", "CUBE #2: b", "Cube 2 is new.", `"Cube 2",b`] {
    expect faces_in(gap + line) fails BadLine { number: 5, problem: :mistyped_cube }
  }

  for line in ["Cub 2: b", "2: b", "- Cube 2: b", ",Cube 2,b", "Lesson 1: Cube 2"] {
    expect faces_in(gap + line) == ["a"]
  }
}

test "a face is the list's unit however it's encoded, and is printed as the list has it" {
  var list = word_list.parse("t\u{e9}")
  expect parse("Cube 1: e\u{301} \u{e9} t", edit list).cubes == [[1, 1, 0]]
  expect faces_in("Cube 1: e\u{301}e o\u{301} \u{f3}", "Groups: \u{e9}e\na")
    == ["\u{e9}e o\u{301} o\u{301}"]
}

test "each face of several letters that isn't a group is pointed out once, after the list's slips" {
  var list = word_list.parse("Groups: aa ch\nnyaa")
  _ = parse("Cube 1: aa ch ɔ\u{301} 7\nCube 2: ny \u{e1}a ny\nCube 3: a\u{301}a ng'", edit list)
  expect list.remarks == [
    "No word uses the group ch.",
    "ny on cube 2 isn't one of this list's groups, so no word can use it.",
    "\u{e1}a on cube 2 isn't one of this list's groups, so no word can use it.",
    "ng' on cube 3 isn't one of this list's groups, so no word can use it.",
  ]
}

fn expect_refused(line: [u8], problem: Problem) {
  var list = word_list.parse("a")
  _ = parse(concat(["Cube 1: a\r\rOurs\r\n", line]), edit list) catch bad {
    expect bad == BadLine { number: 4, problem }
    return
  }

  panic("the line was accepted")
}

test "a bad cube is refused, with its line's number" {
  for number in ["0", "1", "3", "99999999999999999999"] {
    expect_refused("Cube {number}: a", :out_of_order)
  }

  expect_refused("Cube 2: a b c d e f g", :too_many_faces)
  expect_refused("Cube 2: a b c d e f (blank)", :too_many_faces)
  expect_refused("Cube 2: a\u{200b}", :unpaintable)
  expect_refused("Cube 2: a \u{301}", :unpaintable)
  expect_refused("Cube 2: a\u{1b}", :hidden_character)
  expect_refused(concat(["Cube 2: ", [0xe9]]), :not_utf8)
}

test "there may be 64 cubes, and no more" {
  file = List.filled_by(64, at => "Cube {at + 1}: a b c d e f\n").join("")
  expect faces_in(file).size == 64
  expect faces_in(file + "Cube 65:") fails BadLine { number: 65, problem: :too_many_cubes }
}

test "a damaged file is refused, or has only faces that can be painted" (position: u16, byte: u8) {
  var file = copy "Cube 1: ng' (blank) o\u{301} # x\n\"Cube 2:\",a,b,c,d,ee,f\n".bytes
  at = Int(position) % file.size
  file[at] = byte
  var list = word_list.parse("a")
  _ = parse(file, edit list) catch _ { return }
  expect list.alphabet.all(face => units.is_paintable(face))
}

// Whatever else is wrong with it, a line that begins with "Cube" gives a cube or is refused.
test "no cube is lost by a slip after the word Cube, wherever it is in the file" (seed: u32) {
  var rng = random.new(seed)
  count = rng.between(2, 4)
  slipped = rng.between(2, count)
  var lines: List<Text> = ["Cubes that we have"], slipped_line = 0
  for cube in 1..=count {
    lines.extend(
      some_of(["", " \t", "# Cube 9: z", " # red", ",,", `"",""`], rng.below(5), edit rng)
    )
    if cube == slipped {
      start = one_of(["", " ", "\t\u{a0}"], edit rng) + one_of(["Cube", "cube", "CUBE"], edit rng)
      lines.push(start + jumble_of([" ", "{cube}", ":", "#", "s", ".", " m"], edit rng))
      slipped_line = lines.size
    } else {
      lines.push("Cube {cube}: a")
    }
  }

  cubes = faces_in(lines.join(one_of(["\n", "\r\n", "\r"], edit rng))) catch BadLine(bad) {
    expect bad.number == slipped_line
    return
  }

  expect cubes.size == count
}
