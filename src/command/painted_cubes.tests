// Reading the cubes that are already painted, and refusing a bad file of them.
import server/scenarios
import ../main { recorded, recorded_report, refusal, run }
import ./sections { builds_in, cubes_in, remarks_in, repainting_in }

test "painted cubes get games as they are" with scenarios {
  ran = run(
    "list.txt --painted cubes.txt",
    list: "Lesson 1: First words\nmao 2\nté\nso 3 required\nnya\n",
    cubes: "Painted last term\r\nCube 1: m t (blank) y z\r\nCube 2: a, e\u{301}, a  # a was painted twice\r\ncube 3: ny o\r\n",
  )
  expect cubes_in(ran) == ["m t _ y z _", "a é a _ _ _", "ny o _ _ _ _"]
  expect repainting_in(ran) == ["None."]
  expect builds_in(ran) == ["mao   m a o  1 2 3", "té    t é    1 2"]
  expect remarks_in(ran) == ["ny on cube 3 isn't one of this list's groups, so no word can use it."]
  expect ran == recorded("cubes_as_they_are", missing: "so")
}

test "a report with a new cube and the word cube can be given back, for a short one"
    with scenarios {
  earlier = recorded_report("earlier_with_word_cube")
  expect earlier.contains("\nCube 2 is new.\n") and earlier.contains("\ncube  3 ")

  ran = run(
    "list.txt --painted cubes.txt --cubes 3 --short",
    list: "ma\nama\ncube 3\n",
    cubes: earlier,
  )
  expect cubes_in(ran) == ["m _ _ _ _ _", "m a _ _ _ _", "m a _ _ _ _"]
  expect repainting_in(ran) == ["Cube 3 is new."]
  expect ran == recorded("later_with_word_cube")
}

test "cubes that are misnumbered, or aren't there, are refused" with scenarios {
  list = "ma\n"
  expect run("list.txt --painted cubes.txt", list, cubes: "Our cubes\nCube 1: m\nCube 3: a\n")
    == refusal("cubes.txt: line 3: the cubes have to be numbered 1, 2, 3 and so on, in order")
  expect run("list.txt --painted -", list, input: "Cube 1 is lost\n")
    == refusal("standard input: there are no cubes, on lines such as \"Cube 1: m t ny\"")
  expect run("list.txt --painted x", list) == refusal("\"x\": no such file or folder")
}

test "a mistyped last cube is refused, with its file and line" with scenarios {
  how = "this isn't a cube's line, which is written like \"Cube 1: m t ny\""
  no_colon = "Cube 1: m\nCube 2: a\nCube 3 m\nCube #4: a\n"
  expect run(
    "list.txt --painted cubes.txt --cubes 4 --short",
    list: "mama required\n",
    cubes: no_colon,
  ) == refusal("cubes.txt: line 3: {how}")

  after_a_comment = "Cubes that we have\nCube 1: m\nCube 2: a\n\n# the red one\n  cube #3: m\n"
  expect run("list.txt --painted cubes.txt", list: "ma\n", cubes: after_a_comment)
    == refusal("cubes.txt: line 6: {how}")
}

test "a control character is refused in a cube's comment, but not in a line that's ignored"
    with scenarios {
  cubes = "Our cubes \u{1b}[0m\nCube 1: m\nCube 2: a # red \u{1b}[0m\n"
  expect run("list.txt --painted cubes.txt", list: "ma\n", cubes)
    == refusal("cubes.txt: line 3: there's a hidden control character, so type the line again")
}

const three_cubes = "Cube 1: m k l n b t\nCube 2: a e i\nCube 3: o u\n"

test "--cubes can't be fewer than are painted" with scenarios {
  expect run("list.txt --painted cubes.txt --cubes 2", list: "ma\n", cubes: three_cubes)
    == refusal("--cubes can't be fewer than the 3 that are painted")
}

test "the list can be standard input, unless the cubes are" with scenarios {
  expect run("- --painted cubes.txt", cubes: three_cubes, input: "ma\n").exit_code == 0
  expect run("- --painted -", input: "ma\n")
    == refusal("only one file can be read from standard input")
}
