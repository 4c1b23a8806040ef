// Reading the word list, however it's typed or saved, and refusing a bad one.
import server/scenarios
import ../main { recorded, refusal, run }
import ./sections { builds_in, cubes_in, left_out_in, lesson_headings_in }

test "a word between semicolons is still required" with scenarios {
  ran = run("list.txt --cubes 3", list: "ente;5;required\nte;2;\n;;\n")
  expect left_out_in(ran) == ["ente  5 REQUIRED  needs 4 cubes"]
  expect ran == recorded("semicolons", missing: "ente")
}

test "a carriage return alone ends a line" with scenarios {
  list = "Groups:;ny;aa\rLesson 1: Family; home;;\rmaama;5;required\rnyama;;\r"
  ran = run("list.txt --cubes 4", list)
  expect lesson_headings_in(ran) == ["Lesson 1: Family; home"]
  expect builds_in(ran) == ["maama  m aa m a  1 2 3 4", "nyama  ny a m a  1 2 3 4"]
  expect ran == recorded("carriage_returns")
}

test "the quotes around a cell aren't painted or printed" with scenarios {
  rows: List<Text> = [
    `"Lesson 1: Say ""cow"", then build it","",""`,
    `"ente",5,"required"`,
    `"ate","2",`,
  ]
  ran = run("list.txt --cubes 4", list: rows.join("\r\n") + "\r\n")
  expect lesson_headings_in(ran) == [`Lesson 1: Say "cow", then build it`]
  expect builds_in(ran) == ["ente  e n t e  1 2 3 4", "ate   a t e    1 2 3"]
  expect ran == recorded("quoted_cells")
}

test "a word in two numbered lessons is in both, and counts once at its highest importance"
    with scenarios {
  ran = run(
    "list.txt --painted cubes.txt",
    list: "Groups: ny\nLesson #1: Doing\nlaba 2\nsaba 3 required\nLesson #2: More\nnyaba\nlaba 5\n",
    cubes: "Cube 1: l s\nCube 2: a\nCube 3: b\nCube 4: a\nCube 5: ny\n",
  )
  expect lesson_headings_in(ran) == ["Lesson #1: Doing", "Lesson #2: More"]
  expect ran.stdout.contains("Words spelled           3 of 3\n")
  expect ran.stdout.contains("Importance covered      9 of 9\n")
  expect ran == recorded("word_in_two_lessons")
}

test "a marked letter's two encodings share a face, and a capital has its own" with scenarios {
  ran = run("- --cubes 2 --short", input: "te\u{301}\n\u{e9}t\nT\u{e9}\nte\n")
  expect cubes_in(ran) == ["t e\u{301} T e _ _", "t e\u{301} T e _ _"]
  expect ran == recorded("two_encodings")
}

test "a list that's missing, has no words or has a bad line is refused" with scenarios {
  expect run("x") == refusal("\"x\": no such file or folder")
  expect run("-", input: "Lesson 1:\n") == refusal("the list has no words")
  expect run("-", input: "a\nb 0")
    == refusal("line 2: importance is a whole number from 1 to 1000000")
}

test "a spreadsheet's bad row is refused, with its number" with scenarios {
  expect run("-", input: "ente;5\rlaba\r\n\r\"soma\";\"0\"\r")
    == refusal("line 4: importance is a whole number from 1 to 1000000")
}

test "a group written (blank) is refused, with its line" with scenarios {
  expect run("list.txt", list: "nyabo\nssebo\nGroups: ny (blank)\n")
    == refusal("line 3: (blank) stands for a blank face, so it can't be a group")
}
