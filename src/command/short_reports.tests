// What --short keeps of the report.
import server/scenarios
import ../main { recorded, run }
import ./sections { builds_in, cubes_in, headings_in, lesson_headings_in, remarks_in }

test "a short report has the plan and each lesson's words, and can be given back" with scenarios {
  list = "Groups: aa\nLesson 1: Family\nmaama 5 required\ntaata 3\nLesson 2: Food\namata 2\ntema\nmaama\n"
  short = run("list.txt --cubes 4 --short", list)
  expect headings_in(short) == ["PAINTING PLAN", "Lesson 1: Family", "Lesson 2: Food"]
  expect short == recorded("two_lessons_short")

  full = run("list.txt --painted cubes.txt", list, cubes: short.stdout)
  expect cubes_in(full) == cubes_in(short) and builds_in(full) == builds_in(short)
  expect full == recorded("two_lessons_full")
}

test "a short report for cubes as they are begins with the plan" with scenarios {
  ran = run(
    "list.txt --painted cubes.txt --short",
    list: "Groups: ny\nLesson 1: First words\nnya 3 required\nma\nté\nso 2\n",
    cubes: "Cube 1: m t (blank) ny\nCube 2: a é\n",
  )
  expect headings_in(ran) == ["PAINTING PLAN", "Lesson 1: First words"]
  expect ran == recorded("cubes_as_they_are_short")
}

test "a short report keeps lessons with no games, and the remarks on them" with scenarios {
  list = "Groups: ny\nma\nLesson 1: Revision\nLesson 2: Food\namata 4\n"
  ran = run("list.txt --cubes 2 --short", list)
  expect lesson_headings_in(ran) == ["Lesson", "Lesson 1: Revision", "Lesson 2: Food"]
  expect remarks_in(ran) == [
    "Line 3: this lesson has no words. Write each word on its own line, under the heading.",
    "No word uses the group ny.",
  ]
  expect ran == recorded("lessons_without_games_short")
}

test "a short report still lists each face that changes, and each new cube" with scenarios {
  arguments = "list.txt --painted - --cubes 3 --repaint 1 --short"
  list = "Groups: ny\nnya 3\nanyá required\n"
  expect run(arguments, list, input: "Cube 1: a\nCube 2:").stdout.starts_with("""
    FACES TO REPAINT
    ================
    On cube 2, paint ny on a blank face.
    Cube 3 is new.

    PAINTING PLAN
    """)

  expect run(arguments, list, input: "Cube 1: a").stdout.starts_with("""
    FACES TO REPAINT
    ================
    Cube 2 is new.
    Cube 3 is new.

    PAINTING PLAN
    """)
}
