// The remarks above the plan, which point out likely slips in either file.
import server/scenarios
import ../main { recorded, run }
import ./sections { lesson_headings_in, remarks_in }

test "a tone mark and a full stop are pointed out above the plan" with scenarios {
  ran = run("list.txt --cubes 5", list: "Groups: -\nbaˊla\nlaˊ.\nba-la\nla.\n")
  expect remarks_in(ran) == [
    "Line 2: ˊ in baˊla takes a face of its own. Take it out, or put it in a group.",
    "Line 3: . in laˊ. takes a face of its own. Take it out, or put it in a group.",
  ]
  expect ran == recorded("tone_mark_and_full_stop")
}

test "a quote that's never closed is pointed out" with scenarios {
  list = "\"ba\"\t\"2\"\t\"# a note, with a colon: \"\"ba\"\"\"\n\"ab,3\n"
  ran = run("list.txt --cubes 3", list)
  expect remarks_in(ran)
    == [`Line 2: " in "ab takes a face of its own. Take it out, or put it in a group.`]
  expect ran == recorded("unclosed_quote")
}

test "an empty lesson is pointed out in its line's turn, and still gets its section"
    with scenarios {
  list = """
    Lesson 1: maama taata
    Lesson 2: Animals
    ng’o.
    Groups: ng'
    Lesson 3: Again
    ng’o.
    Lesson 4: Food
    # to come

    """
  ran = run("list.txt --cubes 5", list)
  expect remarks_in(ran) == [
    "Line 1: this lesson has no words. Write each word on its own line, under the heading.",
    "Line 3: ng’ in ng’o. isn't one unit. List it as a group if it should be.",
    "Line 3: ’ in ng’o. takes a face of its own. Take it out, or put it in a group.",
    "Line 3: . in ng’o. takes a face of its own. Take it out, or put it in a group.",
    "Line 6: ng’ in ng’o. isn't one unit. List it as a group if it should be.",
    "Line 7: this lesson has no words. Write each word on its own line, under the heading.",
    "No word uses the group ng'.",
  ]
  expect lesson_headings_in(ran)
    == ["Lesson 1: maama taata", "Lesson 2: Animals", "Lesson 3: Again", "Lesson 4: Food"]
  expect ran == recorded("empty_lessons")
}

test "a capital, and a heading with no colon, are pointed out even in a short report"
    with scenarios {
  ran = run("list.txt --cubes 3 --short", list: "Groups: ny\nLesson 1\nNya\nnya\n")
  expect remarks_in(ran) == [
    "Line 2: Lesson was read as a word to spell. A heading needs a colon, before any comment.",
    "Line 3: Ny in Nya isn't one unit. List it as a group if it should be.",
  ]
  expect ran == recorded("capital_and_no_colon")
}

test "a bare Groups line and a required in a comment are pointed out" with scenarios {
  list = """
    Groups:,,
    aa
    Lesson 1: Family
    mama,5,# mother,required
    ma required # required by the syllabus
    am # requiredness unknown
    a. #REQUIRED

    """
  ran = run("list.txt --cubes 3 --short", list)
  expect remarks_in(ran) == [
    "Line 1: no groups are listed. Write them on this line, after the colon.",
    "Line 4: required comes after #, so it's only a comment.",
    "Line 7: . in a. takes a face of its own. Take it out, or put it in a group.",
    "Line 7: required comes after #, so it's only a comment.",
  ]
  expect ran == recorded("no_groups_and_comments")
}

test "a word that's divided in two ways is pointed out" with scenarios {
  list = "Groups: nn ny\nen|nya\nennya\nLesson 2: Again\nen|nya\n"
  ran = run("list.txt --cubes 5 --short", list)
  expect remarks_in(ran)
    == ["ennya counts as 2 words: e n ny a, and e nn y a. If it's one, put | in the same places."]
  expect ran == recorded("divided_two_ways")
}

test "a painted face such as 7 that's in no word isn't pointed out" with scenarios {
  ran = run("list.txt --painted cubes.txt", list: "ma\n", cubes: "Cube 1: m 7\nCube 2: a -\n")
  expect remarks_in(ran) == []
  expect ran == recorded("painted_digit")
}
