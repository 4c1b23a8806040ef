import ./painted

pub fn text_of(report: Report, length: Length = :full) -> Text {
  var whole = ""
  report.write(length, piece => whole.add(piece))
  whole
}

test "each reason for leaving a word out" {
  list = word_list.parse("ab\naa 2\nac 3\nabc\nd required\nabab 4\nbca")
  text = text_of(Report.new(list, Plan { cubes: [[0, 1, 2], [1], []] }))
  expect text.ends_with("""
    Word  Importance  Why
    d     1 REQUIRED  no cube has d
    abab  4           needs 4 cubes
    ac    3           a and c are only on cube 1
    aa    2           needs a 2 times, but it's only on cube 1
    abc   1           a and c are only on cube 1
    bca   1           c and a are only on cube 1

    """)
}

test "remarks about the list come before the plan" {
  text = text_of(Report.new(word_list.parse("Groups: ny\na"), Plan { cubes: [[0]] }))
  expect text.contains("=\nNo word uses the group ny.\n\nPAINTING PLAN")
}

test "a blank face is printed in its place" {
  text = text_of(Report.new(word_list.parse("ab"), Plan { cubes: [[none, 1, none, 0]] }))
  expect text.contains("\nCube 1:  (blank)  b  (blank)  a  (blank)  (blank)\n")
}

fn repainting_report(words: Str, before: Str, after: Str, length: Length = :full) -> Text {
  var list = word_list.parse(words)
  given = Given { plan: painted.parse(before, edit list), tried_every_plan: true }
  repainted = painted.parse(after, edit list)
  text_of(Report.new(list, repainted, given), length)
}

test "changes go by cube and place, and the words gained and lost by the list's order" {
  text = repainting_report(
    "nu\nsu\nau\nisu 9\nun",
    "Cube 1: n (blank) a\nCube 2: u",
    "Cube 1: s t a\nCube 2: u e\nCube 3: i\nCube 4:",
  )
  expect text.contains("""
    FACES TO REPAINT
    ================
    On cube 1, paint s over n.
    On cube 1, paint t on a blank face.
    On cube 2, paint e on a blank face.
    Cube 3 is new.
    Cube 4 is new.
    Words gained: su, isu
    Words lost: nu, un

    PAINTING PLAN
    """)
}

test "with painted cubes, the warning suggests repainting, and no change is said to be none" {
  text = repainting_report("b required", "Cube 1: ny", "Cube 1: ny (blank)")
  expect text.contains("\n\nRepaint more faces, use more cubes, or require fewer words.\n!")
  expect text.contains("can use it.\n\nFACES TO REPAINT\n================\nNone.\n\nPAINTING PLAN")
}

fn above_plan(text: Str) -> Text { text.cut_text("PAINTING PLAN").0 }

test "a short report has every remark, whatever the plan paints" {
  list = word_list.parse("Groups: ny\na-\nNy\nLesson 2:")
  text = text_of(Report.new(list, Plan { cubes: [[each(0, 1, 2)]] }), :short)
  expect above_plan(text) == """
    CHECK THE WORD LIST BEFORE YOU PAINT
    ====================================
    Line 2: - in a- takes a face of its own. Take it out, or put it in a group.
    Line 3: Ny in Ny isn't one unit. List it as a group if it should be.
    Line 4: this lesson has no words. Write each word on its own line, under the heading.
    No word uses the group ny.


    """
}

test "a short report remarks on the cubes as given, even on a face that's to be painted over" {
  text = repainting_report("a-", "Cube 1: - ny\nCube 2: a", "Cube 1: - a\nCube 2: a", :short)
  expect above_plan(text) == """
    CHECK THE WORD LIST BEFORE YOU PAINT
    ====================================
    Line 1: - in a- takes a face of its own. Take it out, or put it in a group.
    ny on cube 1 isn't one of this list's groups, so no word can use it.

    FACES TO REPAINT
    ================
    On cube 1, paint a over ny.


    """
}
