fn Report.text(self) -> Text {
  var whole = ""
  @write(piece => whole.add(piece))
  whole
}

test "each reason for leaving a word out" {
  list = word_list.parse("ab\naa 2\nac 3\nabc\nd required\nabab 4\nbca")
  text = Report.new(list, Plan { cubes: [[0, 1, 2], [1], []] }).text()
  expect text.ends_with("""
    Word  Importance  Why
    d     1 REQUIRED  no cube has d
    abab  4           needs 4 cubes
    ac    3           a and c are only on cube 1
    aa    2           needs a 2 times, but it's only on cube 1
    abc   1           a and c are only on cube 1
    bca   1           c and a are only on cube 1

    """)
}

expect explain_shortage(["a", "ny", "a"], [0, 3]) == "a, ny and a are only on cubes 1 and 4"

test "doubts about the list come before the plan" {
  text = Report.new(word_list.parse("Groups: ny\na"), Plan { cubes: [[0]] }).text()
  expect text.contains("=\nNo word uses the group ny.\n\nPAINTING PLAN")
}

test "a blank face is printed in its place" {
  text = Report.new(word_list.parse("ab"), Plan { cubes: [[none, 1, none, 0]] }).text()
  expect text.contains("\nCube 1:  (blank)  b  (blank)  a  (blank)  (blank)\n")
}
