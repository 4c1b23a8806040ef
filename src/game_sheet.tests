import ./plan { Plan }
import ./word_list

fn sheet_for(file: Str) -> Text {
  list = word_list.parse(file)
  var sheet = ""
  painting = Plan { cubes: [[0], [1, 2], [3]] }
  games.for_each_lesson(list, painting, (_, its_games) => sheet.add(text(its_games, list.alphabet)))
  sheet
}

test "all four games" {
  expect sheet_for("Groups: ng'\nng'a\nng'ɔ\u{301}\nba") == """
    Build it. Say the word, and the children build it.
      Word  Faces  Cubes
      ng'a  ng' a  1 2
      ng'ɔ\u{301}  ng' ɔ\u{301}  1 2
      ba    b a    3 2

    Fill the gap. Lay out the cubes and say the word. What is missing?
      Word  Lay out  Cubes  Answer
      ng'a  ng' _    1 _    a on cube 2
      ng'ɔ\u{301}  _ ɔ\u{301}      _ 2    ng' on cube 1
      ba    b _      3 _    a on cube 2

    Mix-up. Lay out the cubes and say the word. The children put them in order.
      Word  Lay out  Cubes
      ng'a  a ng'    2 1
      ng'ɔ\u{301}  ɔ\u{301} ng'    2 1
      ba    a b      2 3

    Change one. Build the word. The children change one cube to make the new word.
      Word  Faces  Cubes  New word  Answer
      ng'a  ng' a  1 2    ng'ɔ\u{301}      turn cube 2 to ɔ\u{301}
      ng'a  ng' a  1 2    ba        swap cube 1 for b on cube 3

    """
}

test "a game with no rounds is left off" {
  expect sheet_for("a").lines().size == 3
  expect sheet_for("aa").starts_with("There are no games")
}

test "a word that reads the same in every order gets no mix-up" {
  expect not sheet_for("Groups: aa\naaa").contains("Mix-up")
}
