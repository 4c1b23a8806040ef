// Words that can't be spelled: the warning about required ones, its advice, and the reasons.
import server/scenarios
import ../main { recorded, run }
import ./sections { advice_in, left_out_in, warned_of_in }

const needs_three_cubes = "Groups: ny\nnya 3\nanyá required\n"

test "a required word that can't be spelled is named first, and on standard error" with scenarios {
  ran = run("list.txt --cubes 2", list: needs_three_cubes)
  expect ran.stdout.lines()[1] == "WARNING: this plan cannot spell 1 REQUIRED word."
  expect warned_of_in(ran) == ["anyá  needs 3 cubes"]
  expect ran == recorded("required_word_missing", missing: "anyá")
}

test "with enough cubes there's no warning" with scenarios {
  ran = run("list.txt", list: needs_three_cubes)
  expect ran.exit_code == 0 and ran.stderr == ""
  expect ran.stdout.starts_with("LETTER CUBES") and ran.stdout.ends_with("=\nNone.\n")
}

test "a short report still names a missing required word first" with scenarios {
  full = run("list.txt --cubes 2", list: needs_three_cubes)
  ran = run("list.txt --cubes 2 --short", list: needs_three_cubes)
  expect ran.exit_code == 1 and ran.stderr == full.stderr
  expect ran.stdout.starts_with("""
    {"!".repeat(72)}
    WARNING: this plan cannot spell 1 REQUIRED word.

      anyá  needs 3 cubes

    Use more cubes, or require fewer words.
    {"!".repeat(72)}

    PAINTING PLAN
    """)
}

test "repainting isn't advised for words that are too long" with scenarios {
  ran = run(
    "list.txt --painted cubes.txt --repaint 384 --short",
    list: "ma\nmama required\n",
    cubes: "Cube 1: m\nCube 2: a\n",
  )
  expect advice_in(ran) == ["Use more cubes, or require fewer words."]
  expect ran == recorded("advice_for_long_word", missing: "mama")
}

test "another seed is advised first, for a word that's short enough" with scenarios {
  ran = run(
    "list.txt --painted cubes.txt --repaint 2 --short",
    list: "a required\ne required\ni required\no required\nu required\nm required\nn required\nma required\n",
    cubes: "Cube 1: a e i o u m\n",
  )
  expect warned_of_in(ran) == ["n   no cube has n", "ma  needs 2 cubes"]
  expect advice_in(ran) == [
    "First try another --seed, or more --trials.",
    "Repaint more faces, use more cubes, or require fewer words.",
  ]
  expect ran == recorded("advice_for_short_word", missing: "n, ma")
}

test "with no painted cubes, another seed is advised first, and repainting isn't" with scenarios {
  list = """
    a 7 required
    e 6 required
    i 5 required
    o 4 required
    u 3 required
    m 2 required
    n required
    k 1000000

    """
  ran = run("list.txt --cubes 1 --short", list)
  expect warned_of_in(ran) == ["n  no cube has n"]
  expect advice_in(ran)
    == ["First try another --seed, or more --trials.", "Use more cubes, or require fewer words."]
  expect ran == recorded("advice_without_cubes", missing: "n")
}

test "a reason names the units that share too few cubes" with scenarios {
  ran = run(
    "list.txt --painted cubes.txt",
    list: "mu 2\nmama 4\nama\nta 3 required\namu\n",
    cubes: "Cube 1: m u a\nCube 2: a\nCube 3: k\nCube 4: l\n",
  )
  expect left_out_in(ran) == [
    "ta    3 REQUIRED  no cube has t",
    "mama  4           needs m 2 times, but it's only on cube 1",
    "mu    2           m and u are only on cube 1",
    "ama   1           a, m and a are only on cubes 1 and 2",
    "amu   1           m and u are only on cube 1",
  ]
  expect ran == recorded("crowded_units", missing: "ta")
}

test "a reason says how often the word has the unit" with scenarios {
  ran = run(
    "list.txt --painted cubes.txt",
    list: "Groups: oo\ngugugoo 3\ngugu\n",
    cubes: "Cube 1: u\nCube 2: u\nCube 3: oo\nCube 4: g\nCube 5: a\nCube 6: b\n",
  )
  expect left_out_in(ran) == [
    "gugugoo  3           needs g 3 times, but it's only on cube 4",
    "gugu     1           needs g 2 times, but it's only on cube 4",
  ]
  expect ran == recorded("reason_with_count")
}
