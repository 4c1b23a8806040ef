// Which faces are repainted, and how new cubes are filled.
import server/scenarios { CommandResult }
import ../main { recorded, run }
import ./sections { cubes_in, repainting_in, warned_of_in }

test "a new cube is filled, and isn't counted as repainting" with scenarios {
  ran = run(
    "list.txt --painted cubes.txt --cubes 3",
    list: "Lesson 3: Home\neka 2 required\nenju\n",
    cubes: "Cube 1: z k\nCube 2: e\n",
  )
  expect repainting_in(ran) == ["Cube 3 is new.", "Words gained: eka"]
  expect cubes_in(ran) == ["z k _ _ _ _", "e _ _ _ _ _", "e k a _ _ _"]
  expect ran == recorded("new_cube")
}

test "a repeated face is covered first, and then one that's in no word" with scenarios {
  ran = run(
    "list.txt --painted cubes.txt --repaint 2 --short",
    list: "m\nk\nl\nt\ns\n",
    cubes: "Cube 1: x m z k m l\n",
  )
  expect repainting_in(ran) == ["On cube 1, paint s over x.", "On cube 1, paint t over m."]
  expect cubes_in(ran) == ["s m z k t l"]
  expect ran == recorded("faces_covered_first")
}

// The word isu needs an s on cube 1, where each face already serves another word.
const full_first_cube = "Cube 1: m k l n b t\nCube 2: a e i\nCube 3: o u\n"

test "one change is the best there is, even with no trials, and its report can be given back"
    with scenarios {
  list = "Lesson 2: More words\namo 2\neku 2\nilo 2\noba 2\nute 2\nno\nisu 3\n"
  ran = run("list.txt --painted cubes.txt --repaint 1 --trials 0", list, cubes: full_first_cube)
  changes = repainting_in(ran)
  expect changes == ["On cube 1, paint s over n.", "Words gained: isu", "Words lost: no"]
  expect ran == recorded("one_change")

  again = run("list.txt --painted -", list, input: ran.stdout)
  expect again == CommandResult { stdout: ran.stdout.replace(changes.join("\n"), "None.") }
}

test "a required word that's spelled isn't given up for a more important one" with scenarios {
  list = """
    Lesson 2: More words
    amo required
    eku required
    ilo required
    oba required
    ute required
    no required
    isu 9 required

    """
  ran = run("list.txt --painted cubes.txt --repaint 1", list, cubes: full_first_cube)
  expect repainting_in(ran) == ["None."]
  expect warned_of_in(ran) == ["isu  no cube has s"]
  expect ran == recorded("required_word_kept", missing: "isu")
}

test "changes that only help together are found, and no more are made than are needed"
    with scenarios {
  list = "Lesson 2: More words\namo 2\neku 2\nilo 2\noba 2\nute 2\nno\nisu\n"
  ran = run("list.txt --painted cubes.txt --repaint 5", list, cubes: full_first_cube)
  expect repainting_in(ran)
    == ["On cube 1, paint s over n.", "On cube 2, paint n on a blank face.", "Words gained: isu"]
  expect ran == recorded("two_changes")
}
