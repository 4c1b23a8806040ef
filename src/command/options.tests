// Which options are accepted, and that they reach the search.
import server/scenarios { CommandResult }
import ../main { refusal, run }
import ../report { Report, text_of }
import ../search { Settings }
import ../word_list { WordList }

// Its required word needs three cubes.
const two_words = "Groups: ny\nnya 3\nanyá required\n"

test "a command with no list, or with a number out of range, is refused" with scenarios {
  for arguments in ["", "list.txt -c 0", "list.txt -c 65", "list.txt --trials -1"] {
    expect run(arguments, list: two_words).exit_code == 2
  }
}

test "--repaint needs --painted, even for no changes" with scenarios {
  expect run("list.txt --repaint {each(0, 1)}", list: "ma\n")
    == refusal("--repaint needs --painted, to say which cubes you have")
}

test "--repaint goes from 0 to 384" with scenarios {
  for (count, exit_code) in [(-1, 2), (0, 1), (384, 1), (385, 2)] {
    arguments = "list.txt --painted - --trials 100 --repaint {count}"
    expect run(arguments, list: two_words, input: "Cube 1: a").exit_code == exit_code
  }
}

test "--short takes no value, and changes no refusal" with scenarios {
  expect run("list.txt --short", list: "maama\ntaata 0\n")
    == refusal("line 2: importance is a whole number from 1 to 1000000")
  expect run("--short list.txt", list: two_words).exit_code == 0
  expect run("list.txt --short=yes", list: two_words).exit_code == 2
}

fn report_for(list: WordList, settings: Settings) -> Text {
  text_of(Report.new(list, search.best_plan(list, settings)))
}

test "the search gets the cubes, trials and seed that were asked for" with scenarios {
  file = List.filled_by(24, at => "{Char(u8(97 + at))}{Char(u8(65 + at * 7 % 24))}").join("\n")
  (cube_count, trials, seed) = each((2, 0, 1), (2, 500, 5), (7, 30, -3))
  expected = report_for(word_list.parse(file), Settings { cube_count, trials, seed })
  expect run("- -c {cube_count} --trials {trials} --seed {seed}", input: file)
    == CommandResult { exit_code: 0, stdout: expected }
}

const luganda: [u8] = embed "../../examples/luganda.txt"

test "on a list where they matter, each seed and number of trials gives its own plan"
    with scenarios {
  list = word_list.parse(luganda)
  var reports = Set<Text>()
  for (trials, seed) in [(400, 1), (400, 3), (400, -3), (200, 3)] {
    ran = run("- --trials {trials} --seed {seed}", input: luganda)
    expect ran.stdout == report_for(list, Settings { cube_count: 6, trials, seed })
    reports.add(ran.stdout)
  }

  expect reports.size == 4
}
