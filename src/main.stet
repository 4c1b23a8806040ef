// letter-cubes FILE [--cubes N] [--trials N] [--seed N]
import cli
import io
import system
import ./plan { CubeCount }
import ./report { Report }
import ./search { Settings }
import ./word_list

// Chooses the letters to paint on wooden cubes, so that they spell as many lesson words as
// possible.
//
// FILE has lines such as "Groups: ny ng' aa", "Lesson 1: Family" and "maama 5 required", which is a
// word, its importance and whether it's required. Only the word is needed.
data Options {
  file: cli.FileOrDash,       // the word list, or - for standard input
  cubes: CubeCount = 6,       // how many cubes each child has
  trials: Size = 20_000_000,  // how many changes to try
  seed: Int = 1,              // another seed may find another plan
}

Options is cli.Cli { file as "FILE", cubes as "-c --cubes" }

const required_word_missing: u8 = 1
const bad_input: u8 = 2
const output_lost: u8 = 3

fn main() -> u8 {
  options = cli.read<Options>("letter-cubes") catch e { return cli.report(e) }
  file = io.reader_or_stdin(options.file.path()).read_all() catch e {
    return complain(bad_input, "{e}")
  }

  list = word_list.parse(file) catch bad {
    return complain(bad_input, "line {bad.number}: {bad.problem.message}")
  }

  if list.words.is_empty() { return complain(bad_input, "the list has no words") }

  painting = search.best_plan(list, Settings {
    cube_count: options.cubes,
    trials: options.trials,
    seed: options.seed,
  })

  findings = Report.new(list, painting)
  io.with_stdout(add => findings.write(piece => add(piece))) catch e {
    return complain(output_lost, "the output is incomplete: {e}")
  }

  // The report is often sent to a file, so these are named on the screen too.
  missing = findings.missing_required().map(each => each.word.text)
  if missing.is_empty() { return 0 }
  io.print_error("letter-cubes: REQUIRED words that this plan cannot spell: {missing.join(", ")}")
  required_word_missing
}

fn complain(exit_code: u8, message: Str) -> u8 {
  io.report(exit_code, "letter-cubes: {system.unquoted_line(message)}")
}
