// letter-cubes FILE [--cubes N] [--trials N] [--seed N] [--painted FILE [--repaint N]] [--short]
import cli
import io
import system
import ./painted
import ./plan { CubeCount, Plan }
import ./repaint_search
import ./repainting { ChangeCount }
import ./report { Given, Report }
import ./search { Settings }
import ./word_list { WordList }

// Chooses the letters to paint on wooden cubes, so that they spell as many lesson words as
// possible.
//
// FILE has lines such as "Groups: ny ng' aa", "Lesson 1: Family" and "maama 5 required", which is a
// word, its importance and whether it's required. Only the word is needed.
data Options {
  file: cli.FileOrDash,       // the word list, or - for standard input
  cubes: CubeCount?,          // how many cubes each child has: 6, or as many as are painted
  trials: Size = 20_000_000,  // how many changes to try
  seed: Int = 1,              // another seed may find another plan
  // your cubes, as a report or lines like "Cube 1: m t ny"
  painted: cli.FileOrDash?,
  // how many of the painted faces may change: none, unless you say
  repaint: ChangeCount?,
  // save paper: print just the plan, what you must know to paint it, and each lesson's "Build it"
  short: Bool,
}

Options is cli.Cli {
  file as "FILE", cubes as "-c --cubes", painted as "--painted FILE"
}

const default_cube_count = 6

const required_word_missing: u8 = 1
const bad_input: u8 = 2
const output_lost: u8 = 3

// A mistake in a file or the options.
type Mistake { message: Text }

fn main() -> u8 {
  options = cli.read<Options>("letter-cubes") catch e { return cli.report(e) }
  findings = make_report(options) catch mistake { return complain(bad_input, mistake.message) }
  length: report.Length = if options.short { :short } else { :full }
  io.with_stdout(add => findings.write(length, piece => add(piece))) catch e {
    return complain(output_lost, "the output is incomplete: {e}")
  }

  // The report is often sent to a file, so these are named on the screen too.
  missing = findings.missing_required().map(each => each.word.text)
  if missing.is_empty() { return 0 }
  io.print_error("letter-cubes: REQUIRED words that this plan cannot spell: {missing.join(", ")}")
  required_word_missing
}

fn make_report(options: Options) -> Report {
  if options.painted is none and options.repaint is not none {
    fail Mistake { message: "--repaint needs --painted, to say which cubes you have" }
  }

  if options.painted is some(file) and file.path() is none and options.file.path() is none {
    fail Mistake { message: "only one file can be read from standard input" }
  }

  var list = read_list(options.file)
  file = options.painted else {
    painting = search.best_plan(list, options.settings(default_cube_count))
    return Report.new(list, painting)
  }

  given = read_cubes(file, edit list)
  settings = options.settings(given.cubes.size)
  if settings.cube_count < given.cubes.size {
    fail Mistake { message: "--cubes can't be fewer than the {given.cubes.size} that are painted" }
  }

  most_changes = options.repaint else 0
  repainted = repaint_search.best_plan(list, given, most_changes, settings)
  tried_every_plan =
    repaint_search.tries_every_plan(given.cubes.size, settings.cube_count, most_changes)
  Report.new(list, repainted, Given { plan: given, tried_every_plan })
}

fn Options.settings(self, default_cubes: CubeCount) -> Settings {
  Settings { cube_count: @cubes else default_cubes, trials: @trials, seed: @seed }
}

fn read_list(file: cli.FileOrDash) -> WordList {
  list = word_list.parse(read_all(file)) catch word_list.BadLine(bad) {
    fail Mistake { message: "line {bad.number}: {bad.problem.message}" }
  }

  if list.words.is_empty() { fail Mistake { message: "the list has no words" } }
  list
}

fn read_cubes(file: cli.FileOrDash, edit list: WordList) -> Plan {
  name = if file.path() is none { "standard input" } else { file.text() }
  given = painted.parse(read_all(file), edit list) catch painted.BadLine(bad) {
    fail Mistake { message: "{name}: line {bad.number}: {bad.problem.message}" }
  }

  if given.cubes.is_empty() {
    fail Mistake { message: "{name}: there are no cubes, on lines such as \"Cube 1: m t ny\"" }
  }

  given
}

fn read_all(file: cli.FileOrDash) -> List<u8> {
  io.reader_or_stdin(file.path()).read_all() catch e { fail Mistake { message: "{e}" } }
}

fn complain(exit_code: u8, message: Str) -> u8 {
  io.report(exit_code, "letter-cubes: {system.unquoted_line(message)}")
}
