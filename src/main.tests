// What the tests in src/command/ share. They run the real main on a simulated machine, and there's
// a file of them for each subject. A test first shows the lines that it's about, and then compares
// the whole run with a report in src/command/reports/.
import server/scenarios { CommandResult, run_command, write_file }

// Runs the command on a fresh machine, which has any `list` as list.txt and any `cubes` as
// cubes.txt. `input` is its standard input.
pub fn run(
  arguments: Str,
  list: Str? = none,
  cubes: Str? = none,
  input: [u8] = [],
) -> CommandResult {
  var ran = CommandResult {}
  scenarios.run(main, autostart: false, () => {
    if list is some(text) { write_file("list.txt", text) }
    if cubes is some(text) { write_file("cubes.txt", text) }
    ran = run_command(arguments, input)
  })

  ran
}

const recordings: [(Str, Str)] = embed "command/reports/"

// The whole of src/command/reports/NAME.txt.
pub fn recorded_report(name: Str) -> Text {
  (recordings.first_where(file => file.0 == "{name}.txt") else panic("it's recorded")).1
}

// How a run ends that prints that report, and can't spell the `missing` required words, if any.
pub fn recorded(name: Str, missing: Str? = none) -> CommandResult {
  stdout = recorded_report(name)
  words = missing else return CommandResult { stdout }
  stderr = "letter-cubes: REQUIRED words that this plan cannot spell: {words}\n"
  CommandResult { exit_code: 1, stdout, stderr }
}

pub fn refusal(message: Str) -> CommandResult {
  CommandResult { exit_code: 2, stderr: "letter-cubes: {message}\n" }
}
