// Picks parts out of a printed report, so that a test can show just the lines that it's about.
import server/scenarios { CommandResult }

// The lines from just after `marker` to the next empty one, or none if the report doesn't have it.
fn lines_after(ran: CommandResult, marker: Str) -> List<Text> {
  rest = ran.stdout.cut_text(marker).1 else return []
  rest.cut_text("\n\n").0.lines().map(line => "{line.trim()}")
}

// The warning's words, each with its reason.
pub fn warned_of_in(ran: CommandResult) -> List<Text> { lines_after(ran, ".\n\n") }

// The lines between the warning's words and its closing border.
pub fn advice_in(ran: CommandResult) -> List<Text> {
  ran.stdout.cut_text("\n!").0.split_text("\n\n").list()[2].lines().map(line => "{line}")
}

// The rows of WORDS LEFT OUT.
pub fn left_out_in(ran: CommandResult) -> List<Text> { lines_after(ran, "  Why\n") }

// The rows of the first "Build it", each with a word, its faces and their cubes.
pub fn builds_in(ran: CommandResult) -> List<Text> {
  lines_after(ran, "the children build it.\n")[1..]
}

pub fn lesson_headings_in(ran: CommandResult) -> List<Text> {
  ran.stdout.lines().filter(line => line.starts_with("Lesson")).map(line => "{line}")
}

// The lines under CHECK THE WORD LIST BEFORE YOU PAINT.
pub fn remarks_in(ran: CommandResult) -> List<Text> {
  lines_after(ran, "BEFORE YOU PAINT\n{"=".repeat(36)}\n")
}

// The lines under FACES TO REPAINT.
pub fn repainting_in(ran: CommandResult) -> List<Text> {
  lines_after(ran, "FACES TO REPAINT\n{"=".repeat(16)}\n")
}

// Each cube of the plan, with _ for a blank face.
pub fn cubes_in(ran: CommandResult) -> List<Text> {
  lines_after(ran, "in a corner.\n\n")
    .map(line => line.words().list()[2..].join(" ").replace("(blank)", "_"))
}

// The headings of the report's sections, which are the lines that are underlined.
pub fn headings_in(ran: CommandResult) -> List<Text> {
  lines = ran.stdout.lines()
  var headings = List<Text>()
  for at in 1..lines.size {
    if lines[at].starts_with("=") { headings.push(lines[at - 1]) }
  }

  headings
}

// All that follows the plan's heading.
pub fn from_plan_on(ran: CommandResult) -> Text {
  ran.stdout.cut_text("\nPAINTING PLAN\n").1 else panic("every report has a plan")
}
