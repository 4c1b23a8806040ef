// Saves generated lists as spreadsheets do, and checks that they're read as the teacher meant them.
import random { Rng }
import ./draw { jumble_of, one_of }
import ./word_list { WordList }

// What a row means. Comments, groups and empty rows aren't listed.
type Meaning = heading(Text) | word(text: Text, importance: Int, is_required: Bool)

data Sheet { rows: List<List<Text>> = [], meanings: List<Meaning> = [] }

// Its quotes never follow a comma or a semicolon, so they mean the same in a cell that isn't
// quoted.
fn any_prose(edit rng: Rng) -> Text {
  jumble_of([" ", ",", ";", ":", "#", "2", "cow", "required", ` "`, `a"`], edit rng)
}

fn Sheet.add_heading(edit self, edit rng: Rng) {
  heading = "Lesson{one_of(["", " 2", " #2"], edit rng)}:{any_prose(edit rng)}."
  @rows.push([heading])
  @meanings.push(:heading(heading))
}

fn Sheet.add_word(edit self, edit rng: Rng) {
  // Its row's number keeps it from repeating another word.
  text = "e{@rows.size}{jumble_of(["a", "ny", "Ny", "ng'", "ŋ", `"`], edit rng)}"
  importance = if rng.chance(0.5) { 1 } else { rng.between(2, 1_000_000) }
  is_required = rng.chance(0.5)
  @rows.push([
    text,
    if importance > 1 { "{importance}" } else { "" },
    if is_required { "required" } else { "" },
    if rng.chance(0.5) { "#{any_prose(edit rng)}" } else { "" },
  ])
  @meanings.push(:word(text, importance, is_required))
}

fn any_sheet(edit rng: Rng) -> Sheet {
  var sheet = Sheet {}
  sheet.add_heading(edit rng)
  for _ in 0..rng.below(12) {
    match rng.below(8) {
      0 => sheet.rows.push([])
      1 => sheet.rows.push(["#{any_prose(edit rng)}"])
      2 => sheet.rows.push(["Groups:", "ny", one_of(["", "aa", "ng' aa"], edit rng)])
      3 => sheet.add_heading(edit rng)
      else => sheet.add_word(edit rng)
    }
  }

  sheet
}

fn Sheet.typed(self) -> Text { @rows.map(row => row.join(" ")).join("\n") }

fn perhaps_quoted(cell: Str, edit rng: Rng) -> Text {
  if rng.chance(0.5) { `"` + cell.replace(`"`, `""`) + `"` } else { cell }
}

fn Sheet.saved(self, edit rng: Rng) -> Text {
  ending = one_of(["\n", "\r\n", "\r"], edit rng)
  var file = ""
  for row in @rows {
    cells = List.filled(rng.below(2), "") + row + List.filled(rng.below(3), "")
    separator = one_of([" ", "\t", ",", ";"], edit rng)

    // Fields with only spaces between them are all in one cell.
    if separator == " " {
      file.add(perhaps_quoted(cells.join(" "), edit rng))
    } else {
      file.add(cells.map(cell => perhaps_quoted(cell, edit rng)).join(separator))
    }

    file.add(ending)
  }

  file
}

fn meanings_in(list: WordList) -> List<Meaning> {
  var found = List<Meaning>()
  for lesson in list.lessons {
    found.push(:heading(lesson.heading))
    for at in lesson.words {
      word = list.words[at]
      found.push(:word(word.text, word.importance, word.is_required))
    }
  }

  found
}

test "a list means the same however a spreadsheet saves it" (seed: u32) {
  var rng = random.new(seed)
  sheet = any_sheet(edit rng)
  list = word_list.parse(sheet.saved(edit rng))
  expect meanings_in(list) == sheet.meanings

  // The search and the report get nothing else from the file.
  expect list == word_list.parse(sheet.typed())
}

test "line numbers count each ending once, even where they're mixed" {
  endings = List.filled_by(each(1..=4), _ => each("\n", "\r")).join("")
  number = 1 + endings.size - endings.count("\r\n")
  _ = word_list.parse("emu{endings}ente 0") catch bad {
    expect bad == word_list.BadLine { number, problem: :bad_importance }
    return
  }

  panic("the line was accepted")
}
