// Splits a file into clean lines, and a line into fields, however it was typed or saved. The word
// list and the painted cubes are both read in this way.
import unicode
import ./quotes

pub const not_utf8_message = "this isn't UTF-8 text, so save the file again as UTF-8"
pub const hidden_character_message = "there's a hidden control character, so type the line again"

// `text` has no quotes around its cells, and no spaces at its ends. If the line isn't UTF-8, `text`
// has stand-ins for the bytes that couldn't be read.
pub data Line { number: Int, text: Text, is_utf8: Bool }

// Lines are numbered from 1, and may end in LF, CR LF or CR. Any byte-order mark is dropped.
pub fn for_each_line<E>(file: [u8], visit: fn(Line) fails E) {
  contents = (file.strip_prefix("\u{feff}") else file).replace("\r\n", "\n").replace("\r", "\n")
  var number = 0
  for bytes in contents.split('\n') {
    number += 1
    visit(match bytes.utf8() {
      some(text) => Line { number, text: cleaned(text), is_utf8: true }
      none => Line { number, text: cleaned(bytes.utf8_lossy()), is_utf8: false }
    })
  }
}

fn cleaned(line: Str) -> Text {
  unquoted = quotes.unquoted(unicode.trim(line))
  unicode.trim(unquoted)  // There may have been spaces inside the quotes too.
}

pub fn Line.has_control_character(self) -> Bool {
  @text.chars.any(c => c != '\t' and c.is_unsafe_to_print())
}

pub fn split_fields(text: Str) -> List<Str> {
  unicode.split_where(text, is_separator).filter(field => not field.is_empty())
}

// Commas and semicolons separate fields as spaces do, so a file can be saved from a spreadsheet.
pub fn is_separator(c: Char) -> Bool { c.is_space() or c is ',' | ';' }
