// Undoes a spreadsheet's quoting of its cells. The csv library won't do, since a list may mix its
// separators, and a stray quote has to stay as it is.

const between_cells = ascii_set(",;\t")

// Returns the line with each quoted cell replaced by what it holds.
pub fn unquoted(line: Str) -> Text {
  var plain = "", rest = line
  loop {
    if split_quoted_cell(rest) is some((inside, after)) {
      plain.add(inside.replace(`""`, `"`))
      rest = after
    }

    end = rest.find_in(between_cells) else return plain + rest
    plain.add(rest[..end + 1])
    rest = rest[end + 1..]
  }
}

// If the text begins with a quoted cell, returns what's between its quotes and what follows them.
fn split_quoted_cell(text: Str) -> (Str, Str)? {
  var rest = try text.strip_prefix(`"`)
  loop {
    rest = try rest.cut('"').1
    rest = rest.strip_prefix(`"`) else break  // Only a quote that isn't in a pair can close it.
  }

  if not rest.is_empty() and not between_cells.has(rest[0]) { return none }
  (text[1..text.size - rest.size - 1], rest)
}
