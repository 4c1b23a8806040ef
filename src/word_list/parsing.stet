// Works out what one line of the list says, without looking at any other.
part of word_list

type Line = blank | groups(List<Text>) | lesson(Text) | word(Entry)
data Entry { written: Text, importance: Importance, is_required: Bool, comment: Text }

fn parse_line(line: text_file.Line) -> Line {
  if not line.is_utf8 { fail Problem.not_utf8 }
  if line.has_control_character() { fail Problem.hidden_character }

  (content, after_hash) = line.text.cut('#')
  (start, after_colon) = content.cut(':')
  fields = split_fields(start)
  first = fields.first() else ""

  // A lesson's heading loses only the empty cells around it, as it may be "Lesson #1: Family".
  is_heading = after_colon is not none or is_number_sign(fields, after_hash else "")
  if is_heading and first.equals_no_case_ascii("lesson") {
    return :lesson(unicode.trim_where(line.text, is_separator))
  }

  if after_colon is some(rest) {
    if not first.equals_no_case_ascii("groups") { fail Problem.unknown_heading }
    if units.has_invisible_character(rest) { fail Problem.hidden_character }
    groups = split_fields(rest).map(group => "{group}")
    if groups.has(plan.blank_text) { fail Problem.blank_group }
    return :groups(groups)
  }

  if fields.is_empty() {
    :blank
  } else {
    :word(parse_entry(first, fields[1..], after_hash else ""))
  }
}

// In "Lesson #1: Family" and "Lesson 2, week #3b: Food", the # doesn't begin a comment. It does
// after a word's importance or "required", whatever comes next.
fn is_number_sign(fields_before: [Str], text_after: Str) -> Bool {
  previous = fields_before.last() else return false
  if previous.to_int() is not none or previous.equals_no_case_ascii("required") { return false }

  (label, some(_)) = text_after.cut(':') else return false
  [number] = split_fields(label) else return false
  number[0].is_digit()
}

fn parse_entry(written: Str, details: [Str], comment: Str) -> Entry {
  var importance: Importance? = none, is_required = false
  for detail in details {
    if detail.equals_no_case_ascii("required") {
      is_required = true
    } else if importance is none and detail.bytes.any(byte => byte.is_digit()) {
      number = detail.to_int() else fail Problem.bad_importance
      importance = Importance.of(number) else fail Problem.bad_importance
    } else {
      fail Problem.extra_text
    }
  }

  Entry { written, importance: importance else 1, is_required, comment }
}

fn Entry.is_required_only_in_comment(self) -> Bool {
  not @is_required and split_fields(@comment).any(field => field.equals_no_case_ascii("required"))
}
