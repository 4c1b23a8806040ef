// The wording of the remarks, which point out likely slips in the word list or the painted cubes.

// Makes any of the next six into a remark about one line of the word list.
pub fn on_line(number: Int, slip: Str) -> Text { "Line {number}: {slip}" }

pub const no_groups = "no groups are listed. Write them on this line, after the colon."

pub const empty_lesson =
  "this lesson has no words. Write each word on its own line, under the heading."

pub const required_in_comment = "required comes after #, so it's only a comment."

pub fn heading_without_colon(written: Str) -> Text {
  "{written} was read as a word to spell. A heading needs a colon, before any comment."
}

pub fn almost_a_group(piece: Str, written: Str) -> Text {
  "{piece} in {written} isn't one unit. List it as a group if it should be."
}

pub fn stray_face(face: Str, written: Str) -> Text {
  "{face} in {written} takes a face of its own. Take it out, or put it in a group."
}

// The rest aren't about any one line.

pub fn unused_group(group: Str) -> Text { "No word uses the group {group}." }

// `ways` has the word's units, for each way that it's divided.
pub fn divided_differently(word: Str, ways: [Text]) -> Text {
  "{word} counts as {ways.size} words: {ways.join(", and ")}. If it's one, put | in the same places."
}

pub const unusable_face_ending = "isn't one of this list's groups, so no word can use it."

// Cubes are numbered from 1 here, as they're printed.
pub fn unusable_face(face: Str, cube: Int) -> Text {
  "{face} on cube {cube} {unusable_face_ending}"
}
