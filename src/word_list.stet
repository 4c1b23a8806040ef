// Reads the teachers' file of letter groups, lessons and words. README.md describes its format.
part word_list/parsing, word_list/building

import unicode
import ./matching { Unit }
import ./plan
import ./remark
import ./text_file { is_separator, split_fields }
import ./units { Groups }

pub type Importance = Int where 1 <= it <= 1_000_000

pub data Word { text: Text, units: List<Unit>, importance: Importance, is_required: Bool }

// A sort key that puts required words first, and then the most important.
pub fn Word.rank(self) -> (Bool, Int) { (not @is_required, -@importance) }

// `words` has positions in the list's words, so that lessons can share one.
pub data Lesson { heading: Text, words: List<Int> = [] }

pub data WordList {
  alphabet: List<Text> = [],  // how each unit was first written
  groups: List<Text> = [],    // as they're listed, whether or not a word uses them
  words: List<Word> = [],
  lessons: List<Lesson> = [],
  remarks: List<Text> = [],  // likely slips in the file, which don't stop it from being used
}

spec fn WordList.has_every_word_in_a_lesson(self) -> Bool {
  every at in 0..@words.size {
    any lesson in @lessons { lesson.words.has(at) }
  }
}

pub table Problem  | message: Str {
  not_utf8         | text_file.not_utf8_message
  hidden_character | text_file.hidden_character_message
  unknown_heading  | "a line with a colon has to begin with \"Lesson\" or \"Groups\""
  blank_group      | "(blank) stands for a blank face, so it can't be a group"
  no_letters       | "the word has no letters"
  unpaintable      | "the word has an invisible character, or a mark with no letter"
  bad_importance   | "importance is a whole number from 1 to 1000000"
  extra_text       | "write one word on a line, and after it only its importance or \"required\""
}

pub data BadLine { number: Int, problem: Problem }

pub fn parse(file: [u8]) -> WordList {
  claim if succeeds { result.has_every_word_in_a_lesson() }

  var lines = List<Line>()
  text_file.for_each_line(file, line => {
    lines.push(parse_line(line) catch problem { fail BadLine { number: line.number, problem } })
  })

  assemble(lines)
}
