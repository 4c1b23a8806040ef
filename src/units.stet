// Divides a word into units: the teachers' letter groups, and otherwise single letters, each with
// its marks.
import unicode

// Written between two letters, this keeps them from being read as a group.
pub const divider = '|'

pub type Groups { exact: Set<Text> = Set(), alike: Set<Text> = Set(), most_letters: Int = 1 }

pub fn Groups.of(groups: [Str]) -> Groups {
  claim result.are_among(groups)

  var known = Groups {}
  for group in groups {
    known.exact.add(identity(group))
    known.alike.add(likeness(group))
    known.most_letters = max(known.most_letters, unicode.grapheme_count(group))
  }

  known
}

pub spec fn Groups.are_among(self, listed: [Str]) -> Bool {
  every key in @exact {
    any group in listed { unicode.nfc_spec(group) == key }
  }
}

// End to end, the pieces are the word's very bytes, less its dividers.
pub spec fn are_written_as(pieces: [Text], word: [u8]) -> Bool {
  pieces.flat_map(piece => piece.bytes) == without_dividers(word)
}

pub spec fn without_dividers(word: [u8]) -> [u8] { word.filter(byte => byte != '|') }

// Returns the word's units, exactly as they're written in it.
pub fn Groups.split(self, word: Str) -> List<Text> {
  claim are_written_as(result, word)

  split_longest_first(word, @most_letters, piece => @exact.has(identity(piece)))
}

// Finds a part of the word that would be a group but for a capital, a mark or the shape of an
// apostrophe, as Ny is when only ny was listed.
pub fn Groups.near_miss(self, word: Str) -> Text? {
  pieces = split_longest_first(word, @most_letters, piece => @alike.has(likeness(piece)))
  pieces.first_where(piece => unicode.grapheme_count(piece) > 1 and not @exact.has(identity(piece)))
}

pub spec fn is_letter(unit: Str) -> Bool {
  unit.chars.remaining().first() is some(c)
    and unicode.is_letter(c)
    and unicode.category(c) is not :modifier_letter
}

pub spec fn Groups.has(self, unit: Str) -> Bool {
  any key in @exact { unicode.nfc_spec(unit) == key }
}

// A unit that's neither a letter nor a listed group, such as a full stop, probably wastes a face.
pub fn Groups.is_stray(self, unit: Str) -> Bool {
  claim result == not (is_letter(unit) or @has(unit))

  not begins_with_letter(unit) and not @exact.has(identity(unit))
}

// Two units share a face if this is the same for both. Keyboards encode é as one character or as
// two, and nobody can see the difference. It's only for comparing, and is never printed.
pub fn identity(unit: Str) -> Text { unicode.nfc(unit) }

// It can't be painted if any of it is invisible, or it begins with a mark that has no letter.
pub fn is_paintable(unit: Str) -> Bool {
  not has_invisible_character(unit) and not is_mark(unit.char_list()[0])
}

// One of these would make two units differ that look just alike.
pub fn has_invisible_character(text: Str) -> Bool {
  text.chars.any(c => unicode.is_default_ignorable(c) or unicode.category(c) is :format)
}

fn split_longest_first(word: Str, most_letters: Int, is_group: fn(Str) -> Bool) -> List<Text> {
  claim are_written_as(result, word)

  var pieces = List<Text>(), start: Size = 0
  while start < word.size {
    invariant start <= word.size and are_written_as(pieces, word.bytes[..start])

    if word[start] == divider {
      start += 1
      continue
    }

    end = start + word.bytes[start..].find_or_end(divider)
    while start < end {
      // The pieces so far still make up the word so far.
      invariant start <= end and are_written_as(pieces, word.bytes[..start])
      invariant every at in start..end { word.bytes[at] != '|' }  // So no piece has a divider.

      piece = first_unit(word[start..end], most_letters, is_group)
      prove piece.bytes.filter(byte => byte != '|') == piece.bytes
      pieces.push(piece)
      start += piece.size
    }
  }

  pieces
}

// The longest group that the text begins with, or else its first letter.
fn first_unit(text: Str, most_letters: Int, is_group: fn(Str) -> Bool) -> Str {
  claim result.size <= text.size and result.bytes == text.bytes[..result.size]

  var unit_size: Size = 0, end: Size = 0, count = 0
  for letter in unicode.graphemes(text) {
    end += letter.size
    count += 1
    if count == 1 or is_group(text[..end]) { unit_size = end }
    if count == most_letters { break }
  }

  text[..unit_size]
}

fn likeness(text: Str) -> Text {
  var plain = ""
  for c in unicode.nfd(text).chars {
    if c is '‘' | '’' | 'ʼ' | '`' | '´' | 'ꞌ' {
      plain.add("'")
    } else if not is_mark(c) {
      plain.push_char(unicode.fold_char(c))
    }
  }

  plain
}

// Modifier letters, such as ˊ and ʼ, don't count.
fn begins_with_letter(unit: Str) -> Bool {
  unit.char_list().first() is some(c)
    and unicode.is_letter(c)
    and unicode.category(c) is not :modifier_letter
}

fn is_mark(c: Char) -> Bool {
  unicode.category(c) is :nonspacing_mark | :spacing_mark | :enclosing_mark
}
