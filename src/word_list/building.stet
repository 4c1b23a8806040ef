// Builds the list from its parsed lines: numbers the units, merges repeated words, puts each word
// in its lesson, and decides on the remarks.
part of word_list

// Each unit's face looks just like the piece that was written for it.
spec fn WordList.shows(self, spelling: [Unit], pieces: [Text]) -> Bool {
  spelling.size == pieces.size and every at, unit in spelling {
    unit < @alphabet.size and unicode.nfc_spec(@alphabet[unit]) == unicode.nfc_spec(pieces[at])
  }
}

// The word has the entry's letters and marks, and matters at least as much as the entry says.
spec fn WordList.stands_for(self, word: Word, entry: Entry) -> Bool {
  word.importance >= entry.importance
    and (word.is_required or not entry.is_required)
    and any pieces: List<Text> {
      units.are_written_as(pieces, entry.written) and @shows(word.units, pieces)
    }
}

spec fn WordList.was_made_from(self, word: Word, entry: Entry) -> Bool {
  word.text.bytes == units.without_dividers(entry.written) and @stands_for(word, entry)
}

spec fn WordList.points_out(self, face: Text) -> Bool {
  any made in @remarks {
    any written: Text, number: Int {
      made == remark.on_line(number, remark.stray_face(face, written))
    }
  }
}

spec fn is_listed(face: Str, lines: [Line]) -> Bool {
  any line in lines {
    line is :groups(listed)
      and any group in listed { unicode.nfc_spec(group) == unicode.nfc_spec(face) }
  }
}

fn assemble(lines: [Line]) -> WordList {
  claim if succeeds { result.has_every_word_in_a_lesson() }

  // No line's word is dropped, changed or made optional by the lines after it.
  claim if succeeds {
    every line in lines {
      if line is :word(entry) {
        any word in result.words { result.stands_for(word, entry) }
      }
    }
  }

  // A word's text is never tidied or respelled.
  claim if succeeds {
    every word in result.words {
      any line in lines { line is :word(entry) and result.was_made_from(word, entry) }
    }
  }

  // There's nothing to paint but letters, the teacher's groups, and faces that a remark names.
  claim if succeeds {
    every face in result.alphabet {
      units.is_letter(face) or is_listed(face, lines) or result.points_out(face)
    }
  }

  // A group holds for the whole file, wherever it's listed, since all lessons use the same cubes.
  var groups = List<Str>()
  for line in lines {
    invariant every group in groups { is_listed(group, lines) }

    if line is :groups(listed) { groups.extend(listed.map(group => group[..])) }
  }

  var builder = Builder { groups: Groups.of(groups) }
  for at, line in lines {
    invariant every earlier in lines[..at] {
      if earlier is :word(entry) {
        any word in builder.list.words { builder.list.stands_for(word, entry) }
      }
    }

    invariant every word in builder.list.words {
      any earlier in lines {
        earlier is :word(entry) and builder.list.was_made_from(word, entry)
      }
    }

    match line {
      :blank => {}
      :groups(listed) => if listed.is_empty() {
        builder.list.remarks.push(remark.on_line(at + 1, remark.no_groups))
      }
      :lesson(heading) => {
        builder.start_lesson(heading)
        if not has_word_before_heading(lines[at + 1..]) {
          builder.list.remarks.push(remark.on_line(at + 1, remark.empty_lesson))
        }
      }
      :word(entry) => {
        builder.add_word(entry, at + 1)
        if entry.is_required_only_in_comment() {
          builder.list.remarks.push(remark.on_line(at + 1, remark.required_in_comment))
        }
      }
    }
  }

  builder.list.groups = groups.map(group => "{group}")
  for group in groups {
    if not builder.unit_numbers.has(units.identity(group)) {
      builder.list.remarks.push(remark.unused_group(group))
    }
  }

  builder.list.remarks.append(builder.list.remarks_about_dividers())
  prove builder.groups.are_among(groups)
  prove every face in builder.list.alphabet {
    if builder.groups.has(face) { is_listed(face, lines) }
  }

  prove every face in builder.list.alphabet {
    units.is_letter(face) or builder.groups.has(face) or builder.list.points_out(face)
  }

  builder.list
}

fn has_word_before_heading(lines: [Line]) -> Bool {
  lines.first_where(line => line is :word(_) | :lesson(_)) is some(:word(_))
}

type Builder {
  groups: Groups,
  list: WordList = WordList {},
  unit_numbers: Map<Text, Unit> = Map(),
  word_numbers: Map<List<Unit>, Int> = Map(),
  in_lesson: Set<Int> = Set(),
}
  claim @list.has_every_word_in_a_lesson()
  claim every face in @list.alphabet {
    units.is_letter(face) or @groups.has(face) or @list.points_out(face)
  }
  claim every key, unit in @unit_numbers {
    unit < @list.alphabet.size and unicode.nfc_spec(@list.alphabet[unit]) == key
  }
  claim every spelling, at in @word_numbers {
    0 <= at < @list.words.size and @list.words[at].units == spelling
  }
  claim every at in @in_lesson {
    @list.lessons.last() is some(lesson) and lesson.words.has(at)
  }

// Words and units keep their numbers, and no word comes to matter less.
spec fn WordList.grew_from(self, before: WordList) -> Bool {
  before.alphabet.is_prefix_of(@alphabet)
    and before.words.size <= @words.size
    and every at, word in before.words {
      @words[at].text == word.text
        and @words[at].units == word.units
        and @words[at].importance >= word.importance
        and (@words[at].is_required or not word.is_required)
    }
}

fn Builder.start_lesson(edit self, heading: Str) {
  @list.lessons.push(Lesson { heading })
  @in_lesson = Set()
}

fn Builder.add_word(edit self, entry: Entry, number: Int) {
  claim @list.grew_from(old @list)
  claim every at in (old @list.words).size..@list.words.size {
    @list.was_made_from(@list.words[at], entry)
  }

  // The word goes into the lesson that its line is under.
  claim if succeeds {
    @list.lessons.last() is some(lesson) and any at in lesson.words {
      0 <= at < @list.words.size and @list.stands_for(@list.words[at], entry)
    }
  }

  pieces = @groups.split(entry.written)
  if pieces.is_empty() { fail BadLine { number, problem: :no_letters } }
  if not pieces.all(piece => units.is_paintable(piece)) {
    fail BadLine { number, problem: :unpaintable }
  }

  if slip_in_word(entry.written, @groups) is some(slip) {
    @list.remarks.push(remark.on_line(number, slip))
  }

  if @list.lessons.is_empty() { @start_lesson("Lesson") }
  spelling = @spelling_for(pieces, entry.written, number)

  proof joined_is_flat(pieces)
  at: Int = @word_numbers.get_or_insert(spelling, @list.words.size)
  if at == @list.words.size {
    @list.words.push(Word {
      text: pieces.join(""),
      units: spelling,
      importance: entry.importance,
      is_required: entry.is_required,
    })
  } else {
    edit word = @list.words[at]
    word.importance = max(word.importance, entry.importance)
    word.is_required = word.is_required or entry.is_required
  }

  if @in_lesson.add(at) { @list.lessons[@list.lessons.size - 1].words.push(at) }
}

fn Builder.spelling_for(edit self, pieces: [Text], written: Str, number: Int) -> List<Unit> {
  claim @list.shows(result, pieces)
  claim (old @list.alphabet).is_prefix_of(@list.alphabet)

  var spelling = List<Unit>()
  for piece in pieces { spelling.push(@unit_for(piece, written, number)) }

  spelling
}

// The piece is part of the word that's `written` on line `number`.
fn Builder.unit_for(edit self, piece: Str, written: Str, number: Int) -> Unit {
  claim result < @list.alphabet.size
    and unicode.nfc_spec(@list.alphabet[result]) == unicode.nfc_spec(piece)
  claim (old @list.alphabet).is_prefix_of(@list.alphabet)

  unit: Unit = @unit_numbers.get_or_insert(units.identity(piece), u32(@list.alphabet.size))
  if unit == @list.alphabet.size {
    @list.alphabet.push(piece)
    if @groups.is_stray(piece) {
      @list.remarks.push(remark.on_line(number, remark.stray_face(piece, written)))
    }
  }

  unit
}

fn slip_in_word(written: Str, groups: Groups) -> Text? {
  if written.equals_no_case_ascii("lesson") or written.equals_no_case_ascii("groups") {
    return remark.heading_without_colon(written)
  }

  remark.almost_a_group(try groups.near_miss(written), written)
}

// The report doesn't print dividers, so words that differ only in those look like one word.
fn WordList.remarks_about_dividers(self) -> List<Text> {
  var by_text = Map<Text, List<Int>>()
  for at, word in @words {
    by_text.get_or_insert(units.identity(word.text), []).push(at)
  }

  var remarks = List<Text>()
  for _, alike in by_text {
    if alike.size == 1 { continue }
    ways = alike.map(at => @words[at].units.map(unit => @alphabet[unit]).join(" "))
    remarks.push(remark.divided_differently(@words[alike[0]].text, ways))
  }

  remarks
}

proof fn joined_is_flat(pieces: [[u8]]) { claim pieces.join("") == pieces.flat_map(piece => piece) }
