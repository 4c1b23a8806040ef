import random { Rng }
import ./draw { jumble_of, one_of, some_of }

test "groups, lessons, importance and required words" {
  list = parse("""
    # Term 1: reading
    nya
    Lesson 2: Week #2
    maama 5 required  # everyone knows it
    any REQUIRED 2

    groups: ny, aa  # these hold for the lines above too
    """)
  expect list == WordList {
    alphabet: ["ny", "a", "m", "aa"],
    groups: ["ny", "aa"],
    words: [
      Word { text: "nya", units: [0, 1], importance: 1, is_required: false },
      Word { text: "maama", units: [2, 3, 2, 1], importance: 5, is_required: true },
      Word { text: "any", units: [1, 0], importance: 2, is_required: true },
    ],
    lessons: [
      Lesson { heading: "Lesson", words: [0] },
      Lesson { heading: "Lesson 2: Week #2", words: [1, 2] },
    ],
  }
}

test "a # before a heading's colon doesn't start a comment" {
  expect parse("Lesson #1: Family").lessons == [Lesson { heading: "Lesson #1: Family" }]
}

test "a file from Notepad or a spreadsheet" {
  expect parse("\u{feff}ente,3,required\r\n,,\r\nemu\t2\r\n") == parse("ente 3 required\nemu 2")
}

test "a repeated word is one word, at its highest importance" {
  list = parse("Lesson: A\nemu 2 required\nemu 7\nLesson: B\nemu 3")
  expect list.words == [Word { text: "emu", units: [0, 1, 2], importance: 7, is_required: true }]
  expect list.lessons.map(lesson => lesson.words) == [[0], [0]]
}

test "capitals and marks make different units, and encodings don't" {
  list = parse("eEe\u{301}\n\u{e9}\u{e8}")
  expect list.alphabet == ["e", "E", "e\u{301}", "\u{e8}"]
  expect list.words[1].text == "\u{e9}\u{e8}" and list.words[1].units == [2, 3]
}

test "likely slips are pointed out" {
  expect parse("Groups: ny\nLesson 1\nNyabo").remarks == [
    "Line 2: Lesson was read as a word to spell. A heading needs a colon, before any comment.",
    "Line 3: Ny in Nyabo isn't one unit. List it as a group if it should be.",
    "No word uses the group ny.",
  ]
}

fn expect_refused(line: [u8], problem: Problem) {
  _ = parse(concat(["emu\n\n", line])) catch bad {
    expect bad == BadLine { number: 3, problem }
    return
  }

  panic("the line was accepted")
}

test "a bad line is refused, with its number" {
  expect_refused([0xe9], :not_utf8)
  expect_refused("a\u{1b}b", :hidden_character)
  expect_refused("Week 1: Food", :unknown_heading)
  expect_refused(":", :unknown_heading)
  expect_refused("|", :no_letters)
  expect_refused("a\u{200b}b", :unpaintable)
  expect_refused("a|\u{301}", :unpaintable)
  for number in ["0", "-1", "1.5", "1000001", "99999999999999999999"] {
    expect_refused("emu {number}", :bad_importance)
  }

  for line in ["emu bbiri", "emu 1,000", "emu requierd"] { expect_refused(line, :extra_text) }
}

test "a group written (blank) is refused, whether or not a word uses it" {
  line = each("Groups: (blank)", "groups:ny;(blank),aa # ours", `"Groups:","(blank)"`)
  expect_refused(line + each("", "\na(blank)"), :blank_group)
}

test "(blank) is refused only as a whole group, spelled just so" {
  list = parse("Groups (blank): (Blank) blank a(blank) # (blank)\nLesson 1: (blank)\n(blank)")
  expect list.groups == ["(Blank)", "blank", "a(blank)"]
  expect list.alphabet == ["(", "blank", ")"]
}

test "a damaged file is refused, or has every word in a lesson" (position: u16, new_byte: u8?) {
  var file = copy "Groups: ny ng'\nLesson 1: Ŋ\nen|nya 30 required # x\nng'o\u{301}\n".bytes
  at = Int(position) % file.size
  if new_byte is some(byte) { file[at] = byte } else { file.truncate(at) }
  list = parse(file) catch _ { return }
  for number, word in list.words {
    expect word.units.map(unit => list.alphabet[unit]).join("") == word.text
    expect list.lessons.any(lesson => lesson.words.has(number))
  }
}

test "not even a group can take a mark away from its letter" {
  expect parse("Groups: \u{301}b\na|\u{301}b") fails BadLine { number: 2, problem: :unpaintable }
}

test "the word lesson is still a word if its comment has a colon" {
  list = parse("emu\nlesson 5 required  # Luganda: essomo")
  expect list.words.map(word => (word.text, word.is_required)) == [("emu", false), ("lesson", true)]
}

fn any_prose(edit rng: Rng) -> Text {
  jumble_of([" ", ":", "#", ",", ";", "2", "note", "lesson", "groups", "required"], edit rng)
}

test "a word is read exactly as written, under its heading, whatever its comment says" (seed: u32) {
  var rng = random.new(seed)
  label = one_of(["", " 2", " #2", "#2b", " # 2 ", " 2, week #3"], edit rng)
  heading = "Lesson{label}:{any_prose(edit rng)}"

  text = one_of(["lesson", "Lesson", "groups", "required", "ente"], edit rng)
  importance = if rng.chance(0.5) { 1 } else { rng.between(2, 1_000_000) }
  is_required = rng.chance(0.5)
  var fields: List<Text> = [text]
  if importance > 1 { fields.push("{importance}") }
  if is_required { fields.push("required") }
  rng.shuffle(edit fields[1..])
  line = fields.join(one_of([" ", ",", ";", "\t"], edit rng))

  // "lesson #2:" is a heading, so a bare word's comment doesn't begin with a number.
  comment = "#{if fields.size == 1 { "see" } else { "" }}{any_prose(edit rng)}"

  list = parse("emu\n{heading}\n{comment}\n{line} {comment}")
  expect list.words.map(word => (word.text, Int(word.importance), word.is_required))
    == [("emu", 1, false), (text, importance, is_required)]
  expect list.lessons[1..]
    == [Lesson { heading: heading.trim_end_chars(ascii_set(" ,;")), words: [1] }]
}

test "an invisible character is refused even where it clings to a letter" {
  expect_refused("ma\u{200d}", :unpaintable)
}

test "no invisible character gets into a word or a group, wherever it's put" {
  (before, after) = each(
    ("", "ny"),
    ("n", "y"),
    ("n", "\u{301}"),
    ("n\u{301}", " 5 required"),
    ("Groups: ", "ny"),
    ("Groups: n", "y"),
    ("Groups: ny", " aa"),
  )

  for code in 0..=0x10ffff {
    c = Char.of(u32(code)) else continue
    if unicode.is_default_ignorable(c) or unicode.category(c) is :format {
      expect parse("nya\n{before}{c}{after}") fails BadLine { number: 2, .. }
    }
  }
}

test "headings and comments may have invisible characters, as emoji do" {
  heart = "\u{2764}\u{fe0f}"
  list = parse("Groups: ny # {heart}\nLesson 1: {heart}\nnya # {heart}")
  expect list.lessons == [Lesson { heading: "Lesson 1: {heart}", words: [0] }]
}

test "a | that's forgotten the second time is pointed out" {
  list = parse("Groups: nn ny\nen|nyama\nLesson 2:\nennyama required")
  expect list.remarks == [
    "ennyama counts as 2 words: e n ny a m a, and e nn y a m a. If it's one, put | in the same places.",
  ]
}

test "words that are printed alike are pointed out once, and no others are" (seed: u32) {
  var rng = random.new(seed)
  lines = List.filled_by(rng.between(1, 12), _ => {
    parts = some_of(["n", "n|", "y"], rng.between(1, 3), edit rng)
    parts.join("") + one_of(["\u{e1}", "a\u{301}"], edit rng)
  })

  list = parse("Groups: nn ny\nnnony\n{lines.join("\n")}")
  printed = list.words.map(word => unicode.nfd(word.text))
  twins = Set.of(printed.filter(text => printed.count(other => other == text) > 1))
  expect list.remarks.map(made => unicode.nfd(made.cut(' ').0)) == twins.keys()
}

test "the empty cells at the end of a heading aren't part of it" {
  expect parse("Lesson 1: Family; home, too{each(",,", ";;", " ,\t; ")}").lessons
    == [Lesson { heading: "Lesson 1: Family; home, too" }]
}

test "a spreadsheet's empty first column isn't part of a heading" {
  expect parse(";Lesson 1: Family").lessons == [Lesson { heading: "Lesson 1: Family" }]
}

test "a quoted word has only its own letters" {
  expect parse(`"ente",5`).alphabet == ["e", "n", "t"]
}

test "spaces at a line's ends don't count, outside its quotes or inside" {
  expect parse(" \" Lesson 1: A \" \n\u{a0}\"ente\",\"5\" ") == parse("Lesson 1: A\nente 5")
}

fn wasted(number: Int, face: Str, written: Str) -> Text {
  "Line {number}: {face} in {written} takes a face of its own. Take it out, or put it in a group."
}

test "a face that isn't a letter is pointed out, until it's in a group" {
  face = each("ˊ", "ʼ", "´", "'", "’", `"`, ".", "-", "7", "€", "🐄", ".\u{301}")
  expect parse("b|a{face}la\n{face}a").remarks == [wasted(1, face, "b|a{face}la")]
  expect parse("ba{face}la\nGroups: {face}").remarks == []
  expect parse("ba{face}la\n{face}a\nGroups: a{face}").remarks == [wasted(2, face, "{face}a")]
}

test "no letter is pointed out, whatever its case, script or marks" {
  expect parse("aAŋƆǅꞌǃሀ\nɔ\u{301}\u{331}").remarks == []
}

test "a face's two encodings are one face to point out, or to list as a group" {
  expect parse("a=\u{338}\nb\u{2260}").remarks == [wasted(1, "=\u{338}", "a=\u{338}")]
  expect parse("a=\u{338}\nGroups: \u{2260}").remarks == []
}

fn no_groups(number: Int) -> Text {
  "Line {number}: no groups are listed. Write them on this line, after the colon."
}

test "each Groups line that lists none is pointed out, and changes nothing else" {
  line = each("Groups:", "groups: ,;", "Groups ny:", "Groups: # ny", `"Groups:",""`)
  remarks: List<Text> = [no_groups(1), no_groups(4)]
  expect parse("{line}\nny\nGroups: n\n{line}") == WordList { ..parse("ny\nGroups: n"), remarks }
}

fn only_a_comment(number: Int) -> Text {
  "Line {number}: required comes after #, so it's only a comment."
}

test "required in a word's comment is pointed out, and changes nothing else" {
  comment = each(",# mother,required", "#REQUIRED", " # not Required;required", `,"# a","required"`)
  remarks: List<Text> = [only_a_comment(1)]
  expect parse("mama,5{comment}") == WordList { ..parse("mama,5"), remarks }
  expect parse("mama,5{comment}\nmama required").remarks == remarks
}

test "required in a comment has to be a whole field, on a word's line that doesn't require it" {
  line = each(
    "ma required # required",
    "ma # requiredness unrequired required.",
    "# required",
    "Lesson 1: # required",
    "Groups: a # required",
  )
  expect parse("{line}\nma").remarks == []
}

test "every remark about a line is made once, in order, ahead of the others" (seed: u32) {
  var rng = random.new(seed)
  lines = List.filled_by(rng.below(12), _ => if rng.chance(0.5) {
    one_of(["Lesson 1: maama.", "Lesson 2:", "", "# ba.", "Groups ˊ: ny -", "Groups:"], edit rng)
  } else {
    parts = some_of(["Ny", "ˊ", ".", "-", "7", "|"], rng.below(4), edit rng)
    "b" + parts.join("") + one_of(["", "", "#required"], edit rng)
  })

  var expected = List<Text>(), named = Set<Char>()
  for at, line in lines {
    if line.starts_with("Lesson") {
      under = lines[at + 1..].map(later => "\n{later}").join("").cut_text("Lesson").0
      if not under.contains("\nb") {
        expected.push(
          "Line {at + 1}: this lesson has no words. Write each word on its own line, under the heading."
        )
      }
    } else if line == "Groups:" {
      expected.push(no_groups(at + 1))
    } else if line.starts_with("b") {
      (word, comment) = line.cut('#')
      if word.contains("Ny") {
        expected.push(
          "Line {at + 1}: Ny in {word} isn't one unit. List it as a group if it should be."
        )
      }

      for c in word.chars {
        if c is 'ˊ' | '.' | '7' and named.add(c) { expected.push(wasted(at + 1, "{c}", word)) }
      }

      if comment is not none { expected.push(only_a_comment(at + 1)) }
    }
  }

  remarks = parse("{lines.join("\n")}\nGroups: ny -").remarks
  expect remarks.first_items(expected.size) == expected
  expect remarks[expected.size..].all(made => made.starts_with("No word uses the group "))
}
