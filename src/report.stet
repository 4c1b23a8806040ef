// Writes what the teachers read. All that it says about a word comes from the plan's own verdict,
// and nothing comes from the search's bookkeeping.
import unicode
import ./game_sheet
import ./games { Games }
import ./plan { Face, Plan, Verdict }
import ./reasons { Reason }
import ./repainting
import ./word_list { Lesson, Word, WordList }

// Cubes that were already painted, and whether every plan that they allow was tried.
pub data Given { plan: Plan, tried_every_plan: Bool }

pub type Report { list: WordList, plan: Plan, given: Given?, verdicts: List<Verdict> }
  claim @verdicts.size == @list.words.size
  claim every at, verdict in @verdicts { @plan.bears_out(@list.words[at].units, verdict) }
  claim every at, verdict in @verdicts {
    (verdict is :spelled(_)) == @plan.can_spell(@list.words[at].units)
  }

pub fn Report.new(take list: WordList, take painting: Plan, take given: Given? = none) -> Report {
  claim result.list == list and result.plan == painting and result.given == given

  verdicts = list.words.map(word => painting.judge(word.units))
  Report { list, plan: painting, given, verdicts }
}

pub data LeftOut { word: Word, reason: Reason }

pub fn Report.missing_required(self) -> List<LeftOut> {
  // A required word is passed over only if there's a true way to spell it.
  claim every at, word in @list.words {
    not word.is_required
      or (@verdicts[at] is :spelled(cubes) and @plan.spells(word.units, cubes))
      or result.any(each => each.word == word)
  }

  // There's no false alarm.
  claim every each in result {
    @list.words.has(each.word) and each.word.is_required and not @plan.can_spell(each.word.units)
  }

  claim every each in result { each.reason.is_true(each.word.units, @plan) }

  @left_out().filter(each => each.word.is_required)
}

// A short report has just the plan and the lessons, whose only game is "Build it". Above the plan
// still come the warning, every remark, and what's to be repainted or new.
pub type Length = full | short

// Passes the report to `add` a piece at a time.
pub fn Report.write<E>(self, length: Length, add: fn(Str) fails E) {
  // Every lesson gets its section, once and in order.
  claim before Report.lesson_section(_, lesson, _) {
    @list.lessons.get(Report.lesson_section.calls.size) == lesson
  }

  claim if succeeds { Report.lesson_section.calls.size == @list.lessons.size }

  // The warning and all the remarks come before the plan.
  claim before Report.plan_section(_) {
    (@missing_required().is_empty() or Report.warning(missing: @missing_required()) called)
      and (@list.remarks.is_empty() or remarks_section(remarks: @list.remarks) called)
  }

  missing = @missing_required()
  if not missing.is_empty() { add(@warning(missing) + "\n") }
  if length is :full { add(@summary() + "\n") }
  if not @list.remarks.is_empty() { add(remarks_section(@list.remarks) + "\n") }
  if @repainting_section(length) is some(text) { add(text + "\n") }
  add(@plan_section())
  games.for_each_lesson(@list, @plan, (lesson, its_games) => {
    add(
      "\n" + match length {
        :full => @lesson_section(lesson, its_games)
        :short => @lesson_section(lesson, its_games.only_builds())
      }
    )
  })

  if length is :full { add("\n" + left_out_section(@left_out(), @list.alphabet)) }
}

fn Report.warning(self, missing: [LeftOut]) -> Text {
  border = "!".repeat(72)
  rows: List<List<Text>> =
    missing.map(each => ["", each.word.text, each.reason.text(@list.alphabet)])
  "{border}\nWARNING: this plan cannot spell {missing.size.with_noun("REQUIRED word")}.\n\n"
    + unicode.format_table(rows, [])
    + "\n{@advice(missing)}\n{border}\n"
}

fn Report.advice(self, missing: [LeftOut]) -> Text {
  more_cubes = "Use more cubes, or require fewer words."
  if missing.all(each => each.reason is :too_long(_)) { return more_cubes }

  try_again = "First try another --seed, or more --trials."
  given = @given else return "{try_again}\n{more_cubes}"
  repaint = "Repaint more faces, use more cubes, or require fewer words."
  if given.tried_every_plan { repaint } else { "{try_again}\n{repaint}" }
}

fn Report.summary(self) -> Text {
  words = @list.words
  lost = @left_out().map(each => each.word)
  rows = [
    tally("Words spelled", words, lost, _ => 1),
    tally("Required words spelled", words, lost, word => Int(word.is_required)),
    tally("Importance covered", words, lost, word => word.importance),
  ]
  title("LETTER CUBES") + unicode.format_table(rows, [])
}

fn tally(label: Str, words: [Word], lost: [Word], amount: fn(Word) -> Int) -> List<Text> {
  total = words.sum(amount)
  [label, "{total - lost.sum(amount)} of {total}"]
}

fn remarks_section(remarks: [Text]) -> Text {
  section("CHECK THE WORD LIST BEFORE YOU PAINT", remarks)
}

// Returns none if no cubes were given, or if a short report has nothing to say about them.
fn Report.repainting_section(self, length: Length) -> Text? {
  given = (try @given).plan
  var lines = @repainting_lines(given)
  if length is :full {
    if lines.is_empty() { lines.push("None.") }

    (gained, lost) = @gains_and_losses(given)
    if not gained.is_empty() { lines.push("Words gained: {@word_texts(gained)}") }
    if not lost.is_empty() { lines.push("Words lost: {@word_texts(lost)}") }
  }

  if lines.is_empty() { none } else { section("FACES TO REPAINT", lines) }
}

// A line for each face that changes, and then for each new cube.
fn Report.repainting_lines(self, given: Plan) -> List<Text> {
  var lines = List<Text>()
  for change in repainting.changes(given, @plan) {
    where_to = if change.before is none {
      "on a blank face"
    } else {
      "over {@face_text(change.before)}"
    }

    lines.push("On cube {change.cube + 1}, paint {@face_text(change.after)} {where_to}.")
  }

  for cube in given.cubes.size..@plan.cubes.size { lines.push("Cube {cube + 1} is new.") }
  lines
}

// Returns positions in the list's words.
fn Report.gains_and_losses(self, given: Plan) -> (List<Int>, List<Int>) {
  claim every at, word in @list.words {
    result.0.has(at) == (@plan.can_spell(word.units) and not given.can_spell(word.units))
      and result.1.has(at) == (given.can_spell(word.units) and not @plan.can_spell(word.units))
  }

  var gained = List<Int>(), lost = List<Int>()
  for at, word in @list.words {
    was_spelled = given.is_enough_for(word.units)
    is_spelled = @verdicts[at] is :spelled(_)
    if is_spelled and not was_spelled { gained.push(at) }
    if was_spelled and not is_spelled { lost.push(at) }
  }

  (gained, lost)
}

fn Report.word_texts(self, positions: [Int]) -> Text {
  positions.map(at => @list.words[at].text).join(", ")
}

fn Report.face_text(self, face: Face) -> Text {
  face.map(unit => @list.alphabet[unit]) else plan.blank_text
}

fn Report.plan_section(self) -> Text {
  var rows = List<List<Text>>()
  for cube in 0..@plan.cubes.size {
    var row: List<Text> = ["Cube {cube + 1}:"]
    for place in 0..plan.faces_per_cube { row.push(@face_text(@plan.face(cube, place))) }
    rows.push(row)
  }

  title("PAINTING PLAN")
    + "Paint one set for each child. Underline each face to show which way is\n"
    + "up, and write the cube's number small in a corner.\n\n"
    + unicode.format_table(rows, [])
}

fn Report.lesson_section(self, lesson: Lesson, its_games: Games) -> Text {
  // They're this lesson's games, made for the very plan that's printed.
  proved require its_games.are_playable(@plan), its_games.cover(lesson, @list, @plan)
  proved require its_games.are_mixed_up(@list.alphabet)

  title(lesson.heading) + game_sheet.text(its_games, @list.alphabet) + @lesson_losses(lesson)
}

fn Report.lesson_losses(self, lesson: Lesson) -> Text {
  lost = @left_out_of(lesson)
  if lost.is_empty() { "" } else { "\nLeft out of this lesson: {@word_texts(lost)}\n" }
}

// Returns positions in the list's words.
fn Report.left_out_of(self, lesson: Lesson) -> List<Int> {
  claim every at, word in @list.words {
    result.has(at) == (lesson.words.has(at) and not @plan.can_spell(word.units))
  }

  lesson.words.filter(at => @verdicts[at] is not :spelled(_))
}

fn left_out_section(left_out: [LeftOut], alphabet: [Text]) -> Text {
  heading = title("WORDS LEFT OUT")
  if left_out.is_empty() { return heading + "None.\n" }

  var rows: List<List<Text>> = [["Word", "Importance", "Why"]]
  for each in left_out {
    flag = if each.word.is_required { " REQUIRED" } else { "" }
    rows.push([each.word.text, "{each.word.importance}{flag}", each.reason.text(alphabet)])
  }

  heading + unicode.format_table(rows, [])
}

fn Report.left_out(self) -> List<LeftOut> {
  claim every word in @list.words {
    @plan.can_spell(word.units) or result.any(each => each.word == word)
  }

  claim every each in result {
    @list.words.has(each.word) and not @plan.can_spell(each.word.units)
  }

  claim every each in result { each.reason.is_true(each.word.units, @plan) }

  // No word is listed twice, which would spoil the summary's counts.
  claim result.size == @verdicts.count(verdict => verdict is not :spelled(_))

  var found = List<LeftOut>()
  for at, word in @list.words {
    reason = reasons.of(word.units, proof_only(@plan), @verdicts[at]) else continue
    found.push(LeftOut { word, reason })
  }

  found.sorted_by(each => each.word.rank())
}

fn section(heading: Str, lines: [Text]) -> Text { title(heading) + lines.join("\n") + "\n" }

fn title(text: Str) -> Text { "{text}\n{"=".repeat(unicode.display_width(text))}\n" }
