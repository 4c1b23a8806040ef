// Reads the cubes that are already painted, from an earlier report or a file that was typed by
// hand.
import unicode
import ./matching { Unit }
import ./plan { Face, Plan }
import ./units
import ./word_list { WordList }

pub table Problem  | message: Str {
  not_utf8         | "this isn't UTF-8 text, so save the file again as UTF-8"
  hidden_character | "there's a hidden control character, so type the line again"
  mistyped_cube    | "this isn't a cube's line, which is written like \"Cube 1: m t ny\""
  out_of_order     | "the cubes have to be numbered 1, 2, 3 and so on, in order"
  too_many_cubes   | "there can't be more than 64 cubes"
  too_many_faces   | "a cube has only six faces"
  unpaintable      | "a face has an invisible character, or a mark with no letter"
}

pub data BadLine { number: Int, problem: Problem }

// Adds the faces that the list doesn't have to its alphabet, and any remarks on them to its doubts.
pub fn parse(file: [u8], edit list: WordList) -> Plan {
  var cubes = List<List<Text>>(), number = 0, follows_cube = false
  for bytes in word_list.with_line_feeds(file).split('\n') {
    number += 1
    faces = parse_line(bytes, cubes.size + 1) catch problem { fail BadLine { number, problem } }
    if faces is some(written) {
      cubes.push(written)
      follows_cube = true
    } else if follows_cube {
      // No number would be missed after a mistyped last cube. In a report, a lesson comes next.
      line = word_list.plain_line(bytes.utf8_lossy())
      if line.lower_ascii().starts_with("cube") { fail BadLine { number, problem: :mistyped_cube } }
      follows_cube = word_list.split_fields(line.cut('#').0).is_empty()
    }
  }

  number_faces(cubes, edit list)
}

// Returns the faces as they're written, or none if it isn't a cube's line.
fn parse_line(bytes: [u8], next_cube: Int) -> List<Text>? {
  line = word_list.plain_line(bytes.utf8_lossy())
  (label, some(rest)) = line.cut('#').0.cut(':') else return none
  digits = try cube_number(label)

  // A report's remark begins with a face, which may itself be written like "Cube2:".
  if line.ends_with(not_a_group) { return none }

  if bytes.utf8() is none { fail Problem.not_utf8 }
  if word_list.has_control_character(line) { fail Problem.hidden_character }
  if digits.to_int() != next_cube { fail Problem.out_of_order }
  if next_cube > matching.max_cubes { fail Problem.too_many_cubes }

  faces = word_list.split_fields(rest)
  if not faces.all(face => units.is_paintable(face)) { fail Problem.unpaintable }
  if faces.size > plan.faces_per_cube { fail Problem.too_many_faces }
  faces.map(face => "{face}")
}

// Returns the digits of a label such as "Cube 2".
fn cube_number(label: Str) -> Text? {
  words = word_list.split_fields(label).join(" ").lower_ascii()
  digits = (try words.strip_prefix("cube")).trim()
  if digits.is_empty() or not digits.bytes.all(byte => byte.is_digit()) { return none }
  "{digits}"
}

const not_a_group = "isn't one of this list's groups, so no word can use it."

fn number_faces(cubes: [List<Text>], edit list: WordList) -> Plan {
  var numbers = Map<Text, Unit>(), groups = Map<Text, Text>()
  for unit, face in list.alphabet { numbers[units.identity(face)] = u32(unit) }
  for group in list.groups { _ = groups.get_or_insert(units.identity(group), group) }

  var numbered = List.filled(cubes.size, List<Face>())
  for cube, faces in cubes {
    for face in faces {
      if face == plan.blank_text {
        numbered[cube].push(none)
        continue
      }

      key = units.identity(face)
      unit: Unit = numbers.get_or_insert(key, u32(list.alphabet.size))
      numbered[cube].push(unit)
      if unit < list.alphabet.size { continue }

      list.alphabet.push(groups.get(key) else face)
      if unicode.grapheme_count(face) > 1 and not groups.has(key) {
        list.doubts.push("{face} on cube {cube + 1} {not_a_group}")
      }
    }
  }

  Plan { cubes: numbered }
}
