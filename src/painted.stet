// Reads the cubes that are already painted, from an earlier report or a file that was typed by
// hand.
import unicode
import ./matching { Unit }
import ./plan { Face, Plan }
import ./remark
import ./text_file { Line, is_separator, split_fields }
import ./units
import ./word_list { WordList }

pub table Problem  | message: Str {
  not_utf8         | text_file.not_utf8_message
  hidden_character | text_file.hidden_character_message
  mistyped_cube    | "this isn't a cube's line, which is written like \"Cube 1: m t ny\""
  out_of_order     | "the cubes have to be numbered 1, 2, 3 and so on, in order"
  too_many_cubes   | "there can't be more than 64 cubes"
  too_many_faces   | "a cube has only six faces"
  unpaintable      | "a face has an invisible character, or a mark with no letter"
}

pub data BadLine { number: Int, problem: Problem }

// Adds the faces that the list doesn't have to its alphabet, along with any remarks on them.
pub fn parse(file: [u8], edit list: WordList) -> Plan {
  var lines = List<Line>()
  text_file.for_each_line(file, line => if not is_empty(line) { lines.push(line) })

  var cubes = List<List<Text>>()
  for at, line in lines {
    cube = cube_line(line) else continue
    faces = faces_of(cube, cubes.size + 1) catch problem {
      fail BadLine { number: line.number, problem }
    }

    cubes.push(faces)

    // No number would be missed after a mistyped last cube. In a report, a lesson comes next.
    if lines.get(at + 1) is some(next) and is_mistyped_cube(next) {
      fail BadLine { number: next.number, problem: :mistyped_cube }
    }
  }

  number_faces(cubes, edit list)
}

// It has nothing but spaces, empty cells or a comment.
fn is_empty(line: Line) -> Bool { line.text.cut('#').0.chars.all(is_separator) }

fn is_mistyped_cube(line: Line) -> Bool {
  line.text.lower_ascii().starts_with("cube") and cube_line(line) is none
}

// A line such as "Cube 2: a e i", with the digits before its colon and the faces after it.
type CubeLine { line: read Line, digits: Text, faces: Str }

// Returns none if it's any other line.
fn cube_line(line: Line) -> CubeLine? {
  (label, some(faces)) = line.text.cut('#').0.cut(':') else return none
  digits = try cube_number(label)

  // A report's remark begins with a face, which may itself be written like "Cube2:".
  if line.text.ends_with(remark.unusable_face_ending) { return none }
  CubeLine { line, digits, faces }
}

// Returns the digits of a label such as "Cube 2".
fn cube_number(label: Str) -> Text? {
  words = split_fields(label).join(" ").lower_ascii()
  digits = (try words.strip_prefix("cube")).trim()
  if digits.is_empty() or not digits.bytes.all(byte => byte.is_digit()) { return none }
  "{digits}"
}

// Returns the faces as they're written, or fails if anything is wrong with the line.
fn faces_of(cube: CubeLine, next_cube: Int) -> List<Text> {
  if not cube.line.is_utf8 { fail Problem.not_utf8 }
  if cube.line.has_control_character() { fail Problem.hidden_character }
  if cube.digits.to_int() != next_cube { fail Problem.out_of_order }
  if next_cube > matching.max_cubes { fail Problem.too_many_cubes }

  faces = split_fields(cube.faces)
  if not faces.all(face => units.is_paintable(face)) { fail Problem.unpaintable }
  if faces.size > plan.faces_per_cube { fail Problem.too_many_faces }
  faces.map(face => "{face}")
}

fn number_faces(cubes: [List<Text>], edit list: WordList) -> Plan {
  var numbers = Map<Text, Unit>(), groups = Map<Text, Text>()
  for unit, face in list.alphabet { numbers[units.identity(face)] = u32(unit) }
  for group in list.groups { _ = groups.get_or_insert(units.identity(group), group) }

  var numbered = List.filled(cubes.size, List<Face>())
  for cube, faces in cubes {
    for face in faces {
      if face == plan.blank_text {
        numbered[cube].push(none)
        continue
      }

      key = units.identity(face)
      unit: Unit = numbers.get_or_insert(key, u32(list.alphabet.size))
      numbered[cube].push(unit)
      if unit < list.alphabet.size { continue }

      list.alphabet.push(groups.get(key) else face)
      if unicode.grapheme_count(face) > 1 and not groups.has(key) {
        list.remarks.push(remark.unusable_face(face, cube + 1))
      }
    }
  }

  Plan { cubes: numbered }
}
