// Why a word is left out, as the teachers are told it.
import ./matching { Unit }
import ./plan { Plan, Verdict }

pub type Reason =
  | too_long(cubes_needed: Int)
  | on_no_cube(Unit)
  | on_too_few(unit: Unit, times: Int, cubes: List<Int>)
  | crowded(units: List<Unit>, cubes: List<Int>)  // several units have only these cubes

// All that the reason says is true of the word and the cubes, and is enough to leave the word out.
pub spec fn Reason.is_true(self, word: [Unit], painting: Plan) -> Bool {
  match self {
    :too_long(cubes_needed) => cubes_needed == word.size and cubes_needed > painting.cubes.size
    :on_no_cube(unit) => word.has(unit) and is_only_on(unit, [], painting)
    :on_too_few(unit, times, cubes) =>
      times == times_in(word, unit) and times > cubes.size and is_only_on(unit, cubes, painting)
    :crowded(units, cubes) => units.size > cubes.size and every unit in units {
      times_in(units, unit) <= times_in(word, unit) and is_only_on(unit, cubes, painting)
    }
  }
}

spec fn times_in(units: [Unit], unit: Unit) -> Int { units.count(each => each == unit) }

spec fn is_only_on(unit: Unit, cubes: [Int], painting: Plan) -> Bool {
  every cube, faces in painting.cubes { cubes.has(cube) or not faces.has(unit) }
}

// Returns none if the word is spelled.
pub fn of(word: [Unit], painting: ProofOnly<Plan>, verdict: Verdict) -> Reason? {
  proved require painting.bears_out(word, verdict)
  claim (result is none) == (verdict is :spelled(_))
  claim if result is some(reason) { reason.is_true(word, painting) }

  match verdict {
    :spelled(_) => none
    :too_long => Reason.too_long(word.size)
    :short_of_cubes(positions, cubes) => {
      units = positions.map(at => word[at])
      prove every unit in units { times_in(units, unit) <= times_in(word, unit) } by {
        part_has_no_more(word, positions, unit)
      }

      if cubes.is_empty() { return Reason.on_no_cube(units[0]) }
      if units.any(unit => unit != units[0]) { return Reason.crowded(units, cubes) }

      // A shortage may have only some of the places where the word has the unit.
      Reason.on_too_few(units[0], word.count(unit => unit == units[0]), cubes)
    }
  }
}

pub fn Reason.text(self, alphabet: [Text]) -> Text {
  match self {
    :too_long(cubes_needed) => "needs {cubes_needed} cubes"
    :on_no_cube(unit) => "no cube has {alphabet[unit]}"
    :on_too_few(unit, times, cubes) =>
      "needs {alphabet[unit]} {times} times, but it's only on {places(cubes)}"
    :crowded(units, cubes) =>
      "{listed(units.map(unit => alphabet[unit]))} are only on {places(cubes)}"
  }
}

expect Reason.crowded([0, 1, 0], [0, 3]).text(["a", "ny"])
  == "a, ny and a are only on cubes 1 and 4"

fn places(cubes: [Int]) -> Text {
  noun = if cubes.size == 1 { "cube" } else { "cubes" }
  "{noun} {listed(cubes.map(cube => "{cube + 1}"))}"
}

// As in "a, b and c".
fn listed(items: [Text]) -> Text {
  require not items.is_empty()

  last = items.size - 1
  if last == 0 { items[0] } else { "{items[..last].join(", ")} and {items[last]}" }
}

// Different positions have a unit no more often than the whole word does. Each is struck out in
// turn, by putting another unit there.
proof fn part_has_no_more(word: [Unit], positions: [Int], unit: Unit) {
  require positions.all_distinct(at => at), every at in positions { 0 <= at < word.size }
  decreases positions.size
  claim positions.count(at => word.get(at) == unit) <= times_in(word, unit)

  last = positions.last() else return
  rest = positions[..positions.size - 1]
  other: Unit = if unit == 0 { 1 } else { 0 }
  struck = word.with_item_at(last, other)
  part_has_no_more(struck, rest, unit)
}
