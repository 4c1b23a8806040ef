// A painting plan, and the last word on what it can spell. The fast matcher proposes each answer,
// and a plain check of its evidence against the painted faces decides.
import ./bits
import ./matching { Cubes, Matcher, Unit }

pub const faces_per_cube = 6

pub type CubeCount = Int where 1 <= it <= matching.max_cubes

// A unit, or none for a blank face.
pub type Face = Unit?

// How a blank face is written.
pub const blank_text = "(blank)"

// The faces of each cube, in their places. Any that are missing at the end are blank.
pub data Plan { cubes: List<List<Face>> }
  where cubes.size <= matching.max_cubes and every faces in cubes { faces.size <= faces_per_cube }

// Each cube has its units first, and then its blanks.
pub fn Plan.of(cubes: [List<Unit>]) -> Plan {
  claim result.cubes.size == cubes.size

  Plan { cubes: cubes.map(units => units.map(unit => some(unit))) }
}

pub fn Plan.face(self, cube: Size, place: Size) -> Face {
  require cube < @cubes.size

  if place < @cubes[cube].size { @cubes[cube][place] } else { none }
}

pub type Verdict =
  | spelled(cubes: List<Int>)  // a cube for each unit of the word, in order
  | too_long
  | short_of_cubes(positions: List<Int>, cubes: List<Int>)  // these units have only these cubes

// The spec's rule: each unit gets a different cube, which has that unit painted on it. Claims use
// this and not `is_spelling`, so that a slip in that check can't change them too.
pub spec fn Plan.spells(self, word: [Unit], cubes: [Int]) -> Bool {
  cubes.size == word.size
    and every at in 0..word.size {
      0 <= cubes[at] < @cubes.size and @cubes[cubes[at]].has(word[at])
    }
    and every one in 0..word.size {
      every other in 0..word.size { one == other or cubes[one] != cubes[other] }
    }
}

pub spec fn Plan.can_spell(self, word: [Unit]) -> Bool {
  any cubes: List<Int> { @spells(word, cubes) }
}

// The verdict's evidence is true of these cubes.
pub spec fn Plan.bears_out(self, word: [Unit], verdict: Verdict) -> Bool {
  match verdict {
    :spelled(cubes) => @spells(word, cubes)
    :too_long => word.size > @cubes.size
    :short_of_cubes(positions, cubes) => cubes.size < positions.size
      and positions.all_distinct(at => at)
      and every at in positions {
        0 <= at < word.size
          and every cube, faces in @cubes { cubes.has(cube) or not faces.has(word[at]) }
      }
  }
}

pub fn Plan.judge(self, word: [Unit]) -> Verdict {
  claim @bears_out(word, result)

  // No child could find a way to spell a word that was said to be left out.
  claim (result is :spelled(_)) == @can_spell(word)

  if word.size > @cubes.size {
    prove every attempt: List<Int> { not @spells(word, attempt) } by {
      long_words_have_no_spelling(self, word, attempt)
    }

    return :too_long
  }

  match propose(word.map(unit => @cubes_with(unit))) {
    :matched(cubes) => {
      if not @is_spelling(word, cubes) { panic("the matcher gave a wrong spelling") }
      :spelled(cubes)
    }
    :stuck(positions, cubes) => {
      if not @is_shortage(word, positions, cubes) { panic("the matcher gave a wrong shortage") }
      prove every attempt: List<Int> { not @spells(word, attempt) } by {
        shortages_leave_no_spelling(self, word, positions, cubes, attempt)
      }

      :short_of_cubes(positions, cubes)
    }
  }
}

pub fn Plan.is_enough_for(self, word: [Unit]) -> Bool {
  claim result == @can_spell(word)

  @judge(word) is :spelled(_)
}

pub fn Plan.cubes_with(self, unit: Unit) -> Cubes {
  var found: Cubes = 0
  for cube, faces in @cubes {
    if faces.has(unit) { found |= bits.only(cube) }
  }

  found
}

fn Plan.is_spelling(self, word: [Unit], cubes: [Int]) -> Bool {
  claim result == @spells(word, cubes)

  cubes.size == word.size
    and every at, cube in cubes { 0 <= cube < @cubes.size and @cubes[cube].has(word[at]) }
    and all_differ(cubes)
}

fn Plan.is_shortage(self, word: [Unit], positions: [Int], cubes: [Int]) -> Bool {
  cubes.size < positions.size
    and all_differ(positions)
    and positions.all(at => 0 <= at < word.size and @is_only_on(word[at], cubes))
}

fn Plan.is_only_on(self, unit: Unit, cubes: [Int]) -> Bool {
  every cube, faces in @cubes { cubes.has(cube) or not faces.has(unit) }
}

fn all_differ(numbers: [Int]) -> Bool {
  every later in 0..numbers.size {
    every earlier in 0..later { numbers[earlier] != numbers[later] }
  }
}

type Proposal = matched(cubes: List<Int>) | stuck(positions: List<Int>, cubes: List<Int>)

// Picks a different cube from each of the choices, if that can be done.
fn propose(choices: [Cubes]) -> Proposal {
  var matcher = Matcher.new()
  if matcher.find_shortage(List.filled_by(choices.size, at => u32(at)), choices) is some(shortage) {
    return :stuck(bits.members(shortage.positions), bits.members(shortage.cubes))
  }

  :matched(List.filled_by(choices.size, at => Int(matcher.cube(at))))
}

proof fn long_words_have_no_spelling(plan: Plan, word: [Unit], attempt: [Int]) {
  require word.size > plan.cubes.size
  claim not plan.spells(word, attempt)

  if plan.spells(word, attempt) {
    pigeonhole_in_range(attempt, cube => cube, 0, plan.cubes.size)
  }
}

// A spelling would give each of the positions a different one of the cubes, and there are too few.
proof fn shortages_leave_no_spelling(
  plan: Plan,
  word: [Unit],
  positions: [Int],
  cubes: [Int],
  attempt: [Int],
) {
  require plan.is_shortage(word, positions, cubes)
  claim not plan.spells(word, attempt)

  if plan.spells(word, attempt) { pigeonhole(positions, at => attempt.get(at) else 0, cubes) }
}
