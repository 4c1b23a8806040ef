// Makes up each lesson's spelling games from the words that the plan can spell.
import random { Rng }
import unicode
import ./matching { Unit }
import ./neighbors { NeighborIndex }
import ./plan { Plan }
import ./word_list { Lesson, Word, WordList }

// Every word gets built, and the other games have a few rounds each.
const rounds_per_game = 5

// `cubes` has a cube for each of the word's units.
pub data Build { word: Word, cubes: List<Int> }

// The cube at `position` is taken away.
pub data Gap { build: Build, position: Int }

// `order` has the word's positions, in the order that their cubes are laid out.
pub data MixUp { build: Build, order: List<Int> }

// One word becomes another when `cube` shows the new unit at `position`. That's either the cube
// that was there, turned over, or one that wasn't in use.
pub data Step { start: Build, goal: Word, position: Int, cube: Int }

pub data Games { builds: List<Build>, gaps: List<Gap>, mix_ups: List<MixUp>, steps: List<Step> }

pub fn Games.only_builds(self) -> Games {
  Games { builds: @builds, gaps: [], mix_ups: [], steps: [] }
}

spec fn Build.is_playable(self, painting: Plan) -> Bool { painting.spells(@word.units, @cubes) }

// Some cube is left to look at.
spec fn Gap.is_playable(self, painting: Plan) -> Bool {
  @build.is_playable(painting) and 0 <= @position < @build.cubes.size and @build.cubes.size > 1
}

// Each of the word's cubes is laid out once, and they don't already spell it.
spec fn MixUp.is_playable(self, painting: Plan) -> Bool {
  @build.is_playable(painting) and is_wrong_order(@order, @build.word.units)
}

spec fn is_wrong_order(order: [Int], units: [Unit]) -> Bool {
  order.size == units.size
    and is_permutation(order, range_list(0, units.size))
    and (every position in order { 0 <= position < units.size })
    and any at in 0..units.size { units[order[at]] != units[at] }
}

// Changing the one cube spells the new word, while all the others stay as they lie.
spec fn Step.is_playable(self, painting: Plan) -> Bool {
  @start.is_playable(painting)
    and 0 <= @position < @start.cubes.size
    and neighbors.are_neighbors(@start.word.units, @goal.units, @position)
    and painting.spells(@goal.units, @start.cubes.with_item_at(@position, @cube))
}

pub spec fn Games.are_playable(self, painting: Plan) -> Bool {
  (every build in @builds { build.is_playable(painting) })
    and (every gap in @gaps { gap.is_playable(painting) })
    and (every mix_up in @mix_ups { mix_up.is_playable(painting) })
    and (every step in @steps { step.is_playable(painting) })
}

// No mix-up reads as its word, though "a aa" and "aa a" are different orders.
pub spec fn Games.are_mixed_up(self, alphabet: [Text]) -> Bool {
  every mix_up in @mix_ups {
    reads_differently(mix_up.order, mix_up.build.word.units, alphabet)
  }
}

spec fn reads_differently(order: [Int], units: [Unit], alphabet: [Text]) -> Bool {
  faces = units.map(unit => unicode.nfc_spec(alphabet.get(unit) else ""))
  order.map(position => faces.get(position) else "").join("") != faces.join("")
}

// "Build it" has each of the lesson's words that can be spelled, and no other.
pub spec fn Games.cover(self, lesson: Lesson, list: WordList, painting: Plan) -> Bool {
  (every at in lesson.words {
    if list.words.get(at) is some(word) and painting.can_spell(word.units) {
      any build in @builds { build.word == word }
    }
  })
    and every build in @builds {
      any at in lesson.words { list.words.get(at) == build.word }
    }
}

// Passes on each lesson and its games in turn, so that only one lesson's are held at a time.
pub inline fn for_each_lesson<E>(list: WordList, painting: Plan, visit: fn(Lesson, Games) fails E) {
  var taught = NeighborIndex.new(list.words), rng = random.new(0)
  for lesson in list.lessons {
    visit(lesson, games_for(lesson, list, painting, edit taught, edit rng))
  }
}

fn games_for(
  lesson: Lesson,
  list: WordList,
  painting: Plan,
  edit taught: NeighborIndex,
  edit rng: Rng,
) -> Games {
  claim result.are_playable(painting)
  claim result.are_mixed_up(list.alphabet)
  claim result.cover(lesson, list, painting)

  var builds = List<Build>(), steps = List<Step>()
  for at in lesson.words {
    word = list.words[at]
    :spelled(cubes) = painting.judge(word.units) else continue
    builds.push(Build { word, cubes })
    if steps.size < rounds_per_game and step_to(word, taught, painting) is some(step) {
      steps.push(step)
    }

    taught.add(at)
  }

  best_first = builds.sorted_by(build => build.word.rank())

  var gaps = List<Gap>(), mix_ups = List<MixUp>()
  for build in best_first {
    units = build.word.units
    if gaps.size < rounds_per_game and units.size > 1 {
      gaps.push(Gap { build, position: rng.below(units.size) })
    }

    if mix_ups.size < rounds_per_game
        and wrong_order(units, list.alphabet, edit rng) is some(order) {
      mix_ups.push(MixUp { build, order })
    }
  }

  Games { builds, gaps, mix_ups, steps }
}

// Returns none if the faces read the same in every order, as "a a" and "aa a" do.
fn wrong_order(units: [Unit], alphabet: [Text], edit rng: Rng) -> List<Int>? {
  claim if result is some(order) {
    is_wrong_order(order, units) and reads_differently(order, units, alphabet)
  }

  faces = units.map(unit => unicode.nfc(alphabet[unit]))
  if faces.all(face => face + faces[0] == faces[0] + face) { return none }

  var order = List.filled_by(units.size, position => position)
  while order.map(position => faces[position]).join("") == faces.join("") {
    rng.shuffle(edit order)
  }

  order
}

// Looks for a step that leads to a word from one that was taught earlier.
fn step_to(goal: Word, taught: NeighborIndex, painting: Plan) -> Step? {
  claim if result is some(step) { step.is_playable(painting) and step.goal == goal }

  for position in 0..goal.units.size {
    step =
      taught.find_map(goal.units, position, start => step_between(start, goal, position, painting))
    if step is not none { return step }
  }

  none
}

// It isn't enough that both words can be spelled: the other cubes have to stay where they are.
fn step_between(start: Word, goal: Word, position: Int, painting: Plan) -> Step? {
  claim if result is some(step)
      and 0 <= position < goal.units.size
      and neighbors.are_neighbors(start.units, goal.units, position) {
    step.is_playable(painting) and step.goal == goal
  }

  new_unit = goal.units[position]
  for cube, faces in painting.cubes {
    if not faces.has(start.units[position]) or not faces.has(new_unit) { continue }
    var others = copy painting.cubes
    others[cube].clear()
    :spelled(rest) = Plan { cubes: others }.judge(without(start.units, position)) else continue
    var cubes = rest
    cubes.insert(position, cube)
    return Step { start: Build { word: start, cubes }, goal, position, cube }
  }

  // No cube can be turned, so the new unit needs one that the first word leaves over.
  :spelled(cubes) = painting.judge(start.units + [new_unit]) else return none
  size = start.units.size
  Step { start: Build { word: start, cubes: cubes[..size] }, goal, position, cube: cubes[size] }
}

fn without(units: [Unit], position: Int) -> List<Unit> { units[..position] + units[position + 1..] }
