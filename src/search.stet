// Looks for the best painting plan by simulated annealing: it tries small changes at random, and
// grows ever less willing to keep one that loses words.
import parallel
import random { Rng }
import ./annealing { Candidate, Cooling, cooling_steps, run_count, share, strictness_of }
import ./bits
import ./catalog { Catalog }
import ./columns
import ./hall
import ./lane_tracker { LaneTracker }
import ./layout
import ./matching { Cubes, Matcher, Unit }
import ./plan { CubeCount, Plan, faces_per_cube }
import ./refusals { Refusals }
import ./targets { Score, Target }
import ./tracker { Change, Tracker }
import ./watch_tracker { WatchTracker }
import ./word_list { WordList }

pub data Settings { cube_count: CubeCount, trials: Size, seed: Int }

// `palette` has the units that are worth painting. Every unit that the search handles is below
// `unit_count`, which is the size of its tables by unit.
pub data Puzzle {
  targets: List<Target>,
  palette: List<Unit>,
  unit_count: Size,
  cube_count: CubeCount,
}

pub fn Puzzle.of(list: WordList, cube_count: CubeCount) -> Puzzle {
  all = targets.of(list, cube_count)
  palette = targets.units_of(all)
  Puzzle { targets: all, palette, unit_count: list.alphabet.size, cube_count }
}

pub fn best_plan(list: WordList, settings: Settings) -> Plan {
  claim result.cubes.size == settings.cube_count

  cube_count = settings.cube_count
  puzzle = Puzzle.of(list, cube_count)
  if puzzle.palette.size <= faces_per_cube {
    return Plan.of(List.filled(cube_count, puzzle.palette))
  }

  filed = puzzle.catalog_if_quicker()
  candidates = parallel.filled_by(run_count, run => {
    var rng = random.stream(settings.seed, run)
    puzzle.anneal(filed, share(settings.trials, run, run_count), strictness_of(run), edit rng)
  })

  best = annealing.best_of(candidates)
  Plan.of(List.filled_by(cube_count, cube => layout.on_cube(best.faces, cube).sorted()))
}

// How much more a required word weighs than its importance.
pub fn Puzzle.bonus(self, how_strict: F64) -> F64 {
  how_strict * F64(@targets.sum(target => target.worth.importance))
}

pub fn Puzzle.weights(self, bonus: F64) -> List<F64> {
  @targets.map(target => target.worth.weight(bonus))
}

// How many words a perfect plan would spell.
pub fn Puzzle.word_count(self) -> Int { @targets.sum(target => target.worth.words) }

pub fn Puzzle.catalog_if_quicker(self) -> Catalog? {
  if @suits_batches() { @catalog() } else { none }
}

// A batch of wide lanes costs the same however few words are in it, and much more if they're long.
// So the general tracker is the quicker one for a short list on many cubes, or for many long words.
fn Puzzle.suits_batches(self) -> Bool {
  long_count = @targets.count(target => target.units.size > hall.longest_alone)
  @cube_count <= columns.max_narrow_cubes
    or (@targets.size >= 256 and long_count <= @targets.size / 4)
}

// Returns none if there are too many cubes or units for the fast tracker.
fn Puzzle.catalog(self) -> Catalog? {
  if not columns.can_handle(@cube_count, @unit_count) { return none }
  Catalog.of(@targets, @cube_count, @unit_count)
}

// Returns the best plan that one run came across. No cube has a unit twice, since that could never
// help.
fn Puzzle.anneal(
  self,
  filed: Catalog?,
  trials: Size,
  how_strict: F64,
  edit rng: Rng,
) -> Candidate<Score> {
  bonus = @bonus(how_strict)
  faces = @first_guess(edit rng)
  painted = @cubes_by_unit(layout.by_cube(faces))
  if filed is some(words) {
    @cool(faces, LaneTracker.new(words, painted, bonus), trials, bonus, edit rng)
  } else {
    @cool(faces, WatchTracker.new(@targets, @cube_count, painted, bonus), trials, bonus, edit rng)
  }
}

fn Puzzle.cool<T: Tracker>(
  self,
  take faces: List<Unit>,
  take tracker: T,
  trials: Size,
  bonus: F64,
  edit rng: Rng,
) -> Candidate<Score> {
  cooling = Cooling.of(@weights(bonus))
  var best_faces = copy faces, best_score = tracker.current_score()
  var refused = Refusals.new(faces.size * (faces.size + @palette.size))
  all_words = @word_count()
  for step in 0..cooling_steps {
    if best_score.words == all_words { break }
    temperature = cooling.temperature(step)
    for _ in 0..share(trials, step, cooling_steps) {
      move = draw_move(faces, @palette, tracker, edit rng) else continue

      // Drawing how much the trial may lose before it's tried lets the tracker give up early.
      luck = 1.0 - rng.float()
      if refused.rules_out(move.number, luck) { continue }
      if tracker.try_change(move.change, -temperature * luck.ln()) is :refused(loss) {
        refused.add(move.number, loss, temperature)
        continue
      }

      refused.clear()
      faces[move.other_face] = move.change.first
      faces[move.face] = move.change.second
      if tracker.current_score() > best_score {
        best_faces.copy_from(faces)
        best_score = tracker.current_score()
      }
    }
  }

  Candidate { faces: best_faces, rank: best_score }
}

// It swaps two faces, or repaints one, which is then both of them.
// Moves have the same `number` only if they do the same to a plan.
type Move { face: Int, other_face: Int, change: Change, number: Int }

// Repaints are numbered after all the swaps.
spec fn Move.is_numbered(self, faces: [Unit], palette: [Unit]) -> Bool {
  size = faces.size
  is_swap = faces.get(@other_face) == @change.second
    and @number == max(@face, @other_face) * size + min(@face, @other_face)
  is_repaint = @other_face == @face and any choice, unit in palette {
    unit == @change.second and @number == (size + choice) * size + @face
  }

  0 <= @face < size
    and 0 <= @other_face < size
    and faces[@face] == @change.first
    and (is_swap or is_repaint)
}

// So a refusal is never held against a different move.
pub proof fn a_number_names_one_move(a: Move, b: Move, faces: [Unit], palette: [Unit]) {
  require a.is_numbered(faces, palette), b.is_numbered(faces, palette), a.number == b.number
  claim faces.with_item_at(a.other_face, a.change.first).with_item_at(a.face, a.change.second)
    == faces.with_item_at(b.other_face, b.change.first).with_item_at(b.face, b.change.second)
}

// Returns none if the move that came up would put a unit on a cube that already has it.
inline fn draw_move(faces: [Unit], palette: [Unit], tracker: any Tracker, edit rng: Rng) -> Move? {
  claim if result is some(move) { move.is_numbered(faces, palette) }

  // The tracker is told of the very cubes that those faces are on.
  claim if result is some(move) {
    move.change.cubes == (bits.only(move.face / 6) | bits.only(move.other_face / 6))
  }

  cube_count = layout.cube_count(faces)
  is_repaint = rng.below(3) == 0
  cube = rng.below(cube_count)
  face = layout.face_at(cube, rng.below(faces_per_cube))
  first = faces[face]
  if is_repaint {
    choice = rng.below(palette.size)
    if bits.has(tracker.cubes_with(palette[choice]), cube) { return none }

    change = Change { first, second: palette[choice], cubes: bits.only(cube) }
    return Move {
      face,
      other_face: face,
      change,
      number: (faces.size + choice) * faces.size + face,
    }
  }

  other_cube = rng.below(cube_count)
  other_face = layout.face_at(other_cube, rng.below(faces_per_cube))
  second = faces[other_face]
  if bits.has(tracker.cubes_with(first), other_cube) | bits.has(tracker.cubes_with(second), cube) {
    return none
  }

  change = Change { first, second, cubes: bits.only(cube) | bits.only(other_cube) }
  number = max(face, other_face) * faces.size + min(face, other_face)
  Move { face, other_face, change, number }
}

fn Puzzle.first_guess(self, edit rng: Rng) -> List<Unit> {
  @filled(List.filled(@cube_count, List<Unit>()), edit rng)
}

// Paints whole words while they fit, best first, and fills the other faces at random. Trials change
// a face at a time, so they might never hit on a required word that has several rare units.
pub fn Puzzle.filled(self, take cubes: List<List<Unit>>, edit rng: Rng) -> List<Unit> {
  for target in @targets {
    if cubes.all(units => units.size == faces_per_cube) { break }
    if @with_word(copy cubes, target.units) is some(fuller) { cubes = fuller }
  }

  for edit units in cubes {
    while units.size < faces_per_cube { units.push_unique(@palette[rng.below(@palette.size)]) }
  }

  cubes.flat_map(units => units)
}

// Paints blank faces until the word can be spelled, or returns none if they run out.
fn Puzzle.with_word(self, take cubes: List<List<Unit>>, word: [Unit]) -> List<List<Unit>>? {
  var matcher = Matcher.new()
  while matcher.find_shortage(word, @cubes_by_unit(cubes)) is some(shortage) {
    helpful =
      List.filled_by(@cube_count, cube => cube).filter(cube => not bits.has(shortage.cubes, cube))
    emptiest = try helpful.min_by(cube => cubes[cube].size)
    if cubes[emptiest].size == faces_per_cube { return none }

    // The last position in a shortage is the one that was left without a cube.
    cubes[emptiest].push(word[shortage.positions.bit_width() - 1])
  }

  cubes
}

pub fn Puzzle.cubes_by_unit(self, cubes: [List<Unit>]) -> List<Cubes> {
  var painted = List.filled(@unit_count, u64(0))
  for cube, units in cubes {
    for unit in units { painted[unit] |= bits.only(cube) }
  }

  painted
}
