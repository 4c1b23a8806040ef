// Looks for the best painting plan by simulated annealing: it tries small changes at random, and
// grows ever less willing to keep one that loses words.
import parallel
import random { Rng }
import ./annealing { Cooling, cooling_steps, run_count, share, strictness_of }
import ./bits
import ./catalog { Catalog }
import ./hall
import ./lane_tracker { LaneTracker }
import ./columns
import ./matching { Cubes, Matcher, Unit }
import ./plan { CubeCount, Plan, faces_per_cube }
import ./refusals { Refusals }
import ./targets { Score, Target }
import ./tracker { Change, Tracker }
import ./watch_tracker { WatchTracker }
import ./word_list { WordList }

pub data Settings { cube_count: CubeCount, trials: Size, seed: Int }

// `palette` has the units that are worth painting, and `unit_count` is the whole alphabet's size.
pub data Puzzle {
  targets: List<Target>,
  palette: List<Unit>,
  unit_count: Size,
  cube_count: CubeCount,
}

pub fn Puzzle.of(list: WordList, cube_count: CubeCount) -> Puzzle {
  all = targets.of(list, cube_count)
  palette = Set.of(all.flat_map(target => target.units)).keys().sorted()
  Puzzle { targets: all, palette, unit_count: list.alphabet.size, cube_count }
}

// `faces` has the units on each cube. No cube has one twice, since that could never help.
data Candidate { faces: List<List<Unit>>, score: Score }

pub fn best_plan(list: WordList, settings: Settings) -> Plan {
  claim result.cubes.size == settings.cube_count

  cube_count = settings.cube_count
  puzzle = Puzzle.of(list, cube_count)
  if puzzle.palette.size <= faces_per_cube {
    return Plan.of(List.filled(cube_count, puzzle.palette))
  }

  filed = puzzle.catalog_if_quicker()
  candidates = parallel.filled_by(run_count, run => {
    var rng = random.stream(settings.seed, run)
    puzzle.anneal(filed, share(settings.trials, run, run_count), strictness_of(run), edit rng)
  })

  best = candidates.max_by(candidate => candidate.score) else panic("there's always a run")
  Plan.of(List.filled_by(cube_count, cube => best.faces[cube].sorted()))
}

// How much more a required word weighs than its importance.
pub fn Puzzle.bonus(self, how_strict: F64) -> F64 {
  how_strict * F64(@targets.sum(target => target.worth.importance))
}

pub fn Puzzle.weights(self, bonus: F64) -> List<F64> {
  @targets.map(target => target.worth.weight(bonus))
}

// How many words a perfect plan would spell.
pub fn Puzzle.word_count(self) -> Int { @targets.sum(target => target.worth.words) }

pub fn Puzzle.catalog_if_quicker(self) -> Catalog? {
  if @suits_batches() { @catalog() } else { none }
}

// A batch of wide lanes costs the same however few words are in it, and much more if they're long.
// So the general tracker is the quicker one for a short list on many cubes, or for many long words.
fn Puzzle.suits_batches(self) -> Bool {
  long_count = @targets.count(target => target.units.size > hall.longest_alone)
  @cube_count <= columns.max_narrow_cubes
    or (@targets.size >= 256 and long_count <= @targets.size / 4)
}

// Returns none if there are too many cubes or units for the fast tracker.
fn Puzzle.catalog(self) -> Catalog? {
  if not columns.can_handle(@cube_count, @unit_count) { return none }
  Catalog.of(@targets, @cube_count, @unit_count)
}

// Returns the best plan that one run came across.
fn Puzzle.anneal(self, filed: Catalog?, trials: Size, how_strict: F64, edit rng: Rng) -> Candidate {
  bonus = @bonus(how_strict)
  faces = @first_guess(edit rng)
  painted = @cubes_by_unit(faces)
  if filed is some(words) {
    @cool(faces, LaneTracker.new(words, painted, bonus), trials, bonus, edit rng)
  } else {
    @cool(faces, WatchTracker.new(@targets, @cube_count, painted, bonus), trials, bonus, edit rng)
  }
}

fn Puzzle.cool<T: Tracker>(
  self,
  first_guess: [List<Unit>],
  take tracker: T,
  trials: Size,
  bonus: F64,
  edit rng: Rng,
) -> Candidate {
  cooling = Cooling.of(@weights(bonus))
  var faces = first_guess.flat_map(units => units)
  var best_faces = copy faces, best_score = tracker.current_score()
  var refused = Refusals.new(faces.size * (faces.size + @palette.size))
  all_words = @word_count()
  for step in 0..cooling_steps {
    if best_score.words == all_words { break }
    temperature = cooling.temperature(step)
    for _ in 0..share(trials, step, cooling_steps) {
      move = draw_move(faces, @palette, tracker, edit rng) else continue

      // Drawing how much the trial may lose before it's tried lets the tracker give up early.
      luck = 1.0 - rng.float()
      if refused.rules_out(move.number, luck) { continue }
      if tracker.try_change(move.change, -temperature * luck.ln()) is :refused(loss) {
        refused.add(move.number, loss, temperature)
        continue
      }

      refused.clear()
      faces[move.other_face] = move.change.first
      faces[move.face] = move.change.second
      if tracker.current_score() > best_score {
        best_faces.copy_from(faces)
        best_score = tracker.current_score()
      }
    }
  }

  cubes =
    List.filled_by(@cube_count, cube => copy best_faces[cube * faces_per_cube..][..faces_per_cube])
  Candidate { faces: cubes, score: best_score }
}

// It swaps two faces, or repaints one, which is then both of them. Faces are numbered cube by cube.
// Moves have the same `number` only if they do the same to a plan.
type Move { face: Int, other_face: Int, change: Change, number: Int }

// Repaints are numbered after all the swaps.
spec fn Move.is_numbered(self, faces: [Unit], palette: [Unit]) -> Bool {
  size = faces.size
  is_swap = faces.get(@other_face) == @change.second
    and @number == max(@face, @other_face) * size + min(@face, @other_face)
  is_repaint = @other_face == @face and any choice, unit in palette {
    unit == @change.second and @number == (size + choice) * size + @face
  }

  0 <= @face < size
    and 0 <= @other_face < size
    and faces[@face] == @change.first
    and (is_swap or is_repaint)
}

// So a refusal is never held against a different move.
pub proof fn a_number_names_one_move(a: Move, b: Move, faces: [Unit], palette: [Unit]) {
  require a.is_numbered(faces, palette), b.is_numbered(faces, palette), a.number == b.number
  claim faces.with_item_at(a.other_face, a.change.first).with_item_at(a.face, a.change.second)
    == faces.with_item_at(b.other_face, b.change.first).with_item_at(b.face, b.change.second)
}

// Returns none if the move that came up would put a unit on a cube that already has it.
inline fn draw_move(faces: [Unit], palette: [Unit], tracker: any Tracker, edit rng: Rng) -> Move? {
  claim if result is some(move) { move.is_numbered(faces, palette) }

  // The tracker is told of the very cubes that those faces are on.
  claim if result is some(move) {
    move.change.cubes == (bits.only(move.face / 6) | bits.only(move.other_face / 6))
  }

  cube_count = faces.size / faces_per_cube
  is_repaint = rng.below(3) == 0
  cube = rng.below(cube_count)
  face = cube * faces_per_cube + rng.below(faces_per_cube)
  first = faces[face]
  if is_repaint {
    choice = rng.below(palette.size)
    if bits.has(tracker.cubes_with(palette[choice]), cube) { return none }

    change = Change { first, second: palette[choice], cubes: bits.only(cube) }
    return Move {
      face,
      other_face: face,
      change,
      number: (faces.size + choice) * faces.size + face,
    }
  }

  other_cube = rng.below(cube_count)
  other_face = other_cube * faces_per_cube + rng.below(faces_per_cube)
  second = faces[other_face]
  if bits.has(tracker.cubes_with(first), other_cube) | bits.has(tracker.cubes_with(second), cube) {
    return none
  }

  change = Change { first, second, cubes: bits.only(cube) | bits.only(other_cube) }
  number = max(face, other_face) * faces.size + min(face, other_face)
  Move { face, other_face, change, number }
}

fn Puzzle.first_guess(self, edit rng: Rng) -> List<List<Unit>> {
  @filled(List.filled(@cube_count, List<Unit>()), edit rng)
}

// Paints whole words while they fit, best first, and fills the other faces at random. Trials change
// a face at a time, so they might never hit on a required word that has several rare units.
pub fn Puzzle.filled(self, take faces: List<List<Unit>>, edit rng: Rng) -> List<List<Unit>> {
  for target in @targets {
    if faces.all(units => units.size == faces_per_cube) { break }
    if @with_word(copy faces, target.units) is some(fuller) { faces = fuller }
  }

  for edit units in faces {
    while units.size < faces_per_cube { units.push_unique(@palette[rng.below(@palette.size)]) }
  }

  faces
}

// Paints blank faces until the word can be spelled, or returns none if they run out.
fn Puzzle.with_word(self, take faces: List<List<Unit>>, word: [Unit]) -> List<List<Unit>>? {
  var matcher = Matcher.new()
  while matcher.find_shortage(word, @cubes_by_unit(faces)) is some(shortage) {
    helpful =
      List.filled_by(@cube_count, cube => cube).filter(cube => not bits.has(shortage.cubes, cube))
    emptiest = try helpful.min_by(cube => faces[cube].size)
    if faces[emptiest].size == faces_per_cube { return none }

    // The last position in a shortage is the one that was left without a cube.
    faces[emptiest].push(word[shortage.positions.bit_width() - 1])
  }

  faces
}

fn Puzzle.cubes_by_unit(self, faces: [List<Unit>]) -> List<Cubes> {
  var painted = List.filled(@unit_count, u64(0))
  for cube, units in faces {
    for unit in units { painted[unit] |= bits.only(cube) }
  }

  painted
}
