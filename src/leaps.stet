// A leap paints all that one missing word lacks. Moves of one face at a time would seldom hit on
// several changes that only help together.
import random { Rng }
import ./bits
import ./draft { Draft }
import ./layout
import ./matching { Cubes, Matcher, Unit }
import ./repaint_job { Job, Stroke }

// The most strokes that a leap chooses among, for each that it makes.
const strokes_compared = 12

// Makes a leap, and keeps it if it's within the limit on changes and the draft `is_wanted` then.
pub fn try_leap(job: Job, edit draft: Draft, edit rng: Rng, is_wanted: fn(Draft) -> Bool) -> Bool {
  word = draw_missing_word(job, draft, edit rng) else return false
  before = List.filled_by(job.puzzle.unit_count, unit => draft.cubes_with(u32(unit)))
  var undo = List<Stroke>()
  paint_word(job, word, edit draft, edit undo, edit rng)

  // What was covered may be needed somewhere else, and so may what that covers.
  while rng.below(4) > 0 {
    lost = first_lost_word(job, before, draft, undo) else break
    paint_word(job, lost, edit draft, edit undo, edit rng)
  }

  if make_room(job, edit draft, edit undo, edit rng) and is_wanted(draft) { return true }
  for _, stroke in reverse undo { draft.paint(stroke) }
  false
}

// The most valuable words come up most often.
fn draw_missing_word(job: Job, draft: Draft, edit rng: Rng) -> List<Unit>? {
  all = job.puzzle.targets
  start = rng.below(1 + ((all.size - 1) >> rng.below(all.size.bit_width() + 1)))
  (try all[start..].first_where(target => not can_spell(draft, target.units))).units
}

fn first_lost_word(job: Job, before: [Cubes], draft: Draft, undo: [Stroke]) -> List<Unit>? {
  lost = try job.puzzle.targets.first_where(target => {
    undo.any(stroke => target.units.has(stroke.unit))
      and can_match(target.units.map(unit => before[unit]))
      and not can_spell(draft, target.units)
  })

  lost.units
}

// Keeps as many of the word's units as already have a cube each, and paints the rest on other
// cubes.
fn paint_word(
  job: Job,
  take word: List<Unit>,
  edit draft: Draft,
  edit undo: List<Stroke>,
  edit rng: Rng,
) {
  rng.shuffle(edit word)
  var held = List<Unit>(), lacking = List<Unit>()
  for unit in word {
    if has_room(draft, held, draft.cubes_with(unit)) { held.push(unit) } else { lacking.push(unit) }
  }

  first_cube = layout.cube_of(job.first_open_face())
  var cubes = List.filled_by(job.puzzle.cube_count - first_cube, at => first_cube + at)
  for unit in lacking {
    rng.shuffle(edit cubes)
    var strokes = List<Stroke>()
    for cube in cubes {
      if strokes.size >= strokes_compared { break }
      if has_room(draft, held, bits.only(cube)) { strokes.append(draft.ways_to_add(unit, cube)) }
    }

    if not paint_best(strokes, edit draft, edit undo, edit rng) { return }
    held.push(unit)
  }
}

// Undoes earlier changes until there aren't too many, or returns false if the leap's own are.
fn make_room(job: Job, edit draft: Draft, edit undo: List<Stroke>, edit rng: Rng) -> Bool {
  while draft.changes_left < 0 {
    var strokes = List<Stroke>()
    for face in 0..job.old_faces.size {
      if job.cost_of(draft.current(face)) > 0 { strokes.append(draft.ways_to_restore(face)) }
    }

    if not paint_best(strokes, edit draft, edit undo, edit rng) { return false }
  }

  true
}

// Compares some of the strokes, at random. A leap never paints a face twice, or the best way to get
// back a lost word would often be to undo what lost it. Returns false if that leaves no stroke.
fn paint_best(
  take strokes: List<Stroke>,
  edit draft: Draft,
  edit undo: List<Stroke>,
  edit rng: Rng,
) -> Bool {
  strokes.retain(stroke => undo.all(done => done.face != stroke.face))
  rng.shuffle(edit strokes)
  (stroke, _) = draft.best_of(strokes.first_items(strokes_compared)) else return false
  undo.push(draft.current(stroke.face))
  draft.paint(stroke)
  true
}

fn can_spell(draft: Draft, word: [Unit]) -> Bool {
  can_match(word.map(unit => draft.cubes_with(unit)))
}

// The units can be laid out so that one of the cubes is left over.
fn has_room(draft: Draft, units: [Unit], cubes: Cubes) -> Bool {
  can_match(units.map(unit => draft.cubes_with(unit)) + [cubes])
}

const positions: List<u32> = List.filled_by(matching.max_cubes, at => u32(at))

// A different cube can be picked from each of the choices.
fn can_match(choices: [Cubes]) -> Bool {
  var matcher = Matcher.new()
  matcher.find_shortage(positions[..choices.size], choices) is none
}
