// Looks for the best way to repaint cubes that are already painted, and to fill any new ones.
import random { Rng }
import ./bits
import ./draft { Draft, Job, Stroke }
import ./matching { Matcher, Unit }
import ./plan { Plan, faces_per_cube }
import ./repainting { ChangeCount }
import ./search { Puzzle, Settings }
import ./word_list { WordList }

pub fn best_plan(
  list: WordList,
  given: Plan,
  most_changes: ChangeCount,
  settings: Settings,
) -> Plan {
  require 1 <= given.cubes.size <= settings.cube_count

  job = job_for(list, given, most_changes, settings)
  filed = job.puzzle.catalog_if_quicker()
  var rng = random.new(settings.seed)
  var best = Draft.new(job, filed, first_guess(job, edit rng), exact_bonus(job))
  if most_changes > 0 { make_best_change(job, edit best) }
  lay_out(job, given, best.faces)
}

fn job_for(list: WordList, given: Plan, most_changes: Int, settings: Settings) -> Job {
  var puzzle = Puzzle.of(list, settings.cube_count)
  spare = puzzle.palette.last().map(unit => unit + 1) else 0
  puzzle.unit_count = Int(spare) + 1

  var painted = List.filled(puzzle.unit_count, u64(0))
  for unit in puzzle.palette { painted[unit] = given.cubes_with(unit) }
  old_faces = List
    .filled_by(given.cubes.size, cube => {
      padded(puzzle.palette.filter(unit => bits.has(painted[unit], cube)), spare)
    })
    .flat_map(units => units)

  // A required word that's already spelled counts for more than all those that aren't together.
  var matcher = Matcher.new()
  is_spelled = puzzle.targets.map(target => matcher.find_shortage(target.units, painted) is none)
  var missing = 0
  for at, target in puzzle.targets {
    if not is_spelled[at] { missing += target.worth.required }
  }

  for at, edit target in puzzle.targets {
    if is_spelled[at] and target.worth.required > 0 { target.worth.required += missing }
  }

  new_cubes = ~(u64.max_value() >> (64 - given.cubes.size))
  var for_free = painted.map(cubes => cubes | new_cubes)
  for_free[spare] = u64.max_value()
  Job { puzzle, spare, old_faces, for_free, most_changes }
}

fn padded(take units: List<Unit>, spare: Unit) -> List<Unit> {
  units.grow_to(faces_per_cube, spare)
  units
}

// With this bonus, a plan with a better score never weighs less, even after rounding.
fn exact_bonus(job: Job) -> F64 {
  2.0 * F64(job.puzzle.targets.sum(target => target.worth.importance))
}

// The faces as they were given, and then those of the new cubes.
fn first_guess(job: Job, edit rng: Rng) -> List<Unit> {
  old_cubes = job.old_faces.chunks(faces_per_cube).map(units => copy units)
  new_count = job.puzzle.cube_count - old_cubes.size
  cubes = if job.puzzle.palette.size <= faces_per_cube {
    old_cubes + List.filled(new_count, padded(job.puzzle.palette, job.spare))
  } else {
    job.puzzle.filled(old_cubes + List.filled(new_count, List<Unit>()), edit rng)
  }

  cubes.flat_map(units => units)
}

// Tries every single change, and makes the best if it helps. One that covers no useful face wins a
// tie.
fn make_best_change(job: Job, edit draft: Draft) {
  var strokes = List<Stroke>()
  for cube in 0..job.old_faces.size / faces_per_cube {
    for unit in job.puzzle.palette { strokes.append(draft.ways_to_add(unit, cube)) }
  }

  strokes.sort_by_int(stroke => Int(draft.faces[stroke.face] != job.spare))
  if draft.best_of(strokes) is some((stroke, rank)) and rank > draft.rank() { draft.paint(stroke) }
}

fn lay_out(job: Job, given: Plan, faces: [Unit]) -> Plan {
  wanted =
    faces.chunks(faces_per_cube).map(units => units.filter(unit => unit != job.spare).sorted())
  repainting.with_units(given, wanted, job.puzzle.palette)
}
