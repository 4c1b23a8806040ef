// Looks for the best way to repaint cubes that are already painted, and to fill any new ones.
import random { Rng }
import ./matching { Unit }
import ./plan { Face, Plan, faces_per_cube }
import ./search { Puzzle, Settings }
import ./word_list { WordList }

pub fn best_plan(list: WordList, given: Plan, settings: Settings) -> Plan {
  require given.cubes.size <= settings.cube_count

  job = Job.new(list, given, settings)
  var rng = random.new(settings.seed)
  job.lay_out(job.first_guess(edit rng), given)
}

// The search sees six units on each cube, in no order. A face that helps no word, because it's
// blank, repeated or not in the palette, has the unit `spare`, which is in no target.
type Job { puzzle: Puzzle, spare: Unit, old_cubes: List<List<Unit>> }

fn Job.new(list: WordList, given: Plan, settings: Settings) -> Job {
  var puzzle = Puzzle.of(list, settings.cube_count)
  spare = puzzle.palette.last().map(unit => unit + 1) else 0
  puzzle.unit_count = Int(spare) + 1
  old_cubes = given.cubes.map(faces => {
    units = Set.of(faces.filter_map(face => face)).keys().filter(unit => puzzle.palette.has(unit))
    padded(units, spare)
  })

  Job { puzzle, spare, old_cubes }
}

fn padded(take units: List<Unit>, spare: Unit) -> List<Unit> {
  units.grow_to(faces_per_cube, spare)
  units
}

// The cubes as they were given, and then the new ones.
fn Job.first_guess(self, edit rng: Rng) -> List<List<Unit>> {
  new_count = @puzzle.cube_count - @old_cubes.size
  if @puzzle.palette.size <= faces_per_cube {
    return @old_cubes + List.filled(new_count, padded(@puzzle.palette, @spare))
  }

  @puzzle.filled(@old_cubes + List.filled(new_count, List<Unit>()), edit rng)
}

fn Job.lay_out(self, cubes: [List<Unit>], given: Plan) -> Plan {
  new_cubes = cubes[given.cubes.size..].map(units => units.filter(unit => unit != @spare).sorted())
  Plan { cubes: given.cubes + Plan.of(new_cubes).cubes }
}
