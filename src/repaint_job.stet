// What the search for a repainting is given to work on, and what counts as a change.
import ./bits
import ./layout
import ./matching { Cubes, Matcher, Unit }
import ./plan { CubeCount, Plan, faces_per_cube }
import ./search { Puzzle }
import ./targets { Target }
import ./word_list { WordList }

pub data Job {
  puzzle: Puzzle,
  // It stands for a face that helps no word, because it's blank, repeated or not in the palette.
  spare: Unit,
  old_faces: List<Unit>,  // those of the cubes that were given
  for_free: List<Cubes>,  // by unit: the cubes on which it doesn't count as a change
  most_changes: Int,
}

pub fn Job.new(list: WordList, given: Plan, most_changes: Int, cube_count: CubeCount) -> Job {
  var all = targets.of(list, cube_count)
  palette = targets.units_of(all)
  spare = spare_unit(palette)
  painted = given_cubes_by_unit(given, palette, spare)
  protect_required(edit all, painted)

  Job {
    puzzle: Puzzle { targets: all, palette, unit_count: painted.size, cube_count },
    spare,
    old_faces: old_faces_of(given, palette, spare),
    for_free: free_cubes(painted, given.cubes.size, spare),
    most_changes,
  }
}

// The lowest unit that's above all of the palette's, so it's in no target.
fn spare_unit(palette: [Unit]) -> Unit { palette.last().map(unit => unit + 1) else 0 }

// For each unit up to the spare one, the given cubes that have it, if it's in the palette.
fn given_cubes_by_unit(given: Plan, palette: [Unit], spare: Unit) -> List<Cubes> {
  var painted = List.filled(Int(spare) + 1, u64(0))
  for unit in palette { painted[unit] = given.cubes_with(unit) }
  painted
}

// Makes a required word that's already spelled count for more than all those that aren't together.
fn protect_required(edit all: [Target], painted: [Cubes]) {
  var matcher = Matcher.new()
  is_spelled = all.map(target => matcher.find_shortage(target.units, painted) is none)
  var missing = 0
  for at, target in all {
    if not is_spelled[at] { missing += target.worth.required }
  }

  for at, edit target in all {
    if is_spelled[at] and target.worth.required > 0 { target.worth.required += missing }
  }
}

// Each cube has its useful units once, in the palette's order, and then spare faces.
fn old_faces_of(given: Plan, palette: [Unit], spare: Unit) -> List<Unit> {
  given.cubes.flat_map(faces => padded(palette.filter(unit => faces.has(unit)), spare))
}

pub fn padded(take units: List<Unit>, spare: Unit) -> List<Unit> {
  units.grow_to(faces_per_cube, spare)
  units
}

// A unit is free on the cubes that came with it, and on new ones. The spare unit is free anywhere.
fn free_cubes(painted: [Cubes], old_count: CubeCount, spare: Unit) -> List<Cubes> {
  new_cubes = ~(u64.max_value() >> (64 - old_count))
  var for_free = painted.map(cubes => cubes | new_cubes)
  for_free[spare] = u64.max_value()
  for_free
}

// How many cubes were given. They come before any new ones.
pub fn Job.old_count(self) -> Int { layout.cube_count(@old_faces) }

// The faces that were given on the same cube as this one.
pub fn Job.old_faces_beside(self, face: Int) -> [Unit] {
  layout.on_cube(@old_faces, layout.cube_of(face))
}

// The faces before this one can never change.
pub inline fn Job.first_open_face(self) -> Int {
  if @most_changes == 0 { @old_faces.size } else { 0 }
}

// Paints a unit on a face.
pub data Stroke { face: Int, unit: Unit }

pub inline fn Stroke.cube(self) -> bits.Index { layout.cube_of(@face) }

pub inline fn Job.cost_of(self, stroke: Stroke) -> Int {
  Int(not bits.has(@for_free[stroke.unit], stroke.cube()))
}
