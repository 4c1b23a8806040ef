// Which faces change, and where, when cubes that were given as already painted are repainted.
import ./matching { Unit }
import ./plan { Face, Plan, faces_per_cube }

pub type ChangeCount = Int where 0 <= it <= faces_per_cube * matching.max_cubes

pub data FaceChange { cube: Size, place: Size, before: Face, after: Face }

// They go by cube, and then by place. New cubes have none.
pub fn changes(given: Plan, repainted: Plan) -> List<FaceChange> {
  require given.cubes.size <= repainted.cubes.size

  var found = List<FaceChange>()
  for cube in 0..given.cubes.size {
    for place in 0..faces_per_cube {
      (before, after) = (given.face(cube, place), repainted.face(cube, place))
      if before != after { found.push(FaceChange { cube, place, before, after }) }
    }
  }

  found
}

// Repaints each given cube just enough to have the units that are `wanted` on it, and adds a new
// cube for each of the rest. `useful` has the units that any word can use.
pub fn with_units(given: Plan, wanted: [List<Unit>], useful: [Unit]) -> Plan {
  var cubes = Plan.of(wanted).cubes
  for cube, faces in given.cubes { cubes[cube] = cube_with_units(faces, wanted[cube], useful) }
  Plan { cubes }
}

// Faces are painted over in this order.
type Standing = blank | repeated | in_no_word | unwanted | wanted

fn cube_with_units(take faces: List<Face>, wanted: [Unit], useful: [Unit]) -> List<Face> {
  faces.grow_to(faces_per_cube, none)
  places = List
    .filled_by(faces_per_cube, place => place)
    .sorted_by(place => Int(standing(faces, place, wanted, useful)))
  for at, unit in wanted.filter(unit => not faces.has(unit)) { faces[places[at]] = unit }
  faces
}

fn standing(faces: [Face], place: Size, wanted: [Unit], useful: [Unit]) -> Standing {
  unit = faces[place] else return :blank
  if faces[..place].has(unit) { return :repeated }
  if wanted.has(unit) { return :wanted }
  if useful.has(unit) { :unwanted } else { :in_no_word }
}

test "blanks are used from the left, and then the faces that are missed least" {
  faces: List<Face> = [1, 9, none, 0, 0, none]
  useful: List<Unit> = [0, 1, 2, 3, 4, 5, 6]
  expect cube_with_units(faces, [], useful) == faces
  expect cube_with_units(faces, [2], useful) == [1, 9, 2, 0, 0, none]
  expect cube_with_units(faces, [0, 2, 3, 4], useful) == [1, 9, 2, 0, 4, 3]
  expect cube_with_units(faces, [0, 2, 3, 4, 5], useful) == [1, 5, 2, 0, 4, 3]
  expect cube_with_units(faces, [0, 2, 3, 4, 5, 6], useful) == [6, 5, 2, 0, 4, 3]
}
