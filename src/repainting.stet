// Compares a plan with the cubes that were given as already painted.
import ./plan { Face, Plan, faces_per_cube }

pub data FaceChange { cube: Size, place: Size, before: Face, after: Face }

// They go by cube, and then by place. New cubes have none.
pub fn changes(given: Plan, repainted: Plan) -> List<FaceChange> {
  require given.cubes.size <= repainted.cubes.size

  var found = List<FaceChange>()
  for cube in 0..given.cubes.size {
    for place in 0..faces_per_cube {
      (before, after) = (given.face(cube, place), repainted.face(cube, place))
      if before != after { found.push(FaceChange { cube, place, before, after }) }
    }
  }

  found
}
