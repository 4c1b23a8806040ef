// Both searches hold a plan as one flat list, with a unit for each face. Faces are numbered cube by
// cube, and every cube has all six.
import ./matching { Unit }
import ./plan { faces_per_cube }

pub inline fn face_at(cube: Int, side: Int) -> Int { cube * faces_per_cube + side }

pub inline fn cube_of(face: Int) -> Int { face / faces_per_cube }

pub inline fn cube_count(faces: [Unit]) -> Int { faces.size / faces_per_cube }

pub inline fn on_cube(faces: [Unit], cube: Int) -> [Unit] {
  faces[face_at(cube, 0)..][..faces_per_cube]
}

pub fn by_cube(faces: [Unit]) -> List<List<Unit>> {
  faces.chunks(faces_per_cube).map(units => copy units)
}

test "faces are numbered cube by cube" {
  faces = List.filled_by(12, face => u32(face))
  expect face_at(1, 2) == 8 and cube_of(5) == 0 and cube_of(6) == 1 and cube_count(faces) == 2
  expect by_cube(faces) == [[0, 1, 2, 3, 4, 5], [6, 7, 8, 9, 10, 11]]
  expect on_cube(faces, 1) == by_cube(faces)[1]
}
