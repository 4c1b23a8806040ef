// The spec's rule, written the slow and obvious way, for other tests to compare with.
import ./matching { Unit }
import ./plan { Plan }

// The units on each cube, without its blanks.
pub fn units_on(painting: Plan) -> List<List<Unit>> {
  painting.cubes.map(faces => faces.filter_map(face => face))
}

// Tries every way to give each unit of the word a different cube.
pub fn can_spell<T: Equal + Copy>(word: [T], cubes: [List<T>]) -> Bool {
  if word.is_empty() { return true }
  for at, faces in cubes {
    if not faces.has(word[0]) { continue }
    var others = copy cubes
    _ = others.remove(at)
    if can_spell(word[1..], others) { return true }
  }

  false
}

expect can_spell([1, 2], [[1, 2], [1]])
expect not can_spell([1, 2], [[1, 2], [3]])
