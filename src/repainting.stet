// Which faces change, and where, when cubes that were given as already painted are repainted.
import ./matching { Unit }
import ./pairing
import ./plan { Face, Plan, faces_per_cube }
import ./word_list { Word }

pub type ChangeCount = Int where 0 <= it <= faces_per_cube * matching.max_cubes

pub data FaceChange { cube: Size, place: Size, before: Face, after: Face }

// Claims use this and not `Plan.face`, so that a slip there can't change them too.
pub spec fn face_of(painting: Plan, cube: Int, place: Int) -> Face {
  if 0 <= cube < painting.cubes.size and 0 <= place < painting.cubes[cube].size {
    painting.cubes[cube][place]
  } else {
    none
  }
}

// Each of these is a change, and every other face of the given cubes stays in its place.
pub spec fn are_all_changes(listed: [FaceChange], given: Plan, repainted: Plan) -> Bool {
  (every change in listed {
    change.cube < given.cubes.size
      and change.before == face_of(given, change.cube, change.place)
      and change.after == face_of(repainted, change.cube, change.place)
      and change.before != change.after
  })
    and every cube in 0..given.cubes.size {
      every place in 0..6 {
        face_of(given, cube, place) == face_of(repainted, cube, place)
          or any change in listed { change.cube == cube and change.place == place }
      }
    }
}

// They go by cube, and then by place. New cubes have none.
pub fn changes(given: Plan, repainted: Plan) -> List<FaceChange> {
  require given.cubes.size <= repainted.cubes.size
  claim are_all_changes(result, given, repainted)
  claim every at in 1..result.size {
    (result[at - 1].cube, result[at - 1].place) < (result[at].cube, result[at].place)
  }

  var found = List<FaceChange>()
  for cube in 0..given.cubes.size {
    for place in 0..faces_per_cube {
      (before, after) = (given.face(cube, place), repainted.face(cube, place))
      if before != after { found.push(FaceChange { cube, place, before, after }) }
    }
  }

  found
}

// At most so many faces differ, and none of them is made blank.
pub spec fn is_within(given: Plan, repainted: Plan, most_changes: Int) -> Bool {
  any made: List<FaceChange> {
    are_all_changes(made, given, repainted)
      and made.size <= most_changes
      and every change in made { change.after is not none }
  }
}

// Choosing differently which cube becomes which wouldn't reach the same cubes in fewer changes.
pub spec fn is_thrifty(given: Plan, repainted: Plan) -> Bool {
  any made: List<FaceChange> {
    are_all_changes(made, given, repainted) and pairing.takes_at_least(given, repainted, made.size)
  }
}

pub spec fn keeps_required(given: Plan, repainted: Plan, words: [Word]) -> Bool {
  every word in words {
    if word.is_required and given.can_spell(word.units) { repainted.can_spell(word.units) }
  }
}

// Plans are ranked by required words, then total importance, and then the number of words.
pub spec fn ranking(painting: Plan, words: [Word]) -> (Int, Int, Int) {
  (
    words.count(word => painting.can_spell(word.units) and word.is_required),
    words.sum(word => if painting.can_spell(word.units) { Int(word.importance) } else { 0 }),
    words.count(word => painting.can_spell(word.units)),
  )
}

// The last word on what a search proposes. It asks the plans, and not the search's bookkeeping.
pub fn check(given: Plan, repainted: Plan, words: [Word], most_changes: Int) {
  require given.cubes.size <= repainted.cubes.size
  claim is_within(given, repainted, most_changes)
  claim is_thrifty(given, repainted)
  claim keeps_required(given, repainted, words)
  claim ranking(repainted, words) >= ranking(given, words)

  made = changes(given, repainted)
  if made.size > most_changes { panic("the search made too many changes") }
  if made.any(change => change.after is none) { panic("the search made a face blank") }
  if not pairing.wastes_nothing(given, repainted, made.size) { panic("the search wasted paint") }
  if score(repainted, words) < score(given, words) { panic("the search made the plan worse") }
  for word in words {
    if word.is_required
        and given.is_enough_for(word.units)
        and not repainted.is_enough_for(word.units) {
      panic("the search gave up a required word")
    }
  }
}

fn score(painting: Plan, words: [Word]) -> (Int, Int, Int) {
  claim result == ranking(painting, words)

  var required = 0, importance = 0, count = 0
  for at, word in words {
    invariant (required, importance, count) == ranking(painting, words[..at])

    if not painting.is_enough_for(word.units) { continue }
    required += Int(word.is_required)
    importance += word.importance
    count += 1
  }

  (required, importance, count)
}

// Repaints each given cube just enough to have the units that are `wanted` on it, and adds a new
// cube for each of the rest. `useful` has the units that any word can use.
pub fn with_units(given: Plan, wanted: [List<Unit>], useful: [Unit]) -> Plan {
  var cubes = Plan.of(wanted).cubes
  for cube, faces in given.cubes { cubes[cube] = cube_with_units(faces, wanted[cube], useful) }
  Plan { cubes }
}

// Faces are painted over in this order.
type Standing = blank | repeated | in_no_word | unwanted | wanted

fn cube_with_units(take faces: List<Face>, wanted: [Unit], useful: [Unit]) -> List<Face> {
  faces.grow_to(faces_per_cube, none)
  places = List
    .filled_by(faces_per_cube, place => place)
    .sorted_by(place => Int(standing(faces, place, wanted, useful)))
  for at, unit in wanted.filter(unit => not faces.has(unit)) { faces[places[at]] = unit }
  faces
}

fn standing(faces: [Face], place: Size, wanted: [Unit], useful: [Unit]) -> Standing {
  unit = faces[place] else return :blank
  if faces[..place].has(unit) { return :repeated }
  if wanted.has(unit) { return :wanted }
  if useful.has(unit) { :unwanted } else { :in_no_word }
}

test "blanks are used from the left, and then the faces that are missed least" {
  faces: List<Face> = [1, 9, none, 0, 0, none]
  useful: List<Unit> = [0, 1, 2, 3, 4, 5, 6]
  expect cube_with_units(faces, [], useful) == faces
  expect cube_with_units(faces, [2], useful) == [1, 9, 2, 0, 0, none]
  expect cube_with_units(faces, [0, 2, 3, 4], useful) == [1, 9, 2, 0, 4, 3]
  expect cube_with_units(faces, [0, 2, 3, 4, 5], useful) == [1, 5, 2, 0, 4, 3]
  expect cube_with_units(faces, [0, 2, 3, 4, 5, 6], useful) == [6, 5, 2, 0, 4, 3]
}
