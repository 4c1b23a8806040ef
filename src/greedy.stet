// Matches long words to the cubes, with one word in each lane.
//
// Each unit in turn takes a free cube, if it can one that no later unit is on. That spells nearly
// every word that can be spelled. Two sweeps then spread from the units that got no cube, through
// the units that hold their cubes, to those units' other cubes. For all but a few words, they
// either reach a free cube or close in on a shortage.
import ./lane { Lane, code_count, each_lane, lanes_where }

// Sets of lanes. A word that's in neither can't be spelled, and an empty lane counts as spelled.
pub data Outcome { spelled: u64, unsure: u64 = 0 }

// There's a column of codes for each of `size` positions, and then one of the words' sizes. A
// column's parts take each step together, so that one can run while the other waits for a result.
pub inline fn match_words<M: Lane + Plain, width, parts, size>(
  all_vectors: [[M; width]],
  painted: [M; code_count],
) -> Outcome {
  vectors = all_vectors[..(size + 1) * parts]
  var choices = [[[M.empty(); width]; parts]; size]
  for at in 0..size {
    each_lane(parts, width, (p, k) => {
      choices[at][p][k] = vectors[at * parts + p][k].look_up(painted)
    })
  }

  var rivaled = [[[M.empty(); width]; parts]; size], wanted = [[M.empty(); width]; parts]
  for at in reverse 0..size {
    each_lane(parts, width, (p, k) => {
      rivaled[at][p][k] = wanted[p][k]
      wanted[p][k] = wanted[p][k].plus(choices[at][p][k])
    })
  }

  // A subset's lowest cube is at least the whole set's, unless it's empty. So the greater of the
  // two is the preferred one if there is one.
  var held = [[[M.empty(); width]; parts]; size], used = [[M.empty(); width]; parts]
  for at in 0..size {
    each_lane(parts, width, (p, k) => {
      free = choices[at][p][k].minus(used[p][k])
      preferred = choices[at][p][k].minus(rivaled[at][p][k]).minus(used[p][k])
      held[at][p][k] = free.lowest().greatest(preferred.lowest())
      used[p][k] = used[p][k].plus(held[at][p][k])
    })
  }

  // A unit has to look for a cube if it holds none, or if a sweep has reached the one it holds. The
  // first sweep goes backward, since a unit is only kept from a cube by an earlier one.
  var unreached = [[M.empty(); width]; parts], never_reached = [[M.empty(); width]; parts]
  each_lane(parts, width, (p, k) => { unreached[p][k] = wanted[p][k] })
  for at in reverse 0..size {
    each_lane(parts, width, (p, k) => {
      rest = unreached[p][k]
      is_looking = held[at][p][k].among(rest).is_empty()
      unreached[p][k] = if is_looking { rest.minus(choices[at][p][k]) } else { rest }
    })
  }

  each_lane(parts, width, (p, k) => { never_reached[p][k] = unreached[p][k] })
  for at in 1..size {
    each_lane(parts, width, (p, k) => {
      rest = never_reached[p][k]
      is_looking = held[at][p][k].among(unreached[p][k]).is_empty()
      never_reached[p][k] = if is_looking { rest.minus(choices[at][p][k]) } else { rest }
    })
  }

  // Reaching a free cube makes room for one more unit, though perhaps not for two.
  spelled = lanes_where(parts, width, (p, k) => {
    freed = wanted[p][k].minus(used[p][k]).minus(never_reached[p][k]).lowest()
    used[p][k].plus(freed).count().is_at_least(vectors[size * parts + p][k])
  })

  // It's a shortage if the sweeps reached no free cube, and the second reached nothing new.
  closed = lanes_where(parts, width, (p, k) => {
    wanted[p][k].minus(used[p][k]).plus(unreached[p][k]).minus(never_reached[p][k]).is_empty()
  })

  Outcome { spelled, unsure: ~(spelled | closed) }
}
