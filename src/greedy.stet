// Matches long words to the cubes, with one word in each lane.
//
// Each unit in turn takes a free cube, if it can one that no later unit is on. That spells nearly
// every word that can be spelled. Two sweeps then spread from the units that got no cube, through
// the units that hold their cubes, to those units' other cubes. For all but a few words, they
// either reach a free cube or close in on a shortage.
part proofs/greedy

import ./lane { Lane, choices_in, code_count, column_of, lanes_at_least }
import ./shortage { confined_to, is_within }

// Sets of lanes. A word that's in neither can't be spelled, and an empty lane counts as spelled.
pub data Outcome { spelled: u64, unsure: u64 = 0 }

pub spec fn Outcome.is_right_about(self, lane: Int, word: [u16]) -> Bool {
  opaque

  if has_bit(@unsure, lane) {
    not has_bit(@spelled, lane)
  } else {
    has_bit(@spelled, lane) != shortage.exists_in(word)
  }
}

pub spec fn Outcome.is_right_about_padded(self, lane: Int, choices: [u16], word_size: Int) -> Bool {
  opaque

  not is_padded(choices, word_size) or @is_right_about(lane, choices[..word_size])
}

// A word is padded with units that are on no cube.
pub spec fn is_padded(choices: [u16], word_size: Int) -> Bool {
  0 <= word_size <= choices.size and every at in word_size..choices.size { choices[at] == 0 }
}

// There's a column of codes for each of `size` positions, and then one of the words' sizes. A
// column's parts take each step together, so that one can run while the other waits for a result.
pub inline fn match_words<M: Lane + Plain, width, parts, size>(
  vectors: [[M; width]],
  painted: [M; code_count],
) -> Outcome {
  claim every p in 0..parts {
    every k in 0..width {
      lane = choices_in<M, width, parts, size>(vectors, painted, p, k)
      word_size = Int(vectors[size * parts + p][k].widened())
      result.is_right_about_padded(p * width + k, lane, word_size)
    }
  }

  codes = vectors[..(size + 1) * parts]
  var choices = [[[M.empty(); width]; parts]; size]
  for at in 0..size {
    choices[at] = look_up_column<M, width, parts>(codes[at * parts..], painted)
  }

  prove every p in 0..parts {
    every k in 0..width {
      lane_of(choices, p, k) == choices_in<M, width, parts, size>(vectors, painted, p, k)
    }
  }

  match_choices(choices, first_column<M, width, parts>(codes[size * parts..]))
}

inline fn match_choices<M: Lane + Plain, width, parts, size>(
  choices: [[[M; width]; parts]; size],
  word_sizes: [[M; width]; parts],
) -> Outcome {
  claim every p in 0..parts {
    every k in 0..width {
      result.is_right_about_padded(
        p * width + k,
        lane_of(choices, p, k),
        word_sizes[p][k].widened(),
      )
    }
  }

  (rivaled, wanted) = find_rivals(choices)
  (held, used) = take_cubes(choices, rivaled)
  unreached = sweep_back(choices, held, wanted)
  never_reached = sweep_on(choices, held, unreached)
  spelled = lanes_at_least(count_placed(wanted, used, never_reached), word_sizes)
  closed =
    lanes_at_least([[M.empty(); width]; parts], open_leads(wanted, used, unreached, never_reached))
  outcome = Outcome { spelled, unsure: ~(spelled | closed) }
  prove every p in 0..parts {
    every k in 0..width {
      outcome.is_right_about_padded(
        p * width + k,
        lane_of(choices, p, k),
        word_sizes[p][k].widened(),
      )
    }
  } by {
    prove has_bit(closed, p * width + k) == closes_in(lane_of(choices, p, k))
    lane_is_right(
      lane_of(choices, p, k),
      Int(word_sizes[p][k].widened()),
      outcome,
      closed,
      p * width + k,
    )
  }

  outcome
}

// Returns the cubes that the units after each position are on, and those that any unit is on.
inline fn find_rivals<M: Lane + Plain, width, parts, size>(
  choices: [[[M; width]; parts]; size],
) -> ([[[M; width]; parts]; size], [[M; width]; parts]) {
  claim every at in 0..size {
    is_column(result.0[at], choices, lane => wanted_from(lane, at + 1))
  }

  claim is_column(result.1, choices, lane => wanted_from(lane, 0))

  var rivaled = [[[M.empty(); width]; parts]; size], wanted = [[M.empty(); width]; parts]
  for at in reverse 0..size {
    invariant is_column(wanted, choices, lane => wanted_from(lane, at))

    rivaled[at] = wanted
    wanted = union(wanted, choices[at])
  }

  (rivaled, wanted)
}

// Returns the cube that each unit holds, if any, and all of those together.
inline fn take_cubes<M: Lane + Plain, width, parts, size>(
  choices: [[[M; width]; parts]; size],
  rivaled: [[[M; width]; parts]; size],
) -> ([[[M; width]; parts]; size], [[M; width]; parts]) {
  proved require every at in 0..size {
    is_column(rivaled[at], choices, lane => wanted_from(lane, at + 1))
  }

  claim every at in 0..size { is_column(result.0[at], choices, lane => held_by(lane, at)) }
  claim is_column(result.1, choices, lane => used_before(lane, size))

  var held = [[[M.empty(); width]; parts]; size], used = [[M.empty(); width]; parts]
  for at in 0..size {
    invariant is_column(used, choices, lane => used_before(lane, at))
    invariant every done in 0..at { is_column(held[done], choices, lane => held_by(lane, done)) }

    taken = take_cube(choices[at], rivaled[at], used)
    prove is_column(taken, choices, lane => held_by(lane, at))
    held[at] = taken
    used = union(used, taken)
  }

  (held, used)
}

// The first sweep goes backward, since a unit is only kept from a cube by an earlier one.
inline fn sweep_back<M: Lane + Plain, width, parts, size>(
  choices: [[[M; width]; parts]; size],
  held: [[[M; width]; parts]; size],
  wanted: [[M; width]; parts],
) -> [[M; width]; parts] {
  proved require every at in 0..size { is_column(held[at], choices, lane => held_by(lane, at)) }
  proved require is_column(wanted, choices, lane => wanted_from(lane, 0))
  claim is_column(result, choices, lane => unreached_from(lane, 0))

  var unreached = wanted
  for at in reverse 0..size {
    invariant is_column(unreached, choices, lane => unreached_from(lane, at))

    unreached = spread(unreached, choices[at], held[at], unreached)
  }

  unreached
}

inline fn sweep_on<M: Lane + Plain, width, parts, size>(
  choices: [[[M; width]; parts]; size],
  held: [[[M; width]; parts]; size],
  unreached: [[M; width]; parts],
) -> [[M; width]; parts] {
  proved require every at in 0..size { is_column(held[at], choices, lane => held_by(lane, at)) }
  proved require is_column(unreached, choices, lane => unreached_from(lane, 0))
  claim is_column(result, choices, lane => never_reached_before(lane, size))

  var never_reached = unreached
  for at in 1..size {
    invariant is_column(never_reached, choices, lane => never_reached_before(lane, at))

    never_reached = spread(never_reached, choices[at], held[at], unreached)
  }

  never_reached
}

inline fn look_up_column<M: Lane + Plain, width, parts>(
  codes: [[M; width]],
  painted: [M; code_count],
) -> [[M; width]; parts] {
  claim every p in 0..parts {
    every k in 0..width {
      result[p][k].widened() == codes[p][k].look_up(painted).widened()
    }
  }

  column_of<M, width, parts>((p, k) => codes[p][k].look_up(painted))
}

inline fn first_column<M: Lane + Plain, width, parts>(
  vectors: [[M; width]],
) -> [[M; width]; parts] {
  claim every p in 0..parts {
    every k in 0..width { result[p][k].widened() == vectors[p][k].widened() }
  }

  column_of<M, width, parts>((p, k) => vectors[p][k])
}

inline fn union<M: Lane + Plain, width, parts>(
  a: [[M; width]; parts],
  b: [[M; width]; parts],
) -> [[M; width]; parts] {
  claim every p in 0..parts {
    every k in 0..width {
      result[p][k].widened() == (a[p][k].widened() | b[p][k].widened())
    }
  }

  column_of<M, width, parts>((p, k) => a[p][k].plus(b[p][k]))
}

// A subset's lowest cube is at least the whole set's, unless it's empty. So the greater of the two
// is the preferred one if there is one.
inline fn take_cube<M: Lane + Plain, width, parts>(
  choice: [[M; width]; parts],
  rivaled: [[M; width]; parts],
  used: [[M; width]; parts],
) -> [[M; width]; parts] {
  claim every p in 0..parts {
    every k in 0..width {
      result[p][k].widened()
        == pick(choice[p][k].widened(), rivaled[p][k].widened(), used[p][k].widened())
    }
  }

  column_of<M, width, parts>((p, k) => {
    free = choice[p][k].minus(used[p][k])
    preferred = choice[p][k].minus(rivaled[p][k]).minus(used[p][k])
    free.lowest().greatest(preferred.lowest())
  })
}

// A unit has to look for a cube if it holds none, or if a sweep has reached the one it holds.
inline fn spread<M: Lane + Plain, width, parts>(
  rest: [[M; width]; parts],
  choice: [[M; width]; parts],
  held: [[M; width]; parts],
  unreached: [[M; width]; parts],
) -> [[M; width]; parts] {
  claim every p in 0..parts {
    every k in 0..width {
      result[p][k].widened() == swept(
        rest[p][k].widened(),
        choice[p][k].widened(),
        held[p][k].widened(),
        unreached[p][k].widened(),
      )
    }
  }

  column_of<M, width, parts>((p, k) => {
    is_looking = held[p][k].among(unreached[p][k]).is_empty()
    if is_looking { rest[p][k].minus(choice[p][k]) } else { rest[p][k] }
  })
}

// Reaching a free cube makes room for one more unit, though perhaps not for two.
inline fn count_placed<M: Lane + Plain, width, parts>(
  wanted: [[M; width]; parts],
  used: [[M; width]; parts],
  never_reached: [[M; width]; parts],
) -> [[M; width]; parts] {
  claim every p in 0..parts {
    every k in 0..width {
      result[p][k].widened()
        == placed_count(wanted[p][k].widened(), used[p][k].widened(), never_reached[p][k].widened())
    }
  }

  column_of<M, width, parts>((p, k) => {
    freed = wanted[p][k].minus(used[p][k]).minus(never_reached[p][k]).lowest()
    used[p][k].plus(freed).count()
  })
}

// It's a shortage if the sweeps reached no free cube, and the second reached nothing new.
inline fn open_leads<M: Lane + Plain, width, parts>(
  wanted: [[M; width]; parts],
  used: [[M; width]; parts],
  unreached: [[M; width]; parts],
  never_reached: [[M; width]; parts],
) -> [[M; width]; parts] {
  claim every p in 0..parts {
    every k in 0..width {
      result[p][k].widened() == leads_of(
        wanted[p][k].widened(),
        used[p][k].widened(),
        unreached[p][k].widened(),
        never_reached[p][k].widened(),
      )
    }
  }

  column_of<M, width, parts>((p, k) => {
    wanted[p][k].minus(used[p][k]).plus(unreached[p][k]).minus(never_reached[p][k])
  })
}
