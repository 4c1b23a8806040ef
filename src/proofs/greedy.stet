// Why greedy matching is right wherever it's sure. The spec functions say what one lane holds at
// each step, and the lemmas are about that lane alone. `choices` includes the padding.
part of greedy

spec fn lane_of<M: Lane + Plain, width, parts, size>(
  columns: [[[M; width]; parts]; size],
  p: Int,
  k: Int,
) -> [u16] {
  opaque

  claim result.size == size
  claim if 0 <= p < parts and 0 <= k < width {
    every at in 0..size { result[at] == columns[at][p][k].widened() }
  }

  range_list(0, size).map(at => if 0 <= at < size and 0 <= p < parts and 0 <= k < width {
    columns[at][p][k].widened()
  } else {
    0
  })
}

// Each lane of the column has the value for that lane's choices.
spec fn is_column<M: Lane + Plain, width, parts, size>(
  column: [[M; width]; parts],
  choices: [[[M; width]; parts]; size],
  value: fn([u16]) -> u16,
) -> Bool {
  every p in 0..parts {
    every k in 0..width { column[p][k].widened() == value(lane_of(choices, p, k)) }
  }
}

spec fn lowest_of(set: u16) -> u16 { set & (0 -% set) }

spec fn pick(choice: u16, rivaled: u16, used: u16) -> u16 {
  opaque

  claim is_within(result, choice & ~used) and (result & (result -% 1)) == 0

  max(lowest_of(choice & ~used), lowest_of(choice & ~rivaled & ~used))
}

spec fn swept(rest: u16, choice: u16, held: u16, unreached: u16) -> u16 {
  opaque

  if (held & unreached) == 0 { rest & ~choice } else { rest }
}

spec fn placed_count(wanted: u16, used: u16, never_reached: u16) -> Int {
  opaque

  (used | lowest_of(wanted & ~used & ~never_reached)).count_ones()
}

spec fn leads_of(wanted: u16, used: u16, unreached: u16, never_reached: u16) -> u16 {
  opaque

  ((wanted & ~used) | unreached) & ~never_reached
}

spec fn wanted_from(choices: [u16], at: Int) -> u16 {
  decreases choices.size - at

  if 0 <= at < choices.size { wanted_from(choices, at + 1) | choices[at] } else { 0 }
}

spec fn used_before(choices: [u16], at: Int) -> u16 {
  decreases at

  if not (0 < at <= choices.size) { return 0 }
  used = used_before(choices, at - 1)
  used | pick(choices[at - 1], wanted_from(choices, at), used)
}

spec fn held_by(choices: [u16], at: Int) -> u16 {
  pick(choices.get(at) else 0, wanted_from(choices, at + 1), used_before(choices, at))
}

spec fn unreached_from(choices: [u16], at: Int) -> u16 {
  decreases choices.size - at

  if not (0 <= at < choices.size) { return wanted_from(choices, 0) }
  rest = unreached_from(choices, at + 1)
  swept(rest, choices[at], held_by(choices, at), rest)
}

spec fn never_reached_before(choices: [u16], at: Int) -> u16 {
  decreases at

  if not (1 < at <= choices.size) { return unreached_from(choices, 0) }
  rest = never_reached_before(choices, at - 1)
  swept(rest, choices[at - 1], held_by(choices, at - 1), unreached_from(choices, 0))
}

spec fn spare_cubes(choices: [u16]) -> u16 {
  wanted_from(choices, 0) & ~used_before(choices, choices.size)
}

spec fn reached_cubes(choices: [u16]) -> u16 {
  wanted_from(choices, 0) & ~never_reached_before(choices, choices.size)
}

spec fn finds_room(choices: [u16], word_size: Int) -> Bool {
  placed_count(
    wanted_from(choices, 0),
    used_before(choices, choices.size),
    never_reached_before(choices, choices.size),
  ) >= word_size
}

spec fn closes_in(choices: [u16]) -> Bool {
  leads_of(
    wanted_from(choices, 0),
    used_before(choices, choices.size),
    unreached_from(choices, 0),
    never_reached_before(choices, choices.size),
  ) == 0
}

// Each unit before `end` that holds one of these cubes, or holds none, is on no other cube.
spec fn is_trap(choices: [u16], cubes: u16, end: Int) -> Bool {
  every at in 0..min(end, choices.size) {
    not is_within(held_by(choices, at), cubes) or is_within(choices[at], cubes)
  }
}

proof fn lane_is_right(choices: [u16], word_size: Int, outcome: Outcome, closed: u64, lane: Int) {
  require 0 <= lane < 64, outcome.unsure == ~(outcome.spelled | closed)
  require has_bit(outcome.spelled, lane) == finds_room(choices, word_size),
    has_bit(closed, lane) == closes_in(choices)
  claim outcome.is_right_about_padded(lane, choices, word_size)

  if is_padded(choices, word_size) {
    if finds_room(choices, word_size) {
      prove every cubes: u16 {
        confined_to(choices[..word_size], cubes) <= cubes.count_ones()
      } by {
        room_leaves_no_shortage(choices, word_size, cubes)
      }
    } else if closes_in(choices) {
      closed_sweeps_are_a_shortage(choices, word_size)
    }
  }
}

// With at most one unit unplaced, a shortage would be a trap of used cubes. The sweeps can't leave
// a trap, and yet they reached a free cube.
proof fn room_leaves_no_shortage(choices: [u16], word_size: Int, cubes: u16) {
  require is_padded(choices, word_size)
  require finds_room(choices, word_size)
  claim confined_to(choices[..word_size], cubes) <= cubes.count_ones()

  padding_takes_nothing(choices, word_size, choices.size)
  count_confined(choices, cubes, word_size)
  used = used_before(choices, choices.size)
  found = spare_cubes(choices) & ~never_reached_before(choices, choices.size)
  one_more_at_most(used, found)
  part_is_smaller(used, cubes)
  if confined_to(choices[..word_size], cubes) > cubes.count_ones() {
    prove found != 0 and is_within(cubes, used)
    prove is_trap(choices, cubes, word_size)
    second_sweep_stays_in(choices, cubes, choices.size)
  }
}

proof fn closed_sweeps_are_a_shortage(choices: [u16], word_size: Int) {
  require is_padded(choices, word_size)
  require not finds_room(choices, word_size), closes_in(choices)
  claim confined_to(choices[..word_size], reached_cubes(choices))
    > reached_cubes(choices).count_ones()

  cubes = reached_cubes(choices)
  used = used_before(choices, choices.size)
  prove every at in 0..word_size {
    not is_within(held_by(choices, at), cubes) or is_within(choices[at], cubes)
  } by {
    choices_are_wanted(choices, at, 0)
    lookers_are_followed(choices, at, choices.size)
  }

  padding_takes_nothing(choices, word_size, choices.size)
  count_confined(choices, cubes, word_size)
  prove (used & cubes) == cubes
}

// A unit that's confined to some cubes holds one of them or none. In a trap, the converse is true.
proof fn count_confined(choices: [u16], cubes: u16, end: Int) {
  require 0 <= end <= choices.size
  claim confined_to(choices[..end], cubes) <= holding(choices, cubes, end)
  claim (confined_to(choices[..end], cubes) == holding(choices, cubes, end))
    == is_trap(choices, cubes, end)
  decreases end

  if end > 0 {
    count_confined(choices, cubes, end - 1)
    held = held_by(choices, end - 1)
    one_more_held(used_before(choices, end - 1), held, cubes)
    prove holding(choices, cubes, end)
      == holding(choices, cubes, end - 1) + Int(is_within(held, cubes))
    prove not is_within(choices[end - 1], cubes) or is_within(held, cubes)
  }
}

// How many units before `end` hold one of the cubes, or none at all.
spec fn holding(choices: [u16], cubes: u16, end: Int) -> Int {
  used = used_before(choices, end)
  (used & cubes).count_ones() + end - used.count_ones()
}

proof fn one_more_held(used: u16, held: u16, cubes: u16) {
  require (used & held) == 0, (held & (held -% 1)) == 0
  claim (used | held).count_ones() == used.count_ones() + Int(held != 0) by bits
  claim ((used | held) & cubes).count_ones()
    == (used & cubes).count_ones() + Int((held & cubes) != 0) by bits
  claim is_within(held, cubes) == (held == 0 or (held & cubes) != 0) by bits
}

proof fn one_more_at_most(used: u16, found: u16) {
  claim (used | lowest_of(found)).count_ones() <= used.count_ones() + Int(found != 0) by bits
}

proof fn part_is_smaller(used: u16, cubes: u16) {
  claim (used & cubes).count_ones() + Int(not is_within(cubes, used)) <= cubes.count_ones() by bits
}

proof fn padding_takes_nothing(choices: [u16], word_size: Int, end: Int) {
  require 0 <= word_size <= end <= choices.size,
    every at in word_size..choices.size { choices[at] == 0 }
  claim used_before(choices, end) == used_before(choices, word_size)
  decreases end

  if end > word_size { padding_takes_nothing(choices, word_size, end - 1) }
}

proof fn choices_are_wanted(choices: [u16], at: Int, start: Int) {
  require 0 <= start <= at < choices.size
  claim is_within(choices[at], wanted_from(choices, start))
  decreases at - start

  if start < at { choices_are_wanted(choices, at, start + 1) }
}

proof fn step_stays_in(wanted: u16, unreached: u16, rest: u16, choice: u16, held: u16, cubes: u16) {
  require is_within(wanted & ~unreached, cubes), is_within(wanted & ~rest, cubes)
  require is_within(held, choice), is_within(choice, wanted)
  require not is_within(held, cubes) or is_within(choice, cubes)
  claim if (held & unreached) == 0 { is_within(wanted & ~(rest & ~choice), cubes) } by bits
}

proof fn first_sweep_stays_in(choices: [u16], cubes: u16, at: Int) {
  require 0 <= at <= choices.size, is_trap(choices, cubes, choices.size)
  claim is_within(wanted_from(choices, 0) & ~unreached_from(choices, at), cubes)
  decreases choices.size - at

  if at < choices.size {
    first_sweep_stays_in(choices, cubes, at + 1)
    choices_are_wanted(choices, at, 0)
    step_stays_in(
      wanted_from(choices, 0),
      unreached_from(choices, at + 1),
      unreached_from(choices, at + 1),
      choices[at],
      held_by(choices, at),
      cubes,
    )
  }
}

proof fn second_sweep_stays_in(choices: [u16], cubes: u16, end: Int) {
  require 0 <= end <= choices.size, is_trap(choices, cubes, choices.size)
  claim is_within(wanted_from(choices, 0) & ~never_reached_before(choices, end), cubes)
  decreases end

  first_sweep_stays_in(choices, cubes, 0)
  if end > 1 {
    second_sweep_stays_in(choices, cubes, end - 1)
    choices_are_wanted(choices, end - 1, 0)
    step_stays_in(
      wanted_from(choices, 0),
      unreached_from(choices, 0),
      never_reached_before(choices, end - 1),
      choices[end - 1],
      held_by(choices, end - 1),
      cubes,
    )
  }
}

// The second sweep leaves out the first unit, which the first sweep has only just been through.
proof fn lookers_are_followed(choices: [u16], at: Int, end: Int) {
  require 0 <= at < end <= choices.size
  claim if (held_by(choices, at) & unreached_from(choices, 0)) == 0 {
    (choices[at] & never_reached_before(choices, end)) == 0
  }

  decreases end

  if at < end - 1 {
    lookers_are_followed(choices, at, end - 1)
    prove is_within(never_reached_before(choices, end), never_reached_before(choices, end - 1))
  } else if at == 0 {
    prove never_reached_before(choices, end) == unreached_from(choices, 0)
  }
}
