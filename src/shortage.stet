// What the vector code has to find out, for its claims. A word is given as its `choices`: for each
// of its units, the set of cubes that have it.

pub spec fn is_within(part: u16, whole: u16) -> Bool { (part & ~whole) == 0 }

// How many of the units are on no cubes but these.
pub spec fn confined_to(choices: [u16], cubes: u16) -> Int {
  choices.count(each => is_within(each, cubes))
}

// Some of the units have fewer cubes between them than they need.
pub spec fn exists_in(choices: [u16]) -> Bool {
  any cubes: u16 { confined_to(choices, cubes) > cubes.count_ones() }
}
