// What's true of a Matcher's scratch space during a match.
part of matching

// The first `count` positions each hold one of their own cubes, and those are all of `used` but
// `vacant`. `needs` has each position's choices.
spec fn Matcher.has_placed(self, needs: [Cubes], count: Int, used: Cubes, vacant: Int) -> Bool {
  0 <= count <= needs.size <= max_cubes
    and (every at in 0..count {
      has_bit(used, @cube_at[at])
        and @cube_at[at] != vacant
        and @holder[@cube_at[at]] == at
        and has_bit(needs[at], @cube_at[at])
    })
    and every cube in 0..max_cubes {
      if has_bit(used, cube) and cube != vacant {
        @holder[cube] < count
          and @cube_at[@holder[cube]] == cube
          and @choices[cube] == needs[@holder[cube]]
      }
    }
}

// The cube is wanted, or one of the first steps opened it.
spec fn is_reached(cube: Int, wanted: Cubes, opened: [Cubes], steps: Int) -> Bool {
  has_bit(wanted, cube) or any step in 0..min(steps, opened.size) { has_bit(opened[step], cube) }
}

// Each step looked at a new cube, which was in use and had been reached, and whose holder could
// move to any cube that the step opened.
spec fn Matcher.has_trail(self, steps: Int, wanted: Cubes, used: Cubes) -> Bool {
  0 <= steps <= max_cubes and every step in 0..steps {
    has_bit(used, @visited[step])
      and is_reached(@visited[step], wanted, @opened, step)
      and is_within(@opened[step], @choices[@visited[step]])
      and every earlier in 0..step { @visited[earlier] != @visited[step] }
  }
}

proof fn bit_by_bit(a: u64, b: u64) {
  claim every k in 0..64 { has_bit(a | b, k) == (has_bit(a, k) or has_bit(b, k)) }
  claim every k in 0..64 { has_bit(a & ~b, k) == (has_bit(a, k) and not has_bit(b, k)) }
  claim ((a & ~b) == 0) == is_within(a, b) by bits
}

proof fn lowest_member(set: u64) {
  require set != 0
  claim has_bit(set, bits.lowest(set)) by bits
  claim (set & (set - 1)).count_ones() == set.count_ones() - 1
  claim every k in 0..64 {
    has_bit(set & (set - 1), k) == (has_bit(set, k) and k != bits.lowest(set))
  } by bits
}

proof fn one_more_member(set: u64, member: bits.Index) {
  claim every k in 0..64 {
    has_bit(set | bits.only(member), k) == (has_bit(set, k) or k == member)
  }

  claim has_bit(set, member) or (set | bits.only(member)).count_ones() == set.count_ones() + 1
  claim has_bit(set, member) == bits.has(set, member) by bits
}
