import random
import ./model

test "a repeated unit needs a cube for each time" {
  var matcher = Matcher.new()
  expect matcher.find_shortage([0, 0], [0b11]) is none
  expect matcher.find_shortage([0, 0], [0b10]) == Shortage { positions: 0b11, cubes: 0b10 }
}

test "a unit that isn't painted is a shortage by itself" {
  var matcher = Matcher.new()
  expect matcher.find_shortage([0, 1], [0b11, 0]) == Shortage { positions: 0b10, cubes: 0 }
}

test "the last of 64 units can move all the others along" {
  painted = List.filled_by(64, unit => if unit == 63 { u64(1) } else { u64(0b11) << unit })
  var matcher = Matcher.new()
  expect matcher.find_shortage(List.filled_by(64, unit => u32(unit)), painted) is none
  for position in 0..64 { expect matcher.cube(position) == (position + 1) % 64 }
}

test "it agrees with trying every arrangement, and its evidence is right" (seed: u32) {
  var rng = random.new(seed), matcher = Matcher.new()
  painted = List.filled_by(6, _ => u64(rng.below(128)))
  units: List<Unit> = [0, 1, 2, 3, 4, 5]
  cubes = List.filled_by(7, cube => units.filter(unit => bits.has(painted[unit], cube)))
  for size in 0..=8 {
    word = List.filled_by(size, _ => u32(rng.below(6)))
    found = matcher.find_shortage(word, painted)
    expect (found is none) == model.can_spell(word, cubes)
    if found is some(shortage) {
      expect shortage.cubes.count_ones() < shortage.positions.count_ones()
      for at in bits.members(shortage.positions) { expect painted[word[at]] & ~shortage.cubes == 0 }
    } else {
      expect Set.of(List.filled_by(size, at => Int(matcher.cube(at)))).size == size
      for at, unit in word { expect cubes[matcher.cube(at)].has(unit) }
    }
  }
}
