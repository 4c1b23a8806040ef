import random

test "a unit prefers the cubes that later units want least" {
  layout = Layout.new([0b0011, 0b1101], [1.0, 1.0])
  expect layout.movable()[0].cubes() == [1, 0]
}

test "through any changes, it lists each unit once, with its cubes, fewest first" (seed: u32) {
  var rng = random.new(seed)
  all_cubes = u64.max_value() >> each(0, 60)
  var painted = List.filled_by(5, _ => rng.next() & all_cubes) + [all_cubes]
  var layout = Layout.new(painted, List.filled(6, F32(1)))
  for _ in 0..10 {
    pair = rng.sample(List.filled_by(6, unit => u32(unit)), 2)
    cubes = rng.next() & all_cubes
    layout.apply(Change { first: pair[0], second: pair[1], cubes })
    for unit in pair { painted[unit] ^= cubes }
    if rng.chance(0.3) { layout.sort_preferences() }

    expect layout.painted == painted
    expect layout.unpainted().size == painted.count(set => set == 0)
    expect layout.fixed().size == painted.count(set => set.count_ones() == 1)
    all = layout.unpainted() + layout.fixed() + layout.movable()
    expect all.map(placement => placement.unit).sorted() == [0, 1, 2, 3, 4, 5]
    expect all.map(placement => placement.cubes().size).is_sorted()
    for placement in all {
      expect placement.cubes().map(cube => Int(cube)).sorted()
        == bits.members(painted[placement.unit])
    }
  }
}
