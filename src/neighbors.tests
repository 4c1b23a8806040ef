import random

test "it finds the latest neighbor that a search of all the added words would" (seed: u32) {
  var rng = random.new(seed), added = List<Int>()
  words = List.filled_by(20, number => Word {
    text: "{number}",
    units: List.filled_by(rng.between(1, 3), _ => u32(rng.below(3))),
    importance: 1,
    is_required: rng.chance(0.7),
  })

  var index = NeighborIndex.new(words)
  for _ in 0..30 {
    number = rng.below(words.size)
    units = words[number].units
    at = rng.below(units.size)
    wanted = added.map(each => words[each]).filter(word => {
      other = word.units
      word.is_required
        and other.size == units.size
        and other != units
        and other[..at] == units[..at]
        and other[at + 1..] == units[at + 1..]
    })

    found = index.find_map<Text>(units, at, word => if word.is_required { word.text } else { none })
    expect found == wanted.map(word => word.text).last()
    index.add(number)
    added.push_unique(number)
  }
}
