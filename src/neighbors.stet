// Finds the words that differ from a word in just one unit. It's a chained hash table that holds
// only words' numbers, since a Map would keep a copy of a word's units for each of its positions.
import ./matching { Unit }
import ./word_list { Word }

// `earlier` is the next link in its chain. Link 0 ends them all.
type Link { word: u32 = 0, earlier: u32 = 0 }

pub type NeighborIndex {
  words: [Word],
  is_added: List<Bool>,  // by word
  latest: List<u32>,     // by chain: its first link
  links: List<Link> = [Link {}],
}

// It starts with none of the words added.
pub fn NeighborIndex.new(words: [Word]) -> NeighborIndex {
  NeighborIndex {
    words,
    is_added: List.filled(words.size, false),
    latest: List.filled(1 + words.sum(word => word.units.size), u32(0)),
  }
}

pub fn NeighborIndex.add(edit self, word: Int) {
  if replace(edit @is_added[word], true) { return }

  for position in 0..@words[word].units.size {
    chain = @chain_for(@words[word].units, position)
    @links.push(Link { word: u32(word), earlier: @latest[chain] })
    @latest[chain] = u32(@links.size - 1)
  }
}

// Tries the added words that differ from `units` only at `position`, latest first, until one gives
// an answer.
pub fn NeighborIndex.find_map<T>(self, units: [Unit], position: Int, answer: fn(Word) -> T?) -> T? {
  var link = @latest[@chain_for(units, position)]
  while link != 0 {
    word = @words[@links[link].word]
    if differs_only_at(word.units, units, position) {
      found = answer(word)
      if found is not none { return found }
    }

    link = @links[link].earlier
  }

  none
}

fn NeighborIndex.chain_for(self, units: [Unit], position: Int) -> Int {
  var hash = u64(position)
  for at, unit in units {
    if at != position {
      hash = (hash.rotate_left(29) +% u64(unit) +% 1) *% 0x9e37_79b9_7f4a_7c15
    }
  }

  Int(hash.mul_high(u64(@latest.size)))
}

// The words have different units at `position`, and the same ones everywhere else.
pub spec fn are_neighbors(a: [Unit], b: [Unit], position: Int) -> Bool {
  a.size == b.size and every at in 0..a.size {
    if at == position { a[at] != b[at] } else { a[at] == b[at] }
  }
}

fn differs_only_at(a: [Unit], b: [Unit], position: Int) -> Bool {
  claim result == are_neighbors(a, b, position)

  a.size == b.size and every at, unit in a { (unit != b[at]) == (at == position) }
}
