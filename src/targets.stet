// What the search aims at: the words, reduced to what matters for spelling them.
import ./matching { Unit }
import ./word_list { WordList }

// Scores compare field by field, so no amount of importance makes up for a required word.
pub data Score { required: Int = 0, importance: Int = 0, words: Int = 0 }

pub Score is Ordered

pub inline fn Score.add(edit self, other: Score, times: Int = 1) {
  @required += times * other.required
  @importance += times * other.importance
  @words += times * other.words
}

// One number for the search to steer by, in which a required word counts for `bonus` more.
pub inline fn Score.weight(self, bonus: F64) -> F64 { F64(@importance) + bonus * F64(@required) }

// All the words that have the same units in any order, since cubes spell all of them or none. Equal
// units are next to each other.
pub data Target { units: List<Unit>, worth: Score }

// Leaves out the words that are too long for any plan. The most valuable targets come first, and so
// do each one's rarest units, because that makes a bad trial fail soonest.
pub fn of(list: WordList, cube_count: Int) -> List<Target> {
  words = list.words.filter(word => word.units.size <= cube_count)
  var uses = List.filled(list.alphabet.size, 0)
  for word in words {
    for unit in word.units { uses[unit] += 1 }
  }

  var worths = Map<List<Unit>, Score>()
  for word in words {
    edit worth = worths.get_or_insert(word.units.sorted_by(unit => (uses[unit], unit)), Score {})
    worth.add(Score { required: Int(word.is_required), importance: word.importance, words: 1 })
  }

  var found = worths.map((units, worth) => Target { units, worth })
  found.sort_with((a, b) => a.worth > b.worth)
  found
}

// Each unit that any of them has, in rising order.
pub fn units_of(all: [Target]) -> List<Unit> {
  Set.of(all.flat_map(target => target.units)).keys().sorted()
}

test "anagrams are merged, and words that are too long are dropped" {
  expect of(word_list.parse("aab 2\naba 3\naaaa 9\nb required"), 3) == [
    Target { units: [1], worth: Score { required: 1, importance: 1, words: 1 } },
    Target { units: [1, 0, 0], worth: Score { importance: 5, words: 2 } },
  ]
}

expect Score { required: 1 } > Score { importance: 1_000_000, words: 9 }
expect Score { importance: 5, words: 1 } > Score { importance: 4, words: 4 }
