// The targets, filed under each of their units in batches of 64. All the search's runs share one.
import ./bits
import ./columns { Columns, ShortWord, Span, lane_count }
import ./matching { Unit }
import ./targets { Score, Target }

// Its sets are of lanes, and `digits` has one for each binary digit of importance. A target whose
// worth doesn't fit in those and `required` is `heavy` instead.
pub data Batch {
  span: Span,
  occupied: u64 = 0,
  required: u64 = 0,
  digits: [u64; 3] = [0; 3],
  heavy: u64 = 0,
}

// One of the places where a target is filed.
pub data Entry { batch: u32, lane: u8 where it < lane_count, unit: u8 }

pub type Catalog {
  pub readonly targets: [Target],
  pub readonly short_words: List<ShortWord?>,  // by target
  pub readonly columns: Columns,
  pub readonly batches: List<Batch> = [],
  batch_starts: List<u32> = [0],          // by unit
  members: List<[u32; lane_count]> = [],  // by batch: the target in each lane
  users: List<List<u64>>,                 // by unit and then batch: the lanes that have the unit
  entries: List<Entry> = [],
  entry_starts: List<u32> = [0],  // by target
}

pub fn Catalog.of(all: [Target], cube_count: Int, unit_count: Size) -> Catalog {
  require columns.can_handle(cube_count, unit_count)

  var catalog = Catalog {
    targets: all,
    short_words: all.map(target => ShortWord.of(target.units)),
    columns: Columns.new(cube_count),
    users: List.filled(unit_count, []),
  }

  var filed = List.filled(unit_count, List<u32>())
  for number, target in all {
    for at, unit in target.units {
      if at > 0 and target.units[at - 1] == unit { continue }
      filed[unit].push(u32(number))
      catalog.entries.push(Entry { batch: 0, lane: 0, unit: u8(unit) })
    }

    catalog.entry_starts.push(u32(catalog.entries.size))
  }

  // A bad trial fails soonest on required and long words, and a batch costs as much as its longest.
  for unit, edit numbers in filed {
    numbers.sort_by_int(number => if all[number].worth.required > 0 {
      -cube_count - 1
    } else {
      -all[number].units.size
    })

    for members in numbers.chunks(lane_count) { catalog.add_batch(u32(unit), members) }
    catalog.batch_starts.push(u32(catalog.batches.size))
  }

  catalog
}

fn Catalog.add_batch(edit self, unit: Unit, numbers: [u32]) {
  at = @batches.size
  var batch = Batch { span: @columns.add(numbers.map(number => @targets[number].units[..])) }
  var members = [u32(0); lane_count]
  for edit each in @users { each.push(0) }
  for lane, number in numbers {
    target = @targets[number]
    members[lane] = number
    batch.add(lane, target.worth)
    for each in target.units { @users[each][at] |= bits.only(lane) }
    for edit entry in @entries[@entry_starts[number]..@entry_starts[number + 1]] {
      if entry.unit == unit { entry = Entry { ..entry, batch: u32(at), lane: u8(lane) } }
    }
  }

  @batches.push(batch)
  @members.push(members)
}

fn Batch.add(edit self, lane: bits.Index, worth: Score) {
  @occupied |= bits.only(lane)
  if worth.required > 1 or worth.importance >= 1 << @digits.size {
    @heavy |= bits.only(lane)
  } else {
    if worth.required == 1 { @required |= bits.only(lane) }
    bits.for_each(u64(worth.importance), digit => { @digits[digit] |= bits.only(lane) })
  }
}

// The first of a unit's batches, and how many it has.
pub inline fn Catalog.batches_of(self, unit: Unit) -> (Int, Int) {
  start = Int(@batch_starts[unit])
  (start, @batch_starts[Int(unit) + 1] - start)
}

// For each batch, the lanes that have the unit.
pub inline fn Catalog.users_of(self, unit: Unit) -> [u64] { @users[unit] }

pub inline fn Catalog.member(self, batch: Int, lane: bits.Index) -> Int { @members[batch][lane] }

pub inline fn Catalog.entries_of(self, target: Int) -> [Entry] {
  @entries[@entry_starts[target]..@entry_starts[target + 1]]
}

// What some of a batch's lanes are worth, leaving out their number of words.
pub inline fn Catalog.worth_of(self, at: Int, chosen: u64) -> Score {
  batch = @batches[at]
  var total = Score { required: (chosen & batch.required).count_ones() }
  for digit, set in batch.digits { total.importance += (chosen & set).count_ones() << digit }
  bits.for_each(chosen & batch.heavy, lane => {
    total.add(Score { ..@targets[@member(at, lane)].worth, words: 0 })
  })

  total
}
