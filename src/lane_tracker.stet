// The fast tracker. It rechecks only the words that have one of a change's two units, 64 at a time.
//
// A unit that loses a face can only affect its spelled words, and one that gains a face only its
// others. A trial starts from the best case, in which all of those are spelled, and stops as soon
// as too many turn out not to be.
import ./bits
import ./catalog { Catalog }
import ./columns { CubeMasks }
import ./matching { Cubes, Matcher, Unit }
import ./targets { Score }
import ./tracker { Change, Decision, Tracker }

// What a trial found in one batch: the lanes whose answer changes, if the unsure ones are spelled.
type Finding { batch: Int, flipped: u64, unsure: u64 }

pub type LaneTracker {
  words: read Catalog,
  bonus: F64,
  painted: List<Cubes>,  // by unit
  masks: CubeMasks,
  score: Score = Score {},
  spelled: List<u64>,     // by batch
  left_out: List<Score>,  // by unit: what its unspelled words are worth
  findings: List<Finding> = [],
  matcher: Matcher = Matcher.new(),
}

// A target weighs as much as its importance, and `bonus` more for each required word.
pub fn LaneTracker.new(words: Catalog, painted: [Cubes], bonus: F64) -> LaneTracker {
  var made = LaneTracker {
    words,
    bonus,
    painted,
    masks: CubeMasks.of(painted),
    spelled: words.batches.map(batch => batch.occupied),
    left_out: List.filled(painted.size, Score {}),
  }

  for number, target in words.targets {
    made.score.add(target.worth)
    if not made.can_spell(number) { made.flip(number, is_spelled: false) }
  }

  made
}

pub LaneTracker is Tracker {
  inline fn current_score(self) -> Score { @score }

  inline fn cubes_with(self, unit: Unit) -> Cubes { @painted[unit] }

  simd fn try_change(edit self, change: Change, tolerance: F64) -> Decision {
    @toggle(change)
    loss = @least_loss(change, tolerance)
    if loss > tolerance {
      @toggle(change)
      return :refused(loss)
    }

    for at in 0..@findings.size {
      Finding { batch, flipped, .. } = @findings[at]
      before = @spelled[batch]
      bits.for_each(flipped, lane => @flip(@words.member(batch, lane), not bits.has(before, lane)))
    }

    :kept
  }
}

inline fn LaneTracker.toggle(edit self, change: Change) {
  for unit in [change.first, change.second] {
    @painted[unit] ^= change.cubes
    @masks.set(unit, @painted[unit])
  }
}

// The lanes that a change to one unit affects, if they're spelled and if they aren't: all or none.
type Reach { if_spelled: u64, if_not: u64 }

inline fn Reach.of(painted_now: Cubes, changed: Cubes) -> Reach {
  Reach {
    if_spelled: bits.all_if((changed & ~painted_now) != 0),
    if_not: bits.all_if((changed & painted_now) != 0),
  }
}

inline fn Reach.lanes(self, spelled: u64) -> u64 { (spelled & @if_spelled) | (~spelled & @if_not) }

// Returns the weight that a change has lost. If that's more than `tolerance`, it may stop counting.
inline fn LaneTracker.least_loss(edit self, change: Change, tolerance: F64) -> F64 {
  first = Reach.of(@painted[change.first], change.cubes)
  second = Reach.of(@painted[change.second], change.cubes)
  var loss = Score {}
  if first.if_not != 0 { loss.add(@left_out[change.first], times: -1) }
  if second.if_not != 0 { loss.add(@left_out[change.second], times: -1) }

  // The two units take turns, so that the required words of both come first.
  @findings.clear()
  (first_start, first_count) = @words.batches_of(change.first)
  (second_start, second_count) = @words.batches_of(change.second)
  has_first = @words.users_of(change.first)
  for turn in 0..max(first_count, second_count) {
    if turn < first_count {
      batch = first_start + turn
      loss.add(@recheck(batch, first.lanes(@spelled[batch]), repeated: 0))
      if loss.weight(@bonus) > tolerance { return loss.weight(@bonus) }
    }

    if turn < second_count {
      batch = second_start + turn
      spelled = @spelled[batch]
      loss.add(@recheck(batch, second.lanes(spelled), has_first[batch] & first.lanes(spelled)))
      if loss.weight(@bonus) > tolerance { return loss.weight(@bonus) }
    }
  }

  for at in 0..@findings.size {
    if @findings[at].unsure == 0 { continue }
    loss.add(@settle(at))
    if loss.weight(@bonus) > tolerance { break }
  }

  loss.weight(@bonus)
}

// Returns how far a batch falls short of the best case. The `repeated` lanes are rechecked under
// the other unit, so the best case counted their gain twice.
inline fn LaneTracker.recheck(edit self, batch: Int, reached: u64, repeated: u64) -> Score {
  spelled = @spelled[batch]
  affected = reached & ~repeated & @words.batches[batch].occupied
  var failed: u64 = 0
  if affected != 0 {
    outcome = @words.columns.match_batch(@words.batches[batch].span, @masks)
    failed = affected & ~(outcome.spelled | outcome.unsure)
    @findings.push(Finding {
      batch,
      flipped: affected & ~(failed ^ spelled),
      unsure: affected & outcome.unsure,
    })
  }

  @words.worth_of(batch, failed | (reached & repeated & ~spelled))
}

// Matches a finding's unsure words one by one, and returns what the unspellable ones are worth.
inline fn LaneTracker.settle(edit self, at: Int) -> Score {
  Finding { batch, unsure, .. } = @findings[at]
  var failed: u64 = 0
  bits.for_each(unsure, lane => {
    if not @can_spell(@words.member(batch, lane)) { failed |= bits.only(lane) }
  })

  @findings[at].flipped ^= failed
  @words.worth_of(batch, failed)
}

inline fn LaneTracker.can_spell(edit self, target: Int) -> Bool {
  if @words.short_words[target] is some(word) { return @masks.can_spell(word) }
  @matcher.find_shortage(@words.targets[target].units, @painted) is none
}

// Records that a target's answer has changed, wherever it's filed.
inline fn LaneTracker.flip(edit self, target: Int, is_spelled: Bool) {
  var gain = Score {}
  gain.add(@words.targets[target].worth, times: 2 * Int(is_spelled) - 1)
  @score.add(gain)
  for entry in @words.entries_of(target) {
    @spelled[entry.batch] ^= bits.only(entry.lane)
    @left_out[entry.unit].required -= gain.required
    @left_out[entry.unit].importance -= gain.importance
  }
}
