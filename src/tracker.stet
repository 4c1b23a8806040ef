// Keeps track of which targets can be spelled as faces are repainted, and rechecks only those that
// a change could affect.
//
// A trial starts from the best case that the evidence allows, and gives up as soon as that loses
// too much. Many end there. For the rest, each batch with an affected target is matched again, and
// last of all come the few affected targets that their batch was unsure of.
import ./batch { Batch, BatchMatcher, Evidence }
import ./layout { Change, Layout }
import ./matching { Cubes, Matcher, Unit }
import ./plan { CubeCount, faces_per_cube }
import ./targets { Score, Target }
import ./wide_set { WideSet }

const changes_between_sorts = 16

// The targets, arranged for tracking. All runs share one.
pub type Catalog { pub readonly targets: List<Target>, batches: List<Batch>, popularity: List<F32> }

pub fn Catalog.of(take all: List<Target>, unit_count: Size) -> Catalog {
  var batches = List<Batch>(), popularity = List.filled(unit_count, F32(0))
  for members in all.chunks(wide_set.capacity) { batches.push(Batch.of(members, unit_count)) }
  for target in all {
    for unit in target.units { popularity[unit] += 1.0 }
  }

  Catalog { targets: all, batches, popularity }
}

// One batch's answers for the present plan, and for the change that's being tried.
type Standing {
  spelled: WideSet = WideSet.empty(),
  possible: WideSet = WideSet.empty(),  // those that the trial hasn't ruled out
  pending: WideSet = WideSet.empty(),   // those that it still has to match
  evidence: Evidence,
  new_evidence: Evidence,
  is_touched: Bool = true,
}

pub type Tracker {
  pub readonly score: Score = Score {},
  catalog: read Catalog,
  bonus: F64,
  painting: Layout,
  standings: List<Standing>,  // by batch
  batch_matcher: BatchMatcher,
  matcher: Matcher = Matcher.new(),
  loss: Score = Score {},  // the least that the trial can lose, leaving out the number of words
  unsorted_changes: Int = 0,
}

// A target weighs as much as its importance, and `bonus` more for each required word.
pub fn Tracker.new(
  catalog: Catalog,
  cube_count: CubeCount,
  painted: [Cubes],
  bonus: F64,
) -> Tracker {
  var tracker = Tracker {
    catalog,
    bonus,
    painting: Layout.new(painted, catalog.popularity),
    standings: catalog.batches.map(each => Standing {
      pending: each.all,
      evidence: Evidence.new(cube_count),
      new_evidence: Evidence.new(cube_count),
    }),
    batch_matcher: BatchMatcher.new(cube_count, cube_count * faces_per_cube),
  }

  for at, each in catalog.batches { tracker.set_possible(at, WideSet.empty(), each.all) }
  _ = tracker.recheck(F64.infinity())
  tracker.keep()
  tracker
}

// The cubes that each unit is on.
pub inline fn Tracker.painted(self) -> [Cubes] { @painting.painted }

// Makes the change and returns true, unless it would lose more weight than `tolerance`.
pub simd fn Tracker.try_change(edit self, change: Change, tolerance: F64) -> Bool {
  @forecast(change)
  if @loses_more_than(tolerance) { return false }

  @painting.apply(change)
  is_kept = @recheck(tolerance)
  if is_kept { @keep() } else { @painting.apply(change) }

  @unsorted_changes += 1
  if @unsorted_changes == changes_between_sorts {
    @painting.sort_preferences()
    @unsorted_changes = 0
  }

  is_kept
}

inline fn Tracker.loses_more_than(self, tolerance: F64) -> Bool { @loss.weight(@bonus) > tolerance }

// A spelled target is affected if one of its units loses a face, and any other if it's hopeful.
inline fn Tracker.forecast(edit self, change: Change) {
  @loss = Score {}
  for at, each in @catalog.batches {
    edit standing = @standings[at]
    spelled = standing.spelled
    forecast = standing.evidence.forecast(each, @painting.painted, change)
    standing.pending = forecast.hopeful.minus(spelled).plus(forecast.at_risk.among(spelled))
    standing.is_touched = each.has_unit(change.first) or each.has_unit(change.second)
    @set_possible(at, spelled, spelled.minus(forecast.doomed).plus(forecast.hopeful))
  }
}

// Matches the pending targets. Returns false as soon as too many turn out to be unspellable.
simd fn Tracker.recheck(edit self, tolerance: F64) -> Bool {
  for at, each in @catalog.batches {
    edit standing = @standings[at]
    if not standing.is_touched { continue }
    spelled = @batch_matcher.find_spelled(each, @painting, edit standing.new_evidence)
    possible = standing.possible
    unsure = standing.new_evidence.unsure.among(possible)
    standing.pending = standing.pending.among(unsure)
    @set_possible(at, possible, spelled.plus(unsure))
    if @loses_more_than(tolerance) { return false }
  }

  for at in 0..@standings.size {
    edit standing = @standings[at]
    standing.pending.for_each(member => {
      target = @catalog.targets[at * wide_set.capacity + member]
      if @matcher.find_shortage(target.units, @painting.painted) is not none {
        standing.possible.remove(member)
        @loss.required += target.worth.required
        @loss.importance += target.worth.importance
      }
    })

    if @loses_more_than(tolerance) { return false }
  }

  true
}

inline fn Tracker.set_possible(edit self, at: Size, before: WideSet, after: WideSet) {
  @standings[at].possible = after
  @loss.required += @catalog.batches[at].required.balance(before, after)
  @loss.importance += @catalog.batches[at].importance.balance(before, after)
}

inline fn Tracker.keep(edit self) {
  @score.add(@loss, times: -1)
  for at, each in @catalog.batches {
    edit standing = @standings[at]
    if not standing.is_touched { continue }
    @score.words += each.words.balance(standing.possible, standing.spelled)
    standing.spelled = standing.possible
    swap(edit standing.evidence, edit standing.new_evidence)
  }
}
