// A repainting that's being worked on, with its score and its number of changes kept up to date.
//
// It has six units for each cube, in no order. A face that helps no word has the job's `spare`
// unit. No cube has any other unit twice.
import ./annealing { Candidate }
import ./bits
import ./catalog { Catalog }
import ./lane_tracker { LaneTracker }
import ./layout
import ./matching { Cubes, Unit }
import ./plan { faces_per_cube }
import ./repaint_job { Job, Stroke }
import ./targets { Score }
import ./tracker { Change, Decision, Tracker }
import ./watch_tracker { WatchTracker }

// Of two plans with the same score, the one with fewer changes is better.
pub data Rank { score: Score, changes_left: Int }

pub Rank is Ordered

pub type Draft {
  job: read Job,
  bonus: F64,
  tracker: EitherTracker,
  pub readonly faces: List<Unit>,
  pub readonly changes_left: Int,  // below 0 while it has too many
}

// A target weighs as much as its importance, and `bonus` more for each required word.
pub fn Draft.new(job: Job, filed: read Catalog?, take faces: List<Unit>, bonus: F64) -> Draft {
  var changes_left = job.most_changes
  for face, unit in faces { changes_left -= job.cost_of(Stroke { face, unit }) }

  painted = job.puzzle.cubes_by_unit(layout.by_cube(faces))
  tracker: EitherTracker = if filed is some(words) {
    :lanes(LaneTracker.new(words, painted, bonus))
  } else {
    :watch(WatchTracker.new(job.puzzle.targets, job.puzzle.cube_count, painted, bonus))
  }

  Draft { job, bonus, tracker, faces, changes_left }
}

pub inline fn Draft.rank(self) -> Rank {
  Rank { score: @tracker.current_score(), changes_left: @changes_left }
}

pub fn Draft.candidate(self) -> Candidate<Rank> { Candidate { faces: @faces, rank: @rank() } }

pub inline fn Draft.cubes_with(self, unit: Unit) -> Cubes { @tracker.cubes_with(unit) }

pub inline fn Draft.can_paint(self, stroke: Stroke) -> Bool {
  if stroke.unit == @job.spare { return @faces[stroke.face] != @job.spare }
  not bits.has(@cubes_with(stroke.unit), stroke.cube())
}

// The stroke that would put a face back as it is now.
pub inline fn Draft.current(self, face: Int) -> Stroke { Stroke { face, unit: @faces[face] } }

// How many changes a stroke would add, from -1 to 1.
pub inline fn Draft.extra_cost(self, stroke: Stroke) -> Int {
  @job.cost_of(stroke) - @job.cost_of(@current(stroke.face))
}

// Makes the stroke, unless it would lose more weight than `tolerance`.
pub fn Draft.try_paint(edit self, stroke: Stroke, tolerance: F64) -> Bool {
  require @can_paint(stroke)

  change = Change {
    first: @faces[stroke.face],
    second: stroke.unit,
    cubes: bits.only(stroke.cube()),
  }

  if @tracker.try_change(change, tolerance) is not :kept { return false }
  @record(stroke)
  true
}

pub fn Draft.paint(edit self, stroke: Stroke) { _ = @try_paint(stroke, F64.infinity()) }

// Swaps two faces that are on different cubes, given the strokes that would do so.
pub fn Draft.try_swap(edit self, one: Stroke, other: Stroke, tolerance: F64) -> Bool {
  require @can_paint(one), @can_paint(other)

  cubes = bits.only(one.cube()) | bits.only(other.cube())
  change = Change { first: one.unit, second: other.unit, cubes }
  if @tracker.try_change(change, tolerance) is not :kept { return false }
  @record(one)
  @record(other)
  true
}

inline fn Draft.record(edit self, stroke: Stroke) {
  @changes_left -= @extra_cost(stroke)
  @faces[stroke.face] = stroke.unit
}

// The ways to add a unit to a cube. If it has a spare face, covering another could be no better.
pub fn Draft.ways_to_add(self, unit: Unit, cube: bits.Index) -> List<Stroke> {
  if bits.has(@cubes_with(unit), cube) { return [] }

  ways = List.filled_by(faces_per_cube, side => Stroke { face: layout.face_at(cube, side), unit })
  if ways.first_where(way => @faces[way.face] == @job.spare) is some(way) { [way] } else { ways }
}

// The ways to give a face of an old cube one of the units that the cube came with.
pub fn Draft.ways_to_restore(self, face: Int) -> List<Stroke> {
  @job.old_faces_beside(face).map(unit => Stroke { face, unit }).filter(way => @can_paint(way))
}

// Returns the first of the strokes that leave the best rank, and makes none of them. It only looks
// at those that weigh no less than the best so far, so it's exact if weights go as scores do.
pub fn Draft.best_of(edit self, strokes: [Stroke]) -> (Stroke, Rank)? {
  start = @rank().score
  var best: (Stroke, Rank)? = none, tolerance = F64.infinity()
  for stroke in strokes {
    undo = @current(stroke.face)
    if not @try_paint(stroke, tolerance) { continue }
    if best is not some((_, rank)) or @rank() > rank {
      best = (stroke, @rank())
      tolerance = @weight_lost_since(start)
    }

    @paint(undo)
  }

  best
}

pub fn Draft.weight_lost_since(self, earlier: Score) -> F64 {
  var loss = earlier
  loss.add(@rank().score, times: -1)
  loss.weight(@bonus)
}

type EitherTracker = lanes(LaneTracker) | watch(WatchTracker)

EitherTracker is Tracker {
  inline fn current_score(self) -> Score {
    match self {
      :lanes(fast) => fast.current_score()
      :watch(general) => general.current_score()
    }
  }

  inline fn cubes_with(self, unit: Unit) -> Cubes {
    match self {
      :lanes(fast) => fast.cubes_with(unit)
      :watch(general) => general.cubes_with(unit)
    }
  }

  inline fn try_change(edit self, change: Change, tolerance: F64) -> Decision {
    match edit self {
      :lanes(fast) => fast.try_change(change, tolerance)
      :watch(general) => general.try_change(change, tolerance)
    }
  }
}
