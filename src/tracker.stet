// A tracker knows which targets can be spelled as faces are repainted, and rechecks only those that
// a change could affect. There are two, which give the same answers: src/lane_tracker.stet is
// usually much faster, and src/watch_tracker.stet handles any number of cubes and units.
import ./matching { Cubes, Unit }
import ./targets { Score }

// On each of the cubes, whichever of the two units is there gives way to the other. So with one
// cube it repaints a face, and with two it swaps faces between them.
pub data Change { first: Unit, second: Unit, cubes: Cubes }

pub type Decision = kept | refused(least_loss: F64)

pub trait Tracker {
  current_score(self) -> Score
  cubes_with(self, unit: Unit) -> Cubes

  // Makes the change, unless it would lose more weight than `tolerance`.
  try_change(edit self, change: Change, tolerance: F64) -> Decision
}
