// What the two searches share: how the trials are divided among runs, how a run cools, and what it
// comes back with.
import ./matching { Unit }

// The trials are shared among independent runs. Their number is fixed, so that the plan doesn't
// depend on how many cores there are.
pub const run_count = 16
pub const cooling_steps = 100

// The size of one of several nearly equal parts of a total.
pub fn share(total: Size, part: Int, parts: Int) -> Size {
  total / parts + Int(part < total % parts)
}

test "every trial is given to some run" (total: u16) {
  expect List.filled_by(run_count, run => share(total, run, run_count)).sum() == total
}

// The extra weight of a required word, as a part of all the words' importance. Runs take these in
// turn. The strict ones hold on to required words, and the others move between plans more freely.
// Every run's plans are judged by their true Score.
pub const strictness = [1.0, 1.0, 0.1, 0.03]

pub fn strictness_of(run: Int) -> F64 { strictness[run % strictness.size] }

// The temperatures of a run's first and last steps.
pub data Cooling { hot: F64, cold: F64 }

// A change gains some words and loses others, so its effect grows as the root of the sum of squared
// weights. A run starts in proportion to that, and ends cold enough to keep the lightest word. The
// factors were tuned on lists of 60 to 3,000 words.
pub fn Cooling.of(weights: [F64]) -> Cooling {
  lightest = weights.min_by(each => each) else panic("a palette comes from targets")
  Cooling {
    hot: 0.07 * weights.sum(each => each * each).sqrt(),
    cold: lightest * min(0.01 * F64(weights.size).sqrt(), 0.3),
  }
}

pub fn Cooling.temperature(self, step: Int) -> F64 {
  @hot * (@cold / @hot).pow(F64(step) / F64(cooling_steps - 1))
}

// A plan that a run came across, as src/layout.stet lays it out. A higher rank is better.
pub data Candidate<R> { faces: List<Unit>, rank: R }

// The first of the best, so that a tie doesn't depend on which run ends first.
pub fn best_of<R: Ordered + Copy>(candidates: [Candidate<R>]) -> Candidate<R> {
  candidates.max_by(candidate => candidate.rank) else panic("there's always a run")
}
