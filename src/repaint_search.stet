// Looks for the best way to repaint cubes that are already painted, and to fill any new ones.
import graph
import parallel
import random { Rng }
import ./annealing { Candidate, Cooling, cooling_steps, run_count, share, strictness_of }
import ./bits
import ./catalog { Catalog }
import ./draft { Draft, Rank }
import ./layout
import ./leaps
import ./matching { Unit }
import ./plan { Plan, faces_per_cube }
import ./repaint_job { Job, Stroke, padded }
import ./repainting { ChangeCount }
import ./search { Settings }
import ./word_list { WordList }

// What a change costs, as a multiple of the temperature. Runs take these in turn. A dear change is
// only kept if it gains much, and they all cost next to nothing by the end of a run.
const prices = [6.0, 4.0, 3.0, 1.0]

const trials_per_leap = 1000

pub fn best_plan(
  list: WordList,
  given: Plan,
  most_changes: ChangeCount,
  settings: Settings,
) -> Plan {
  require 1 <= given.cubes.size <= settings.cube_count
  claim result.cubes.size == settings.cube_count
  claim repainting.is_within(given, result, most_changes)
  claim repainting.is_thrifty(given, result)
  claim repainting.keeps_required(given, result, list.words)
  claim repainting.ranking(result, list.words) >= repainting.ranking(given, list.words)

  job = Job.new(list, given, most_changes, settings.cube_count)
  faces = best_faces(job, settings)
  wanted = List.filled_by(settings.cube_count, cube => units_on(job, faces, cube).sorted())

  repainted = repainting.with_units(given, wanted, job.puzzle.palette)
  repainting.check(given, repainted, list.words, most_changes)
  repainted
}

fn units_on(job: Job, faces: [Unit], cube: Int) -> List<Unit> {
  layout.on_cube(faces, cube).filter(unit => unit != job.spare)
}

fn best_faces(job: Job, settings: Settings) -> List<Unit> {
  filed = job.puzzle.catalog_if_quicker()
  var rng = random.new(settings.seed)
  var simplest = Draft.new(job, filed, first_guess(job, edit rng), exact_bonus(job))
  if job.most_changes > 0 { make_best_change(job, edit simplest) }

  if tries_every_plan(job.old_count(), job.puzzle.cube_count, job.most_changes)
      or is_unbeatable(job, simplest.rank()) {
    return tidied(job, simplest).faces
  }

  runs = parallel.filled_by(run_count, run => {
    var own_rng = random.stream(settings.seed, run)
    found = anneal(job, filed, share(settings.trials, run, run_count), run, edit own_rng)
    tidied(job, Draft.new(job, filed, found.faces, exact_bonus(job)))
  })

  best = annealing.best_of([tidied(job, simplest)] + runs)
  paired_off(job, filed, best, edit rng).faces
}

// If so, no other seed or number of trials could give a better plan.
pub fn tries_every_plan(old_count: Int, cube_count: Int, most_changes: Int) -> Bool {
  most_changes < fewest_untried(old_count, cube_count)
}

// Without new cubes, every plan with fewer than two changes is tried before any run starts.
fn fewest_untried(old_count: Int, cube_count: Int) -> Int {
  if old_count == cube_count { 2 } else { 0 }
}

fn is_unbeatable(job: Job, rank: Rank) -> Bool {
  rank.score.words == job.puzzle.word_count()
    and job.most_changes - rank.changes_left
      <= fewest_untried(job.old_count(), job.puzzle.cube_count)
}

// With this bonus, a plan with a better score never weighs less, even after rounding.
fn exact_bonus(job: Job) -> F64 { job.puzzle.bonus(2.0) }

// The faces as they were given, and then those of the new cubes.
fn first_guess(job: Job, edit rng: Rng) -> List<Unit> {
  old_cubes = layout.by_cube(job.old_faces)
  new_count = job.puzzle.cube_count - old_cubes.size
  completed(job, old_cubes + List.filled(new_count, List<Unit>()), edit rng)
}

// Returns six faces for each cube. An old cube gets spare ones, and a new cube gets more units.
fn completed(job: Job, take cubes: List<List<Unit>>, edit rng: Rng) -> List<Unit> {
  old_count = job.old_count()
  for edit units in cubes[..old_count] { units.grow_to(faces_per_cube, job.spare) }
  if job.puzzle.palette.size > faces_per_cube { return job.puzzle.filled(cubes, edit rng) }

  for edit units in cubes[old_count..] { units = padded(job.puzzle.palette, job.spare) }
  cubes.flat_map(units => units)
}

// Tries every single change, and makes the best if it helps. One that covers no useful face wins a
// tie.
fn make_best_change(job: Job, edit draft: Draft) {
  var strokes = List<Stroke>()
  for cube in 0..job.old_count() {
    for unit in job.puzzle.palette { strokes.append(draft.ways_to_add(unit, cube)) }
  }

  strokes.sort_by_int(stroke => Int(draft.faces[stroke.face] != job.spare))
  if draft.best_of(strokes) is some((stroke, rank)) and rank > draft.rank() { draft.paint(stroke) }
}

// Returns the best plan that one run came across.
fn anneal(job: Job, filed: Catalog?, trials: Size, run: Int, edit rng: Rng) -> Candidate<Rank> {
  bonus = job.puzzle.bonus(strictness_of(run))
  price = prices[run / annealing.strictness.size % prices.size]
  cooling = cooling_for(job.puzzle.weights(bonus), price)

  var draft = Draft.new(job, filed, first_guess(job, edit rng), bonus)
  var best = draft.candidate()
  for step in 0..cooling_steps {
    if is_unbeatable(job, best.rank) { break }
    temperature = cooling.temperature(step)
    for trial in 0..share(trials, step, cooling_steps) {
      is_kept = if trial % trials_per_leap == 0 {
        try_leap(job, edit draft, temperature, price, edit rng)
      } else {
        try_move(job, edit draft, temperature, price, edit rng)
      }

      if is_kept and draft.rank() > best.rank { best = draft.candidate() }
    }
  }

  best
}

// At its limit on changes, a run has to give up a word before it can try for another, so it starts
// hot enough to lose any. It ends cold enough for the lightest word to pay for a change.
fn cooling_for(weights: [F64], price: F64) -> Cooling {
  usual = Cooling.of(weights)
  heaviest = weights.max_by(each => each) else panic("with no targets, there's no run")
  Cooling { hot: max(usual.hot, 0.5 * heaviest), cold: usual.cold / (2.0 * price) }
}

// A leap to a better plan is kept whatever its changes cost.
fn try_leap(job: Job, edit draft: Draft, temperature: F64, price: F64, edit rng: Rng) -> Bool {
  start = draft.rank()
  free_tolerance = draw_tolerance(temperature, 0.0, edit rng)
  leaps.try_leap(job, edit draft, edit rng, landed => {
    cost = temperature * price * F64(start.changes_left - landed.changes_left)
    landed.rank() > start or landed.weight_lost_since(start.score) + cost <= free_tolerance
  })
}

// Repaints a face or swaps two, unless that takes too many changes or loses too much.
fn try_move(job: Job, edit draft: Draft, temperature: F64, price: F64, edit rng: Rng) -> Bool {
  first_face = job.first_open_face()
  face = rng.between(first_face, draft.faces.size - 1)
  if rng.below(2) == 0 {
    stroke = Stroke { face, unit: draw_unit(job, face, edit rng) }
    extra = draft.extra_cost(stroke)
    if extra > draft.changes_left or not draft.can_paint(stroke) { return false }
    return draft.try_paint(stroke, draw_tolerance(temperature, price * F64(extra), edit rng))
  }

  other_face = rng.between(first_face, draft.faces.size - 1)
  one = Stroke { face, unit: draft.faces[other_face] }
  other = Stroke { face: other_face, unit: draft.faces[face] }
  if one.unit == job.spare or other.unit == job.spare { return false }
  extra = draft.extra_cost(one) + draft.extra_cost(other)
  if extra > draft.changes_left or not (draft.can_paint(one) and draft.can_paint(other)) {
    return false
  }

  draft.try_swap(one, other, draw_tolerance(temperature, price * F64(extra), edit rng))
}

// An old cube is often offered one of its own faces back. Only those can be spare.
fn draw_unit(job: Job, face: Int, edit rng: Rng) -> Unit {
  if face < job.old_faces.size and rng.below(4) == 0 {
    job.old_faces_beside(face)[rng.below(faces_per_cube)]
  } else {
    job.puzzle.palette[rng.below(job.puzzle.palette.size)]
  }
}

// How much weight a move may lose, once it has paid for its changes.
fn draw_tolerance(temperature: F64, cost: F64, edit rng: Rng) -> F64 {
  -temperature * ((1.0 - rng.float()).ln() + cost)
}

// Gives the old cubes back every face that they can have at no loss. After that, undoing any change
// would lose a word.
fn tidied(job: Job, take draft: Draft) -> Candidate<Rank> {
  loop {
    var is_tidy = true
    for face in 0..job.old_faces.size {
      if draft.faces[face] != job.spare and job.cost_of(draft.current(face)) == 0 { continue }
      (stroke, rank) = draft.best_of(draft.ways_to_restore(face)) else continue
      if rank < draft.rank() { continue }
      draft.paint(stroke)
      is_tidy = false
    }

    if is_tidy { return draft.candidate() }
  }
}

// A run may end with one cube painted as what another nearly is already. So this chooses afresh
// which cube becomes which. Tidying then changes the cubes, so it goes on until nothing is saved.
fn paired_off(
  job: Job,
  filed: Catalog?,
  take best: Candidate<Rank>,
  edit rng: Rng,
) -> Candidate<Rank> {
  count = job.puzzle.cube_count
  loop {
    goals = List.filled_by(count, cube => units_on(job, best.faces, cube))
    costs = List.filled_by(count * count, at => {
      u32(goals[at % count].count(unit => not bits.has(job.for_free[unit], at / count)))
    })

    cubes = graph.min_cost_assignment(count, count, costs)
      .map(goal => goals[goal else panic("there's a goal for each cube")])
    draft = Draft.new(job, filed, completed(job, cubes, edit rng), exact_bonus(job))
    if draft.changes_left <= best.rank.changes_left { return best }
    best = tidied(job, draft)
  }
}
