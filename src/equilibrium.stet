// Finds which patches stick and which slide.
//
// It guesses the way that each patch slides, solves for the slips that put those patches at their
// strength, and corrects the guess until no patch objects (block principal pivoting). Where that
// doesn't settle, or a guess is unstable, it lets the faults creep toward the answer in small
// steps.
import ./blocks
import ./elastic { Solid }
import ./friction { Condition }
import ./problems { Outcome, Problem, are_consistent, are_still }
import ./subsystem { Subsystem }

// The search broke down at this patch.
pub data NoEquilibrium { patch: Int }

pub fn solve(problem: Problem) -> List<Outcome> {
  claim if succeeds { are_consistent(problem, result) }
  claim if succeeds and problem.is_undisturbed() { are_still(result) }
  claim if succeeds {
    result.size == problem.conditions.size and every at, outcome in result {
      problem.conditions[at].allows(outcome.state, outcome.shear_mpa)
    }
  }

  // The same again without `allows`, as the harm that it's there to rule out.
  claim if succeeds {
    every at, outcome in result {
      condition = problem.conditions[at]
      match outcome.state {
        :imposed(slip_m) => condition.imposed_m == slip_m
        :stuck =>
          condition.imposed_m is none and outcome.shear_mpa.abs() <= condition.strength_mpa + 1e-6
        :sliding(slip_m) => condition.imposed_m is none
          and slip_m != 0.0
          and outcome.shear_mpa.abs() <= condition.strength_mpa + 1e-6
          and (if slip_m > 0.0 { outcome.shear_mpa } else { -outcome.shear_mpa })
            >= condition.strength_mpa - 1e-6
      }
    }
  }

  outcomes = search(problem)
  if not problem.allows(outcomes) {
    // Vast slip spoils every patch's stress by rounding, so name the patch that has it.
    furthest = outcomes.find_max_by(each => each.state.slip_m().abs())
    fail NoEquilibrium { patch: furthest else panic("some patch isn't allowed") }
  }

  outcomes
}

// An imposed patch is always held, at its given slip.
table Guess | sign: F64 {
  held      | 0.0
  forward   | 1.0
  backward  | -1.0
}

// The way that each patch was taken to slide, and the slips and stresses that came of it.
data Trial { guesses: List<Guess>, outcomes: List<Outcome> }

// The corrections were getting nowhere, and this patch was still in doubt. A guess is unstable if
// some motion of its sliding patches would feed itself.
data Unsettled { patch: Int, is_unstable: Bool = false }

// A guess can be unstable just because it lets too much slide. But faults that stay unstable as
// they creep are running away.
const max_unstable = 5

fn count_if_unstable(unsettled: Unsettled, edit unstable_count: Int) {
  if unsettled.is_unstable { unstable_count += 1 }
  if unstable_count > max_unstable { fail NoEquilibrium { patch: unsettled.patch } }
}

// Creep is held back by a spring on each patch, which pulls it toward the slip that it had before
// the step. `ratio` is the spring's stiffness over the patch's own.
data Drag { ratio: F64, from_m: List<F64> }

fn search(problem: Problem) -> List<Outcome> {
  claim if succeeds { are_consistent(problem, result) }
  claim if succeeds and problem.is_undisturbed() { are_still(result) }

  if problem.is_undisturbed() { return problem.held_outcomes() }

  all_held = List.filled(problem.patches.size, Guess.held)
  no_drag = Drag { ratio: 0.0, from_m: problem.held_slips() }
  var unstable_count = 0
  settled = settle(problem, all_held, no_drag) catch Unsettled(first) {
    count_if_unstable(first, edit unstable_count)
    crept = creep(problem, all_held, edit unstable_count)

    // Creep ends within the tolerance. This makes it exact, unless a block is left free to move.
    settle(problem, crept.guesses, no_drag) catch Unsettled(last) {
      if last.is_unstable { fail NoEquilibrium { patch: last.patch } }
      crept
    }
  }

  // Faults that ran away may have come to rest after all, but with a block far from its place.
  if unstable_count > 0 {
    states = settled.outcomes.map(outcome => outcome.state)
    if blocks.find_carried(problem.patches, states, problem.solid) is some(patch) {
      fail NoEquilibrium { patch }
    }
  }

  settled.outcomes
}

// A block that still drifts against this little drag has nothing to stop it.
const least_drag = 1e-9
const max_creep_steps = 100

// A patch is at rest once a step moves it by no more than this fraction of its slip.
const rest_fraction = 0.01

// Faults that slide all around a block leave it free to move, so a guess that's slightly off sends
// it far away. Drag keeps it near. A step that settles is followed by one with less drag, and one
// that doesn't is tried again with more.
fn creep(problem: Problem, take guesses: List<Guess>, edit unstable_count: Int) -> Trial {
  claim if succeeds { are_consistent(problem, result.outcomes) }

  var drag = Drag { ratio: 0.1, from_m: problem.held_slips() }
  var restless = 0  // The patch to name if there's no answer.
  for _ in 0..max_creep_steps {
    step = settle(problem, guesses, drag) catch Unsettled(e) {
      count_if_unstable(e, edit unstable_count)
      restless = e.patch
      drag.ratio *= 4.0
      continue
    }

    // A drifting block can be within the tolerance, so the patches must have come to rest too.
    slips = step.outcomes.map(outcome => outcome.state.slip_m())
    moves = List.filled_by(slips.size, at => (slips[at] - drag.from_m[at]).abs())
    is_at_rest = positions_of(guesses).all(at => moves[at] <= rest_fraction * slips[at].abs())
    if is_at_rest and problem.allows(step.outcomes) { return step }

    restless = moves.find_max_by(move_m => move_m) else panic("some patch is moving")
    guesses = step.guesses
    drag = Drag { ratio: drag.ratio / 3.0, from_m: slips }
    if drag.ratio < least_drag { break }
  }

  fail NoEquilibrium { patch: restless }
}

// How many corrections in a row may fail to bring the number of wrong guesses to a new low.
const patience = 8

fn settle(problem: Problem, take guesses: List<Guess>, drag: Drag) -> Trial {
  claim if succeeds { are_consistent(problem, result.outcomes) }

  held_shears = problem.shears_after(problem.held_slips())
  var fewest_wrong = Int.max_value(), setbacks = 0, system = Subsystem()
  loop {
    found = slips_for(problem, guesses, held_shears, drag, edit system)

    // The stresses come from the states, so that they're those of the slips that get reported.
    states =
      List.filled_by(problem.patches.size, at => problem.conditions[at].state_after(found[at]))
    slips = states.map(state => state.slip_m())
    shears = problem.shears_after(slips)
    corrected = List.filled_by(guesses.size, at => {
      drag_mpa = drag.ratio * stiffness(problem, at) * (slips[at] - drag.from_m[at])
      correct(guesses[at], problem.conditions[at], slips[at], shears[at] - drag_mpa)
    })

    wrong = positions_of(guesses).filter(at => corrected[at] != guesses[at])
    if wrong.is_empty() {
      outcomes =
        List.filled_by(states.size, at => Outcome { state: states[at], shear_mpa: shears[at] })

      // Updates add rounding, which under vast stress can be what breaks the friction law.
      if system.was_updated and drag.ratio == 0.0 and not problem.allows(outcomes) {
        system = Subsystem()
        continue
      }

      prove identical(outcomes.map(each => each.state.slip_m()), slips)
      return Trial { guesses, outcomes }
    }

    setbacks = if wrong.size < fewest_wrong { 0 } else { setbacks + 1 }
    if setbacks > patience { fail Unsettled { patch: wrong[0] } }
    fewest_wrong = min(fewest_wrong, wrong.size)
    guesses = corrected
  }
}

fn positions_of(guesses: [Guess]) -> List<Int> { List.filled_by(guesses.size, at => at) }

// A held patch that's above its strength lets go, and one that slid against its stress is held.
// With no strength, the way that it slides makes no difference.
fn correct(guess: Guess, condition: Condition, slip_m: F64, shear_mpa: F64) -> Guess {
  if guess != :held {
    return if slip_m * guess.sign < 0.0 and condition.strength_mpa > 0.0 { :held } else { guess }
  }

  if condition.imposed_m is not none or condition.allows(:stuck, shear_mpa) { return :held }
  if shear_mpa > 0.0 { :forward } else { :backward }
}

// The stress in MPa that a patch sheds for each meter of its own slip, were there no surface. It's
// the yardstick for drag and rounding, and a shallow patch's image would cancel nearly all of it.
fn stiffness(problem: Problem, at: Int) -> F64 {
  -elastic.shear_per_meter(problem.patches[at], problem.patches[at], Solid {
    ..problem.solid,
    has_surface: false,
  })
}

// The stress in MPa that a patch sheds for each meter of slip on the source, with any drag.
fn relief(problem: Problem, at: Int, source: Int, drag: Drag) -> F64 {
  shed_mpa = -elastic.shear_per_meter(problem.patches[source], problem.patches[at], problem.solid)
  if source == at { shed_mpa + drag.ratio * stiffness(problem, at) } else { shed_mpa }
}

// Slip that sheds less stress than this is an error of rounding, on a patch that needs none.
const rounding_mpa = friction.tolerance_mpa / 1000.0

// Returns every patch's slip, given the stresses that there are when all are held.
fn slips_for(
  problem: Problem,
  guesses: [Guess],
  held_shears: [F64],
  drag: Drag,
  edit system: Subsystem,
) -> List<F64> {
  moving = positions_of(guesses).filter(at => guesses[at] != :held)
  found = system.solve(
    moving,
    load: at => {
      excess_mpa = held_shears[at] - guesses[at].sign * problem.conditions[at].strength_mpa
      excess_mpa + drag.ratio * stiffness(problem, at) * drag.from_m[at]
    },
    scale: at => stiffness(problem, at) + drag.ratio * stiffness(problem, at),
    entry: (at, source) => relief(problem, at, source, drag),
  ) catch e {
    match e {
      :loose(row) => fail Unsettled { patch: moving[row] }
      :unstable(row) => fail Unsettled { patch: moving[row], is_unstable: true }
    }
  }

  var slips = problem.held_slips()
  for row, at in moving {
    is_rounding = found[row].abs() * stiffness(problem, at) < rounding_mpa
    slips[at] = if is_rounding { 0.0 } else { found[row] }
  }

  slips
}
