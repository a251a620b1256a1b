// Guesses the way that each patch slides, solves for the slips that put those patches at their
// strength, and corrects the guesses until no patch objects (block principal pivoting).
import ./elastic { Solid }
import ./friction { Condition }
import ./problems { Outcome, Problem, are_consistent }
import ./subsystem { Subsystem }

// An imposed patch is always held, at its given slip.
pub table Guess | sign: F64 {
  held          | 0.0
  forward       | 1.0
  backward      | -1.0
}

// Slip is held back by a spring on each patch, which pulls it toward `from_m`. `ratio` is the
// spring's stiffness over the patch's own.
pub data Drag { ratio: F64, from_m: List<F64> }

// The slips and stresses that came of some guesses, and those guesses once they're corrected.
pub data Trial { outcomes: List<Outcome>, corrected: List<Guess> }

// The corrections were getting nowhere, and this patch was still in doubt. A guess is unstable if
// some motion of its sliding patches would feed itself.
pub data Stall { patch: Int, is_unstable: Bool = false }

// How many corrections in a row may fail to bring the number of wrong guesses to a new low.
const patience = 8

// Returns a trial whose guesses needed no correction.
pub fn refine(problem: Problem, take guesses: List<Guess>, drag: Drag) -> Trial {
  claim if succeeds { are_consistent(problem, result.outcomes) }

  held_shears = problem.shears_after(problem.held_slips())
  var fewest_wrong = Int.max_value(), setbacks = 0, system = Subsystem()
  loop {
    trial = try_with_retry_for_rounding(problem, guesses, held_shears, drag, edit system)
    wrong = List.filled_by(guesses.size, at => at).filter(at => trial.corrected[at] != guesses[at])
    if wrong.is_empty() { return trial }

    setbacks = if wrong.size < fewest_wrong { 0 } else { setbacks + 1 }
    if setbacks > patience { fail Stall { patch: wrong[0] } }
    fewest_wrong = min(fewest_wrong, wrong.size)
    guesses = trial.corrected
  }
}

// Building on earlier factors adds rounding. Under vast stress, that can be enough for what should
// be the answer to break the friction law, and then the guesses are tried again with new factors.
fn try_with_retry_for_rounding(
  problem: Problem,
  guesses: [Guess],
  held_shears: [F64],
  drag: Drag,
  edit system: Subsystem,
) -> Trial {
  claim if succeeds { are_consistent(problem, result.outcomes) }

  trial = try_once(problem, guesses, held_shears, drag, edit system)
  should_be_answer = trial.corrected == guesses and drag.ratio == 0.0
  if should_be_answer and system.was_updated and not problem.allows(trial.outcomes) {
    system = Subsystem()
    return try_once(problem, guesses, held_shears, drag, edit system)
  }

  trial
}

fn try_once(
  problem: Problem,
  guesses: [Guess],
  held_shears: [F64],
  drag: Drag,
  edit system: Subsystem,
) -> Trial {
  claim if succeeds { are_consistent(problem, result.outcomes) }

  found = slips_for(problem, guesses, held_shears, drag, edit system)

  // The stresses come from the states, so that they're those of the slips that get reported.
  states = List.filled_by(problem.patches.size, at => problem.conditions[at].state_after(found[at]))
  slips = states.map(state => state.slip_m())
  shears = problem.shears_after(slips)
  outcomes = List.filled_by(states.size, at => Outcome { state: states[at], shear_mpa: shears[at] })
  corrected = List.filled_by(guesses.size, at => {
    drag_mpa = drag.ratio * stiffness(problem, at) * (slips[at] - drag.from_m[at])
    correct(guesses[at], problem.conditions[at], slips[at], shears[at] - drag_mpa)
  })

  Trial { outcomes, corrected }
}

// A held patch that's above its strength lets go, and one that slid against its stress is held.
// With no strength, the way that it slides makes no difference.
fn correct(guess: Guess, condition: Condition, slip_m: F64, shear_mpa: F64) -> Guess {
  if guess != :held {
    return if slip_m * guess.sign < 0.0 and condition.strength_mpa > 0.0 { :held } else { guess }
  }

  if condition.imposed_m is not none or condition.allows(:stuck, shear_mpa) { return :held }
  if shear_mpa > 0.0 { :forward } else { :backward }
}

// The stress in MPa that a patch sheds for each meter of its own slip, were there no surface. It's
// the yardstick for drag and rounding, and a shallow patch's image would cancel nearly all of it.
fn stiffness(problem: Problem, at: Int) -> F64 {
  patch = problem.patches[at]
  -elastic.shear_per_meter(patch, patch, Solid { ..problem.solid, has_surface: false })
}

// The stress in MPa that a patch sheds for each meter of slip on the source, with any drag.
fn relief(problem: Problem, at: Int, source: Int, drag: Drag) -> F64 {
  shed_mpa = -elastic.shear_per_meter(problem.patches[source], problem.patches[at], problem.solid)
  if source == at { shed_mpa + drag.ratio * stiffness(problem, at) } else { shed_mpa }
}

// Slip that sheds less stress than this is an error of rounding, on a patch that needs none.
const rounding_mpa = friction.tolerance_mpa / 1000.0

// Returns every patch's slip, given the stresses that there are when all are held.
fn slips_for(
  problem: Problem,
  guesses: [Guess],
  held_shears: [F64],
  drag: Drag,
  edit system: Subsystem,
) -> List<F64> {
  moving = List.filled_by(guesses.size, at => at).filter(at => guesses[at] != :held)
  found = system.solve(
    moving,
    load: at => {
      excess_mpa = held_shears[at] - guesses[at].sign * problem.conditions[at].strength_mpa
      excess_mpa + drag.ratio * stiffness(problem, at) * drag.from_m[at]
    },
    scale: at => stiffness(problem, at) + drag.ratio * stiffness(problem, at),
    entry: (at, source) => relief(problem, at, source, drag),
  ) catch e {
    match e {
      :loose(row) => fail Stall { patch: moving[row] }
      :unstable(row) => fail Stall { patch: moving[row], is_unstable: true }
    }
  }

  var slips = problem.held_slips()
  for row, at in moving {
    is_rounding = found[row].abs() * stiffness(problem, at) < rounding_mpa
    slips[at] = if is_rounding { 0.0 } else { found[row] }
  }

  slips
}
