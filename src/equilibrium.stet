// Finds which patches stick and which slide.
//
// Correcting guesses usually leads straight to the answer. Where that stalls, the faults creep
// toward the answer in small steps.
import ./blocks
import ./guessing { Drag, Guess, Stall, Trial, refine }
import ./problems { Outcome, Problem, are_consistent, are_still }

// The search broke down at this patch.
pub data NoEquilibrium { patch: Int }

pub fn solve(problem: Problem) -> List<Outcome> {
  claim if succeeds { are_consistent(problem, result) }
  claim if succeeds and problem.is_undisturbed() { are_still(result) }
  claim if succeeds {
    result.size == problem.conditions.size and every at, outcome in result {
      problem.conditions[at].allows(outcome.state, outcome.shear_mpa)
    }
  }

  // The same again without `allows`, as the harm that it's there to rule out.
  claim if succeeds {
    every at, outcome in result {
      condition = problem.conditions[at]
      match outcome.state {
        :imposed(slip_m) => condition.imposed_m == slip_m
        :stuck =>
          condition.imposed_m is none and outcome.shear_mpa.abs() <= condition.strength_mpa + 1e-6
        :sliding(slip_m) => condition.imposed_m is none
          and slip_m != 0.0
          and outcome.shear_mpa.abs() <= condition.strength_mpa + 1e-6
          and (if slip_m > 0.0 { outcome.shear_mpa } else { -outcome.shear_mpa })
            >= condition.strength_mpa - 1e-6
      }
    }
  }

  outcomes = search(problem)
  if not problem.allows(outcomes) {
    // Vast slip spoils every patch's stress by rounding, so name the patch that has it.
    furthest = outcomes.find_max_by(each => each.state.slip_m().abs())
    fail NoEquilibrium { patch: furthest else panic("some patch isn't allowed") }
  }

  outcomes
}

fn search(problem: Problem) -> List<Outcome> {
  claim if succeeds { are_consistent(problem, result) }
  claim if succeeds and problem.is_undisturbed() { are_still(result) }

  if problem.is_undisturbed() { return problem.held_outcomes() }

  direct = refine(problem, all_held(problem), no_drag(problem)) catch stall {
    return search_by_creep(problem, stall)
  }

  direct.outcomes
}

fn all_held(problem: Problem) -> List<Guess> { List.filled(problem.patches.size, Guess.held) }

fn no_drag(problem: Problem) -> Drag { Drag { ratio: 0.0, from_m: problem.held_slips() } }

fn search_by_creep(problem: Problem, first_stall: Stall) -> List<Outcome> {
  claim if succeeds { are_consistent(problem, result) }

  Creep { last_step, stalls } = creep(problem, first_stall)

  // Creep ends within the tolerance. This makes it exact, unless a block is left free to move.
  found = refine(problem, last_step.corrected, no_drag(problem)) catch stall {
    if stall.is_unstable { fail NoEquilibrium { patch: stall.patch } }
    last_step
  }

  // Faults that began to run away may have stopped after all, but with a block far from its place.
  if stalls.any(stall => stall.is_unstable) {
    states = found.outcomes.map(outcome => outcome.state)
    if blocks.find_carried(problem.patches, states, problem.solid) is some(patch) {
      fail NoEquilibrium { patch }
    }
  }

  found.outcomes
}

// The step at which the faults stopped, and each stall that the search met before it.
data Creep { last_step: Trial, stalls: List<Stall> }

// A block that still drifts against this little drag has nothing to stop it.
const least_drag = 1e-9
const max_creep_steps = 100

// Faults that slide all around a block leave it free to move, so a guess that's slightly off sends
// it far away. Drag keeps it near where the last step left it. A step that succeeds is followed by
// one with less drag, and one that stalls is tried again with more.
fn creep(problem: Problem, first_stall: Stall) -> Creep {
  claim if succeeds { are_consistent(problem, result.last_step.outcomes) }

  var guesses = all_held(problem), drag = Drag { ratio: 0.1, from_m: problem.held_slips() }
  var stalls: List<Stall> = [first_stall]
  var suspect = first_stall.patch  // The patch to name if there's no answer.
  for _ in 0..max_creep_steps {
    step = refine(problem, guesses, drag) catch stall {
      stalls.push(stall)
      suspect = stall.patch
      if is_running_away(stalls) { break }
      drag.ratio *= 4.0
      continue
    }

    // A drifting block can be within the tolerance, so the patches must have stopped too.
    slips = step.outcomes.map(outcome => outcome.state.slip_m())
    moves = List.filled_by(slips.size, at => (slips[at] - drag.from_m[at]).abs())
    if have_stopped(slips, moves) and problem.allows(step.outcomes) {
      return Creep { last_step: step, stalls }
    }

    suspect = moves.find_max_by(move_m => move_m) else panic("some patch is moving")
    guesses = step.corrected
    drag = Drag { ratio: drag.ratio / 3.0, from_m: slips }
    if drag.ratio < least_drag { break }
  }

  fail NoEquilibrium { patch: suspect }
}

// A guess can be unstable just because it lets too much slide, so this many are put up with.
const max_unstable = 5

fn is_running_away(stalls: [Stall]) -> Bool {
  stalls.count(stall => stall.is_unstable) > max_unstable
}

// A patch has stopped once a step moves it by no more than this fraction of its slip.
const stopped_fraction = 0.01

fn have_stopped(slips_m: [F64], moves_m: [F64]) -> Bool {
  List
    .filled_by(slips_m.size, at => at)
    .all(at => moves_m[at] <= stopped_fraction * slips_m[at].abs())
}
