// A solved model, and the rules that tie its answer to what the model says.
import ./equilibrium
import ./model { Model }
import ./patches { Patch }
import ./problems { Outcome, Problem }

// `outcomes[at]` is what became of `problem.patches[at]`.
pub data Answer { problem: Problem, outcomes: List<Outcome> }

// With `event_only`, `resting` is the faults just before the event, and `answer` has only the slip
// that the event adds.
pub type Solution {
  pub readonly model: Model,
  pub readonly answer: Answer,
  pub readonly resting: Answer?,
}
  claim patches.are_patches_of(@answer.problem.patches, @model.network.legs)
  claim @model.event_only == (@resting is not none)
  claim match @resting {
    some(before) => identical(before.problem.patches, @answer.problem.patches)
      and is_answer_to(before, @model.without_event(), resting: none)
      and is_answer_to(@answer, @model, resting: before.outcomes)
    none => is_answer_to(@answer, @model, resting: none)
  }

  // The harm that `event_only` is there to rule out: some of the background's slip is shown.
  claim if @model.event_only and @model.imposed.slip_m == 0.0 {
    problems.are_still(@answer.outcomes)
  }

spec fn is_answer_to(answer: Answer, given: Model, resting: [Outcome]?) -> Bool {
  Answer { problem, outcomes } = answer
  problems.is_problem_of(problem, given, resting)
    and problems.are_consistent(problem, outcomes)
    and every at, outcome in outcomes { obeys_model(problem.patches[at], outcome, given) }
}

// The rules for one patch, taken straight from the model and not from the solver's conditions.
spec fn obeys_model(patch: Patch, outcome: Outcome, given: Model) -> Bool {
  fault = given.faults.get(patch.leg.fault) else return false
  is_named = patch.leg.fault == given.imposed.fault
    and (given.imposed.segment is none or given.imposed.segment == patch.leg.listed_index)
  strength_mpa = model.strength_of(fault, patch.center())
  is_within_strength = outcome.shear_mpa.abs() <= strength_mpa + 1e-6
  match outcome.state {
    :imposed(slip_m) => is_named and slip_m == given.imposed.slip_m
    :stuck => not is_named and is_within_strength
    :sliding(slip_m) => not is_named
      and is_within_strength
      and ((slip_m > 0.0 and outcome.shear_mpa >= strength_mpa - 1e-6)
        or (slip_m < 0.0 and -outcome.shear_mpa >= strength_mpa - 1e-6))
  }
}

// The search broke down on this fault.
pub data Unsolved { fault_name: Text }

pub fn Solution.new(take given: Model, max_patches: Int) -> Solution {
  claim if succeeds { identical(result.model, old given) }

  Solution.on_patches(given, patches.divide(given.network, given.patch_length_km, max_patches))
}

// Solves the model on these patches, whatever its own patch length is.
pub fn Solution.on_patches(take given: Model, take divided: List<Patch>) -> Solution {
  proved require patches.are_patches_of(divided, given.network.legs)
  claim if succeeds { identical(result.model, old given) }

  // The event is solved from the resting stresses. That's the same as subtracting the resting state
  // from the answer for all of the slip, unless the event unloads a patch that had slid.
  // Subtracting would then take its slip back, against its stress, where friction holds it.
  resting: Answer? = if given.event_only {
    answer_to(given.without_event(), divided, none)
  } else {
    none
  }

  answer = answer_to(given, divided, resting?.outcomes)
  Solution { model: given, answer, resting }
}

fn answer_to(given: Model, take divided: List<Patch>, resting: [Outcome]?) -> Answer {
  claim if succeeds {
    identical(result.problem.patches, old divided) and is_answer_to(result, given, resting)
  }

  claim if succeeds and result.problem.is_undisturbed() { problems.are_still(result.outcomes) }

  problem = Problem(given, divided, resting)
  outcomes = equilibrium.solve(problem) catch e {
    fail Unsolved { fault_name: given.faults[problem.patches[e.patch].leg.fault].name }
  }

  Answer { problem, outcomes }
}
