// What there is to solve: the patches, the conditions that the model puts on each, and the stresses
// that any slip leaves them with.
import parallel
import ./elastic { Field, Solid }
import ./friction { Condition, State }
import ./model { Model, shear_xz_of, strength_of }
import ./patches { Patch }

pub data Problem { patches: List<Patch>, conditions: List<Condition>, solid: Solid }
  where conditions.size == patches.size

// Each patch has the conditions that the model gives its own fault, segment and depth. It starts
// with its stress in the resting state if there's one, and otherwise with the background's.
pub spec fn is_problem_of(problem: Problem, model: Model, resting: [Outcome]?) -> Bool {
  identical(problem.solid.shear_modulus_gpa, model.shear_modulus_gpa)
    and problem.solid.has_surface == (model.surface is not none)
    and (resting is none or resting?.size == problem.patches.size)
    and every at, patch in problem.patches {
      condition = problem.conditions[at]
      is_condition_of(condition, patch, model) and match resting {
        some(outcomes) => identical(condition.initial_mpa, outcomes[at].shear_mpa)
        none => identical(condition.initial_mpa, background_shear(model, patch))
      }
    }
}

pub spec fn background_shear(model: Model, patch: Patch) -> F64 {
  (background, normal) = (model.background, patch.normal())
  shear_xz_of(background, patch.center()) * normal.x + background.shear_yz_mpa * normal.y
}

spec fn is_condition_of(condition: Condition, patch: Patch, model: Model) -> Bool {
  fault = model.faults.get(patch.leg.fault) else return false
  is_named = patch.leg.fault == model.imposed.fault
    and patch.leg.listed_index == (model.imposed.segment else patch.leg.listed_index)
  identical(condition.strength_mpa, strength_of(fault, patch.center()))
    and match condition.imposed_m {
      some(slip_m) => is_named and identical(slip_m, F64(model.imposed.slip_m))
      none => not is_named
    }
}

pub fn Problem.new(model: Model, take patches: List<Patch>, resting: [Outcome]? = none) -> Problem {
  require resting is none or resting?.size == patches.size
  claim identical(result.patches, old patches)
  claim is_problem_of(result, model, resting)

  conditions = List.filled_by(patches.size, at => {
    patch = patches[at]
    Condition {
      imposed_m: if model.imposed.covers(patch.leg) { model.imposed.slip_m } else { none },
      strength_mpa: model.faults[patch.leg.fault].strength_at(patch.depth_km()),
      initial_mpa: match resting {
        some(outcomes) => outcomes[at].shear_mpa
        none => model.background.shear_at(patch.depth_km()).dot(patch.normal())
      },
    }
  })

  solid = Solid {
    shear_modulus_gpa: model.shear_modulus_gpa,
    has_surface: model.surface is not none,
  }

  Problem { patches, conditions, solid }
}

// What became of a patch, and the shear stress that it's left with.
pub data Outcome { state: State, shear_mpa: F64 }

// Each patch's stress is its initial one, plus the change from the slips that these same outcomes
// report.
pub spec fn are_consistent(problem: Problem, outcomes: [Outcome]) -> Bool {
  outcomes.size == problem.patches.size and every at, outcome in outcomes {
    identical(
      outcome.shear_mpa,
      shear_after(problem, outcomes.map(each => each.state.slip_m()), at),
    )
  }
}

spec fn shear_after(problem: Problem, slips_m: [F64], at: Int) -> F64 {
  require 0 <= at < problem.patches.size

  patch = problem.patches[at]
  change = elastic.stress_from(problem.patches, slips_m, patch.center(), problem.solid)
  problem.conditions[at].initial_mpa + change.dot(patch.normal())
}

pub spec fn are_still(outcomes: [Outcome]) -> Bool {
  every outcome in outcomes { outcome.state.slip_m() == 0.0 }
}

pub fn Problem.allows(self, outcomes: [Outcome]) -> Bool {
  require outcomes.size == @conditions.size
  claim result
    == every at, outcome in outcomes { @conditions[at].allows(outcome.state, outcome.shear_mpa) }

  for at, outcome in outcomes {
    if not @conditions[at].allows(outcome.state, outcome.shear_mpa) { return false }
  }

  true
}

// No slip is imposed and no patch is above its strength, so there's nothing to search for.
pub fn Problem.is_undisturbed(self) -> Bool {
  @conditions.all(each => each.imposed_m == 0.0 or each.allows(:stuck, each.initial_mpa))
}

pub fn Problem.held_outcomes(self) -> List<Outcome> {
  claim are_consistent(self, result)

  shears = @shears_after(@held_slips())
  List.filled_by(shears.size, at => Outcome {
    state: @conditions[at].state_after(0.0),
    shear_mpa: shears[at],
  })
}

// The slips when nothing slides.
pub fn Problem.held_slips(self) -> List<F64> {
  @conditions.map(condition => condition.imposed_m else 0.0)
}

pub fn Problem.shears_after(self, slips_m: [F64]) -> List<F64> {
  claim result.size == @patches.size
    and every at, shear_mpa in result { identical(shear_mpa, shear_after(self, slips_m, at)) }

  field = Field(@patches, slips_m, @solid)
  parallel.filled_by(
    @patches.size,
    at => @conditions[at].initial_mpa + field.shear_on(@patches[at]),
  )
}
