// Finds which patches stick and which slide.
//
// It guesses the way that each patch slides, solves for the slips that put those patches at their
// strength, and corrects the guess until no patch objects (block principal pivoting). Where that
// doesn't settle, or a guess is unstable, it lets the faults creep toward the answer in small
// steps.
import parallel
import ./blocks
import ./elastic { Field, Solid }
import ./friction { Condition, State }
import ./model { Model, shear_xz_of, strength_of }
import ./patches { Patch }
import ./subsystem { Subsystem }

pub data Problem { patches: List<Patch>, conditions: List<Condition>, solid: Solid }
  where conditions.size == patches.size

// Each patch has the conditions that the model gives its own fault, segment and depth. It starts
// with its stress in the resting state if there's one, and otherwise with the background's.
pub spec fn is_problem_of(problem: Problem, model: Model, resting: [Outcome]?) -> Bool {
  identical(problem.solid.shear_modulus_gpa, model.shear_modulus_gpa)
    and problem.solid.has_surface == (model.surface is not none)
    and (resting is none or resting?.size == problem.patches.size)
    and every at, patch in problem.patches {
      condition = problem.conditions[at]
      is_condition_of(condition, patch, model) and match resting {
        some(outcomes) => identical(condition.initial_mpa, outcomes[at].shear_mpa)
        none => identical(condition.initial_mpa, background_shear(model, patch))
      }
    }
}

pub spec fn background_shear(model: Model, patch: Patch) -> F64 {
  (background, normal) = (model.background, patch.normal())
  shear_xz_of(background, patch.center()) * normal.x + background.shear_yz_mpa * normal.y
}

spec fn is_condition_of(condition: Condition, patch: Patch, model: Model) -> Bool {
  fault = model.faults.get(patch.leg.fault) else return false
  is_named = patch.leg.fault == model.imposed.fault
    and patch.leg.listed_index == (model.imposed.segment else patch.leg.listed_index)
  identical(condition.strength_mpa, strength_of(fault, patch.center()))
    and match condition.imposed_m {
      some(slip_m) => is_named and identical(slip_m, F64(model.imposed.slip_m))
      none => not is_named
    }
}

pub fn Problem.new(model: Model, take patches: List<Patch>, resting: [Outcome]? = none) -> Problem {
  require resting is none or resting?.size == patches.size
  claim identical(result.patches, old patches)
  claim is_problem_of(result, model, resting)

  conditions = List.filled_by(patches.size, at => {
    patch = patches[at]
    Condition {
      imposed_m: if model.imposed.covers(patch.leg) { model.imposed.slip_m } else { none },
      strength_mpa: model.faults[patch.leg.fault].strength_at(patch.depth_km()),
      initial_mpa: match resting {
        some(outcomes) => outcomes[at].shear_mpa
        none => model.background.shear_at(patch.depth_km()).dot(patch.normal())
      },
    }
  })

  solid = Solid {
    shear_modulus_gpa: model.shear_modulus_gpa,
    has_surface: model.surface is not none,
  }

  Problem { patches, conditions, solid }
}

// What became of a patch, and the shear stress that it's left with.
pub data Outcome { state: State, shear_mpa: F64 }

// Each patch's stress is its initial one, plus the change from the slips that these same outcomes
// report.
pub spec fn are_consistent(problem: Problem, outcomes: [Outcome]) -> Bool {
  outcomes.size == problem.patches.size and every at, outcome in outcomes {
    identical(
      outcome.shear_mpa,
      shear_after(problem, outcomes.map(each => each.state.slip_m()), at),
    )
  }
}

spec fn shear_after(problem: Problem, slips_m: [F64], at: Int) -> F64 {
  require 0 <= at < problem.patches.size

  patch = problem.patches[at]
  change = elastic.stress_from(problem.patches, slips_m, patch.center(), problem.solid)
  problem.conditions[at].initial_mpa + change.dot(patch.normal())
}

pub data PatchOutcome { patch: Patch, outcome: Outcome }
pub data FaultOutcomes { name: Text, patches: List<PatchOutcome> }

// Each fault has its own patches, once each and in order, and each of those has its own outcome.
pub spec fn is_grouping_of(
  faults: [FaultOutcomes],
  model: Model,
  problem: Problem,
  outcomes: [Outcome],
) -> Bool {
  faults.size == model.faults.size and every fault, group in faults {
    group.name == model.faults[fault].name
      and identical(group.patches, outcomes_on(fault, problem.patches, outcomes))
  }
}

spec fn outcomes_on(fault: Int, patches: [Patch], outcomes: [Outcome]) -> List<PatchOutcome> {
  range_list(0, min(patches.size, outcomes.size))
    .filter(at => patches[at].leg.fault == fault)
    .map(at => PatchOutcome { patch: patches[at], outcome: outcomes[at] })
}

pub fn by_fault(model: Model, problem: Problem, outcomes: [Outcome]) -> List<FaultOutcomes> {
  require outcomes.size == problem.patches.size
  claim is_grouping_of(result, model, problem, outcomes)

  var faults = model.faults.map(fault => FaultOutcomes { name: fault.name, patches: [] })
  for at, patch in problem.patches {
    invariant faults.size == model.faults.size
    invariant every fault, group in faults {
      group.name == model.faults[fault].name
        and identical(
          group.patches,
          range_list(0, at)
            .filter(i => problem.patches[i].leg.fault == fault)
            .map(i => PatchOutcome { patch: problem.patches[i], outcome: outcomes[i] }),
        )
    }

    faults[patch.leg.fault].patches.push(PatchOutcome { patch, outcome: outcomes[at] })
  }

  faults
}

// The search broke down at this patch.
pub data NoEquilibrium { patch: Int }

pub spec fn are_still(outcomes: [Outcome]) -> Bool {
  every outcome in outcomes { outcome.state.slip_m() == 0.0 }
}

pub fn solve(problem: Problem) -> List<Outcome> {
  claim if succeeds { are_consistent(problem, result) }
  claim if succeeds and problem.is_undisturbed() { are_still(result) }
  claim if succeeds {
    result.size == problem.conditions.size and every at, outcome in result {
      problem.conditions[at].allows(outcome.state, outcome.shear_mpa)
    }
  }

  // The same again without `allows`, as the harm that it's there to rule out.
  claim if succeeds {
    every at, outcome in result {
      condition = problem.conditions[at]
      match outcome.state {
        :imposed(slip_m) => condition.imposed_m == slip_m
        :stuck =>
          condition.imposed_m is none and outcome.shear_mpa.abs() <= condition.strength_mpa + 1e-6
        :sliding(slip_m) => condition.imposed_m is none
          and slip_m != 0.0
          and outcome.shear_mpa.abs() <= condition.strength_mpa + 1e-6
          and (if slip_m > 0.0 { outcome.shear_mpa } else { -outcome.shear_mpa })
            >= condition.strength_mpa - 1e-6
      }
    }
  }

  outcomes = search(problem)
  if not problem.allows(outcomes) {
    // Vast slip spoils every patch's stress by rounding, so name the patch that has it.
    furthest = outcomes.find_max_by(each => each.state.slip_m().abs())
    fail NoEquilibrium { patch: furthest else panic("some patch isn't allowed") }
  }

  outcomes
}

// An imposed patch is always held, at its given slip.
table Guess | sign: F64 {
  held      | 0.0
  forward   | 1.0
  backward  | -1.0
}

// The way that each patch was taken to slide, and the slips and stresses that came of it.
data Trial { guesses: List<Guess>, outcomes: List<Outcome> }

// The corrections were getting nowhere, and this patch was still in doubt. A guess is unstable if
// some motion of its sliding patches would feed itself.
data Unsettled { patch: Int, is_unstable: Bool = false }

// A guess can be unstable just because it lets too much slide. But faults that stay unstable as
// they creep are running away.
const max_unstable = 5

fn count_if_unstable(unsettled: Unsettled, edit unstable_count: Int) {
  if unsettled.is_unstable { unstable_count += 1 }
  if unstable_count > max_unstable { fail NoEquilibrium { patch: unsettled.patch } }
}

// Creep is held back by a spring on each patch, which pulls it toward the slip that it had before
// the step. `ratio` is the spring's stiffness over the patch's own.
data Drag { ratio: F64, from_m: List<F64> }

fn search(problem: Problem) -> List<Outcome> {
  claim if succeeds { are_consistent(problem, result) }
  claim if succeeds and problem.is_undisturbed() { are_still(result) }

  if problem.is_undisturbed() { return problem.held_outcomes() }

  all_held = List.filled(problem.patches.size, Guess.held)
  no_drag = Drag { ratio: 0.0, from_m: problem.held_slips() }
  var unstable_count = 0
  settled = settle(problem, all_held, no_drag) catch Unsettled(first) {
    count_if_unstable(first, edit unstable_count)
    crept = creep(problem, all_held, edit unstable_count)

    // Creep ends within the tolerance. This makes it exact, unless a block is left free to move.
    settle(problem, crept.guesses, no_drag) catch Unsettled(last) {
      if last.is_unstable { fail NoEquilibrium { patch: last.patch } }
      crept
    }
  }

  // Faults that ran away may have come to rest after all, but with a block far from its place.
  if unstable_count > 0 {
    states = settled.outcomes.map(outcome => outcome.state)
    if blocks.find_carried(problem.patches, states, problem.solid) is some(patch) {
      fail NoEquilibrium { patch }
    }
  }

  settled.outcomes
}

// A block that still drifts against this little drag has nothing to stop it.
const least_drag = 1e-9
const max_creep_steps = 100

// A patch is at rest once a step moves it by no more than this fraction of its slip.
const rest_fraction = 0.01

// Faults that slide all around a block leave it free to move, so a guess that's slightly off sends
// it far away. Drag keeps it near. A step that settles is followed by one with less drag, and one
// that doesn't is tried again with more.
fn creep(problem: Problem, take guesses: List<Guess>, edit unstable_count: Int) -> Trial {
  claim if succeeds { are_consistent(problem, result.outcomes) }

  var drag = Drag { ratio: 0.1, from_m: problem.held_slips() }
  var restless = 0  // The patch to name if there's no answer.
  for _ in 0..max_creep_steps {
    step = settle(problem, guesses, drag) catch Unsettled(e) {
      count_if_unstable(e, edit unstable_count)
      restless = e.patch
      drag.ratio *= 4.0
      continue
    }

    // A drifting block can be within the tolerance, so the patches must have come to rest too.
    slips = step.outcomes.map(outcome => outcome.state.slip_m())
    moves = List.filled_by(slips.size, at => (slips[at] - drag.from_m[at]).abs())
    is_at_rest = positions_of(guesses).all(at => moves[at] <= rest_fraction * slips[at].abs())
    if is_at_rest and problem.allows(step.outcomes) { return step }

    restless = moves.find_max_by(move_m => move_m) else panic("some patch is moving")
    guesses = step.guesses
    drag = Drag { ratio: drag.ratio / 3.0, from_m: slips }
    if drag.ratio < least_drag { break }
  }

  fail NoEquilibrium { patch: restless }
}

// How many corrections in a row may fail to bring the number of wrong guesses to a new low.
const patience = 8

fn settle(problem: Problem, take guesses: List<Guess>, drag: Drag) -> Trial {
  claim if succeeds { are_consistent(problem, result.outcomes) }

  held_shears = problem.shears_after(problem.held_slips())
  var fewest_wrong = Int.max_value(), setbacks = 0, system = Subsystem()
  loop {
    found = problem.slips_for(guesses, held_shears, drag, edit system)

    // The stresses come from the states, so that they're those of the slips that get reported.
    states = List.filled_by(problem.patches.size, at => state_of(problem.conditions[at], found[at]))
    slips = states.map(state => state.slip_m())
    shears = problem.shears_after(slips)
    corrected = List.filled_by(guesses.size, at => {
      drag_mpa = drag.ratio * problem.stiffness(at) * (slips[at] - drag.from_m[at])
      correct(guesses[at], problem.conditions[at], slips[at], shears[at] - drag_mpa)
    })

    wrong = positions_of(guesses).filter(at => corrected[at] != guesses[at])
    if wrong.is_empty() {
      outcomes =
        List.filled_by(states.size, at => Outcome { state: states[at], shear_mpa: shears[at] })

      // Updates add rounding, which under vast stress can be what breaks the friction law.
      if system.was_updated and drag.ratio == 0.0 and not problem.allows(outcomes) {
        system = Subsystem()
        continue
      }

      prove identical(outcomes.map(each => each.state.slip_m()), slips)
      return Trial { guesses, outcomes }
    }

    setbacks = if wrong.size < fewest_wrong { 0 } else { setbacks + 1 }
    if setbacks > patience { fail Unsettled { patch: wrong[0] } }
    fewest_wrong = min(fewest_wrong, wrong.size)
    guesses = corrected
  }
}

fn positions_of(guesses: [Guess]) -> List<Int> { List.filled_by(guesses.size, at => at) }

// A held patch that's above its strength lets go, and one that slid against its stress is held.
// With no strength, the way that it slides makes no difference.
fn correct(guess: Guess, condition: Condition, slip_m: F64, shear_mpa: F64) -> Guess {
  if guess != :held {
    return if slip_m * guess.sign < 0.0 and condition.strength_mpa > 0.0 { :held } else { guess }
  }

  if condition.imposed_m is not none or condition.allows(:stuck, shear_mpa) { return :held }
  if shear_mpa > 0.0 { :forward } else { :backward }
}

fn state_of(condition: Condition, slip_m: F64) -> State {
  if condition.imposed_m is some(imposed_m) { return :imposed(imposed_m) }
  if slip_m == 0.0 { :stuck } else { :sliding(slip_m) }
}

fn Problem.allows(self, outcomes: [Outcome]) -> Bool {
  require outcomes.size == @conditions.size
  claim result
    == every at, outcome in outcomes { @conditions[at].allows(outcome.state, outcome.shear_mpa) }

  for at, outcome in outcomes {
    if not @conditions[at].allows(outcome.state, outcome.shear_mpa) { return false }
  }

  true
}

// No slip is imposed and no patch is above its strength, so there's nothing to search for.
pub fn Problem.is_undisturbed(self) -> Bool {
  @conditions.all(each => each.imposed_m == 0.0 or each.allows(:stuck, each.initial_mpa))
}

fn Problem.held_outcomes(self) -> List<Outcome> {
  claim are_consistent(self, result)

  shears = @shears_after(@held_slips())
  List.filled_by(shears.size, at => Outcome {
    state: state_of(@conditions[at], 0.0),
    shear_mpa: shears[at],
  })
}

fn Problem.held_slips(self) -> List<F64> {
  @conditions.map(condition => condition.imposed_m else 0.0)
}

// The stress in MPa that a patch sheds for each meter of its own slip, were there no surface. It's
// the yardstick for drag and rounding, and a shallow patch's image would cancel nearly all of it.
fn Problem.stiffness(self, at: Int) -> F64 {
  -elastic.shear_per_meter(@patches[at], @patches[at], Solid { ..@solid, has_surface: false })
}

fn Problem.shears_after(self, slips_m: [F64]) -> List<F64> {
  claim result.size == @patches.size
    and every at, shear_mpa in result { identical(shear_mpa, shear_after(self, slips_m, at)) }

  field = Field(@patches, slips_m, @solid)
  parallel.filled_by(
    @patches.size,
    at => @conditions[at].initial_mpa + field.shear_on(@patches[at]),
  )
}

// The stress in MPa that a patch sheds for each meter of slip on the source, with any drag.
fn Problem.relief(self, at: Int, source: Int, drag: Drag) -> F64 {
  relief = -elastic.shear_per_meter(@patches[source], @patches[at], @solid)
  if source == at { relief + drag.ratio * @stiffness(at) } else { relief }
}

// Slip that sheds less stress than this is an error of rounding, on a patch that needs none.
const rounding_mpa = friction.tolerance_mpa / 1000.0

// Returns every patch's slip, given the stresses that there are when all are held.
fn Problem.slips_for(
  self,
  guesses: [Guess],
  held_shears: [F64],
  drag: Drag,
  edit system: Subsystem,
) -> List<F64> {
  moving = positions_of(guesses).filter(at => guesses[at] != :held)
  found = system.solve(
    moving,
    load: at => {
      excess_mpa = held_shears[at] - guesses[at].sign * @conditions[at].strength_mpa
      excess_mpa + drag.ratio * @stiffness(at) * drag.from_m[at]
    },
    scale: at => @stiffness(at) + drag.ratio * @stiffness(at),
    entry: (at, source) => @relief(at, source, drag),
  ) catch e {
    match e {
      :loose(row) => fail Unsettled { patch: moving[row] }
      :unstable(row) => fail Unsettled { patch: moving[row], is_unstable: true }
    }
  }

  var slips = @held_slips()
  for row, at in moving {
    is_rounding = found[row].abs() * @stiffness(at) < rounding_mpa
    slips[at] = if is_rounding { 0.0 } else { found[row] }
  }

  slips
}
