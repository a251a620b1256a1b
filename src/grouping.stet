// The results fault by fault, as the summary and the pictures show them.
import ./model { Model }
import ./patches { Patch }
import ./problems { Outcome, Problem }

pub data PatchOutcome { patch: Patch, outcome: Outcome }
pub data FaultOutcomes { name: Text, patches: List<PatchOutcome> }

// Each fault has its own patches, once each and in order, and each of those has its own outcome.
pub spec fn is_grouping_of(
  faults: [FaultOutcomes],
  model: Model,
  problem: Problem,
  outcomes: [Outcome],
) -> Bool {
  faults.size == model.faults.size and every fault, group in faults {
    group.name == model.faults[fault].name
      and identical(group.patches, outcomes_on(fault, problem.patches, outcomes))
  }
}

spec fn outcomes_on(fault: Int, patches: [Patch], outcomes: [Outcome]) -> List<PatchOutcome> {
  range_list(0, min(patches.size, outcomes.size))
    .filter(at => patches[at].leg.fault == fault)
    .map(at => PatchOutcome { patch: patches[at], outcome: outcomes[at] })
}

pub fn by_fault(model: Model, problem: Problem, outcomes: [Outcome]) -> List<FaultOutcomes> {
  require outcomes.size == problem.patches.size
  claim is_grouping_of(result, model, problem, outcomes)

  var faults = model.faults.map(fault => FaultOutcomes { name: fault.name, patches: [] })
  for at, patch in problem.patches {
    invariant faults.size == model.faults.size
    invariant every fault, group in faults {
      group.name == model.faults[fault].name
        and identical(
          group.patches,
          range_list(0, at)
            .filter(i => problem.patches[i].leg.fault == fault)
            .map(i => PatchOutcome { patch: problem.patches[i], outcome: outcomes[i] }),
        )
    }

    faults[patch.leg.fault].patches.push(PatchOutcome { patch, outcome: outcomes[at] })
  }

  faults
}
