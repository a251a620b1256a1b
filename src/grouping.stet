// The results fault by fault, as the summary and the pictures show them.
import ./patches { Patch }
import ./problems { Outcome }
import ./solution { Answer, Solution }

pub data PatchOutcome { patch: Patch, outcome: Outcome }
pub data FaultOutcomes { name: Text, patches: List<PatchOutcome> }

// Each fault has its own patches, once each and in order, and each of those has its own outcome.
pub spec fn is_grouping_of(faults: [FaultOutcomes], solved: Solution) -> Bool {
  Answer { problem, outcomes } = solved.answer
  faults.size == solved.model.faults.size and every fault, group in faults {
    group.name == solved.model.faults[fault].name
      and identical(group.patches, outcomes_on(fault, problem.patches, outcomes))
  }
}

spec fn outcomes_on(fault: Int, patches: [Patch], outcomes: [Outcome]) -> List<PatchOutcome> {
  range_list(0, min(patches.size, outcomes.size))
    .filter(at => patches[at].leg.fault == fault)
    .map(at => PatchOutcome { patch: patches[at], outcome: outcomes[at] })
}

pub fn by_fault(solved: Solution) -> List<FaultOutcomes> {
  claim is_grouping_of(result, solved)

  model = solved.model
  Answer { problem, outcomes } = solved.answer
  var faults = model.faults.map(fault => FaultOutcomes { name: fault.name, patches: [] })
  for at, patch in problem.patches {
    invariant faults.size == model.faults.size
    invariant every fault, group in faults {
      group.name == model.faults[fault].name
        and identical(
          group.patches,
          range_list(0, at)
            .filter(i => problem.patches[i].leg.fault == fault)
            .map(i => PatchOutcome { patch: problem.patches[i], outcome: outcomes[i] }),
        )
    }

    faults[patch.leg.fault].patches.push(PatchOutcome { patch, outcome: outcomes[at] })
  }

  faults
}
