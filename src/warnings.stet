// Things that don't stop a run, but that change how its results should be read.
import ./equilibrium { Problem }
import ./friction { Condition }
import ./model { Model }
import ./patches { Patch }

// A patch's own ends are half its length from its center. Once another's end is nearer than this
// fraction, the stress at the center is mostly that end's singularity, and not the fault's.
const crowded_fraction = 0.4

fn is_crowded(patch: Patch, patches: [Patch]) -> Bool {
  center = patch.center()
  reach_km = crowded_fraction * patch.length_km()
  patches.any(other => other.distance_to_end(center) < reach_km)
}

fn starts_above_strength(condition: Condition) -> Bool {
  condition.imposed_m is none and not condition.allows(:stuck, condition.initial_mpa)
}

// Returns at most one warning of each kind for each fault.
pub fn find(model: Model, problem: Problem) -> List<Text> {
  var warnings = Set<Text>()
  for at, patch in problem.patches {
    name = model.faults[patch.leg.fault].name
    condition = problem.conditions[at]
    if starts_above_strength(condition) {
      warnings.add(
        "the background stress alone is above the strength of \"{name}\", "
          + "so its slip isn't all due to the imposed slip"
      )
    }

    if condition.imposed_m is none and is_crowded(patch, problem.patches) {
      warnings.add(
        "the patches of \"{name}\" are too coarse for how close another segment comes; "
          + "shorten patch_length_km, or join traces that are meant to meet"
      )
    }
  }

  warnings.keys()
}
