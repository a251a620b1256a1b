// Things that don't stop a run, but that change how its results should be read.
import ./friction { Condition }
import ./imposed_stretch { ImposedStretch }
import ./model { Model }
import ./patches { Patch }
import ./problems { Problem }
import ./vector { Vector }

// A patch's own ends are half its length from its center. Once another's end is nearer than this
// fraction, the stress at the center is mostly that end's singularity, and not the fault's.
const crowded_fraction = 0.4

fn is_crowded(patch: Patch, patches: [Patch]) -> Bool {
  center = patch.center()
  reach_km = crowded_fraction * patch.length_km()
  patches.any(other => other.distance_to_end(center) < reach_km)
}

// Segments that come this near at a patch's end, as a fraction of its length, act as if they met.
const gap_fraction = 0.2

// Seen from the rock, a patch's mirror image is never nearer than the patch is. So an image can
// leave a gap, but it can't be the only one to crowd a center, or be near unless its patch is.
fn has_gap_at(end: Vector, reach_km: F64, problem: Problem) -> Bool {
  near = problem.patches.filter(patch => patch.distance_to_end(end) < reach_km)
  if has_gap(near) { return true }
  if not problem.solid.has_surface { return false }

  images = near.map(patch => patch.mirrored())
  has_gap(near + images.filter(image => image.distance_to_end(end) < reach_km))
}

fn has_gap(near: [Patch]) -> Bool {
  var ends = near.flat_map(patch => [patch.start, patch.end]).sorted_by(each => (each.x, each.y))
  ends.dedup()

  // If they're all joined, each patch after the first adds at most one end.
  ends.size > near.size + 1
}

// Returns the ends of the patch at which its trace starts or stops.
fn tips_of(patch: Patch) -> List<Vector> {
  [patch.leg.segment.start, patch.leg.segment.end]
    .filter(point => patch.leg.has_tip_at(point))
    .map(Vector.of_point)
    .filter(tip => tip == patch.start or tip == patch.end)
}

// Whether the patch's trace ends on the imposed stretch, so near one of its ends that the patch
// acts as if they met there.
fn ends_just_inside(patch: Patch, imposed: ImposedStretch) -> Bool {
  (first, last) = imposed.ends() else return false

  // The allowance keeps rounding from warning of a junction that's just one patch's length in.
  reach_km = patch.length_km() * (1.0 - 1e-9)
  tips_of(patch).any(tip => {
    0.0 < min(tip.distance_to(first), tip.distance_to(last)) < reach_km
      and imposed.has_patch_ending_at(tip)
  })
}

fn is_too_coarse(patch: Patch, problem: Problem, imposed: ImposedStretch) -> Bool {
  reach_km = gap_fraction * patch.length_km()
  is_crowded(patch, problem.patches)
    or has_gap_at(patch.start, reach_km, problem)
    or has_gap_at(patch.end, reach_km, problem)
    or ends_just_inside(patch, imposed)
}

fn starts_above_strength(condition: Condition) -> Bool {
  condition.imposed_m is none and not condition.allows(:stuck, condition.initial_mpa)
}

// Returns at most one warning of each kind for each fault.
pub fn find(model: Model, problem: Problem) -> List<Text> {
  neighbor = if problem.solid.has_surface {
    "another segment or the surface"
  } else {
    "another segment"
  }

  imposed = ImposedStretch(model.imposed, problem.patches)
  var warnings = Set<Text>()
  for at, patch in problem.patches {
    name = model.faults[patch.leg.fault].name
    condition = problem.conditions[at]
    if starts_above_strength(condition) {
      warnings.add(
        "the background stress alone is above the strength of \"{name}\", "
          + "so its slip isn't all due to the imposed slip"
      )
    }

    if condition.imposed_m is none and is_too_coarse(patch, problem, imposed) {
      warnings.add(
        "the patches of \"{name}\" are too coarse for how close {neighbor} comes; "
          + "shorten patch_length_km, or join traces that are meant to meet"
      )
    }
  }

  warnings.keys()
}
