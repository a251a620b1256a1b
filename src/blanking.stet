// The formulas are singular at a patch's ends, so the map and the ground are left blank near them.
import ./patches { Patch }
import ./vector { Vector }

// A point is blank if it's nearer to a patch's end than this fraction of the patch's length.
const blank_fraction = 0.25

pub fn is_blank_at(point: Vector, patches: [Patch]) -> Bool {
  claim result == any patch in patches { is_too_close(point, patch) }

  patches.any(patch => patch.distance_to_end(point) < blank_fraction * patch.length_km())
}

// These spell out the distances, so that they share nothing with the code.
pub spec fn is_too_close(point: Vector, patch: Patch) -> Bool {
  limit_km = 0.25 * distance(patch.start, patch.end)
  min(distance(point, patch.start), distance(point, patch.end)) < limit_km
}

spec fn distance(from: Vector, to: Vector) -> F64 {
  (dx, dy) = (to.x - from.x, to.y - from.y)
  (dx * dx + dy * dy).sqrt()
}

// The harm that blanking is there to rule out: a stress is given right on a patch's end, where the
// formulas divide by zero.
pub proof fn ends_are_too_close(patch: Patch, point: Vector) {
  require is_in_range(patch.start), is_in_range(patch.end), distance(patch.start, patch.end) >= 1e-9
  require point == patch.start or point == patch.end

  claim is_too_close(point, patch)
}

spec fn is_in_range(point: Vector) -> Bool { point.x.abs() <= 1e6 and point.y.abs() <= 1e6 }
