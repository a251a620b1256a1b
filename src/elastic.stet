// Antiplane elasticity in a uniform solid. Slip is along z, out of the plane, and is positive if
// the left side of a patch moves toward +z relative to the right side.
//
// Gigapascals times meters over kilometers are megapascals, so no unit needs converting.
import math { tau }
import ./patches { Patch }
import ./vector { Vector }

// With a surface, the solid is the half-space below y = 0. Otherwise it's unbounded.
pub data Solid { shear_modulus_gpa: F64, has_surface: Bool }

// Returns the shear stress (xz, yz) in MPa that a meter of slip on the patch causes at the point.
pub fn stress_per_meter(patch: Patch, point: Vector, solid: Solid) -> Vector {
  direct = unbounded_stress(patch, point, solid.shear_modulus_gpa)
  if not solid.has_surface { return direct }

  // A free surface acts as the patch's mirror image, whose field is the mirror image of its own.
  direct.plus(unbounded_stress(patch, point.mirrored(), solid.shear_modulus_gpa).mirrored())
}

// Uniform slip is a pair of opposite screw dislocations at the patch's ends, where it's singular.
fn unbounded_stress(patch: Patch, point: Vector, shear_modulus_gpa: F64) -> Vector {
  swirl(point.minus(patch.end))
    .minus(swirl(point.minus(patch.start)))
    .times(shear_modulus_gpa / tau)
}

// A screw dislocation's stress circles it, and falls off as 1 / distance.
fn swirl(offset: Vector) -> Vector { offset.turned_left().times(1.0 / offset.dot(offset)) }

// Returns the shear stress in MPa at the receiver's center, in the sense that drives positive slip
// there, for a meter of slip on the source.
pub fn shear_per_meter(source: Patch, receiver: Patch, solid: Solid) -> F64 {
  stress_per_meter(source, receiver.center(), solid).dot(receiver.normal())
}

// Returns how far a meter of slip on the patch moves the surface of a half-space, in meters toward
// +z. The patch and its image each give the fraction of a turn that they subtend, which is the
// same.
pub fn ground_per_meter(patch: Patch, x_km: F64) -> F64 {
  point = Vector { x: x_km, y: 0.0 }
  (from, to) = (patch.start.minus(point), patch.end.minus(point))
  2.0 * from.turned_left().dot(to).atan2(from.dot(to)) / tau
}

// The stress change at a point is the sum over every patch that slipped, taken in order.
pub spec fn stress_from(patches: [Patch], slips_m: [F64], point: Vector, solid: Solid) -> Vector {
  if patches.is_empty() or slips_m.is_empty() { return Vector { x: 0.0, y: 0.0 } }
  (patch, slip_m) = (patches[patches.size - 1], slips_m[slips_m.size - 1])
  earlier = stress_from(patches[..patches.size - 1], slips_m[..slips_m.size - 1], point, solid)
  if slip_m == 0.0 { return earlier }
  earlier.plus(stress_per_meter(patch, point, solid).times(slip_m))
}

// If nothing slips, no stress changes anywhere.
pub proof fn needs_slip(patches: [Patch], slips_m: [F64], point: Vector, solid: Solid) {
  require every slip_m in slips_m { slip_m == 0.0 }

  claim stress_from(patches, slips_m, point, solid) == Vector { x: 0.0, y: 0.0 }

  if not patches.is_empty() and not slips_m.is_empty() {
    needs_slip(patches[..patches.size - 1], slips_m[..slips_m.size - 1], point, solid)
  }
}

// No slip changes the yz stress on the surface, even by rounding. Right on a patch's end, the
// formulas give no number at all.
pub proof fn surface_is_free(patches: [Patch], slips_m: [F64], point: Vector, solid: Solid) {
  require solid.has_surface, point.y == 0.0

  claim is_zero_or_singular(stress_from(patches, slips_m, point, solid).y)

  if not patches.is_empty() and not slips_m.is_empty() {
    surface_is_free(patches[..patches.size - 1], slips_m[..slips_m.size - 1], point, solid)
    prove identical(point.mirrored(), point)
    image_cancels(unbounded_stress(patches[patches.size - 1], point, solid.shear_modulus_gpa))
    prove is_zero_or_singular(stress_per_meter(patches[patches.size - 1], point, solid).y)
  }
}

proof fn image_cancels(stress: Vector) {
  claim is_zero_or_singular(stress.plus(stress.mirrored()).y)
}

spec fn is_zero_or_singular(mpa: F64) -> Bool { mpa == 0.0 or mpa.is_nan() }

// The stress change that some slip causes throughout the plane.
pub type Field { slipped: List<(Patch, F64)>, solid: Solid }

pub fn Field.new(patches: [Patch], slips_m: [F64], solid: Solid) -> Field {
  require slips_m.size == patches.size

  claim every point: Vector {
    identical(result.stress_at(point), stress_from(patches, slips_m, point, solid))
  }

  var slipped = List<(Patch, F64)>()
  for at, slip_m in slips_m {
    invariant every point: Vector {
      identical(
        total_of(slipped, point, solid),
        stress_from(patches[..at], slips_m[..at], point, solid),
      )
    }

    if slip_m != 0.0 { slipped.push((patches[at], slip_m)) }
  }

  Field { slipped, solid }
}

pub fn Field.stress_at(self, point: Vector) -> Vector {
  claim identical(result, total_of(@slipped, point, @solid))

  var total = Vector { x: 0.0, y: 0.0 }
  for (patch, slip_m) in @slipped {
    total = total.plus(stress_per_meter(patch, point, @solid).times(slip_m))
  }

  total
}

spec fn total_of(slipped: [(Patch, F64)], point: Vector, solid: Solid) -> Vector {
  (patch, slip_m) = slipped.last() else return Vector { x: 0.0, y: 0.0 }
  total_of(slipped[..slipped.size - 1], point, solid)
    .plus(stress_per_meter(patch, point, solid).times(slip_m))
}

pub fn Field.shear_on(self, patch: Patch) -> F64 { @stress_at(patch.center()).dot(patch.normal()) }
