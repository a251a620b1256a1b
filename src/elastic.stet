// Antiplane elasticity in an unbounded, uniform solid. Slip is along z, out of the plane, and is
// positive if the left side of a patch moves toward +z relative to the right side.
//
// Gigapascals times meters over kilometers are megapascals, so no unit needs converting.
import math { tau }
import ./patches { Patch }
import ./vector { Vector }

// Returns the shear stress (xz, yz) in MPa that a meter of slip on the patch causes at the point.
// Uniform slip is a pair of opposite screw dislocations at the patch's ends, where it's singular.
pub fn stress_per_meter(patch: Patch, point: Vector, shear_modulus_gpa: F64) -> Vector {
  swirl(point.minus(patch.end))
    .minus(swirl(point.minus(patch.start)))
    .times(shear_modulus_gpa / tau)
}

// A screw dislocation's stress circles it, and falls off as 1 / distance.
fn swirl(offset: Vector) -> Vector { offset.turned_left().times(1.0 / offset.dot(offset)) }

// Returns the shear stress in MPa at the receiver's center, in the sense that drives positive slip
// there, for a meter of slip on the source.
pub fn shear_per_meter(source: Patch, receiver: Patch, shear_modulus_gpa: F64) -> F64 {
  stress_per_meter(source, receiver.center(), shear_modulus_gpa).dot(receiver.normal())
}
