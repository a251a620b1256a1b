import math { pi }
import ./patches { divide }
import ./samples { network_in_km }

const unbounded = Solid { shear_modulus_gpa: 30.0, has_surface: false }
const half_space = Solid { shear_modulus_gpa: 30.0, has_surface: true }

fn one_patch(x0: F64, y0: F64, x1: F64, y1: F64) -> Patch {
  divide(network_in_km([[(x0, y0), (x1, y1)]]), 1e6, 1)[0]
}

// The displacement along z, in meters, for a meter of slip: the angle that the patch subtends.
fn displacement(patch: Patch, x: F64, y: F64) -> F64 {
  (ax, ay) = (patch.start.x - x, patch.start.y - y)
  (bx, by) = (patch.end.x - x, patch.end.y - y)
  (ax * by - ay * bx).atan2(ax * bx + ay * by) / (2.0 * pi)
}

test "the displacement that these tests use jumps by the slip, with the left side toward +z" {
  patch = one_patch(0.0, 0.0, 2.0, 0.0)
  expect displacement(patch, 0.7, 1e-9).is_near(0.5, 1e-6)
  expect displacement(patch, 0.7, -1e-9).is_near(-0.5, 1e-6)
}

test "stress is the modulus times the displacement's gradient, in SI units" (i: i8, j: i8) {
  patch = one_patch(-1.0, -2.0, 2.0, 1.0)
  (x, y) = (F64(i) / 8.0 + 0.03, F64(j) / 8.0 + 0.07)
  step_km = 1e-5
  to_mpa = 30e9 / (2.0 * step_km * 1000.0) / 1e6
  xz = (displacement(patch, x + step_km, y) - displacement(patch, x - step_km, y)) * to_mpa
  yz = (displacement(patch, x, y + step_km) - displacement(patch, x, y - step_km)) * to_mpa
  expect stress_per_meter(patch, Vector { x, y }, unbounded).distance_to(Vector { x: xz, y: yz })
    < 1e-5
}

test "slip unloads its own patch and those alongside, and loads those beyond its ends" {
  patch = one_patch(0.0, 0.0, 3.0, 4.0)
  expect shear_per_meter(patch, patch, unbounded).is_near(-2.0 * 30.0 / (pi * 5.0), 1e-12)
  expect shear_per_meter(patch, one_patch(1.0, 0.0, 4.0, 4.0), unbounded) < 0.0
  expect shear_per_meter(patch, one_patch(3.0, 4.0, 6.0, 8.0), unbounded)
    .is_near(30.0 / (2.0 * pi) * (1.0 / 2.5 - 1.0 / 7.5), 1e-12)
}

test "on the surface, slip causes no yz stress, and twice the xz stress" (i: i8, depth: u8) {
  patch = one_patch(-1.0, -F64(depth) / 8.0, 2.0, -3.0)
  point = Vector { x: F64(i) / 8.0 + 0.03, y: each(0.0, -0.0) }
  expect stress_per_meter(patch, point, half_space)
    == Vector { x: 2.0 * stress_per_meter(patch, point, unbounded).x, y: 0.0 }
}

test "in a half-space, a patch acts as itself and its mirror image" (i: i8, j: u8) {
  (patch, image) = (one_patch(-1.0, -2.0, 2.0, -0.5), one_patch(2.0, 0.5, -1.0, 2.0))
  point = Vector { x: F64(i) / 8.0 + 0.03, y: -F64(j) / 8.0 }
  both = stress_per_meter(patch, point, unbounded).plus(stress_per_meter(image, point, unbounded))
  expect stress_per_meter(patch, point, half_space).distance_to(both) < 1e-12
}
