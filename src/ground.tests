import math { pi }
import ./elastic { Field }
import ./samples { Trace }
import ./sketches { Background, Fault, Grid, Imposed, Sketch, Surface }

// Two meters of slip are imposed on the trace. B is nearby, and too strong to slide.
fn slip_on(trace: Trace, profile_km: (F64, F64)? = none) -> Sketch {
  Sketch {
    patch_length_km: 1,
    background: Background { shear_xz_mpa: 1, normal_mpa: 1 },
    faults: [Fault("A", trace, friction: 1), Fault("B", [(5, -1), (6, -2)], friction: 1e6)],
    imposed: Imposed { fault: "A", slip_m: 2 },
    map: Grid { points: 41 },
    surface: Surface { x_km: profile_km },
  }
}

fn ground_of(sketch: Sketch) -> Ground {
  solved = sketch.solved()
  Ground(solved, solved.model.surface else panic("it has a surface"))
}

fn Reading.total_m(self) -> F64 { @displacement?.total_m else panic("{@x_km} is blank") }

test "a buried vertical fault gives the textbook's arctangents, with its left side toward +z" {
  (trace, leftward) = each<(Trace, F64)>(([(0, -2), (0, -9)], 1.0), ([(0, -9), (0, -2)], -1.0))
  for reading in ground_of(slip_on(trace)).profile {
    x = leftward * reading.x_km
    expect reading.total_m().is_near(2.0 / pi * ((x / 2.0).atan() - (x / 9.0).atan()), 1e-12)
    expect reading.displacement?.from_sliding_m == 0.0
  }
}

test "slip all around a wedge moves the wedge, and nothing else" {
  ground = ground_of(slip_on([(-2.5, 0), (1, -3), (2.5, 0)], profile_km: (-20, 20)))
  for reading in ground.profile {
    expect reading.total_m().is_near(if reading.x_km.abs() < 2.5 { 2.0 } else { 0.0 }, 1e-12)
  }
}

test "the ground's slope is the xz stress change over the modulus" (i: i8) {
  x = F64(i) / 8.0
  sketch = slip_on([(0, -1), (2, -6)], profile_km: (x - 1e-5, x + 1e-5)).with_friction("B", 0)
  (solved, profile) = (sketch.solved(), ground_of(sketch).profile)
  slips_m = solved.answer.outcomes.map(outcome => outcome.state.slip_m())
  field = Field(solved.answer.problem.patches, slips_m, solved.answer.problem.solid)
  slope = (profile[40].total_m() - profile[0].total_m()) / 2e-5
  expect (30.0 * slope).is_near(field.stress_at(Vector { x, y: 0.0 }).x, 1e-6)
}

test "the part from sliding is what a weak fault adds to the total" {
  locked = ground_of(slip_on([(0, -1), (2, -6)]))
  for at, reading in ground_of(slip_on([(0, -1), (2, -6)]).with_friction("B", 0)).profile {
    added_m = reading.total_m() - locked.profile[at].total_m()
    expect added_m != 0.0
    expect reading.displacement is some(found) and found.from_sliding_m.is_near(added_m, 1e-12)
  }
}

test "by default the profile goes three times the greatest depth beyond the faults" {
  profile = ground_of(slip_on([(-1, -3), (0, -4.1)])).profile
  expect (profile[0].x_km, profile[40].x_km, profile.size) == (-13.3, 18.3, 41)
  for at, reading in profile { expect reading.x_km.is_near(-13.3 + 0.79 * F64(at), 1e-12) }
}

test "even a vast profile has both of its ends, and far away the ground is still" {
  profile = ground_of(slip_on([(3, 0), (0, -4)], profile_km: (-1e9, 0.1))).profile
  expect (profile[0].x_km, profile[40].x_km) == (-1e9, 0.1)
  expect profile[0].total_m().abs() < 1e-8
}

test "a station is blank within a quarter of a patch of its end, even a buried one" {
  (top, x, is_blank) = each(
    (0.0, 0.0, true),
    (0.0, -0.249, true),
    (0.0, 0.25, false),
    (-0.2, 0.149, true),
    (-0.2, 0.151, false),
  )

  ground = ground_of(slip_on([(0, top), (0, top - 4.0)]).with_stations([("A", x)]))
  expect (ground.stations[0].displacement is none) == is_blank
}
