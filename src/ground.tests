import math { pi }
import ./elastic { Field }

// Two meters of slip are imposed on the trace. A weak fault nearby slides if `friction` is 0.
fn solved_with(trace: Str, surface: Str, friction: F64 = 1e6) -> Solution {
  given = model.parse("""
    \{
      "patch_length_km": 1,
      "surface": \{ {surface} },
      "background": \{ "shear_xz_mpa": 1, "shear_yz_mpa": 0, "normal_mpa": 1 },
      "faults": [
        \{ "name": "A", "trace_km": {trace}, "friction": 1 },
        \{ "name": "B", "trace_km": [[5, -1], [6, -2]], "friction": {friction} }
      ],
      "imposed": \{ "fault": "A", "slip_m": 2 },
      "map": \{ "points": 41 }
    }
    """)

  Solution(given, 100)
}

fn ground_of(solved: Solution) -> Ground {
  Ground(solved, solved.model.surface else panic("it has a surface"))
}

fn Reading.total_m(self) -> F64 { @displacement?.total_m else panic("{@x_km} is blank") }

test "a buried vertical fault gives the textbook's arctangents, with its left side toward +z" {
  (trace, leftward) = each(("[[0, -2], [0, -9]]", 1.0), ("[[0, -9], [0, -2]]", -1.0))
  for reading in ground_of(solved_with(trace, "")).profile {
    x = leftward * reading.x_km
    expect reading.total_m().is_near(2.0 / pi * ((x / 2.0).atan() - (x / 9.0).atan()), 1e-12)
    expect reading.displacement?.from_sliding_m == 0.0
  }
}

test "slip all around a wedge moves the wedge, and nothing else" {
  ground = ground_of(solved_with("[[-2.5, 0], [1, -3], [2.5, 0]]", `"x_km": [-20, 20]`))
  for reading in ground.profile {
    expect reading.total_m().is_near(if reading.x_km.abs() < 2.5 { 2.0 } else { 0.0 }, 1e-12)
  }
}

test "the ground's slope is the xz stress change over the modulus" (i: i8) {
  x = F64(i) / 8.0
  solved = solved_with("[[0, -1], [2, -6]]", "\"x_km\": [{x - 1e-5}, {x + 1e-5}]", friction: 0.0)
  profile = ground_of(solved).profile
  slips_m = solved.outcomes.map(outcome => outcome.state.slip_m())
  field = Field(solved.problem.patches, slips_m, solved.problem.solid)
  slope = (profile[40].total_m() - profile[0].total_m()) / 2e-5
  expect (30.0 * slope).is_near(field.stress_at(Vector { x, y: 0.0 }).x, 1e-6)
}

test "the part from sliding is what a weak fault adds to the total" {
  locked = ground_of(solved_with("[[0, -1], [2, -6]]", ""))
  for at, reading in ground_of(solved_with("[[0, -1], [2, -6]]", "", friction: 0.0)).profile {
    added_m = reading.total_m() - locked.profile[at].total_m()
    expect added_m != 0.0
    expect reading.displacement is some(found) and found.from_sliding_m.is_near(added_m, 1e-12)
  }
}

test "by default the profile goes three times the greatest depth beyond the faults" {
  profile = ground_of(solved_with("[[-1, -3], [0, -4.1]]", "")).profile
  expect (profile[0].x_km, profile[40].x_km, profile.size) == (-13.3, 18.3, 41)
  for at, reading in profile { expect reading.x_km.is_near(-13.3 + 0.79 * F64(at), 1e-12) }
}

test "even a vast profile has both of its ends, and far away the ground is still" {
  profile = ground_of(solved_with("[[3, 0], [0, -4]]", `"x_km": [-1e9, 0.1]`)).profile
  expect (profile[0].x_km, profile[40].x_km) == (-1e9, 0.1)
  expect profile[0].total_m().abs() < 1e-8
}

test "a station is blank within a quarter of a patch of its end, even a buried one" {
  (top, x, is_blank) = each(
    (0.0, 0.0, true),
    (0.0, -0.249, true),
    (0.0, 0.25, false),
    (-0.2, 0.149, true),
    (-0.2, 0.151, false),
  )

  stations = "\"stations\": [\{ \"name\": \"A\", \"x_km\": {x} }]"
  ground = ground_of(solved_with("[[0, {top}], [0, {top - 4.0}]]", stations))
  expect (ground.stations[0].displacement is none) == is_blank
}
