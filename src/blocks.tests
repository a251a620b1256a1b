import ./samples { Trace, network_in_km }

// All of a trace's patches are in the state that has its index. They're up to 1 km long.
fn is_carried(traces: List<Trace>, states: List<State>, has_surface: Bool = false) -> Bool {
  divided = patches.divide(network_in_km(traces), 1.0, 100)
  solid = Solid { shear_modulus_gpa: 30.0, has_surface }
  find_carried(divided, divided.map(patch => states[patch.leg.fault]), solid) is not none
}

test "a block is carried just if it slides the same way all around, however it's traced" {
  arch: Trace = [(0.0, 0.0), (2.0, 3.0), (4.0, 0.0)]
  base: Trace = [(4.0, 0.0), (0.0, 0.0)]
  spur: Trace = [(2.0, 3.0), (2.0, 6.0)]
  (slip_m, of_spur) = (each(1.0, -1.0), State.sliding(each(1.0, -1.0)))
  (along, against) = (State.sliding(slip_m), State.sliding(-slip_m))
  expect is_carried([arch, base, spur], [along, along, of_spur])
  expect is_carried([arch, base.reversed(), spur], [along, against, of_spur])
  for held in [against, State.stuck, State.imposed(slip_m)] {
    expect not is_carried([arch, base, spur], [along, held, of_spur])
  }
}

test "the surface closes a wedge" {
  wedge: Trace = [(0.0, 0.0), (1.0, -3.0), (2.0, 0.0)]
  has_surface = each(true, false)
  expect is_carried([wedge], [:sliding(1.0)], has_surface) == has_surface
}

test "an imposed stretch holds a wedge only if it's as long as the patches beside it" {
  (depth_km, is_short) = each((4.01, true), (4.9, true), (5.1, false))
  traces: List<Trace> = [
    [(0.0, -4.0), (0.0, -12.0)],
    [(0.0, 0.0), (0.0, -4.0)],
    [(0.0, -depth_km), (1.0, 0.0)],
  ]

  expect is_carried(traces, [:imposed(1.0), :sliding(9.0), :sliding(9.0)], true) == is_short
  expect not is_carried(traces, [:imposed(1.0), :sliding(9.0), :sliding(-9.0)], true)
}
