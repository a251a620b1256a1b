fn has_coarse_warning(source: Str) -> Bool {
  given = model.parse(source)
  problem = Problem(given, patches.divide(given.network, given.patch_length_km, 100))
  find(given, problem).any(warning => warning.contains("too coarse"))
}

// Whether the patches of a straight fault along the x axis, 1 km long, are called too coarse.
fn is_warned(other_trace: Str) -> Bool {
  has_coarse_warning("""
    \{
      "patch_length_km": 1,
      "background": \{ "shear_xz_mpa": 0, "shear_yz_mpa": 0, "normal_mpa": 1 },
      "faults": [
        \{ "name": "A", "trace_km": [[0, 0], [4, 0]], "friction": 1 },
        \{ "name": "B", "trace_km": {other_trace}, "friction": 1 }
      ],
      "imposed": \{ "fault": "B", "slip_m": 1 }
    }
    """)
}

test "a trace that stops just short of a fault is warned of, anywhere along it" {
  x = F64(each(0..=80)) / 20.0
  gap_km = each(0.0, 0.000001, 0.000002, 0.000003, 0.01, 0.1)
  expect is_warned("[[{x}, {gap_km}], [{x}, 3]]") == (gap_km > 0.000002)
}

test "a gap from end to end is warned of, from over 2 mm up to 0.2 of a patch's length" {
  gap_km = each(0.0, 0.000001, 0.000002, 0.000003, 0.19, 0.21)
  expect is_warned("[[{4.0 + gap_km}, 0], [8, 0]]") == (0.000002 < gap_km < 0.2)
  expect is_warned("[[-4, 0], [{-gap_km}, 0]]") == (0.000002 < gap_km < 0.2)
}

test "short segments at a junction aren't taken for a gap" {
  x = each(0, 2, 4)
  expect not is_warned("[[{x}, 0], [{x}, 0.01], [{x}, 0.02], [{x}, 0.1], [{x}, 3]]")
}

// The same for a fault with this trace, under a surface and far from the imposed one.
fn is_warned_underground(trace: Str) -> Bool {
  has_coarse_warning("""
    \{
      "patch_length_km": 1,
      "surface": \{},
      "background": \{ "shear_xz_mpa": 0, "shear_yz_mpa": 0, "normal_mpa": 1 },
      "faults": [
        \{ "name": "A", "trace_km": {trace}, "friction": 1 },
        \{ "name": "B", "trace_km": [[-9, -0.01], [-9, -4]], "friction": 1 }
      ],
      "imposed": \{ "fault": "B", "slip_m": 1 }
    }
    """)
}

test "a tip is warned of if it's buried by anything under 0.1 of a patch's length" {
  depth_km = each(0.0, 0.000001, 0.01, 0.099, 0.101)
  (tip, root) = ("[0, {-depth_km}]", "[0, {-depth_km - 4.0}]")
  expect is_warned_underground(each("[{tip}, {root}]", "[{root}, {tip}]")) == (0.0 < depth_km < 0.1)
}

test "a trace that runs close under the surface is warned of, and one that dips away isn't" {
  expect is_warned_underground(each("[[0, -0.05], [4, -0.05]]", "[[0, 0], [4, -0.1]]"))
  expect not is_warned_underground(each("[[0, 0], [4, -1]]", "[[0, 0], [0, -0.01], [0, -4]]"))
}
