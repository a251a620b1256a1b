import math
import random

fn has_coarse_warning(source: Str) -> Bool {
  given = model.parse(source)
  problem = Problem(given, patches.divide(given.network, given.patch_length_km, 100))
  find(given, problem).any(warning => warning.contains("too coarse"))
}

// Whether the patches of a straight fault along the x axis, 1 km long, are called too coarse.
fn is_warned(other_trace: Str) -> Bool {
  has_coarse_warning("""
    \{
      "patch_length_km": 1,
      "background": \{ "shear_xz_mpa": 0, "shear_yz_mpa": 0, "normal_mpa": 1 },
      "faults": [
        \{ "name": "A", "trace_km": [[0, 0], [4, 0]], "friction": 1 },
        \{ "name": "B", "trace_km": {other_trace}, "friction": 1 }
      ],
      "imposed": \{ "fault": "B", "slip_m": 1 }
    }
    """)
}

test "a trace that stops just short of a fault is warned of, anywhere along it" {
  x = F64(each(0..=80)) / 20.0
  gap_km = each(0.0, 0.000001, 0.000002, 0.000003, 0.01, 0.1)
  expect is_warned("[[{x}, {gap_km}], [{x}, 3]]") == (gap_km > 0.000002)
}

test "a gap from end to end is warned of, from over 2 mm up to 0.2 of a patch's length" {
  gap_km = each(0.0, 0.000001, 0.000002, 0.000003, 0.19, 0.21)
  expect is_warned("[[{4.0 + gap_km}, 0], [8, 0]]") == (0.000002 < gap_km < 0.2)
  expect is_warned("[[-4, 0], [{-gap_km}, 0]]") == (0.000002 < gap_km < 0.2)
}

test "short segments at a junction aren't taken for a gap" {
  x = each(0, 2, 4)
  expect not is_warned("[[{x}, 0], [{x}, 0.01], [{x}, 0.02], [{x}, 0.1], [{x}, 3]]")
}

// The same for a fault with this trace, under a surface and far from the imposed one.
fn is_warned_underground(trace: Str) -> Bool {
  has_coarse_warning("""
    \{
      "patch_length_km": 1,
      "surface": \{},
      "background": \{ "shear_xz_mpa": 0, "shear_yz_mpa": 0, "normal_mpa": 1 },
      "faults": [
        \{ "name": "A", "trace_km": {trace}, "friction": 1 },
        \{ "name": "B", "trace_km": [[-9, -0.01], [-9, -4]], "friction": 1 }
      ],
      "imposed": \{ "fault": "B", "slip_m": 1 }
    }
    """)
}

test "a tip is warned of if it's buried by anything under 0.1 of a patch's length" {
  depth_km = each(0.0, 0.000001, 0.01, 0.099, 0.101)
  (tip, root) = ("[0, {-depth_km}]", "[0, {-depth_km - 4.0}]")
  expect is_warned_underground(each("[{tip}, {root}]", "[{root}, {tip}]")) == (0.0 < depth_km < 0.1)
}

test "a trace that runs close under the surface is warned of, and one that dips away isn't" {
  expect is_warned_underground(each("[[0, -0.05], [4, -0.05]]", "[[0, 0], [4, -0.1]]"))
  expect not is_warned_underground(each("[[0, 0], [4, -1]]", "[[0, 0], [0, -0.01], [0, -4]]"))
}

// The faults whose patches are called too coarse, once for each warning. Each is named by its
// index.
fn coarse_faults(traces: [Text], imposed: Str, patch_length_km: F64 = 1.0) -> List<Text> {
  faults = List.filled_by(
    traces.size,
    at => "\{ \"name\": \"{at}\", \"trace_km\": {traces[at]}, \"friction\": 1 }",
  )

  given = model.parse("""
    \{
      "patch_length_km": {patch_length_km},
      "background": \{ "shear_xz_mpa": 0, "shear_yz_mpa": 0, "normal_mpa": 1 },
      "faults": [{faults.join(", ")}],
      "imposed": \{ {imposed}, "slip_m": 1 }
    }
    """)

  problem = Problem(given, patches.divide(given.network, patch_length_km, 1000))
  find(given, problem).map(warning => copy (warning.split('"').get(1) else panic("it has a name")))
}

test "a branch is warned of just if it's inside the imposed segment by less than its own patch" (
  seed: u32,
) {
  var rng = random.new(seed)
  strike = math.tau * rng.float()
  ahead = Vector { x: strike.cos(), y: strike.sin() }

  // The imposed segment runs from -2 km to 2. The branch's first segment is one patch.
  (inside_km, own_km) = (0.1 * F64(rng.below(16) - 3), 0.15 + 0.1 * F64(rng.below(9)))
  junction = ahead.times((2.0 - inside_km) * if rng.chance(0.5) { 1.0 } else { -1.0 })
  host = [-5.0, -2.0, 2.0, 5.0].map(km => ahead.times(km))
  branch = [0.0, own_km, 4.0].map(km => junction.plus(ahead.turned_left().times(km)))
  host_at = rng.below(2)

  var traces = List<Text>()
  for trace in if host_at == 0 { [host, branch] } else { [branch, host] } {
    points = if rng.chance(0.5) { trace } else { trace.reversed() }
    traces.push("[{points.map(point => "[{point.x}, {point.y}]").join(", ")}]")
  }

  warned = coarse_faults(traces, "\"fault\": \"{host_at}\", \"segment\": 2")
  expect warned.has("{1 - host_at}") == (0.0 < inside_km < own_km)
}

test "a junction that's exactly a patch's length inside isn't warned of" {
  (x, is_near) = each((4.099999, true), (4.1, false), (5.9, false), (5.900001, true))
  traces: List<Text> = ["[[4, 0], [6, 0]]", "[[{x}, 0], [{x}, 1]]"]
  expect coarse_faults(traces, `"fault": "0"`, 0.1).has("1") == is_near
}

test "a trace that's imposed whole has no end at a bend, and a ring has none at all" {
  bent: List<Text> = ["[[0, 0], [4, 0], [4, -4]]", "[[0.1, 0], [0.1, 3]]", "[[3.9, 0], [3.9, 3]]"]
  expect coarse_faults(bent, `"fault": "0"`) == ["1"]
  expect coarse_faults(bent, `"fault": "0", "segment": 1`) == ["1", "2"]

  ring: List<Text> = ["[[0, 0], [4, 0], [4, -4], [0, 0]]", bent[1], bent[2]]
  expect coarse_faults(ring, `"fault": "0"`) == []
  expect coarse_faults(ring, `"fault": "0", "segment": 1`) == ["1", "2"]
}

test "a junction at one end of a short imposed stretch isn't warned of for the other" {
  expect coarse_faults(["[[0, 0], [0.5, 0]]", "[[0, 0], [0, 3]]"], `"fault": "0"`) == []
}

test "a fault is warned of once for two such junctions, and even if it's the imposed one" {
  arch = "[[0.1, 0], [0.1, 3], [3.9, 3], [3.9, 0]]"
  expect coarse_faults(["[[0, 0], [4, 0]]", arch], `"fault": "0"`) == ["1"]

  curl = "[[0, 0], [4, 0], [4, 3], [0.1, 3], [0.1, 0]]"
  expect coarse_faults([curl], `"fault": "0", "segment": 1`) == ["0"]
  expect coarse_faults([curl], `"fault": "0"`) == []
}
