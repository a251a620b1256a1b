import math
import random
import ./samples { Trace }
import ./sketches { Background, Imposed, Sketch, Surface, numbered }

// Each fault is named by its index.
fn sketch_of(traces: [Trace], imposed_at: Int = 0, segment: Int? = none) -> Sketch {
  Sketch {
    patch_length_km: 1,
    background: Background { normal_mpa: 1 },
    faults: numbered(traces, friction: 1),
    imposed: Imposed { fault: "{imposed_at}", segment, slip_m: 1 },
  }
}

// The faults whose patches are called too coarse, once for each warning. These models have no
// background shear, so they should get no warning of another kind.
fn coarse_faults(sketch: Sketch) -> List<Text> {
  find(sketch.parsed(), sketch.problem()).map(warning => {
    [before, name, after] = warning.split('"').list() else panic("it names one fault")
    expect before == "the patches of " and after.starts_with(" are too coarse")
    copy name
  })
}

// Whether a straight fault along the x axis is called too coarse beside this imposed trace.
fn is_warned(imposed: Trace) -> Bool {
  coarse_faults(sketch_of([[(0, 0), (4, 0)], imposed], imposed_at: 1)) != []
}

test "a trace that stops just short of a fault is warned of, anywhere along it" {
  x = F64(each(0..=80)) / 20.0
  gap_km = each(0.0, 0.000001, 0.000002, 0.000003, 0.01, 0.1)
  expect is_warned([(x, gap_km), (x, 3)]) == (gap_km > 0.000002)
}

test "a gap from end to end is warned of, from over 2 mm up to 0.2 of a patch's length" {
  gap_km = each(0.0, 0.000001, 0.000002, 0.000003, 0.19, 0.21)
  expect is_warned([(4.0 + gap_km, 0), (8, 0)]) == (0.000002 < gap_km < 0.2)
  expect is_warned([(-4, 0), (-gap_km, 0)]) == (0.000002 < gap_km < 0.2)
}

test "short segments at a junction aren't taken for a gap" {
  x = each(0.0, 2.0, 4.0)
  expect not is_warned([(x, 0), (x, 0.01), (x, 0.02), (x, 0.1), (x, 3)])
}

// The same for a fault with this trace, under a surface and far from the imposed one.
fn is_warned_underground(trace: Trace) -> Bool {
  sketch = sketch_of([trace, [(-9, -0.01), (-9, -4)]], imposed_at: 1)
  coarse_faults(Sketch { ..sketch, surface: Surface {} }) != []
}

test "a tip is warned of if it's buried by anything under 0.1 of a patch's length" {
  depth_km = each(0.0, 0.000001, 0.01, 0.099, 0.101)
  down: Trace = [(0, -depth_km), (0, -depth_km - 4.0)]
  expect is_warned_underground(each(down, down.reversed())) == (0.0 < depth_km < 0.1)
}

test "a trace that runs close under the surface is warned of, and one that dips away isn't" {
  expect is_warned_underground(each([(0, -0.05), (4, -0.05)], [(0, 0), (4, -0.1)]))
  expect not is_warned_underground(each([(0, 0), (4, -1)], [(0, 0), (0, -0.01), (0, -4)]))
}

test "a branch is warned of just if it's inside the imposed segment by less than its own patch" (
  seed: u32,
) {
  var rng = random.new(seed)
  strike = math.tau * rng.float()
  ahead = Vector { x: strike.cos(), y: strike.sin() }

  // The imposed segment runs from -2 km to 2. The branch's first segment is one patch.
  (inside_km, own_km) = (0.1 * F64(rng.below(16) - 3), 0.15 + 0.1 * F64(rng.below(9)))
  junction = ahead.times((2.0 - inside_km) * if rng.chance(0.5) { 1.0 } else { -1.0 })
  host = [-5.0, -2.0, 2.0, 5.0].map(km => ahead.times(km))
  branch = [0.0, own_km, 4.0].map(km => junction.plus(ahead.turned_left().times(km)))
  host_at = rng.below(2)

  var traces = List<Trace>()
  for trace in if host_at == 0 { [host, branch] } else { [branch, host] } {
    points = if rng.chance(0.5) { trace } else { trace.reversed() }
    traces.push(points.map(point => (point.x, point.y)))
  }

  warned = coarse_faults(sketch_of(traces, imposed_at: host_at, segment: 2))
  expect warned.has("{1 - host_at}") == (0.0 < inside_km < own_km)
}

test "a junction that's exactly a patch's length inside isn't warned of" {
  (x, is_near) = each((4.099999, true), (4.1, false), (5.9, false), (5.900001, true))
  traces: List<Trace> = [[(4, 0), (6, 0)], [(x, 0), (x, 1)]]
  expect coarse_faults(sketch_of(traces).with_patch_length(0.1)).has("1") == is_near
}

test "a trace that's imposed whole has no end at a bend, and a ring has none at all" {
  bent: List<Trace> = [[(0, 0), (4, 0), (4, -4)], [(0.1, 0), (0.1, 3)], [(3.9, 0), (3.9, 3)]]
  expect coarse_faults(sketch_of(bent)) == ["1"]
  expect coarse_faults(sketch_of(bent, segment: 1)) == ["1", "2"]

  ring: List<Trace> = [[(0, 0), (4, 0), (4, -4), (0, 0)], bent[1], bent[2]]
  expect coarse_faults(sketch_of(ring)) == []
  expect coarse_faults(sketch_of(ring, segment: 1)) == ["1", "2"]
}

test "a junction at one end of a short imposed stretch isn't warned of for the other" {
  expect coarse_faults(sketch_of([[(0, 0), (0.5, 0)], [(0, 0), (0, 3)]])) == []
}

test "a fault is warned of once for two such junctions, and even if it's the imposed one" {
  arch: Trace = [(0.1, 0), (0.1, 3), (3.9, 3), (3.9, 0)]
  expect coarse_faults(sketch_of([[(0, 0), (4, 0)], arch])) == ["1"]

  curl: Trace = [(0, 0), (4, 0), (4, 3), (0.1, 3), (0.1, 0)]
  expect coarse_faults(sketch_of([curl], segment: 1)) == ["0"]
  expect coarse_faults(sketch_of([curl])) == []
}
