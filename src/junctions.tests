import math { tau }
import random
import ./network { Crossing, Network }

// In millimeters.
type Coordinates = List<(Int, Int)>

fn routes_for(traces: List<Coordinates>) -> List<Route> {
  join(traces.map(trace => network.trace_through(trace.map(((x, y)) => Point { x, y }))))
}

// The traces once they're joined. It fails if they cross.
fn joined(traces: List<Coordinates>) -> List<Coordinates> {
  Network(routes_for(traces)).routes.map(route => route.points.map(point => (point.x, point.y)))
}

const base: Coordinates = [(0, 0), (100, 0)]

test "an end up to 2 mm short of a segment or past it is moved onto it" {
  expect joined([base, [(40, each(-2..=2)), (40, 50)]])
    == [[(0, 0), (40, 0), (100, 0)], [(40, 0), (40, 50)]]
}

test "3 mm short is a gap, and 3 mm past is a crossing" {
  expect joined([base, [(40, 3), (40, 50)]]) == [base, [(40, 3), (40, 50)]]
  expect joined([base, [(40, -3), (40, 50)]]) fails Crossing { .. }
}

test "a listed point within 2 mm is the junction, even for an end that's on the segment" {
  bent: Coordinates = [(0, 0), (50, 0), (100, 20)]
  end = each((48, 0), (50, 2), (51, -1), (50, -2))
  expect joined([[(50, 50), end], bent]) == [[(50, 50), (50, 0)], bent]
}

test "of two ends, the one listed later moves" {
  other: Coordinates = [(99, 50), (99, 1)]
  expect joined([base, other]) == [base, [(99, 50), (100, 0)]]
  expect joined([other, base]) == [other, [(0, 0), (99, 1)]]
}

test "a later end follows an earlier one onto a segment" {
  expect joined([base, [(40, 2), (20, 50)], [(42, 2), (60, 50)]])
    == [[(0, 0), (41, 1), (100, 0)], [(41, 1), (20, 50)], [(41, 1), (60, 50)]]
}

test "moves don't add up along a row of ends" {
  expect joined([base, [(102, 0), (102, 50)], [(104, 0), (200, 0)]])
    == [base, [(100, 0), (102, 50)], [(104, 0), (200, 0)]]
}

test "the two halves of an X meet, however each misses the third trace" {
  expect joined([[(40, 50), (40, each(-2..=2))], [(40, each(-2..=2)), (40, -50)], base])
    .all(trace => trace.count(((x, y)) => x == 40 and y.abs() <= 2) == 1)
}

test "two traces that both overshoot a corner meet at it" {
  expect joined([[(0, 0), (102, 0)], [(100, 50), (100, -2)]]) == [base, [(100, 50), (100, 0)]]
}

test "a trace may be joined to itself" {
  expect joined([[(0, 0), (100, 0), (100, 50), (40, each(-2..=2))]])
    == [[(0, 0), (40, 0), (100, 0), (100, 50), (40, 0)]]
}

test "a ring that just misses closing is a ring, and has no end to join" {
  nearby: Coordinates = [(-50, -2), (50, -2)]
  expect joined([nearby, [(0, 0), (20, 50), (-20, 50), each((0, 0), (0, 1), (1, -1))]])
    == [nearby, [(0, 0), (20, 50), (-20, 50), (0, 0)]]
}

test "an end moves to a ring's first point, though the ring is listed later" {
  ring: Coordinates = [(101, 0), (150, 20), (150, -20), (101, 0)]
  expect joined([base, ring]) == [[(0, 0), (101, 0)], ring]
}

test "what crosses or overlaps once it's joined is refused" {
  expect joined([base, [(40, 1), (40, 50), (60, -50)]]) fails Crossing { .. }
  expect joined([base, [(40, 1), (60, 1)]]) fails Crossing { .. }
}

test "a point that isn't an end is never joined" {
  expect joined([base, [(20, 50), (40, 1), (60, 50)]]) == [base, [(20, 50), (40, 1), (60, 50)]]
  expect joined([base, [(20, 50), (40, -1), (60, 50)]]) fails Crossing { .. }
}

test "segments of a millimeter or two are kept" {
  short: Coordinates = [(0, 0), (1, 0), (2, 0), (50, 0), (50, 1)]
  expect joined([short]) == [short]
  expect joined([[(-50, 0), (0, 0)], short]) == [[(-50, 0), (0, 0)], short]
  expect joined([base, [(40, 0), (40, 1)]]) == [[(0, 0), (40, 0), (100, 0)], [(40, 0), (40, 1)]]
}

test "an end at the edge of the range is joined" {
  edge = geometry.max_km * 1_000_000
  expect joined([[(edge, 0), (edge, 100)], [(0, 40), (edge - 1, 40)]])[1] == [(0, 40), (edge, 40)]
}

// How far the point is to the left of the line from the origin to `end`.
fn offset_mm(point: (Int, Int), end: (Int, Int)) -> F64 {
  F64(i128(end.0) * point.1 - i128(end.1) * point.0) / F64(end.0).hypot(F64(end.1))
}

fn rounded(x: F64, y: F64) -> (Int, Int) {
  (x.round().to_int() else panic("in range"), y.round().to_int() else panic("in range"))
}

test "at any angle and scale, ends within 2 mm are joined, and no others" (seed: u32) {
  var rng = random.new(seed)
  (angle, size) = (tau * rng.float(), F64(10).pow(2.0 + 8.0 * rng.float()))
  (cos, sin) = (angle.cos(), angle.sin())
  end = rounded(size * cos, size * sin)
  var traces: List<Coordinates> = [[(0, 0), end]], gaps_mm = List<F64>()
  for fraction in [0.7, 0.2, 0.5] {
    (x, y) = (fraction * F64(end.0), fraction * F64(end.1))
    (side, across) = (if rng.chance(0.5) { 1.0 } else { -1.0 }, 5.0 * rng.float() - 2.5)
    tip = rounded(x - across * sin, y + across * cos)
    traces.push([tip, rounded(x - side * size * sin, y + side * size * cos)])
    gaps_mm.push(side * offset_mm(tip, end))
  }

  if gaps_mm.any(gap_mm => gap_mm < -2.0) {
    expect joined(traces) fails Crossing { .. }
    return
  }

  found = joined(traces)
  for at, gap_mm in gaps_mm {
    branch = found[at + 1]
    expect found[0].has(branch[0]) == (gap_mm <= 2.0)
    if gap_mm > 2.0 { expect branch == traces[at + 1] }
  }
}

type Crowded = Int where 0 <= it <= 7

test "traces that crowd a few millimeters keep their segments, and are joined without a panic" (
  drawn: [[(Crowded, Crowded); 3]; 3],
) {
  var traces = List<Coordinates>()
  for points in drawn {
    var trace: Coordinates = points.map(((x, y)) => (Int(x), Int(y)))
    trace.dedup()
    if trace.size >= 2 { traces.push(trace) }
  }

  for route in routes_for(traces) {
    expect Set.of(route.listed_indexes).size == route.listed.size - 1
  }
}
