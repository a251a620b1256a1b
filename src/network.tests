fn network_of(traces: List<List<(Int, Int)>>) -> Network {
  Network(traces.map(trace => Route(trace_through(trace.map(((x, y)) => Point { x, y })))))
}

test "traces that cross are refused, and the two legs are named" {
  expect network_of([[(0, 0), (4, 0), (8, 0)], [(6, -1), (6, 1)]]) fails Crossing {
    earlier: Leg { fault: 0, index: 1, .. },
    later: Leg { fault: 1, index: 0, .. },
  }
}

test "a crossing can't hide at a listed point" {
  bent = [(2, -1), (2, 0), (3, 1)]
  expect network_of([[(0, 0), (4, 0)], bent]) fails Crossing { .. }
  expect network_of([[(0, 0), (2, 0), (4, 0)], bent]) fails Crossing { .. }
}

// A triangle, listed from one of its corners.
fn ring_from(corner: Int) -> List<(Int, Int)> {
  corners = [(0, 0), (2, -2), (2, 2)]
  List.filled_by(4, at => corners[(corner + at) % 3])
}

test "a trace can't pass into a ring at a corner, wherever the ring is listed from" {
  ring = ring_from(each(0..3))
  expect network_of([[(-2, 0), (1, 0)], ring]) fails Crossing { .. }
  expect network_of([ring, [(-2, 0), (0, 0), (1, 0)]]) fails Crossing { .. }
}

test "a trace may end on a ring, wherever the ring is listed from" {
  expect network_of([[(each(-2, 1), 0), (0, 0)], ring_from(each(0..3))]).legs.size == 4
}

test "traces can't share a stretch, or a point that both go on from" {
  expect network_of([[(0, 0), (4, 0)], [(3, 0), (6, 0)]]) fails Crossing { .. }
  expect network_of([[(0, 0), (4, 0)], [(0, 0), (4, 0)]]) fails Crossing { .. }
  expect network_of([[(0, 0), (4, 0)], [(1, 1), (2, 0), (3, 1)]]) fails Crossing { .. }
}

test "a trace can't cross itself or double back" {
  expect network_of([[(0, 0), (4, 0), (4, 2), (2, -2)]]) fails Crossing { .. }
  expect network_of([[(0, 0), (4, 0), (2, 0)]]) fails Crossing { .. }
}

test "a trace may bend, and may end on another" {
  second = each(0..4)
  others: List<List<(Int, Int)>> = [
    [(0, 1), (4, 1)],
    [(8, 2), (9, 2)],
    [(2, 0), (3, 3)],
    [(4, -3), (4, 0)],
  ]

  expect network_of([[(0, 0), (4, 0), (8, 2)], others[second]]).legs.size == 3
}

test "an X is accepted if one stroke is two traces that end on the other" {
  expect network_of([[(0, 0), (4, 0)], [(1, -1), (2, 0)], [(2, 0), (3, 1)]]).legs.size == 3
}

test "a trace needs two points, and each segment needs a length" {
  expect network_of([[(1, 1)]]) fails TraceError.too_short
  expect network_of([[(0, 0), (1, 1), (1, 1)]]) fails TraceError.repeated_point(2)
}
