fn segment(x0: Int, y0: Int, x1: Int, y1: Int) -> Segment {
  Segment { start: Point { x: x0, y: y0 }, end: Point { x: x1, y: y1 } }
}

test "each kind of contact" {
  base = segment(0, 0, 4, 0)
  expect contact(base, segment(2, -1, 2, 1)) == :cross
  expect contact(base, segment(2, 0, 2, 1)) == :touch(Point { x: 2, y: 0 })
  expect contact(base, segment(4, 0, 6, 0)) == :touch(Point { x: 4, y: 0 })
  expect contact(base, segment(3, 0, 6, 0)) == :overlap
  expect contact(base, segment(4, 0, 0, 0)) == :overlap
  expect contact(base, segment(5, 0, 6, 0)) == :apart
  expect contact(base, segment(5, -1, 5, 1)) == :apart
}

test "one millimeter decides, even across the whole range" {
  diagonal = segment(-max_mm, -max_mm, max_mm, max_mm)
  expect contact(diagonal, segment(-max_mm, max_mm, 7, 8)) == :apart
  expect contact(diagonal, segment(-max_mm, max_mm, 7, 7)) == :touch(Point { x: 7, y: 7 })
  expect contact(diagonal, segment(-max_mm, max_mm, 7, 6)) == :cross
}

test "near is within 2 mm, measured straight across a slanted segment" {
  (x, y) = (each(-4..=34), each(-4..=44))
  (along_mm, across_mm) = (F64(3 * x + 4 * y) / 5.0, F64(4 * x - 3 * y) / 5.0)
  expect segment(0, 0, 30, 40).passes_near(Point { x, y })
    == (0.0 < along_mm < 50.0 and across_mm.abs() <= 2.0)
}

test "nearness is exact across the whole range" {
  diagonal = segment(-max_mm, -max_mm, max_mm, max_mm)
  expect diagonal.passes_near(Point { x: 7, y: 9 })
  expect not diagonal.passes_near(each(Point { x: 7, y: 10 }, Point { x: -max_mm, y: max_mm }))
}

test "kilometers are rounded to millimeters, and have a range" {
  expect Point.from_km(0.1 + 0.2, -1.0000006) == Point { x: 300_000, y: -1_000_001 }
  expect Point.from_km(100_000.0, -100_000.0) is not none
  expect Point.from_km(each(100_000.001, F64.nan(), F64.infinity()), 0.0) is none
}

// On a grid of 3 by 3, two segments can only cross at a multiple of 1/840 of the way along each,
// since the denominator is at most 8. So listing those points finds all that they share.
const steps = 840

fn points_along(along: Segment) -> Set<(Int, Int)> {
  var points = Set<(Int, Int)>()
  for k in 0..=steps {
    points.add(
      (along.start.x * (steps - k) + along.end.x * k, along.start.y * (steps - k) + along.end.y * k)
    )
  }

  points
}

test "contact agrees with listing the shared points, for every pair on a small grid" {
  var segments = List<Segment>()
  for from in 0..9 {
    for to in 0..9 {
      if from != to { segments.push(segment(from / 3, from % 3, to / 3, to % 3)) }
    }
  }

  points = segments.map(points_along)
  for i, a in segments {
    for j, b in segments {
      expected: Contact = match points[i].intersection(points[j]).keys() {
        [] => :apart
        [only] => {
          ends = [a.start, a.end, b.start, b.end]
          shared_end = ends.first_where(end => (end.x * steps, end.y * steps) == only)
          if shared_end is some(end) { :touch(end) } else { :cross }
        }
        else => :overlap
      }

      expect contact(a, b) == expected
    }
  }
}

test "a stretch is retraced if it's over 1 m long and within 2 mm, even beyond an end" {
  base = segment(0, 0, 3000, 4000)
  cases = [
    (segment(2, 1, 605, 805), true),   // Both ends are just 2 mm across.
    (segment(2, 1, 602, 801), false),  // They're just 1 m apart.
    (segment(2, 1, 605, 803), false),
    (segment(-2, 0, 3000, 4002), true),
    (segment(-3000, -4000, 1, 1), false),
  ]

  for (other, expected) in cases {
    expect base.retraces(other) == expected and other.retraces(base) == expected
  }

  gap = each(-3..=3)
  expect segment(0, 0, 1001, 0).retraces(segment(0, gap, 1001, gap)) == (gap.abs() <= 2)
  expect segment(0, 0, 0, 1001).retraces(segment(gap, 1001, gap, 0)) == (gap.abs() <= 2)
}
