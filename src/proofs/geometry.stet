// Lemmas that tie `contact` to the spots that two segments share, and `passes_near` to a distance.
part of geometry

pub proof fn inner_point_is_found(a: Segment, b: Segment, p: Int, q: Int, n: Int) {
  require share_inner_point(a, b, p, q, n)

  claim contact(a, b) is :cross | :overlap

  // The shared point is on each line, so the other segment's ends balance about that line.
  prove a.side_of(b.start) * (n - q) + a.side_of(b.end) * q == 0
  prove b.side_of(a.start) * (n - p) + b.side_of(a.end) * p == 0
  prove a.separates(b) or (a.side_of(b.start) == 0 and a.side_of(b.end) == 0)
  prove b.separates(a) or (b.side_of(a.start) == 0 and b.side_of(a.end) == 0)

  // Unless they cross, they're on one line, and either coordinate shows the overlap.
  if not a.separates(b) {
    same_axes(a, b)
    ranges_overlap(a.start.x, a.end.x, b.start.x, b.end.x, p, q, n)
    ranges_overlap(a.start.y, a.end.y, b.start.y, b.end.y, p, q, n)
    one_coordinate_decides(a, b.start)
    one_coordinate_decides(a, b.end)
    one_coordinate_decides(b, a.start)
    one_coordinate_decides(b, a.end)
  }
}

pub proof fn fraction_is_unique(segment: Segment, p: Int, q: Int, n: Int) {
  claim if segment.at(p, n) == segment.at(q, n) { p == q }
}

pub proof fn point_at_fraction(segment: Segment, point: Point, p: Int, n: Int) {
  require 0 <= p < n, segment.at(p, n) == (point.x * n, point.y * n)

  claim segment.contains(point)
  claim point != segment.end
  claim (point == segment.start) == (p == 0)

  fraction_is_unique(segment, p, 0, n)
  fraction_is_unique(segment, p, n, n)
}

// An end that's on the other segment is the point where they touch, unless they do more than touch.
proof fn contact_has_each_end(a: Segment, b: Segment) {
  claim a.contains(a.start) and a.contains(a.end) and b.contains(b.start) and b.contains(b.end)
  claim every end in [a.start, a.end, b.start, b.end] {
    if a.contains(end) and b.contains(end) {
      contact(a, b) is :cross | :overlap or contact(a, b) == :touch(end)
    }
  }
}

proof fn same_axes(a: Segment, b: Segment) {
  require a.side_of(b.start) == 0, a.side_of(b.end) == 0

  claim (a.start.x == a.end.x) == (b.start.x == b.end.x)
  claim (a.start.y == a.end.y) == (b.start.y == b.end.y)
}

proof fn ranges_overlap(a0: Int, a1: Int, b0: Int, b1: Int, p: Int, q: Int, n: Int) {
  require 0 < p < n, 0 < q < n, a0 * (n - p) + a1 * p == b0 * (n - q) + b1 * q

  claim a0 == a1 or (min(a0, a1) < max(b0, b1) and min(b0, b1) < max(a0, a1))
}

proof fn one_coordinate_decides(segment: Segment, point: Point) {
  require segment.side_of(point) == 0

  spec (from, to) = (segment.start, segment.end)
  claim if from.x != to.x and min(from.x, to.x) <= point.x <= max(from.x, to.x) {
    segment.contains(point)
  }

  claim if from.y != to.y and min(from.y, to.y) <= point.y <= max(from.y, to.y) {
    segment.contains(point)
  }
}

// Returns (p, q, n), for a spot that's p / n of the way along `a` and q / n of the way along `b`.
// Unless they cross, it's halfway between two shared ends, so it's inside any shared stretch.
pub spec fn shared_spot(a: Segment, b: Segment) -> (Int, Int, Int) {
  opaque

  if contact(a, b) is :cross { return crossing_spot(a, b) }
  (u, v) = shared_ends(a, b)
  (a_size, b_size) = (blocks(a.start, a.end), blocks(b.start, b.end))
  (
    (blocks(a.start, u) + blocks(a.start, v)) * b_size,
    (blocks(b.start, u) + blocks(b.start, v)) * a_size,
    2 * a_size * b_size,
  )
}

pub proof fn spot_is_shared(a: Segment, b: Segment, p: Int, q: Int, n: Int) {
  require contact(a, b) != :apart, (p, q, n) == shared_spot(a, b)

  claim n > 0 and 0 <= p <= n and 0 <= q <= n and a.at(p, n) == b.at(q, n)
  claim if contact(a, b) is :touch(point) {
    (if p == 0 { point == a.start })
      and (if p == n { point == a.end })
      and (if q == 0 { point == b.start })
      and (if q == n { point == b.end })
  } else {
    0 < p < n and 0 < q < n
  }

  if contact(a, b) is not :cross {
    spec (u, v) = shared_ends(a, b)
    ends_are_shared(a, b, u, v)
    midpoint_is_on(a, u, v, blocks(b.start, b.end))
    midpoint_is_on(b, u, v, blocks(a.start, a.end))
  }
}

// Where the lines meet, by Cramer's rule.
spec fn crossing_spot(a: Segment, b: Segment) -> (Int, Int, Int) {
  (p, q) = (Int(b.side_of(a.start)), -Int(a.side_of(b.start)))
  n = p - b.side_of(a.end)
  if n > 0 { (p, q, n) } else { (-p, -q, -n) }
}

// Two ends that are on both segments. They're the same point only if there's no other.
spec fn shared_ends(a: Segment, b: Segment) -> (Point, Point) {
  u = if b.contains(a.start) {
    a.start
  } else if b.contains(a.end) {
    a.end
  } else if a.contains(b.start) {
    b.start
  } else {
    b.end
  }

  if b.contains(a.end) and a.end != u { return (u, a.end) }
  if a.contains(b.start) and b.start != u { return (u, b.start) }
  (u, if a.contains(b.end) { b.end } else { u })
}

proof fn ends_are_shared(a: Segment, b: Segment, u: Point, v: Point) {
  require contact(a, b) is :touch(_) | :overlap, (u, v) == shared_ends(a, b)

  claim a.contains(u) and a.contains(v) and b.contains(u) and b.contains(v)
  claim if contact(a, b) is :touch(point) { u == point and v == point } else { u != v }

  contact_has_each_end(a, b)
}

// The distance along the grid's lines, which is a whole number.
spec fn blocks(from: Point, to: Point) -> Int { (to.x - from.x).abs() + (to.y - from.y).abs() }

proof fn midpoint_is_on(segment: Segment, u: Point, v: Point, scale: Int) {
  require segment.contains(u), segment.contains(v), scale > 0

  spec size = blocks(segment.start, segment.end)
  spec p = (blocks(segment.start, u) + blocks(segment.start, v)) * scale
  spec n = 2 * size * scale
  claim n > 0 and 0 <= p <= n
  claim segment.at(p, n) == ((u.x + v.x) * size * scale, (u.y + v.y) * size * scale)
  claim if p == 0 { u == segment.start and v == segment.start }
  claim if p == n { u == segment.end and v == segment.end }

  point_is_at_fraction(segment, u)
  point_is_at_fraction(segment, v)
}

proof fn point_is_at_fraction(segment: Segment, point: Point) {
  require segment.contains(point)

  spec (p, n) = (blocks(segment.start, point), blocks(segment.start, segment.end))
  claim n > 0 and 0 <= p <= n
  claim segment.at(p, n) == (point.x * n, point.y * n)
  claim if p == 0 { point == segment.start }
  claim if p == n { point == segment.end }
}

// The spot that's level with the point is as far from it as the line is.
proof fn foot_is_near(segment: Segment, point: Point) {
  spec (part, whole) = (Int(segment.along(point)), Int(segment.along(segment.end)))
  spec side = Int(segment.side_of(point))

  require 0 < part < whole, side * side <= 4 * whole

  claim passes_within_2_mm(segment.start, segment.end, point)

  spec (from, to) = (segment.start, segment.end)
  spec (dx, dy) = (to.x - from.x, to.y - from.y)
  spec (x, y) = segment.at(part, whole)

  // From the point to that spot is a multiple of the segment's normal.
  prove x - point.x * whole == dy * side and y - point.y * whole == -dx * side
  scaled_normal_is_short(dx, dy, side, whole)

  // So the foot of the perpendicular is the spot that's within 2 mm.
  prove is_within_2_mm_at(from, to, point, Fraction { part, whole })
}

proof fn scaled_normal_is_short(dx: Int, dy: Int, side: Int, whole: Int) {
  require whole == dx * dx + dy * dy, side * side <= 4 * whole

  claim is_within(dy * side, -dx * side, 2 * whole)

  // This is its squared length, which is then at most (2 * whole) squared.
  prove (dy * side) * (dy * side) + (dx * side) * (dx * side) == side * side * whole
}
