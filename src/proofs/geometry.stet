// Lemmas that tie `contact` to the spots that two segments share.
part of geometry

pub proof fn inner_point_is_found(a: Segment, b: Segment, p: Int, q: Int, n: Int) {
  require share_inner_point(a, b, p, q, n)

  claim contact(a, b) is :cross | :overlap

  // The shared point is on each line, so the other segment's ends balance about that line.
  prove a.side_of(b.start) * (n - q) + a.side_of(b.end) * q == 0
  prove b.side_of(a.start) * (n - p) + b.side_of(a.end) * p == 0
  prove a.separates(b) or (a.side_of(b.start) == 0 and a.side_of(b.end) == 0)
  prove b.separates(a) or (b.side_of(a.start) == 0 and b.side_of(a.end) == 0)

  // Unless they cross, they're on one line, and either coordinate shows the overlap.
  if not a.separates(b) {
    same_axes(a, b)
    ranges_overlap(a.start.x, a.end.x, b.start.x, b.end.x, p, q, n)
    ranges_overlap(a.start.y, a.end.y, b.start.y, b.end.y, p, q, n)
    one_coordinate_decides(a, b.start)
    one_coordinate_decides(a, b.end)
    one_coordinate_decides(b, a.start)
    one_coordinate_decides(b, a.end)
  }
}

pub proof fn fraction_is_unique(segment: Segment, p: Int, q: Int, n: Int) {
  claim if segment.at(p, n) == segment.at(q, n) { p == q }
}

pub proof fn point_at_fraction(segment: Segment, point: Point, p: Int, n: Int) {
  require 0 <= p < n, segment.at(p, n) == (point.x * n, point.y * n)

  claim segment.contains(point)
  claim point != segment.end
  claim (point == segment.start) == (p == 0)

  fraction_is_unique(segment, p, 0, n)
  fraction_is_unique(segment, p, n, n)
  prove segment.side_of(point) * n == 0
}

// An end that's on the other segment is the point where they touch, unless they do more than touch.
pub proof fn contact_has_each_end(a: Segment, b: Segment) {
  claim a.contains(a.start) and a.contains(a.end) and b.contains(b.start) and b.contains(b.end)
  claim every end in [a.start, a.end, b.start, b.end] {
    if a.contains(end) and b.contains(end) {
      contact(a, b) is :cross | :overlap or contact(a, b) == :touch(end)
    }
  }
}

proof fn same_axes(a: Segment, b: Segment) {
  require a.side_of(b.start) == 0, a.side_of(b.end) == 0

  claim (a.start.x == a.end.x) == (b.start.x == b.end.x)
  claim (a.start.y == a.end.y) == (b.start.y == b.end.y)
}

proof fn ranges_overlap(a0: Int, a1: Int, b0: Int, b1: Int, p: Int, q: Int, n: Int) {
  require 0 < p < n, 0 < q < n, a0 * (n - p) + a1 * p == b0 * (n - q) + b1 * q

  claim a0 == a1 or (min(a0, a1) < max(b0, b1) and min(b0, b1) < max(a0, a1))
}

proof fn one_coordinate_decides(segment: Segment, point: Point) {
  require segment.side_of(point) == 0

  spec (from, to) = (segment.start, segment.end)
  claim if from.x != to.x and min(from.x, to.x) <= point.x <= max(from.x, to.x) {
    segment.contains(point)
  }

  claim if from.y != to.y and min(from.y, to.y) <= point.y <= max(from.y, to.y) {
    segment.contains(point)
  }
}
