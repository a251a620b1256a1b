// Points and straight segments in whole millimeters, so that no rounding decides whether two
// segments meet.

pub const max_km = 100_000  // More than twice around the Earth.
const mm_per_km = 1_000_000
const max_mm = max_km * mm_per_km

pub type Millimeters = Int where -max_mm <= it <= max_mm
pub data Point { x: Millimeters, y: Millimeters }
pub data Segment { start: Point, end: Point } where start != end

// Rounds to the nearest millimeter. Returns none if a coordinate is out of range.
pub fn Point.from_km(x: F64, y: F64) -> Point? {
  Point { x: try to_millimeters(x), y: try to_millimeters(y) }
}

fn to_millimeters(km: F64) -> Millimeters? {
  Millimeters.of(try (km * F64(mm_per_km)).round().to_int())
}

pub fn Point.x_km(self) -> F64 { F64(@x) / F64(mm_per_km) }
pub fn Point.y_km(self) -> F64 { F64(@y) / F64(mm_per_km) }

// Is positive if the point is left of the segment's line, negative if it's right of it, and zero
// if it's on it.
fn Segment.side_of(self, point: Point) -> i128 {
  i128(@end.x - @start.x) * i128(point.y - @start.y)
    - i128(@end.y - @start.y) * i128(point.x - @start.x)
}

// Whether the point is on the segment, which includes its ends.
pub fn Segment.contains(self, point: Point) -> Bool {
  @side_of(point) == 0
    and min(@start.x, @end.x) <= point.x <= max(@start.x, @end.x)
    and min(@start.y, @end.y) <= point.y <= max(@start.y, @end.y)
}

// Whether the other segment's ends are strictly on opposite sides of this one's line.
fn Segment.separates(self, other: Segment) -> Bool {
  first = @side_of(other.start)
  second = @side_of(other.end)
  (first < 0 and second > 0) or (first > 0 and second < 0)
}

pub type Contact =
  | apart
  | touch(Point)  // They share just this point, which is an end of at least one of them.
  | cross
  | overlap  // They share a stretch.

// Adds one segment's end to what's known of its contact with the other segment.
fn Contact.with_end(self, end: Point, other: Segment) -> Contact {
  if not other.contains(end) { return self }
  if self == :apart or self == :touch(end) { :touch(end) } else { :overlap }
}

pub fn contact(a: Segment, b: Segment) -> Contact {
  if a.separates(b) and b.separates(a) { return :cross }
  Contact.apart.with_end(a.start, b).with_end(a.end, b).with_end(b.start, a).with_end(b.end, a)
}

// The point that's p / n of the way along `a` is also q / n of the way along `b`, and is an end of
// neither. Ends are whole numbers, so if two segments have such a point, some fractions name one.
pub spec fn share_inner_point(a: Segment, b: Segment, p: Int, q: Int, n: Int) -> Bool {
  0 < p < n
    and 0 < q < n
    and a.start.x * (n - p) + a.end.x * p == b.start.x * (n - q) + b.end.x * q
    and a.start.y * (n - p) + a.end.y * p == b.start.y * (n - q) + b.end.y * q
}

pub proof fn inner_point_is_found(a: Segment, b: Segment, p: Int, q: Int, n: Int) {
  require share_inner_point(a, b, p, q, n)

  claim contact(a, b) is :cross | :overlap

  // The shared point is on each line, so the other segment's ends balance about that line.
  prove a.side_of(b.start) * (n - q) + a.side_of(b.end) * q == 0
  prove b.side_of(a.start) * (n - p) + b.side_of(a.end) * p == 0
  prove a.separates(b) or (a.side_of(b.start) == 0 and a.side_of(b.end) == 0)
  prove b.separates(a) or (b.side_of(a.start) == 0 and b.side_of(a.end) == 0)

  // Unless they cross, they're on one line, and either coordinate shows the overlap.
  if not a.separates(b) {
    same_axes(a, b)
    ranges_overlap(a.start.x, a.end.x, b.start.x, b.end.x, p, q, n)
    ranges_overlap(a.start.y, a.end.y, b.start.y, b.end.y, p, q, n)
    one_coordinate_decides(a, b.start)
    one_coordinate_decides(a, b.end)
    one_coordinate_decides(b, a.start)
    one_coordinate_decides(b, a.end)
  }
}

proof fn same_axes(a: Segment, b: Segment) {
  require a.side_of(b.start) == 0, a.side_of(b.end) == 0

  claim (a.start.x == a.end.x) == (b.start.x == b.end.x)
  claim (a.start.y == a.end.y) == (b.start.y == b.end.y)
}

proof fn ranges_overlap(a0: Int, a1: Int, b0: Int, b1: Int, p: Int, q: Int, n: Int) {
  require 0 < p < n, 0 < q < n, a0 * (n - p) + a1 * p == b0 * (n - q) + b1 * q

  claim a0 == a1 or (min(a0, a1) < max(b0, b1) and min(b0, b1) < max(a0, a1))
}

proof fn one_coordinate_decides(segment: Segment, point: Point) {
  require segment.side_of(point) == 0

  spec (from, to) = (segment.start, segment.end)
  claim if from.x != to.x and min(from.x, to.x) <= point.x <= max(from.x, to.x) {
    segment.contains(point)
  }

  claim if from.y != to.y and min(from.y, to.y) <= point.y <= max(from.y, to.y) {
    segment.contains(point)
  }
}
