// Points and straight segments in whole millimeters, so that no rounding decides whether two
// segments meet.
part proofs/geometry

pub const max_km = 100_000  // More than twice around the Earth.
const mm_per_km = 1_000_000
const max_mm = max_km * mm_per_km

pub type Millimeters = Int where -max_mm <= it <= max_mm
pub data Point { x: Millimeters, y: Millimeters }
pub data Segment { start: Point, end: Point } where start != end

// Rounds to the nearest millimeter. Returns none if a coordinate is out of range.
pub fn Point.from_km(x: F64, y: F64) -> Point? {
  claim if result is some(point) {
    (F64(point.x) - x * 1e6).abs() <= 0.501 and (F64(point.y) - y * 1e6).abs() <= 0.501
  }

  claim if x.abs() <= 100_000.0 and y.abs() <= 100_000.0 { result is not none }

  Point { x: try to_millimeters(x), y: try to_millimeters(y) }
}

fn to_millimeters(km: F64) -> Millimeters? {
  Millimeters.of(try (km * F64(mm_per_km)).round().to_int())
}

pub fn Point.x_km(self) -> F64 { F64(@x) / F64(mm_per_km) }
pub fn Point.y_km(self) -> F64 { F64(@y) / F64(mm_per_km) }

// Is positive if the point is left of the segment's line, negative if it's right of it, and zero
// if it's on it.
fn Segment.side_of(self, point: Point) -> i128 {
  i128(@end.x - @start.x) * i128(point.y - @start.y)
    - i128(@end.y - @start.y) * i128(point.x - @start.x)
}

// Whether the point is on the segment, which includes its ends.
pub fn Segment.contains(self, point: Point) -> Bool {
  @side_of(point) == 0
    and min(@start.x, @end.x) <= point.x <= max(@start.x, @end.x)
    and min(@start.y, @end.y) <= point.y <= max(@start.y, @end.y)
}

// How far along the segment the point is, times the segment's length.
pub fn Segment.along(self, point: Point) -> i128 {
  i128(@end.x - @start.x) * i128(point.x - @start.x)
    + i128(@end.y - @start.y) * i128(point.y - @start.y)
}

// A trace's end that's this near to another segment is meant to be on it.
pub const reach_mm = 2

pub fn Point.squared_distance_to(self, other: Point) -> i128 {
  (dx, dy) = (i128(other.x - @x), i128(other.y - @y))
  dx * dx + dy * dy
}

pub fn Point.is_near(self, other: Point) -> Bool {
  claim result == are_within_2_mm(self, other)

  // The first test only saves time.
  (other.x - @x).abs() <= reach_mm and @squared_distance_to(other) <= reach_mm * reach_mm
}

// Every point that's near this one, itself included.
pub fn Point.points_near(self) -> List<Point> {
  claim every point in result { point.is_near(self) }

  var points = List<Point>()
  for x in @x - reach_mm..=@x + reach_mm {
    for y in @y - reach_mm..=@y + reach_mm {
      if max(x.abs(), y.abs()) <= max_mm { points.push(Point { x, y }) }
    }
  }

  points.filter(point => point.is_near(self))
}

// How many millimeters the point is from the foot of the perpendicular that's dropped from `top`.
pub fn Segment.distance_to_foot(self, point: Point, top: Point) -> F64 {
  F64(@side_of(point)).hypot(F64(@along(point) - @along(top))) / F64(@along(@end)).sqrt()
}

// Whether the point is level with some spot between the segment's ends.
pub fn Segment.runs_past(self, point: Point) -> Bool { 0 < @along(point) < @along(@end) }

// Whether the point is near the segment, and not beyond either end.
pub fn Segment.passes_near(self, point: Point) -> Bool {
  claim if result { passes_within_2_mm(@start, @end, point) }

  // The side is the distance from the line times the length. If it's too large to square, it's far.
  side = @side_of(point)
  if side.abs() > 4 * reach_mm * max_mm { return false }
  is_near = @runs_past(point) and side * side <= reach_mm * reach_mm * @along(@end)
  proof if is_near { foot_is_near(self, point) }
  is_near
}

// Whether the point is near any spot on the segment, which includes its ends.
fn Segment.comes_near(self, point: Point) -> Bool {
  @passes_near(point) or @start.is_near(point) or @end.is_near(point)
}

// Segments may be near each other for this long, as they are around a junction.
const junction_mm = 1000

// Whether the two trace the same stretch, as nearly as rounding lets slanted segments do.
pub fn Segment.retraces(self, other: Segment) -> Bool {
  // This test only saves time.
  if are_apart(@start.x, @end.x, other.start.x, other.end.x)
      or are_apart(@start.y, @end.y, other.start.y, other.end.y) {
    return false
  }

  near = [@start, @end].filter(end => other.comes_near(end))
    + [other.start, other.end].filter(end => @comes_near(end))
  near.any(a => near.any(b => a.squared_distance_to(b) > junction_mm * junction_mm))
}

// Whether the ranges between two pairs of coordinates are out of each other's reach.
fn are_apart(a0: Millimeters, a1: Millimeters, b0: Millimeters, b1: Millimeters) -> Bool {
  min(a0, a1) - max(b0, b1) > reach_mm or min(b0, b1) - max(a0, a1) > reach_mm
}

// These spell out the distances, so that they share nothing with the code.
pub spec fn are_within_2_mm(a: Point, b: Point) -> Bool { is_within(a.x - b.x, a.y - b.y, 2) }

pub spec fn passes_within_2_mm(from: Point, to: Point, point: Point) -> Bool {
  opaque

  any fraction: Fraction { is_within_2_mm_at(from, to, point, fraction) }
}

spec data Fraction { part: Int, whole: Int }

spec fn is_within_2_mm_at(from: Point, to: Point, point: Point, fraction: Fraction) -> Bool {
  Fraction { part, whole } = fraction
  (x, y) = between(from, to, part, whole)
  0 < part < whole and is_within(x - point.x * whole, y - point.y * whole, 2 * whole)
}

spec fn is_within(dx: Int, dy: Int, distance: Int) -> Bool {
  dx * dx + dy * dy <= distance * distance
}

// Whether the other segment's ends are strictly on opposite sides of this one's line.
fn Segment.separates(self, other: Segment) -> Bool {
  first = @side_of(other.start)
  second = @side_of(other.end)
  (first < 0 and second > 0) or (first > 0 and second < 0)
}

pub type Contact =
  | apart
  | touch(Point)  // They share just this point, which is an end of at least one of them.
  | cross
  | overlap  // They share a stretch.

// Adds one segment's end to what's known of its contact with the other segment.
fn Contact.with_end(self, end: Point, other: Segment) -> Contact {
  if not other.contains(end) { return self }
  if self == :apart or self == :touch(end) { :touch(end) } else { :overlap }
}

pub fn contact(a: Segment, b: Segment) -> Contact {
  if a.separates(b) and b.separates(a) { return :cross }
  Contact.apart.with_end(a.start, b).with_end(a.end, b).with_end(b.start, a).with_end(b.end, a)
}

// The point that's p / n of the way along `a` is also q / n of the way along `b`, and is an end of
// neither. Ends are whole numbers, so if two segments have such a point, some fractions name one.
pub spec fn share_inner_point(a: Segment, b: Segment, p: Int, q: Int, n: Int) -> Bool {
  0 < p < n
    and 0 < q < n
    and a.start.x * (n - p) + a.end.x * p == b.start.x * (n - q) + b.end.x * q
    and a.start.y * (n - p) + a.end.y * p == b.start.y * (n - q) + b.end.y * q
}

// The coordinates, times n, of the spot that's p / n of the way from one point to another.
pub spec fn between(from: Point, to: Point, p: Int, n: Int) -> (Int, Int) {
  (from.x * (n - p) + to.x * p, from.y * (n - p) + to.y * p)
}

pub spec fn Segment.at(self, p: Int, n: Int) -> (Int, Int) { between(@start, @end, p, n) }
