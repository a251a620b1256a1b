// The path that a trace takes once its ends are joined, and the rule that it stays within 2 mm of
// the trace that was listed.
import ./geometry { Point, Segment }
import ./network { Trace }

pub type End = first | last

pub fn End.of(self, trace: Trace) -> Point { trace[@position_in(trace)] }

pub fn End.position_in(self, trace: Trace) -> Size {
  if self == :first { 0 } else { trace.size - 1 }
}

// `points` is the listed points, with junctions between them. The piece that goes on from
// `points[at]` is part of the listed segment `listed_indexes[at]`, counting from 0.
pub type Route {
  pub readonly listed: Trace,
  pub readonly points: Trace,
  pub readonly listed_indexes: List<Size>,
}
  claim follows(@listed, @points, @listed_indexes)

// Each end is within 2 mm of where it's listed. The other listed points are all there, unmoved and
// in order, and any point that's added is within 2 mm of its own segment.
spec fn follows(listed: Trace, points: Trace, indexes: [Size]) -> Bool {
  indexes.size == points.size - 1
    and indexes[0] == 0
    and indexes[indexes.size - 1] == listed.size - 2
    and geometry.are_within_2_mm(points[0], listed[0])
    and geometry.are_within_2_mm(points[points.size - 1], listed[listed.size - 1])
    and every at in 1..indexes.size {
      index = indexes[at]
      index + 1 < listed.size
        and if index == indexes[at - 1] {
          geometry.passes_within_2_mm(listed[index], listed[index + 1], points[at])
        } else {
          index == indexes[at - 1] + 1 and points[at] == listed[index]
        }
    }
}

pub fn Route.new(listed: Trace) -> Route {
  claim result.listed == listed and result.points == listed

  var listed_indexes = List<Size>()
  for index in 0..listed.size - 1 { listed_indexes.push(index) }
  Route { listed, points: listed, listed_indexes }
}

// Returns false, and leaves the end where it is, if its piece would have no length.
pub fn Route.move_end(edit self, end: End, to: Point) -> Bool {
  proved require to.is_near(end.of(@listed))
  claim @listed == old @listed

  neighbor = if end == :first { @points[1] } else { @points[@points.size - 2] }
  if to == neighbor { return false }
  var points = copy @points[..]
  points[end.position_in(@points)] = to
  @points = points
  true
}

// Bends a listed segment through the point. Nothing changes if it has that point already, or if an
// end that moved has left it too short to get there.
pub fn Route.add_junction(edit self, index: Size, point: Point) {
  proved require index + 1 < @listed.size
    and geometry.passes_within_2_mm(@listed[index], @listed[index + 1], point)
  claim @listed == old @listed

  segment = Segment { start: @listed[index], end: @listed[index + 1] }
  for at in 0..@listed_indexes.size {
    (from, to) = (@points[at], @points[at + 1])
    if @listed_indexes[at] == index
        and segment.along(from) <= segment.along(point) <= segment.along(to) {
      if point == from or point == to { return }
      @points = @points[..=at] + [point] + @points[at + 1..]
      @listed_indexes.insert(at + 1, index)
      return
    }
  }
}
