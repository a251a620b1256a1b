// The fault traces taken together, and the rule that they don't cross.
import ./geometry { Point, Segment, contact }

// One straight piece of a trace. `fault` and `index` count from 0. A ring is a trace whose last
// point is its first.
pub data Leg { fault: Size, index: Size, is_last: Bool, is_in_ring: Bool, segment: Segment }

// Whether the leg's trace starts or stops at this point of the leg. A ring goes on from every
// point, so it has no tips, and can't cross another trace at the point that it's listed from.
pub fn Leg.has_tip_at(self, point: Point) -> Bool {
  not @is_in_ring
    and ((@index == 0 and point == @segment.start) or (@is_last and point == @segment.end))
}

fn Leg.leads_into(self, next: Leg) -> Bool {
  @fault == next.fault
    and (next.index - @index == 1 or (@is_in_ring and @is_last and next.index == 0))
}

// Two legs may touch where one follows the other in a trace, or where a trace ends.
fn may_coexist(earlier: Leg, later: Leg) -> Bool {
  match contact(earlier.segment, later.segment) {
    :apart => true
    :touch(point) => earlier.leads_into(later)
      or later.leads_into(earlier)
      or earlier.has_tip_at(point)
      or later.has_tip_at(point)
    :cross | :overlap => false
  }
}

pub type Network { pub readonly legs: List<Leg> }
  claim every j in 0..@legs.size {
    every i in 0..j { may_coexist(@legs[i], @legs[j]) }
  }

pub data Crossing { earlier: Leg, later: Leg }

pub fn Network.new(take legs: List<Leg>) -> Network {
  claim if succeeds { result.legs == old legs }
  claim succeeds == every j in 0..(old legs).size {
    every i in 0..j { may_coexist((old legs)[i], (old legs)[j]) }
  }

  for j in 0..legs.size {
    for i in 0..j {
      if not may_coexist(legs[i], legs[j]) { fail Crossing { earlier: legs[i], later: legs[j] } }
    }
  }

  Network { legs }
}

// A trace has at least two points, and doesn't give the same one twice in a row.
pub type TraceError = too_short | repeated_point(index: Int)

pub fn legs_of_trace(fault: Size, points: [Point]) -> List<Leg> {
  if points.size < 2 { fail TraceError.too_short }
  is_in_ring = points[0] == points[points.size - 1]
  var legs = List<Leg>()
  for index in 0..points.size - 1 {
    (start, end) = (points[index], points[index + 1])
    if start == end { fail TraceError.repeated_point(index + 1) }
    is_last = index == points.size - 2
    legs.push(Leg { fault, index, is_last, is_in_ring, segment: Segment { start, end } })
  }

  legs
}

// No two legs of a network pass through each other or run along each other.
pub proof fn legs_never_cross(network: Network, i: Size, j: Size, p: Int, q: Int, n: Int) {
  require i < j < network.legs.size

  claim not geometry.share_inner_point(network.legs[i].segment, network.legs[j].segment, p, q, n)

  (a, b) = (network.legs[i].segment, network.legs[j].segment)
  if geometry.share_inner_point(a, b, p, q, n) { geometry.inner_point_is_found(a, b, p, q, n) }
}
