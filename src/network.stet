// The fault traces taken together, and the rule that they don't cross.
import ./geometry { Point, Segment, contact }
import ./route { Route }

part proofs/network

// A trace has at least two points, and doesn't give the same one twice in a row.
pub type Trace = List<Point> where it.size >= 2 and every at in 1..it.size { it[at - 1] != it[at] }
pub type TraceError = too_short | repeated_point(index: Int)

pub fn trace_through(points: [Point]) -> Trace {
  claim if succeeds { result == points }
  claim succeeds
    == (points.size >= 2 and every at in 1..points.size { points[at - 1] != points[at] })

  if points.size < 2 { fail TraceError.too_short }
  for at in 1..points.size {
    if points[at - 1] == points[at] { fail TraceError.repeated_point(at) }
  }

  copy points
}

// One straight piece of a trace. Junctions split a listed segment into several, which share its
// `listed_index`. All three numbers count from 0. A ring is a trace whose last point is its first.
pub data Leg {
  fault: Size,
  index: Size,
  listed_index: Size,
  is_last: Bool,
  is_in_ring: Bool,
  segment: Segment,
}

// Whether the leg's trace starts or stops at this point of the leg. A ring goes on from every
// point, so it has no tips, and can't cross another trace at the point that it's listed from.
pub fn Leg.has_tip_at(self, point: Point) -> Bool {
  not @is_in_ring
    and ((@index == 0 and point == @segment.start) or (@is_last and point == @segment.end))
}

fn Leg.leads_into(self, next: Leg) -> Bool {
  @fault == next.fault
    and (next.index - @index == 1 or (@is_in_ring and @is_last and next.index == 0))
}

// Two legs may touch where one follows the other in a trace, or where a trace ends.
fn may_coexist(earlier: Leg, later: Leg) -> Bool {
  match contact(earlier.segment, later.segment) {
    :apart => true
    :touch(point) => earlier.leads_into(later)
      or later.leads_into(earlier)
      or earlier.has_tip_at(point)
      or later.has_tip_at(point)
    :cross | :overlap => false
  }
}

// The legs are the routes' pieces: all of them, each once, in order, and nothing else.
pub type Network { pub readonly routes: List<Route>, pub readonly legs: List<Leg> }
  claim are_legs_of(@legs, @routes)
  claim every j in 0..@legs.size {
    every i in 0..j { may_coexist(@legs[i], @legs[j]) }
  }

pub spec fn are_legs_of(legs: [Leg], routes: [Route]) -> Bool {
  (every leg in legs { is_leg_of(leg, routes) })
    and (every fault, route in routes {
      every index in 0..route.points.size - 1 { has_leg(legs, fault, index) }
    })
    and every j in 0..legs.size {
      every i in 0..j { comes_before(legs[i], legs[j]) }
    }
}

pub spec fn is_leg_of(leg: Leg, routes: [Route]) -> Bool {
  route = routes.get(leg.fault) else return false
  points = route.points
  leg.index + 1 < points.size
    and leg.listed_index == route.listed_indexes[leg.index]
    and leg.segment.start == points[leg.index]
    and leg.segment.end == points[leg.index + 1]
    and leg.is_last == (leg.index + 2 == points.size)
    and leg.is_in_ring == (points[0] == points[points.size - 1])
}

pub spec fn has_leg(legs: [Leg], fault: Int, index: Int) -> Bool {
  any leg in legs { leg.fault == fault and leg.index == index }
}

spec fn comes_before(a: Leg, b: Leg) -> Bool {
  a.fault < b.fault or (a.fault == b.fault and a.index < b.index)
}

// What it means for traces to cross, in terms of their points alone: some spot is passed through
// twice, by two traces or by one. Ending at a spot isn't passing through it.
pub spec fn have_crossing(routes: [Route]) -> Bool {
  any meeting: Meeting { is_crossing(routes, meeting) }
}

// A place on a trace is `part / whole` of the way along one of its segments. Ends are whole
// numbers, so if two segments share any spot, or any inner one, they share one that's named so.
pub spec data Place { fault: Int, index: Int, part: Int }
pub spec data Meeting { first: Place, second: Place, whole: Int }

pub spec fn is_crossing(routes: [Route], meeting: Meeting) -> Bool {
  Meeting { first, second, whole } = meeting
  first != second
    and passes_through(routes, first, whole)
    and passes_through(routes, second, whole)
    and spot_of(routes, first, whole) == spot_of(routes, second, whole)
}

// A listed point belongs to the segment that starts there, so that each place has one name. That
// leaves out a trace's last point, and its first only counts if the trace comes back to it.
spec fn passes_through(routes: [Route], place: Place, whole: Int) -> Bool {
  if not (0 <= place.fault < routes.size) { return false }
  points = routes[place.fault].points
  0 <= place.index < points.size - 1
    and 0 <= place.part < whole
    and (place.part > 0 or place.index > 0 or points[0] == points[points.size - 1])
}

// The place's coordinates, times `whole`.
spec fn spot_of(routes: [Route], place: Place, whole: Int) -> (Int, Int) {
  require passes_through(routes, place, whole)

  points = routes[place.fault].points
  geometry.between(points[place.index], points[place.index + 1], place.part, whole)
}

pub data Crossing { earlier: Leg, later: Leg }

pub fn Network.new(take routes: List<Route>) -> Network {
  claim if succeeds { result.routes == old routes }
  claim succeeds == every j in 0..legs_of(old routes).size {
    every i in 0..j { may_coexist(legs_of(old routes)[i], legs_of(old routes)[j]) }
  }

  // The same again without `may_coexist`. Traces are refused if they cross, and only then.
  claim succeeds == not have_crossing(old routes)

  legs = legs_of(routes)
  for j in 0..legs.size {
    for i in 0..j {
      if not may_coexist(legs[i], legs[j]) {
        proof conflict_is_crossing(routes, legs[i], legs[j])
        fail Crossing { earlier: legs[i], later: legs[j] }
      }
    }
  }

  proof coexisting_legs_never_cross(routes, legs)
  Network { routes, legs }
}

pub fn legs_of(routes: [Route]) -> List<Leg> {
  claim are_legs_of(result, routes)

  var legs = List<Leg>()
  for fault, route in routes {
    points = route.points
    legs.append(List.filled_by(points.size - 1, index => Leg {
      fault,
      index,
      listed_index: route.listed_indexes[index],
      is_last: index == points.size - 2,
      is_in_ring: points[0] == points[points.size - 1],
      segment: Segment { start: points[index], end: points[index + 1] },
    }))
  }

  legs
}

// No network has a crossing, whether inside its segments or at a listed point.
pub proof fn traces_never_cross(network: Network) {
  claim not have_crossing(network.routes)

  coexisting_legs_never_cross(network.routes, network.legs)
}
