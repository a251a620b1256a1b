// Why the rule about pairs of legs refuses the traces that cross, and no others.
part of network

proof fn coexisting_legs_never_cross(routes: [Route], legs: [Leg]) {
  require are_legs_of(legs, routes)
  require every j in 0..legs.size {
    every i in 0..j { may_coexist(legs[i], legs[j]) }
  }

  claim not have_crossing(routes)

  prove every meeting: Meeting { not is_crossing(routes, meeting) } by {
    if is_crossing(routes, meeting) { crossing_is_found(routes, legs, meeting) }
  }
}

proof fn crossing_is_found(routes: [Route], legs: [Leg], meeting: Meeting) {
  require are_legs_of(legs, routes), is_crossing(routes, meeting)

  claim any j in 0..legs.size {
    any i in 0..j { not may_coexist(legs[i], legs[j]) }
  }

  spec (first, second, whole) = (meeting.first, meeting.second, meeting.whole)
  prove has_leg(legs, first.fault, first.index) and has_leg(legs, second.fault, second.index)
  spec i = legs.find_where(leg => leg.fault == first.fault and leg.index == first.index) else 0
  spec j = legs.find_where(leg => leg.fault == second.fault and leg.index == second.index) else 0
  geometry.fraction_is_unique(legs[i].segment, first.part, second.part, whole)

  // The places differ, so they're on different legs, and either of those may be the earlier.
  passing_legs_conflict(routes, legs[i], legs[j], first.part, second.part, whole)
  passing_legs_conflict(routes, legs[j], legs[i], second.part, first.part, whole)
}

proof fn passing_legs_conflict(routes: [Route], a: Leg, b: Leg, p: Int, q: Int, n: Int) {
  require is_leg_of(a, routes), is_leg_of(b, routes)
  require 0 <= p < n, 0 <= q < n, a.segment.at(p, n) == b.segment.at(q, n)
  require p > 0 or a.index > 0 or a.is_in_ring
  require q > 0 or b.index > 0 or b.is_in_ring

  claim not may_coexist(a, b)

  if p > 0 and q > 0 {
    geometry.inner_point_is_found(a.segment, b.segment, p, q, n)
  } else if p == 0 {
    geometry.point_at_fraction(b.segment, a.segment.start, q, n)
  } else {
    geometry.point_at_fraction(a.segment, b.segment.start, p, n)
  }
}

proof fn conflict_is_crossing(routes: [Route], a: Leg, b: Leg) {
  require is_leg_of(a, routes), is_leg_of(b, routes), comes_before(a, b), not may_coexist(a, b)

  claim have_crossing(routes)

  spec (p, q, n) = geometry.shared_spot(a.segment, b.segment)
  geometry.spot_is_shared(a.segment, b.segment, p, q, n)
  place_is_passed(routes, a, p, n)
  place_is_passed(routes, b, q, n)
  prove place_on(a, p, n) != place_on(b, q, n)
  is_witness(routes, Meeting { first: place_on(a, p, n), second: place_on(b, q, n), whole: n })
}

// A leg's end is named by the leg that follows it.
spec fn place_on(leg: Leg, part: Int, whole: Int) -> Place {
  if part < whole { return Place { fault: leg.fault, index: leg.index, part } }
  Place { fault: leg.fault, index: if leg.is_last { 0 } else { leg.index + 1 }, part: 0 }
}

proof fn place_is_passed(routes: [Route], leg: Leg, p: Int, n: Int) {
  require is_leg_of(leg, routes), 0 <= p <= n, n > 0
  require if p == 0 { not leg.has_tip_at(leg.segment.start) }
  require if p == n { not leg.has_tip_at(leg.segment.end) }

  claim passes_through(routes, place_on(leg, p, n), n)
    and spot_of(routes, place_on(leg, p, n), n) == leg.segment.at(p, n)
}

proof fn is_witness(routes: [Route], meeting: Meeting) {
  require is_crossing(routes, meeting)

  claim have_crossing(routes)
}
