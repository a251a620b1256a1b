// Why the rule about pairs of legs refuses the traces that cross.
part of network

proof fn crossing_is_found(traces: [Trace], legs: [Leg], meeting: Meeting) {
  require are_legs_of(legs, traces), is_crossing(traces, meeting)

  claim any j in 0..legs.size {
    any i in 0..j { not may_coexist(legs[i], legs[j]) }
  }

  spec (first, second, whole) = (meeting.first, meeting.second, meeting.whole)
  prove has_leg(legs, first.fault, first.index) and has_leg(legs, second.fault, second.index)
  spec i = legs.find_where(leg => leg.fault == first.fault and leg.index == first.index) else 0
  spec j = legs.find_where(leg => leg.fault == second.fault and leg.index == second.index) else 0
  prove is_leg_of(legs[i], traces) and is_leg_of(legs[j], traces)
  geometry.fraction_is_unique(legs[i].segment, first.part, second.part, whole)
  prove i != j
  passing_legs_conflict(traces, legs[i], legs[j], first.part, second.part, whole)
  passing_legs_conflict(traces, legs[j], legs[i], second.part, first.part, whole)
  prove not may_coexist(legs[min(i, j)], legs[max(i, j)])
}

proof fn passing_legs_conflict(traces: [Trace], a: Leg, b: Leg, p: Int, q: Int, n: Int) {
  require is_leg_of(a, traces), is_leg_of(b, traces)
  require 0 <= p < n, 0 <= q < n, a.segment.at(p, n) == b.segment.at(q, n)
  require p > 0 or a.index > 0 or a.is_in_ring
  require q > 0 or b.index > 0 or b.is_in_ring

  claim not may_coexist(a, b)

  if p > 0 and q > 0 {
    geometry.inner_point_is_found(a.segment, b.segment, p, q, n)
  } else {
    prove if a.leads_into(b) { a.segment.end == b.segment.start }
    prove if b.leads_into(a) { b.segment.end == a.segment.start }
    geometry.contact_has_each_end(a.segment, b.segment)
    if p == 0 {
      geometry.point_at_fraction(b.segment, a.segment.start, q, n)
    } else {
      geometry.point_at_fraction(a.segment, b.segment.start, p, n)
    }
  }
}
