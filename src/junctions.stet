// Joins each trace's end to a segment that it misses by 2 mm or less, as rounding can make it do.
//
// The end moves, as nearly onto the segment as whole millimeters allow, and the segment bends to
// meet it. What's near is judged from where each was listed, so that small moves can't add up.
import ./geometry { Point, Segment, reach_mm }
import ./network { Leg, Trace }
import ./route { End, Route }

// An end of a trace, and where it's listed.
data Tip { fault: Size, end: End, point: Point }

// `host` is the listed segment that has to bend through the point.
data Junction { host: Leg, point: Point }

spec fn are_routes_of(routes: [Route], traces: [Trace]) -> Bool {
  routes.size == traces.size and every at, route in routes { route.listed == traces[at] }
}

spec fn is_tip_of(tip: Tip, traces: [Trace]) -> Bool {
  tip.fault < traces.size and tip.point == tip.end.of(traces[tip.fault])
}

spec fn is_junction_of(junction: Junction, traces: [Trace]) -> Bool {
  Junction { host, point } = junction
  trace = traces.get(host.fault) else return false
  host.index + 1 < trace.size
    and geometry.passes_within_2_mm(trace[host.index], trace[host.index + 1], point)
}

pub fn join(traces: [Trace]) -> List<Route> {
  claim are_routes_of(result, traces)

  var routes = traces.map(trace => Route(trace))
  legs = network.legs_of(routes)

  // Rings are closed first, since they have no ends to join.
  var tips = List<Tip>()
  for fault, trace in traces {
    invariant are_routes_of(routes, traces) and every tip in tips { is_tip_of(tip, traces) }

    if is_nearly_ring(trace) and routes[fault].move_end(:last, trace[0]) { continue }
    for end in End.all { tips.push(Tip { fault, end, point: end.of(trace) }) }
  }

  // Junctions are added last, so that until then each route has its points at their listed indexes.
  var junctions = List<Junction>()
  for at, tip in tips {
    invariant are_routes_of(routes, traces)
    invariant every junction in junctions { is_junction_of(junction, traces) }

    // The party is this tip, and the later ones that will follow it.
    party = tips[at..].filter(other => other.point.is_near(tip.point))
    nearby = legs.filter(leg => could_reach(leg.segment, tip.point))
    if listed_point_near(tip, party, routes, nearby) is some(point) {
      _ = routes[tip.fault].move_end(tip.end, point)
    } else if host_near(tip, party, routes, nearby) is some(host) {
      point = point_on(host.segment, tip, party)
      if routes[tip.fault].move_end(tip.end, point) { junctions.push(Junction { host, point }) }
    }
  }

  for Junction { host, point } in junctions { routes[host.fault].add_junction(host.index, point) }

  routes
}

fn is_nearly_ring(trace: Trace) -> Bool {
  trace[0].is_near(End.last.of(trace)) and not trace.all(point => point.is_near(trace[0]))
}

// A quick test, which rules out most segments. It allows for an end that has moved.
fn could_reach(segment: Segment, point: Point) -> Bool {
  (from, to, margin) = (segment.start, segment.end, 2 * reach_mm)
  min(from.x, to.x) - margin <= point.x <= max(from.x, to.x) + margin
    and min(from.y, to.y) - margin <= point.y <= max(from.y, to.y) + margin
}

// Whether the point is one of the party's own: a tip, or a point that its trace gets to while it's
// still near that tip. A party isn't joined to those.
fn is_own_point(party: [Tip], fault: Int, at: Int, routes: [Route]) -> Bool {
  trace = routes[fault].listed
  party.any(tip => {
    way = if tip.end == :first { trace[..=at] } else { trace[at..] }
    tip.fault == fault and way.all(point => point.is_near(tip.point))
  })
}

// The nearest, where an earlier end counts as being where it was moved to.
fn listed_point_near(tip: Tip, party: [Tip], routes: [Route], legs: [Leg]) -> Point? {
  claim if result is some(point) { point.is_near(tip.point) }

  places = legs.flat_map(leg => [(leg.fault, leg.index), (leg.fault, leg.index + 1)])
  nearest = try places
    .sorted_by(((fault, at)) => routes[fault].points[at].squared_distance_to(tip.point))
    .first_where(((fault, at)) => not is_own_point(party, fault, at, routes))
  point = routes[nearest.0].points[nearest.1]
  if point.is_near(tip.point) { point } else { none }
}

// The nearest segment, but one that goes on is taken before one that's about to end. The halves of
// an X can overshoot onto each other, and it's the third trace that they should end on.
fn host_near(tip: Tip, party: [Tip], routes: [Route], legs: [Leg]) -> Leg? {
  claim if result is some(leg) { legs.has(leg) }

  hosts =
    legs.filter(leg => leg.segment.passes_near(tip.point) and can_host(leg, tip, party, routes))
  hosts.min_by(leg => (could_meet(leg, tip), leg.segment.distance_to_foot(tip.point, tip.point)))
}

// An end that has already moved may have left its segment too short to get to the tip.
fn can_host(leg: Leg, tip: Tip, party: [Tip], routes: [Route]) -> Bool {
  points = routes[leg.fault].points
  Segment { start: points[leg.index], end: points[leg.index + 1] }.runs_past(tip.point)
    and not [leg.index, leg.index + 1].any(at => is_own_point(party, leg.fault, at, routes))
}

// Whether the leg's trace ends so near the tip that both could be moved to one point.
fn could_meet(leg: Leg, tip: Tip) -> Bool {
  [leg.segment.start, leg.segment.end].any(point => {
    leg.has_tip_at(point) and point.squared_distance_to(tip.point) <= (2 * reach_mm).pow(2)
  })
}

// The point that's nearest to the tip's foot on the segment, of those that the whole party can
// reach.
fn point_on(host: Segment, tip: Tip, party: [Tip]) -> Point {
  claim result.is_near(tip.point) and geometry.passes_within_2_mm(host.start, host.end, result)

  choices = tip.point.points_near().filter(point => {
    host.passes_near(point) and party.all(member => point.is_near(member.point))
  })

  choices.min_by(point => host.distance_to_foot(point, top: tip.point))
    else panic("the tip's own point will do")
}
