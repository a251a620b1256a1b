// Turns the traces that a model lists into a network, or says what's wrong with them.
import ./geometry { Point }
import ./junctions
import ./network { Crossing, Leg, Network, Trace }
import ./patch_limit
import ./route { Route }

type TraceInKm = [(F64, F64)]

pub type Flaw =
  | out_of_range(fault: Int)
  | too_short(fault: Int)
  | repeated_point(fault: Int, index: Int)
  | clash(Clash, earlier: Leg, later: Leg)

// The ways that two legs mustn't meet.
pub table Clash | verb: Str {
  overlap       | "overlaps"
  touch         | "crosses or touches"
  cross         | "crosses"
}

pub spec fn is_trace_of(trace: [Point], listed: TraceInKm) -> Bool {
  trace.size == listed.size and every at, km in listed { Point.from_km(km.0, km.1) == trace[at] }
}

pub fn to_network(listed: [TraceInKm], max_patches: Int) -> Network {
  claim if succeeds {
    result.routes.size == listed.size
      and every at, trace_km in listed { is_trace_of(result.routes[at].listed, trace_km) }
  }

  var traces = List<Trace>()
  for fault, trace_km in listed { traces.push(rounded(trace_km, fault)) }

  // This comes first, since the rest compares the segments in pairs.
  patch_limit.check_segments(traces, max_patches)
  check_not_retraced(traces)
  Network(junctions.join(traces)) catch crossing { fail flaw_of(crossing) }
}

fn rounded(trace_km: TraceInKm, fault: Int) -> Trace {
  claim if succeeds { is_trace_of(result, trace_km) }

  var points = List<Point>()
  for (x, y) in trace_km {
    point = Point.from_km(x, y) else fail Flaw.out_of_range(fault)
    points.push(point)
  }

  network.trace_through(points) catch e {
    fail match e {
      :too_short => Flaw.too_short(fault)
      :repeated_point(index) => Flaw.repeated_point(fault, index)
    }
  }
}

// Fails if two segments trace the same stretch. It takes the traces before they're joined, since
// joining moves and splits their segments.
pub fn check_not_retraced(traces: [Trace]) {
  legs = network.legs_of(traces.map(trace => Route(trace)))
  for at, later in legs {
    for earlier in legs[..at] {
      if earlier.segment.retraces(later.segment) { fail Flaw.clash(:overlap, earlier, later) }
    }
  }
}

fn flaw_of(crossing: Crossing) -> Flaw {
  Crossing { earlier, later } = crossing
  match geometry.contact(earlier.segment, later.segment) {
    :overlap => :clash(:overlap, earlier, later)
    :touch(_) => :clash(:touch, earlier, later)
    else => :clash(:cross, earlier, later)
  }
}

// `names` has each fault's name.
pub fn Flaw.message(self, names: [Text]) -> Text {
  match self {
    :out_of_range(fault) => "\"{names[fault]}\" has a coordinate beyond {geometry.max_km} km"
    :too_short(fault) => "\"{names[fault]}\" needs at least two points"
    :repeated_point(fault, index) =>
      "point {index + 1} of \"{names[fault]}\" repeats the one before it"
    :clash(clash, earlier, later) =>
      "{describe(earlier, names)} {clash.verb} {describe(later, names)}; "
        + "traces may only meet where one of them ends"
  }
}

fn describe(leg: Leg, names: [Text]) -> Text {
  "segment {leg.listed_index + 1} of \"{names[leg.fault]}\""
}
