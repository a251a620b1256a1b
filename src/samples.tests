// Helpers that several modules' tests share.
import ./geometry { Point }
import ./network { Leg, Network }

pub type Trace = List<(F64, F64)>

pub fn network_in_km(traces: List<Trace>) -> Network {
  var legs = List<Leg>()
  for fault, trace in traces {
    points = trace.map(((x, y)) => Point.from_km(x, y) else panic("a test's points are in range"))
    legs.append(network.legs_of_trace(fault, points))
  }

  Network(legs)
}
