// Helpers that several modules' tests share.
import ./geometry { Point }
import ./network { Network }
import ./route { Route }

pub type Trace = List<(F64, F64)>

pub fn network_in_km(traces: List<Trace>) -> Network {
  Network(traces.map(trace => Route(network.trace_through(trace.map(point_in_km)))))
}

fn point_in_km(km: (F64, F64)) -> Point {
  Point.from_km(km.0, km.1) else panic("a test's points are in range")
}
