// Helpers that several modules' tests share.
import ./geometry { Point }
import ./network { Network }

pub type Trace = List<(F64, F64)>

pub fn network_in_km(traces: List<Trace>) -> Network {
  Network(
    traces.map(
      trace => network.trace_through(
        trace.map(((x, y)) => Point.from_km(x, y) else panic("a test's points are in range"))
      )
    )
  )
}
