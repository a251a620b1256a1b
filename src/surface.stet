// The rule for traces under the ground surface, which is the line y = 0.
import ./geometry
import ./network { Trace }

pub table Breach | description: Str {
  above          | "goes above the surface"
  along          | "lies along the surface"
  touch          | "touches the surface at a point that isn't an end"
}

// Returns none if the trace is below the surface, but for its ends. A ring has no ends.
pub fn breach_by(trace: Trace) -> Breach? {
  claim (result is none) == is_underground(trace)

  last = trace.size - 1
  if trace.any(point => point.y > 0) { return :above }
  for at in 0..last {
    if trace[at].y == 0 and trace[at + 1].y == 0 { return :along }
  }

  for at in 0..last {
    if trace[at].y == 0 and (at > 0 or trace[0] == trace[last]) { return :touch }
  }

  none
}

pub spec fn is_underground(trace: Trace) -> Bool {
  last = trace.size - 1
  (every at, point in trace {
    point.y < 0 or (point.y == 0 and (at == 0 or at == last) and trace[0] != trace[last])
  }) and every at in 0..last { trace[at].y < 0 or trace[at + 1].y < 0 }
}

// The harm that the rule is there to rule out: some spot between a trace's points isn't in rock.
pub proof fn segments_are_in_rock(trace: Trace, index: Size, part: Int, whole: Int) {
  require is_underground(trace), index + 1 < trace.size, 0 < part < whole

  claim geometry.between(trace[index], trace[index + 1], part, whole).1 < 0
}
