import ./samples { network_in_km }

test "each segment is divided evenly, and distance runs on around a bend" {
  traces = network_in_km([[(0.0, 0.0), (4.0, 0.0), (4.0, 3.0)], [(0.0, 1.0), (0.5, 1.0)]])
  patches = divide(traces, 2.0, 100)
  expect patches.map(patch => (patch.leg.fault, patch.along_km, patch.length_km()))
    == [(0, 0.0, 2.0), (0, 2.0, 2.0), (0, 4.0, 1.5), (0, 5.5, 1.5), (1, 0.0, 0.5)]
  expect patches[0].normal() == Vector { x: 0.0, y: 1.0 }
  expect patches[2].normal() == Vector { x: -1.0, y: 0.0 }
  expect patches[2].center() == Vector { x: 4.0, y: 0.75 }
}

test "rounding doesn't add a patch" {
  expect divide(network_in_km([[(0.0, 0.0), (2.1, 0.0)]]), 0.3, 100).size == 7
}

test "a junction falls between two patches" {
  traces =
    network_in_km([[(8.0, 0.0), (0.0, 0.0)], [(1.0, 0.0), (1.0, 1.0)], [(5.0, -1.0), (5.0, 0.0)]])

  expect divide(traces, 10.0, 100).filter(patch => patch.leg.fault == 0).map(patch => patch.end.x)
    == [5.0, 1.0, 0.0]
}

test "too many patches are refused before they're made" {
  traces = network_in_km([[(0.0, 0.0), (5.0, 0.0), (10.0, 0.0)]])
  expect divide(traces, 1.0, 10).size == 10
  expect divide(traces, each(1.0, 1e-6), 9) fails TooManyPatches { limit: 9, segment_count: none }
}

test "patches cover a segment with no gap, and none is too long" (x: i8, y: i8, tenths: u8) {
  end = Vector { x: F64(x) + 0.5, y: F64(y) }
  max_length_km = F64(Int(tenths) + 1) / 10.0
  patches = divide(network_in_km([[(0.0, 0.0), (end.x, end.y)]]), max_length_km, 10_000)
  var reached = Vector { x: 0.0, y: 0.0 }
  for patch in patches {
    expect patch.start == reached
    expect 0.0 < patch.length_km() <= max_length_km * (1.0 + 1e-8)
    reached = patch.end
  }

  expect reached == end
}

// Where a branch leaves a bent trace, in fifths of one of its segments, so that it's on the line.
type Fifths = Int where 0 <= it <= 5

test "patches run the whole length of each trace in order, and meet at each junction" (
  branches: [(Bool, Fifths); 3],
  tenths: u8,
) {
  var traces: List<samples.Trace> = [[(15.0, 5.0), (0.0, 0.0), (-10.0, -5.0)]]
  for (is_on_first, fifths) in branches {
    (dx, dy) = if is_on_first { (3.0, 1.0) } else { (-2.0, -1.0) }
    (x, y) = (dx * F64(fifths), dy * F64(fifths))
    traces.push_unique([(x, y + 2.0), (x, y + 0.5), (x, y)])
  }

  max_length_km = F64(Int(tenths) + 1) / 10.0
  patches = divide(network_in_km(traces), max_length_km, 10_000)
  var next = 0
  for fault, trace in traces {
    var along_km = 0.0
    for index in 0..trace.size - 1 {
      (start, end) = (as_vector(trace[index]), as_vector(trace[index + 1]))
      var reached = start, covered_km = 0.0
      while reached != end {
        patch = patches[next]
        expect (patch.leg.fault, patch.leg.index, patch.start) == (fault, index, reached)
        expect 0.0 < patch.length_km() <= max_length_km * (1.0 + 1e-8)
        expect patch.along_km.is_near(along_km + covered_km, 1e-9)
        (reached, covered_km, next) = (patch.end, covered_km + patch.length_km(), next + 1)
      }

      // Any patch that left the straight line would make the path longer.
      expect covered_km.is_near(start.distance_to(end), 1e-9)
      along_km += covered_km
    }
  }

  expect next == patches.size
  for branch in traces[1..] {
    expect patches.any(
      patch => patch.leg.fault == 0 and patch.distance_to_end(as_vector(branch[2])) == 0.0
    )
  }
}

fn as_vector(km: (F64, F64)) -> Vector { Vector { x: km.0, y: km.1 } }
