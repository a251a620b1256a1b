import ./samples { network_in_km }

test "each segment is divided evenly, and distance runs on around a bend" {
  traces = network_in_km([[(0.0, 0.0), (4.0, 0.0), (4.0, 3.0)], [(0.0, 1.0), (0.5, 1.0)]])
  patches = divide(traces, 2.0, 100)
  expect patches.map(patch => (patch.leg.fault, patch.along_km, patch.length_km()))
    == [(0, 0.0, 2.0), (0, 2.0, 2.0), (0, 4.0, 1.5), (0, 5.5, 1.5), (1, 0.0, 0.5)]
  expect patches[0].normal() == Vector { x: 0.0, y: 1.0 }
  expect patches[2].normal() == Vector { x: -1.0, y: 0.0 }
  expect patches[2].center() == Vector { x: 4.0, y: 0.75 }
}

test "rounding doesn't add a patch" {
  expect divide(network_in_km([[(0.0, 0.0), (2.1, 0.0)]]), 0.3, 100).size == 7
}

test "a junction falls between two patches" {
  traces =
    network_in_km([[(8.0, 0.0), (0.0, 0.0)], [(1.0, 0.0), (1.0, 1.0)], [(5.0, -1.0), (5.0, 0.0)]])

  expect divide(traces, 10.0, 100).filter(patch => patch.leg.fault == 0).map(patch => patch.end.x)
    == [5.0, 1.0, 0.0]
}

test "too many patches are refused before they're made" {
  traces = network_in_km([[(0.0, 0.0), (5.0, 0.0), (10.0, 0.0)]])
  expect divide(traces, 1.0, 10).size == 10
  expect divide(traces, each(1.0, 1e-6), 9) fails TooManyPatches {}
}

test "patches cover a segment with no gap, and none is too long" (x: i8, y: i8, tenths: u8) {
  end = Vector { x: F64(x) + 0.5, y: F64(y) }
  max_length_km = F64(Int(tenths) + 1) / 10.0
  patches = divide(network_in_km([[(0.0, 0.0), (end.x, end.y)]]), max_length_km, 10_000)
  var reached = Vector { x: 0.0, y: 0.0 }
  for patch in patches {
    expect patch.start == reached
    expect 0.0 < patch.length_km() <= max_length_km * (1.0 + 1e-8)
    reached = patch.end
  }

  expect reached == end
}
