import ./ground { Displacement }

// Half of the total is from sliding.
fn reading(x_km: F64, total_m: F64?, station: Str = "") -> Reading {
  displacement =
    total_m.map(meters => Displacement { total_m: meters, from_sliding_m: meters / 2.0 })
  Reading { station, x_km, displacement }
}

// A profile whose points are 1 km apart, from x = 0.
fn small_ground(totals_m: List<F64?>) -> Ground {
  Ground {
    range: (0.0, F64(totals_m.size - 1)),
    profile: List.filled_by(totals_m.size, at => reading(F64(at), totals_m[at])),
    stations: [],
    outcrops_km: [],
  }
}

test "the curves break at a blank point and at an outcrop, and a lone point is a dot" {
  broken = Ground { ..small_ground([2.0, 4.0, none, 6.0, -4.0, -2.0]), outcrops_km: [3.5, 9.0] }
  expect Curve.total.stretches(broken)
    == [[(0.0, 2.0), (1.0, 4.0)], [(3.0, 6.0)], [(4.0, -4.0), (5.0, -2.0)]]
  expect Curve.from_sliding.stretches(broken)
    == [[(0.0, 1.0), (1.0, 2.0)], [(3.0, 3.0)], [(4.0, -2.0), (5.0, -1.0)]]
  expect draw(broken).count("<circle") == 2
}

test "the stations in range are named, and have dots unless they're blank" {
  stations = [reading(0.0, 1.0, "<Edge>"), reading(1.0, none, "Blank"), reading(1.01, 1.0, "Out")]
  picture = draw(Ground { ..small_ground([1.0, 1.0]), stations })
  for text in ["&lt;Edge&gt;", "Blank", "total", "from sliding", "x (km)", "displacement (m)"] {
    expect picture.contains(">{text}</text>")
  }

  expect not picture.contains("Out") and picture.count("<circle") == 2
}

test "the scale takes in a station that moves more than any point of the profile" {
  scale = frame_for(small_ground([1.0, 2.0]), [reading(0.5, 10.0, "A")]).y
  expect (scale.low, scale.high) == (-1.0, 11.0)
}

test "a profile that's all blank or all zero can be drawn" {
  total_m: F64? = if each(true, false) { 0.0 } else { none }
  expect not draw(small_ground([total_m, total_m])).lower_ascii().contains("nan")
}
