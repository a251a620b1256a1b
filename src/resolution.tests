import ./samples { Trace }
import ./sketches { Background, Fault, Imposed, Sketch }

// Whether the first of two faults is unsettled. Each has its given total, and then its halved one.
fn is_unsettled(own: (F64, F64), other: (F64, F64) = (0.0, 0.0)) -> Bool {
  first = Totals { name: "A", given: own.0, halved: own.1 }
  unsettled([first, Totals { name: "B", given: other.0, halved: other.1 }]).has(first)
}

test "a total has to change by more than 10% of the larger" {
  expect not is_unsettled(each((10.0, 9.0), (9.0, 10.0), (0.0, 0.0)))
  expect is_unsettled(each((10.0, 8.99), (8.99, 10.0), (0.0, 1e-9), (1e-9, 0.0)))
}

test "it also has to change by more than 1% of the larger sum over all faults" {
  expect not is_unsettled((2.0, 1.0), other: each((98.0, 0.0), (0.0, 99.0)))
  expect is_unsettled((2.0, 1.0), other: (97.9, 98.9))
}

// Slip is imposed on A, and the background alone makes all of B slide.
fn solved_with(trace: Trace, patch_length_km: F64, event_only: Bool = false) -> Solution {
  Sketch {
    patch_length_km,
    background: Background { shear_yz_mpa: 5, normal_mpa: 1 },
    faults: [Fault("A", [(-1, 0), (-0.999999, 0)], friction: 1), Fault("B", trace, friction: 1)],
    imposed: Imposed { fault: "A", slip_m: 1 },
    event_only,
  }.solved()
}

test "1,000 sliding patches are checked, and 1,001 aren't" {
  set_time_limit(120s)
  expect warnings(solved_with([(0, 0), (1000, 0)], 1.0)) == []
  expect warnings(solved_with([(0, 0), (1001, 0)], 1.0))
    == ["the resolution is unchecked, since more than 1,000 patches slide"]
}

test "the same goes for the resting state, even if nothing slides in the event" {
  set_time_limit(120s)
  expect warnings(solved_with([(9000, 0), (10000, 0)], 1.0, event_only: true)) == []

  solved = solved_with([(9000, 0), (10001, 0)], 1.0, event_only: true)
  expect not solved.answer.outcomes.any(outcome => outcome.state is :sliding(_))
  expect warnings(solved) == ["the resolution is unchecked, since more than 1,000 patches slide"]
}

test "the shortest patch length that a model can give is halved too" {
  [warning] = warnings(solved_with([(0, 0), (0.000001, 0)], 0.000001)) else panic("B gets one")
  expect warning.starts_with(`the slip on "B" hasn't settled`)
}

test "a segment that's no longer than half a patch is missed, as README.md says" {
  expect warnings(solved_with([(0, 0), (1, 0)], 1.9)).size == 1
  expect warnings(solved_with([(0, 0), (1, 0)], 2.0)) == []
}
