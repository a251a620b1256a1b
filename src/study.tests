import csv
import math { tau }
import random
import ./samples { Trace }
import ./sketches { Background, Fault, Grid, Imposed, Sketch, Station, Surface, numbered }
import ./vector { Vector }

// Values at the ends of their ranges, where a formula or a picture's scale could overflow.
table Magnitude | value: F64 {
  least         | 0.000001
  ordinary      | 1.5
  greatest      | 1e9
}

table Layout | first: Trace                    | second: Trace {
  tiny       | [(0, 0), (0.000001, 0)]         | [(0.000001, 0), (0.000002, 0.000001)]
  tiny_far   | [(99999, 0), (99999.000001, 0)] | [(99999, 0.000002), (99999, 0.000001)]
  ordinary   | [(0, 0), (3, 0)]                | [(3, 0), (3.000001, 0), (8, 1)]
  huge       | [(-1e5, -1e5), (1e5, 1e5)]      | [(0, 0), (1e5, -1e5)]
}

table View | map: Grid {
  default  | Grid { points: 4 }
  vast     | Grid { points: 4, x_km: (-1e9, 1e9), y_km: (0, 0.000001) }
  remote   | Grid { points: 4, x_km: (999999999.999999, 1e9), y_km: (0, 0.000001) }
}

fn expect_finite(sketch: Sketch, file_count: Int, is_vast: Bool) {
  results = run(sketch.json(), Limits { patches: 50, map_points: 4 }) catch failure {
    match failure {
      :refused(message) => expect message.starts_with("there would be more than 50 patches")
      // Only stresses too large for a float to hold to a pascal may go unsolved here.
      :unsolved(_) => expect is_vast
    }

    return
  }

  expect results.files.size == file_count
  for file in results.files {
    text = file.contents.lower_ascii()
    expect not text.contains("nan") and not text.contains("inf")
  }
}

test "extreme values give finite results, or a failure that says why" (
  layout: Layout,
  view: View,
  sizes: [Magnitude; 5],
) {
  sketch = Sketch {
    shear_modulus_gpa: sizes[0].value,
    patch_length_km: sizes[1].value,
    background: Background { shear_yz_mpa: -sizes[2].value, normal_mpa: 1 },
    faults: [
      Fault("A", layout.first, friction: 0),
      Fault("B", layout.second, friction: sizes[3].value),
    ],
    imposed: Imposed { fault: "A", slip_m: sizes[4].value },
    map: view.map,
  }

  expect_finite(sketch, file_count: 4, is_vast: [sizes[0], sizes[2], sizes[4]].has(:greatest))
}

table Section | first: Trace                      | second: Trace {
  tiny        | [(0, 0), (0, -0.000001)]          | [(0.000003, -0.000001), (0.000004, 0)]
  tiny_deep   | [(0, -99999), (0.000001, -99999)] | [(0.000004, -99999), (0.000005, -99999)]
  ordinary    | [(0, -1), (0, -3)]                | [(0, -1), (2, -0.000001)]
  huge        | [(-1e5, -1e5), (1e5, 0)]          | [(0, -5e4), (1e5, -1e5)]
}

test "extreme values under a surface give finite results too" (
  section: Section,
  sizes: [Magnitude; 5],
) {
  x_km = each<(F64, F64)?>(none, (-1e9, 1e9), (999999999.999999, 1e9), (0, 1e-7))
  sketch = Sketch {
    shear_modulus_gpa: sizes[0].value,
    patch_length_km: sizes[1].value,
    background: Background {
      shear_xz_mpa_per_km: -sizes[2].value,
      normal_mpa: 0,
      normal_mpa_per_km: sizes[3].value,
    },
    faults: [Fault("A", section.first, friction: 1e9), Fault("B", section.second, friction: 0.1)],
    imposed: Imposed { fault: "A", slip_m: sizes[4].value },
    map: Grid { points: 4 },
    surface: Surface { x_km, stations: [Station { name: "S", x_km: 1e9 }] },
  }

  expect_finite(sketch, file_count: 6, is_vast: [sizes[0], sizes[2], sizes[4]].has(:greatest))
}

fn Vector.ahead(self, distance_km: F64, angle: F64) -> Vector {
  @plus(Vector { x: angle.cos(), y: angle.sin() }.times(distance_km))
}

// The results for faults with these traces, each named by its index. The first is imposed.
fn results_for(traces: [List<Vector>], patch_length_km: F64 = 1.0) -> Results {
  sketch = Sketch {
    patch_length_km,
    background: Background { shear_xz_mpa: 1, shear_yz_mpa: 1.5, normal_mpa: 20 },
    faults: numbered(traces.map(trace => trace.map(point => (point.x, point.y))), friction: 0.1),
    imposed: Imposed { fault: "0", slip_m: 2 },
    map: Grid { points: 2 },
  }

  run(sketch.json(), Limits { patches: 100, map_points: 2 })
}

fn Results.patch_rows(self) -> List<List<Text>> { copy csv.rows(@files[0].contents, ',')[1..] }

fn number_in(cell: Str) -> F64 { cell.to_float() else panic("{cell} isn't a number") }

test "ends that just miss a segment give the results of listing their junctions" (seed: u32) {
  var rng = random.new(seed)
  start = Vector { x: 1.0 + rng.float(), y: rng.float() }
  strike = rng.float() - 0.5

  // No length is near a whole number of patches, where a millimeter would add one.
  junctions = [1.5, 4.0, 6.5].map(km => start.ahead(km + 0.2 * rng.float(), strike))
  end = start.ahead(9.0, strike)
  var missing: List<List<Vector>> = [[start, end]]
  var listing: List<List<Vector>> = [[start] + junctions + [end]]
  for junction in junctions {
    angle = strike + (1.3 + 0.4 * rng.float()) * if rng.chance(0.5) { 1.0 } else { -1.0 }
    far = junction.ahead(2.5, angle)

    // Rounding moves the end and the segment by up to 0.71 mm each.
    near = junction.ahead(0.58e-6 * rng.float(), tau * rng.float())
    (is_reversed, at) = (rng.chance(0.5), rng.below(missing.size + 1))
    missing.insert(at, if is_reversed { [far, near] } else { [near, far] })
    listing.insert(at, if is_reversed { [far, junction] } else { [junction, far] })
  }

  (found, expected) = (results_for(missing).patch_rows(), results_for(listing).patch_rows())
  expect found.size == expected.size
  for at, row in found {
    expect row[0] == expected[at][0] and row[1] == "1"
    for column in [2, 3, 4, 5, 7] {  // The patch's place, length and slip.
      expect number_in(row[column]).is_near(number_in(expected[at][column]), 1e-4)
    }
  }
}

// Each fault's slip times length, as a reader of patches.csv would add it up.
fn Results.totals(self, fault_count: Int) -> List<F64> {
  rows = @patch_rows().filter(row => row[6] != "imposed")
  List.filled_by(fault_count, fault => {
    rows.filter(row => row[0] == "{fault}").sum(row => number_in(row[7]).abs() * number_in(row[5]))
  })
}

test "a fault is called unsettled just if a run with half the patch length shows it" (seed: u32) {
  var rng = random.new(seed)
  origin = Vector { x: 0.0, y: 0.0 }
  var traces: List<List<Vector>> = [[origin.ahead(-6.0, 0.0), origin]]
  for bearing in [-1.2, -0.2, 0.8, 1.8] {
    angle = bearing + 0.6 * rng.float()
    start = origin.ahead(if rng.chance(0.5) { 0.0 } else { 6.0 * rng.float() }, angle)
    end = start.ahead(0.3 + 4.0 * rng.float(), angle)
    traces.push(if rng.chance(0.5) { [start, end] } else { [end, start] })
  }

  length_km = 0.5 + rng.float()
  results = results_for(traces, length_km)
  (given, halved) = (results.totals(5), results_for(traces, length_km / 2.0).totals(5))
  unsettled = List.filled_by(5, at => at).filter(at => {
    min(given[at], halved[at]) < 0.9 * max(given[at], halved[at])
      and 100.0 * (given[at] - halved[at]).abs() > max(given.sum(), halved.sum())
  })

  warned = results.warnings.filter(warning => warning.contains("settled"))
  expect warned.size == unsettled.size
  for at, fault in unsettled {
    expect warned[at].contains("\"{fault}\"")
    numbers = warned[at].words().filter_map(word => word.to_float())
    expect numbers.size == 2
    for column, total in [given[fault], halved[fault]] {
      expect (numbers[column] - total).abs() <= 0.005 * total  // It's given to three digits.
    }
  }
}

// Three bent faults side by side, of which the first is imposed. The background puts up to 11 MPa
// on them, and the same seed gives the same faults.
data Scene { seed: u32, slip_m: F64, least_strength_mpa: F64 = 8.0 }

fn Scene.results(self, event_only: Bool) -> Results {
  var rng = random.new(@seed), faults = List<Fault>()
  for at in 0..3 {
    top = 12.0 * rng.float()
    points = List.filled_by(3, i => (2.5 * F64(at) + rng.float(), -top - 2.0 * F64(i)))
    trace = if rng.chance(0.5) { points } else { points.reversed() }
    faults.push(Fault("{at}", trace, friction: @least_strength_mpa + 3.0 * rng.float()))
  }

  sketch = Sketch {
    patch_length_km: 1,
    background: Background { shear_xz_mpa: 11, normal_mpa: 1 },
    faults,
    imposed: Imposed { fault: "0", slip_m: @slip_m },
    map: Grid { points: 6 },
    surface: if rng.chance(0.5) { Surface {} } else { none },
    event_only,
  }

  run(sketch.json(), Limits { patches: 100, map_points: 6 })
}

// Every slip, stress change and displacement in the tables, but for the blank ones. The Coulomb
// change is in the sense of the run's own slip, so comparing two runs may need it turned.
fn Results.changes(self, coulomb_sense: F64 = 1.0) -> List<F64> {
  var changes = @patch_rows().flat_map(row => [number_in(row[7]), number_in(row[9])])
  for file in @files[1..].filter(each => each.name.ends_with(".csv")) {
    for row in csv.rows(file.contents, ',')[1..].filter(cells => cells[2] != "") {
      changes.extend([number_in(row[2]), number_in(row[3])])
      if row.get(4) is some(coulomb) { changes.push(coulomb_sense * number_in(coulomb)) }
    }
  }

  changes
}

test "the event is the difference of two runs, unless that breaks the friction law" (seed: u32) {
  scene = Scene { seed, slip_m: each(-1.0, 0.1, 1.0) }
  (whole, event) = (scene.results(event_only: false), scene.results(event_only: true))
  resting = Scene { ..scene, slip_m: 0.0 }.results(event_only: false)
  (before, after) = (resting.patch_rows(), whole.patch_rows())
  expect event.patch_rows().map(row => row[8]) == before.map(row => row[10])
  expect not event.warnings.any(warning => warning.contains("background"))

  for at, row in after {
    added_m = number_in(row[7]) - number_in(before[at][7])
    driving_mpa = added_m.sign() * number_in(row[10])
    if row[6] != "imposed" and added_m != 0.0 and driving_mpa < number_in(row[11]) - 1e-6 { return }
  }

  (found, of_whole) = (event.changes(), whole.changes())
  of_resting = resting.changes(coulomb_sense: scene.slip_m.sign())
  expect found.size == of_whole.size
  for at, change in found { expect change.is_near(of_whole[at] - of_resting[at], 1e-5) }
}

test "an event with no slip moves nothing, and changes no stress" (seed: u32) {
  results = Scene { seed, slip_m: 0.0, least_strength_mpa: 0.0 }.results(event_only: true)
  expect results.changes().all(change => change == 0.0)
  expect results.patch_rows().all(row => row[6] != "sliding")
}

test "event_only changes no result if no fault is overloaded" (seed: u32) {
  scene = Scene { seed, slip_m: each(-3.0, 1.0), least_strength_mpa: 11.0 }
  expect scene.results(event_only: true) == scene.results(event_only: false)
}
