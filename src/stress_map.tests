import math { pi }
import random
import ./samples { Trace }
import ./sketches { Background, Fault, Grid, Imposed, Sketch, Surface }

const grid = Grid { x_km: (-5, 5), y_km: (-4, 4), points: 41 }

// One patch slips, from (-2, 0) to (2, 0). A short one that's too strong to slip is above it.
const sample = Sketch {
  patch_length_km: 4,
  background: Background { shear_xz_mpa: 1, shear_yz_mpa: 2, normal_mpa: 1000 },
  faults: [
    Fault("A", [(-2, 0), (2, 0)], friction: 0.6),
    Fault("B", [(0, 3), (1, 3)], friction: 0.6),
  ],
  imposed: Imposed { fault: "A", slip_m: 2 },
  map: grid,
}

fn map_of(sketch: Sketch) -> StressMap { StressMap(sketch.solved()) }

test "the points near each end are blank, even a stuck patch's, and the rest have the closed form" {
  map = map_of(sample)
  expect (map.x.count, map.y.count) == (41, 33)
  for row, changes in map.rows {
    for column, change in changes {
      (i, j) = (column - 20, row - 16)  // In quarters of a kilometer.
      is_near_a = (i.abs() - 8).pow(2) + j * j < 16
      is_on_b = j == 12 and (i == 0 or i == 4)
      expect (change is none) == (is_near_a or is_on_b)

      // yz + i xz = (modulus * slip * a / pi) / (z^2 - a^2), for the half length a.
      found = change else continue
      (x, y) = (F64(i) / 4.0, F64(j) / 4.0)
      (real, imaginary) = (x * x - y * y - 4.0, 2.0 * x * y)
      scale = 30.0 * 2.0 * 2.0 / pi / (real * real + imaginary * imaginary)
      expect found.shear_mpa.distance_to(Vector { x: -scale * imaginary, y: scale * real }) < 1e-12
      expect found.coulomb_mpa == found.shear_mpa.y
    }
  }
}

test "the Coulomb change is a shadow beside the slip and a load ahead, however it's drawn" {
  trace: Trace = each([(-2, 0), (2, 0)], [(2, 0), (-2, 0)], [(-2, 0), (-1, 1), (2, 0)])
  map = map_of(sample.with_trace("A", trace).with_slip(each(2, -2)))
  expect map.rows[0][20] is some(beside) and beside.coulomb_mpa < -1.0
  expect map.rows[16][40] is some(ahead) and ahead.coulomb_mpa > 1.0
}

test "the Coulomb change is on planes along the imposed segment, or a whole trace's chord" {
  (segment, normal) = each<(Int?, Vector)>(
    (1, Vector { x: -0.8, y: 0.6 }),
    (2, Vector { x: 1.0, y: 0.0 }),
    (none, Vector { x: 0.8, y: 0.6 }),
  )

  sense = each(1.0, -1.0)
  bent = sample.with_trace("A", [(-5, -2), (-2, 2), (-2, -6)])
  map = map_of(bent.with_imposed_segment(segment).with_slip(sense))
  changes = map.rows.flat_map(row => row.filter_map(change => change))
  expect changes.size > 1000
  for change in changes {
    expect change.coulomb_mpa.is_near(sense * change.shear_mpa.dot(normal), 1e-12)
  }
}

test "at a patch's center, the map has the stress that the solver left there" {
  var weak = sample.with_map(Grid { ..grid, points: 21 })
  weak.background.normal_mpa = 1
  change = map_of(weak).rows[14][11] else panic("B's center isn't blank")
  expect (2.0 + change.shear_mpa.y).is_near(-0.6, 1e-9)
}

test "slip around a closed trace moves the block, and changes no stress" {
  map = map_of(sample.with_trace("A", [(-2, 0), (2, 0), (0, -2), (-2, 0)]))
  expect map.rows.all(row => row.all(change => (change?.coulomb_mpa else 0.0).abs() < 1e-12))
}

test "by default the map has a margin around the faults" {
  map = map_of(sample.with_map(Grid {}))
  expect (map.x.at(0), map.x.at(200), map.x.count) == (-2.8, 2.8, 201)
  expect (map.y.at(0), map.y.at(164), map.y.count) == (-0.8, 3.8, 165)
}

test "the margin follows the faults' height if that's their longer extent" {
  tall = sample.with_trace("B", [(0, 3), (1, 10)])
  map = map_of(tall.with_map(Grid { points: 15 }))
  expect (map.x.range, map.x.count) == ((-4.0, 4.0), 9)
  expect (map.y.range, map.y.count) == ((-2.0, 12.0), 15)
}

test "a thin map still has both of its edges" {
  map = map_of(sample.with_map(Grid { ..grid, y_km: (1, 1.001) }))
  expect (map.y.at(0), map.y.at(1), map.rows.size) == (1.0, 1.001, 2)
}

test "a range that's backward or empty, or a single point, is refused" {
  map = each(
    Grid { ..grid, y_km: (4, -4) },
    Grid { ..grid, y_km: (4, 4) },
    Grid { ..grid, points: 1 },
  )
  expect sample.with_map(map).parsed() fails model.InvalidModel { .. }
}

fn random_range(edit rng: random.Rng) -> Range? {
  if rng.chance(0.2) { return none }
  low = -1000.0 * rng.float()
  (low, low + F64(10).pow(15.0 * rng.float() - 6.0))
}

test "whatever its ranges, the map has `points` along one side, and no more along the other" (
  points: model.PointCount,
  seed: u32,
) {
  var rng = random.new(seed)
  options = MapOptions { x_km: random_range(edit rng), y_km: random_range(edit rng), points }
  (x, y) = axes_for(options, sample.problem().patches, has_surface: false)
  expect max(x.count, y.count) == points
}

// One patch slips, from 1 km deep to 6.
fn section_map(map: Grid) -> StressMap {
  map_of(Sketch {
    patch_length_km: 5,
    background: Background { shear_xz_mpa: 1, normal_mpa: 1000 },
    faults: [Fault("A", [(0, -1), (0, -6)], friction: 0.6)],
    imposed: Imposed { fault: "A", slip_m: 2 },
    map,
    surface: Surface {},
  })
}

test "by default the map's top is the surface, where only the xz stress changes" {
  map = section_map(Grid { points: 15 })
  expect (map.x.range, map.y.range) == ((-1.0, 1.0), (-7.0, 0.0))
  expect map.rows[14].map(change => change is none) == [false, true, true, true, false]

  corner = map.rows[14][0] else panic("it isn't blank")
  expect corner.shear_mpa.x.is_near(30.0 * 2.0 / pi * (1.0 / 2.0 - 6.0 / 37.0), 1e-12)
  expect corner.shear_mpa.y == 0.0
}

test "however deep the map goes, its top row isn't above the surface" (seed: u32) {
  var rng = random.new(seed)
  map = section_map(Grid { y_km: (-1.0 - 9e8 * rng.float(), 0), points: 2 + rng.below(50) })
  expect -1e-6 < map.y.at(map.y.count - 1) <= 0.0
}
