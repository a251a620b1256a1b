import ./axes { Axis }
import ./vector { Vector }

// A map of 3 by 2 points, 1 km apart, from its Coulomb changes.
fn small_map(rows: List<List<F64?>>) -> StressMap {
  StressMap {
    x: Axis { range: (0.0, 2.0), count: 3 },
    y: Axis { range: (0.0, 1.0), count: 2 },
    rows: rows.map(row => row.map(cell => cell.map(coulomb_mpa => Change {
      shear_mpa: Vector { x: 0.0, y: 0.0 },
      coulomb_mpa,
    }))),
  }
}

test "loading is red, unloading is blue, y runs up the page, and a blank point isn't painted" {
  map = small_map([[2.0, 2.5, none], [-2.0, 0.0, 0.05]])
  expect cells(map, band_edges(map), frame_for(map)).map(cell => cell.xml()) == [
    svg.box(-100.0, 270.0, 720.0, 360.0, "#7a0722", "none").xml(),
    svg.box(-100.0, -90.0, 360.0, 360.0, "#0b3a70", "none").xml(),
    svg.box(260.0, -90.0, 360.0, 360.0, "#e6e4e1", "none").xml(),
    svg.box(620.0, -90.0, 360.0, 360.0, "#e17b61", "none").xml(),
  ]
}

test "the key labels each band with its upper edge" {
  key = color_key(band_edges(small_map([[9.0, 9.0, 9.0], [9.0, 9.0, 9.0]])), 0.0).xml()
  expect key.contains(svg.box(0.0, 112.0, 20.0, 22.0, "#ad202f", "none").xml())
  expect key.contains(svg.label(26.0, 116.0, :start, "10").xml())
  expect key.contains(svg.label(26.0, 138.0, :start, "3").xml())
}

test "a map that's all blank or all zero can be drawn" {
  cell: F64? = if each(true, false) { 0.0 } else { none }
  picture = draw(small_map([[cell, cell, cell], [cell, cell, cell]]), [], has_surface: false)
  expect picture.contains(">1e-06</text>") and not picture.lower_ascii().contains("nan")
}
