import csv
import math { tau }
import random
import ./vector { Vector }

// Values at the ends of their ranges, where a formula or a picture's scale could overflow.
table Magnitude | text: Str {
  least         | "0.000001"
  ordinary      | "1.5"
  greatest      | "1e9"
}

table Layout | first: Str                        | second: Str {
  tiny       | "[[0, 0], [0.000001, 0]]"         | "[[0.000001, 0], [0.000002, 0.000001]]"
  tiny_far   | "[[99999, 0], [99999.000001, 0]]" | "[[99999, 0.000002], [99999, 0.000001]]"
  ordinary   | "[[0, 0], [3, 0]]"                | "[[3, 0], [3.000001, 0], [8, 1]]"
  huge       | "[[-1e5, -1e5], [1e5, 1e5]]"      | "[[0, 0], [1e5, -1e5]]"
}

table View | ranges: Str {
  default  | ""
  vast     | `, "x_km": [-1e9, 1e9], "y_km": [0, 0.000001]`
  remote   | `, "x_km": [999999999.999999, 1e9], "y_km": [0, 0.000001]`
}

test "extreme values give finite results, or a failure that says why" (
  layout: Layout,
  view: View,
  sizes: [Magnitude; 5],
) {
  source = """
    \{
      "shear_modulus_gpa": {sizes[0].text},
      "patch_length_km": {sizes[1].text},
      "background": \{ "shear_xz_mpa": 0, "shear_yz_mpa": -{sizes[2].text}, "normal_mpa": 1 },
      "faults": [
        \{ "name": "A", "trace_km": {layout.first}, "friction": 0 },
        \{ "name": "B", "trace_km": {layout.second}, "friction": {sizes[3].text} }
      ],
      "imposed": \{ "fault": "A", "slip_m": {sizes[4].text} },
      "map": \{ "points": 4 {view.ranges} }
    }
    """

  results = run(source, 50) catch failure {
    match failure {
      :refused(message) => expect message.starts_with("there would be more than 50 patches")
      // Only stresses too large for a float to hold to a pascal may go unsolved here.
      :unsolved(_) => expect [sizes[0], sizes[2], sizes[4]].has(:greatest)
    }

    return
  }

  expect results.files.size == 4
  for file in results.files {
    text = file.contents.lower_ascii()
    expect not text.contains("nan") and not text.contains("inf")
  }
}

fn Vector.ahead(self, distance_km: F64, angle: F64) -> Vector {
  @plus(Vector { x: angle.cos(), y: angle.sin() }.times(distance_km))
}

// The rows of patches.csv for faults with these traces, of which the first is imposed.
fn patch_rows(traces: [List<Vector>]) -> List<List<Text>> {
  faults = List.filled_by(traces.size, at => {
    points = traces[at].map(point => "[{point.x}, {point.y}]").join(", ")
    "\{ \"name\": \"{at}\", \"trace_km\": [{points}], \"friction\": 0.1 }"
  })

  source = """
    \{
      "patch_length_km": 1,
      "background": \{ "shear_xz_mpa": 1, "shear_yz_mpa": 1.5, "normal_mpa": 20 },
      "faults": [{faults.join(", ")}],
      "imposed": \{ "fault": "0", "slip_m": 2 },
      "map": \{ "points": 2 }
    }
    """

  copy csv.rows(run(source, 100).files[0].contents, ',')[1..]
}

fn number_in(cell: Str) -> F64 { cell.to_float() else panic("{cell} isn't a number") }

test "ends that just miss a segment give the results of listing their junctions" (seed: u32) {
  var rng = random.new(seed)
  start = Vector { x: 1.0 + rng.float(), y: rng.float() }
  strike = rng.float() - 0.5

  // No length is near a whole number of patches, where a millimeter would add one.
  junctions = [1.5, 4.0, 6.5].map(km => start.ahead(km + 0.2 * rng.float(), strike))
  end = start.ahead(9.0, strike)
  var missing: List<List<Vector>> = [[start, end]]
  var listing: List<List<Vector>> = [[start] + junctions + [end]]
  for junction in junctions {
    angle = strike + (1.3 + 0.4 * rng.float()) * if rng.chance(0.5) { 1.0 } else { -1.0 }
    far = junction.ahead(2.5, angle)

    // Rounding moves the end and the segment by up to 0.71 mm each.
    near = junction.ahead(0.58e-6 * rng.float(), tau * rng.float())
    (is_reversed, at) = (rng.chance(0.5), rng.below(missing.size + 1))
    missing.insert(at, if is_reversed { [far, near] } else { [near, far] })
    listing.insert(at, if is_reversed { [far, junction] } else { [junction, far] })
  }

  (found, expected) = (patch_rows(missing), patch_rows(listing))
  expect found.size == expected.size
  for at, row in found {
    expect row[0] == expected[at][0] and row[1] == "1"
    for column in [2, 3, 4, 5, 7] {  // The patch's place, length and slip.
      expect number_in(row[column]).is_near(number_in(expected[at][column]), 1e-4)
    }
  }
}
