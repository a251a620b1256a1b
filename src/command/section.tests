// Vertical sections, and the ground above them.
import math { pi }
import server/scenarios { read_file, run_command, write_file }
import ../main { expect_numbers, expect_summary, failure, read_table, with_model, with_source }
import ../sketches { Fault, Imposed, Sketch, row_of_three, section_of, splayed }
import ../svg

const upright = section_of([Fault("Main", [(0, 0), (0, -10)], friction: 0.6)])

test "a trace that touches the surface at a bend is refused" with scenarios {
  ridge = Fault("Ridge", [(3, -4), (5, 0), (7, -4)], friction: 0.6)
  with_model(upright.with_more_faults([ridge]), () => {
    expect run_command("model.json out") == failure(
      1,
      `"Ridge" touches the surface at a point that isn't an end; `
        + "a trace may only reach y = 0 with its ends",
    )
    expect read_file("out/patches.csv") is none
  })
}

test "a background that loads the surface is refused" with scenarios {
  var loaded = upright
  loaded.background.shear_yz_mpa = 3
  with_model(loaded, () => {
    expect run_command("model.json out")
      == failure(1, "background.shear_yz_mpa must be 0, since the surface is free")
  })
}

test "a shallow fault's name is inside the map" with scenarios {
  flat = Fault("Flat", [(1, -0.1), (1.5, -0.1)], friction: 0.6)
  with_model(upright.with_more_faults([flat]), () => {
    expect run_command("model.json out").exit_code == 0

    // The surface is at 90 pixels, and the fault at 96.
    expect read_file("out/stress_map.svg") is some(picture)
      and picture.contains(svg.label(275.0, 114.0, :middle, "Flat").xml())
  })
}

test "a barely buried tip gets the coarse warning, and no image is counted" with scenarios {
  buried = upright.with_trace("Main", [(0, -0.01), (0, -4), (0, -12)])
  with_model(buried.with_imposed_segment(2), () => {
    ran = run_command("model.json out")
    expect_summary(ran, ["Main 16 8 0 1"])
    expect ran.stderr.contains(`"Main" are too coarse for how close another segment or the surface`)
    expect run_command("model.json out --max-patches 24") == ran
  })
}

// The section example's Main and its stresses, which grow with depth, beside two other faults.
fn graded() -> Sketch {
  splayed([]).with_stations([]).with_patch_length(0.5).with_more_faults([
    Fault { name: "Deep", trace_km: [(6, -22), (2, -13)], friction: 0.6, normal_mpa_per_km: 8.9 },
    Fault { name: "Shallow", trace_km: [(-3, 0), (-2, -3)], friction: 0.6, normal_mpa: 1.7 },
  ])
}

test "each patch has the initial shear and the strength at its center's depth" with scenarios {
  with_model(graded(), () => {
    expect_summary(run_command("model.json out"), [
      "Main 16 16 8 1.5",
      "Deep 0 11 9 -0.05907",
      "Shallow 0 0 7 0",
    ])

    for at, row in read_table("out/patches.csv")[1..41] {
      depth_km = 0.25 + 0.5 * F64(at)
      expect_numbers([row[8], row[11]], [1.0 + 5.8 * depth_km, 0.6 * (2.0 + 10.0 * depth_km)])
    }
  })
}

test "a rate without a surface is refused" with scenarios {
  var unbounded = Sketch { ..upright, surface: none }
  unbounded.faults[0].normal_mpa_per_km = 10
  with_model(unbounded, () => {
    expect run_command("model.json out")
      == failure(1, `the normal_mpa_per_km of "Main" needs "surface", which depth is measured from`)
  })
}

fn expect_output(sketch: Sketch, stdout: Str) {
  with_model(sketch, () => {
    ran = run_command("model.json out")
    expect ran.exit_code == 0 and ran.stdout == stdout
  })
}

const rupture =
  upright.with_slip(2).with_stations([("West", -10), ("Trace", 0.1), ("East", 10), ("Far", 30)])

test "the summary goes on with the stations, and one by the trace is blank" with scenarios {
  expect_output(rupture, """
    fault  imposed  sliding  stuck  peak slip (m)
    Main        20        0      0              2

    station  displacement (m)  from sliding (m)
    West              -0.5000            0.0000
    Trace               blank             blank
    East               0.5000            0.0000
    Far                0.2048            0.0000

    """)
}

test "stations see the slip that spreads from a buried segment" with scenarios {
  buried = upright.with_trace("Main", [(0, 0), (0, -4), (0, -12), (0, -20)])
    .with_imposed_segment(2)
    .with_stations([("West", -5), ("East", 2)])

  expect_output(buried, """
    fault  imposed  sliding  stuck  peak slip (m)
    Main        16       23      1              1

    station  displacement (m)  from sliding (m)
    West              -0.3029           -0.1433
    East               0.3054            0.2104

    """)
}

test "stations see the slip under stress that grows with depth" with scenarios {
  expect_output(graded().with_stations([("West", -8), ("East", 8)]), """
    fault    imposed  sliding  stuck  peak slip (m)
    Main          16       16      8            1.5
    Deep           0       11      9       -0.05907
    Shallow        0        0      7              0

    station  displacement (m)  from sliding (m)
    West              -0.4292           -0.1814
    East               0.4313            0.1834

    """)
}

test "a station may stand on a wedge" with scenarios {
  var wedge = section_of([
    Fault("Main", [(0, 0), (0, -5), (0, -14)], friction: 0.6),
    Fault("Splay", [(0, -5), (4, 0)], friction: 0.45),
  ])

  wedge.background.shear_xz_mpa = -10
  wedge.imposed = Imposed { fault: "Main", segment: 2, slip_m: -1 }
  expect_output(wedge.with_stations([("West", -3), ("Wedge", 2), ("East", 7)]), """
    fault  imposed  sliding  stuck  peak slip (m)
    Main        18        3      7             -1
    Splay        0       13      0         0.6482

    station  displacement (m)  from sliding (m)
    West               0.2126            0.1078
    Wedge              0.0519            0.1279
    East              -0.2011           -0.0462

    """)
}

test "surface.csv has the profile, and then the stations in the model's order" with scenarios {
  with_model(upright.with_stations([("遠, east", 99), ("Trace", 0.1)]), () => {
    expect run_command("model.json out").exit_code == 0
    rows = read_table("out/surface.csv")
    expect rows.size == 14 and rows[0].join(",") == "station,x_km,displacement_m,from_sliding_m"
    for at, row in rows[1..12] {
      x = 6.0 * F64(at - 5)
      expect row[0] == ""
      if x != 0.0 { expect_numbers(row[1..], [x, (10.0 / x).atan() / pi, 0.0]) }
    }

    expect rows[6] == ["", "0", "", ""] and rows[13] == ["Trace", "0.1", "", ""]
    expect rows[12][0] == "遠, east"
    expect_numbers(rows[12][1..], [99.0, (10.0 / 99.0).atan() / pi, 0.0])
  })
}

test "without a surface, its files are neither written nor removed" with scenarios {
  path = each("out/surface.csv", "out/surface.svg")
  with_model(row_of_three, () => {
    expect run_command("model.json out").exit_code == 0 and read_file(path) is none

    write_file("section.json", upright.json())
    expect run_command("section.json out").exit_code == 0
    earlier = read_file(path) else panic("it's written")
    expect run_command("model.json out").exit_code == 0 and read_file(path) == earlier
  })
}

test "the surface's files don't overwrite the model" with scenarios {
  name = each("surface.csv", "surface.svg")
  with_source("", () => {
    write_file(name, rupture.json())
    expect run_command("{name} .") == failure(2, "the model would be overwritten by {name}")
    expect read_file(name) == rupture.json() and read_file("patches.csv") is none
  })
}
