// What the tests in command/ share. They run the real main on a simulated machine.
import csv
import math { pi }
import server/scenarios { CommandResult, read_file, run_command, write_file }
import ./sketches { Sketch }
import ./svg

// The scene starts with this in model.json.
pub fn with_model(sketch: Sketch, scene: fn()) { with_source(sketch.json(), scene) }

pub fn with_source(text: Str, scene: fn()) {
  scenarios.run(main, autostart: false, files: [("model.json", text.bytes)], scene)
}

pub fn write_model(sketch: Sketch) { write_file("model.json", sketch.json()) }

pub fn read_table(path: Str) -> List<List<Text>> {
  csv.rows(read_file(path) else panic("{path} wasn't written"), ',')
}

pub const result_names: List<Text> = [
  "patches.csv", "slip_profiles.svg", "stress_map.csv", "stress_map.svg",
]

pub fn read_results(folder: Str, names: [Text] = result_names) -> List<Text> {
  names.map(name => read_file("{folder}/{name}") else panic("{name} is missing"))
}

pub fn expect_numbers(cells: [Text], expected: [F64]) {
  expect cells.size == expected.size
  for at, cell in cells {
    expect (cell.to_float() else F64.nan()).is_near(expected[at], 1e-12)
  }
}

pub fn expect_summary(ran: CommandResult, rows: [Text]) {
  expect ran.exit_code == 0
  expect ran.stdout.lines()[1..].map(line => line.words().list().join(" ")) == rows
}

pub fn failure(exit_code: u8, message: Str) -> CommandResult {
  CommandResult { exit_code, stderr: "faultslip: {message}\n" }
}

pub fn unsettled_warning(name: Str, given: F64, halved: F64) -> Text {
  "faultslip: warning: the slip on \"{name}\" hasn't settled: slip times length is {given} m·km, "
    + "but {halved} with patches half as long; shorten patch_length_km\n"
}

// Three patches in a row, each 2 km long. The first is imposed, and the second is weak.
const row_of_three = """
  \{
    "patch_length_km": 2,
    "background": \{ "shear_xz_mpa": 7, "shear_yz_mpa": 4, "normal_mpa": 10 },
    "faults": [
      \{ "name": "野島", "trace_km": [[0, 0], [2, 0], [4, 0]], "friction": 0.5 },
      \{ "name": "B, east", "trace_km": [[4, 0], [6, 0]], "friction": 0.6, "cohesion_mpa": 1 }
    ],
    "imposed": \{ "fault": "野島", "segment": 1, "slip_m": 1 },
    "map": \{ "x_km": [0, 2], "y_km": [0, 1], "points": 3 }
  }
  """

// A vertical section. Slip is imposed on Main, and `others` are the faults that come after it.
data Section {
  background: Text = `"shear_xz_mpa": 11, "shear_yz_mpa": 0, "normal_mpa": 20`,
  main_trace: Text = "[[0, 0], [0, -10]]",
  others: List<Text> = [],
  imposed: Text = `"slip_m": 1`,
  stations: List<(Text, F64)> = [],
}

fn Section.model(self) -> Text {
  stations = @stations.map(((name, x_km)) => "\{ \"name\": \"{name}\", \"x_km\": {x_km} }")
  surface = if stations.is_empty() { "" } else { "\"stations\": [{stations.join(", ")}]" }
  """
    \{
      "patch_length_km": 0.5,
      "surface": \{{surface}},
      "background": \{ {@background} },
      "faults": [
        \{ "name": "Main", "trace_km": {@main_trace}, "friction": 0.6 }
        {@others.map(fields => ", \{ {fields} }").join("")}
      ],
      "imposed": \{ "fault": "Main", {@imposed} },
      "map": \{ "points": 11 }
    }
    """
}

test "a trace that touches the surface at a bend is refused" with scenarios {
  ridge = `"name": "Ridge", "trace_km": [[3, -4], [5, 0], [7, -4]], "friction": 0.6`
  with_source(Section { others: [ridge] }.model(), () => {
    expect run_command("model.json out") == failure(
      1,
      `"Ridge" touches the surface at a point that isn't an end; `
        + "a trace may only reach y = 0 with its ends",
    )
    expect read_file("out/patches.csv") is none
  })
}

test "a background that loads the surface is refused" with scenarios {
  background = `"shear_xz_mpa": 11, "shear_yz_mpa": 3, "normal_mpa": 20`
  with_source(Section { background }.model(), () => {
    expect run_command("model.json out")
      == failure(1, "background.shear_yz_mpa must be 0, since the surface is free")
  })
}

test "a shallow fault's name is inside the map" with scenarios {
  flat = `"name": "Flat", "trace_km": [[1, -0.1], [1.5, -0.1]], "friction": 0.6`
  with_source(Section { others: [flat] }.model(), () => {
    expect run_command("model.json out").exit_code == 0

    // The surface is at 90 pixels, and the fault at 96.
    expect read_file("out/stress_map.svg") is some(picture)
      and picture.contains(svg.label(275.0, 114.0, :middle, "Flat").xml())
  })
}

test "a barely buried tip gets the coarse warning, and no image is counted" with scenarios {
  main_trace = "[[0, -0.01], [0, -4], [0, -12]]"
  with_source(Section { main_trace, imposed: `"slip_m": 1, "segment": 2` }.model(), () => {
    ran = run_command("model.json out")
    expect_summary(ran, ["Main 16 8 0 1"])
    expect ran.stderr.contains(`"Main" are too coarse for how close another segment or the surface`)
    expect run_command("model.json out --max-patches 24") == ran
  })
}

const graded = Section {
  background: `"shear_xz_mpa": 1, "shear_xz_mpa_per_km": 5.8, "shear_yz_mpa": 0, `
    + `"normal_mpa": 2, "normal_mpa_per_km": 10`,
  main_trace: "[[0, 0], [0, -4], [0, -12], [0, -20]]",
  others: [
    `"name": "Deep", "trace_km": [[6, -22], [2, -13]], "friction": 0.6, "normal_mpa_per_km": 8.9`,
    `"name": "Shallow", "trace_km": [[-3, 0], [-2, -3]], "friction": 0.6, "normal_mpa": 1.7`,
  ],
  imposed: `"slip_m": 1.5, "segment": 2`,
}

test "each patch has the initial shear and the strength at its center's depth" with scenarios {
  with_source(graded.model(), () => {
    expect_summary(run_command("model.json out"), [
      "Main 16 16 8 1.5",
      "Deep 0 11 9 -0.05907",
      "Shallow 0 0 7 0",
    ])

    for at, row in read_table("out/patches.csv")[1..41] {
      depth_km = 0.25 + 0.5 * F64(at)
      expect_numbers([row[8], row[11]], [1.0 + 5.8 * depth_km, 0.6 * (2.0 + 10.0 * depth_km)])
    }
  })
}

test "a rate without a surface is refused" with scenarios {
  unbounded = Section {}.model().replace(`"surface": {},`, "")
  with_source(unbounded.replace("0.6", `0.6, "normal_mpa_per_km": 10`), () => {
    expect run_command("model.json out")
      == failure(1, `the normal_mpa_per_km of "Main" needs "surface", which depth is measured from`)
  })
}

fn expect_output(section: Section, stdout: Str) {
  with_source(section.model(), () => {
    ran = run_command("model.json out")
    expect ran.exit_code == 0 and ran.stdout == stdout
  })
}

const rupture = Section {
  imposed: `"slip_m": 2`,
  stations: [("West", -10.0), ("Trace", 0.1), ("East", 10.0), ("Far", 30.0)],
}

test "the summary goes on with the stations, and one by the trace is blank" with scenarios {
  expect_output(rupture, """
    fault  imposed  sliding  stuck  peak slip (m)
    Main        20        0      0              2

    station  displacement (m)  from sliding (m)
    West              -0.5000            0.0000
    Trace               blank             blank
    East               0.5000            0.0000
    Far                0.2048            0.0000

    """)
}

test "stations see the slip that spreads from a buried segment" with scenarios {
  buried = Section {
    main_trace: "[[0, 0], [0, -4], [0, -12], [0, -20]]",
    imposed: `"slip_m": 1, "segment": 2`,
    stations: [("West", -5.0), ("East", 2.0)],
  }

  expect_output(buried, """
    fault  imposed  sliding  stuck  peak slip (m)
    Main        16       23      1              1

    station  displacement (m)  from sliding (m)
    West              -0.3029           -0.1433
    East               0.3054            0.2104

    """)
}

test "stations see the slip under stress that grows with depth" with scenarios {
  expect_output(Section { ..graded, stations: [("West", -8.0), ("East", 8.0)] }, """
    fault    imposed  sliding  stuck  peak slip (m)
    Main          16       16      8            1.5
    Deep           0       11      9       -0.05907
    Shallow        0        0      7              0

    station  displacement (m)  from sliding (m)
    West              -0.4292           -0.1814
    East               0.4313            0.1834

    """)
}

test "a station may stand on a wedge" with scenarios {
  splayed = Section {
    background: `"shear_xz_mpa": -10, "shear_yz_mpa": 0, "normal_mpa": 20`,
    main_trace: "[[0, 0], [0, -5], [0, -14]]",
    others: [`"name": "Splay", "trace_km": [[0, -5], [4, 0]], "friction": 0.45`],
    imposed: `"slip_m": -1, "segment": 2`,
    stations: [("West", -3.0), ("Wedge", 2.0), ("East", 7.0)],
  }

  expect_output(splayed, """
    fault  imposed  sliding  stuck  peak slip (m)
    Main        18        3      7             -1
    Splay        0       13      0         0.6482

    station  displacement (m)  from sliding (m)
    West               0.2126            0.1078
    Wedge              0.0519            0.1279
    East              -0.2011           -0.0462

    """)
}

test "surface.csv has the profile, and then the stations in the model's order" with scenarios {
  with_source(Section { stations: [("遠, east", 99.0), ("Trace", 0.1)] }.model(), () => {
    expect run_command("model.json out").exit_code == 0
    rows = read_table("out/surface.csv")
    expect rows.size == 14 and rows[0].join(",") == "station,x_km,displacement_m,from_sliding_m"
    for at, row in rows[1..12] {
      x = 6.0 * F64(at - 5)
      expect row[0] == ""
      if x != 0.0 { expect_numbers(row[1..], [x, (10.0 / x).atan() / pi, 0.0]) }
    }

    expect rows[6] == ["", "0", "", ""] and rows[13] == ["Trace", "0.1", "", ""]
    expect rows[12][0] == "遠, east"
    expect_numbers(rows[12][1..], [99.0, (10.0 / 99.0).atan() / pi, 0.0])
  })
}

test "without a surface, its files are neither written nor removed" with scenarios {
  path = each("out/surface.csv", "out/surface.svg")
  with_source(row_of_three, () => {
    expect run_command("model.json out").exit_code == 0 and read_file(path) is none

    write_file("section.json", Section {}.model())
    expect run_command("section.json out").exit_code == 0
    earlier = read_file(path) else panic("it's written")
    expect run_command("model.json out").exit_code == 0 and read_file(path) == earlier
  })
}

test "the surface's files don't overwrite the model" with scenarios {
  name = each("surface.csv", "surface.svg")
  with_source("", () => {
    write_file(name, rupture.model())
    expect run_command("{name} .") == failure(2, "the model would be overwritten by {name}")
    expect read_file(name) == rupture.model() and read_file("patches.csv") is none
  })
}
