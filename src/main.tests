// What the tests in command/ share. They run the real main on a simulated machine.
import csv
import math { pi }
import server/scenarios { CommandResult, read_file, run_command, write_file }
import ./sketches { Sketch }
import ./svg

// The scene starts with this in model.json.
pub fn with_model(sketch: Sketch, scene: fn()) { with_source(sketch.json(), scene) }

pub fn with_source(text: Str, scene: fn()) {
  scenarios.run(main, autostart: false, files: [("model.json", text.bytes)], scene)
}

pub fn write_model(sketch: Sketch) { write_file("model.json", sketch.json()) }

pub fn read_table(path: Str) -> List<List<Text>> {
  csv.rows(read_file(path) else panic("{path} wasn't written"), ',')
}

pub const result_names: List<Text> = [
  "patches.csv", "slip_profiles.svg", "stress_map.csv", "stress_map.svg",
]

pub fn read_results(folder: Str, names: [Text] = result_names) -> List<Text> {
  names.map(name => read_file("{folder}/{name}") else panic("{name} is missing"))
}

pub fn expect_numbers(cells: [Text], expected: [F64]) {
  expect cells.size == expected.size
  for at, cell in cells {
    expect (cell.to_float() else F64.nan()).is_near(expected[at], 1e-12)
  }
}

pub fn expect_summary(ran: CommandResult, rows: [Text]) {
  expect ran.exit_code == 0
  expect ran.stdout.lines()[1..].map(line => line.words().list().join(" ")) == rows
}

pub fn failure(exit_code: u8, message: Str) -> CommandResult {
  CommandResult { exit_code, stderr: "faultslip: {message}\n" }
}

pub fn unsettled_warning(name: Str, given: F64, halved: F64) -> Text {
  "faultslip: warning: the slip on \"{name}\" hasn't settled: slip times length is {given} m·km, "
    + "but {halved} with patches half as long; shorten patch_length_km\n"
}

// Three patches in a row, each 2 km long. The first is imposed, and the second is weak.
const row_of_three = """
  \{
    "patch_length_km": 2,
    "background": \{ "shear_xz_mpa": 7, "shear_yz_mpa": 4, "normal_mpa": 10 },
    "faults": [
      \{ "name": "野島", "trace_km": [[0, 0], [2, 0], [4, 0]], "friction": 0.5 },
      \{ "name": "B, east", "trace_km": [[4, 0], [6, 0]], "friction": 0.6, "cohesion_mpa": 1 }
    ],
    "imposed": \{ "fault": "野島", "segment": 1, "slip_m": 1 },
    "map": \{ "x_km": [0, 2], "y_km": [0, 1], "points": 3 }
  }
  """

fn two_faults(map: Str) -> Text {
  """
    \{
      "patch_length_km": 0.5,
      "background": \{ "shear_xz_mpa": 0, "shear_yz_mpa": 11, "normal_mpa": 20 },
      "faults": [
        \{ "name": "Main", "trace_km": [[-10, 0], [0, 0]], "friction": 0.6 },
        \{ "name": "Next", "trace_km": [[1, 1], [9, 1]], "friction": 0.56 }
      ],
      "imposed": \{ "fault": "Main", "segment": 1, "slip_m": 1 },
      "map": \{ {map} }
    }
    """
}

// A vertical section. Slip is imposed on Main, and `others` are the faults that come after it.
data Section {
  background: Text = `"shear_xz_mpa": 11, "shear_yz_mpa": 0, "normal_mpa": 20`,
  main_trace: Text = "[[0, 0], [0, -10]]",
  others: List<Text> = [],
  imposed: Text = `"slip_m": 1`,
  stations: List<(Text, F64)> = [],
}

fn Section.model(self) -> Text {
  stations = @stations.map(((name, x_km)) => "\{ \"name\": \"{name}\", \"x_km\": {x_km} }")
  surface = if stations.is_empty() { "" } else { "\"stations\": [{stations.join(", ")}]" }
  """
    \{
      "patch_length_km": 0.5,
      "surface": \{{surface}},
      "background": \{ {@background} },
      "faults": [
        \{ "name": "Main", "trace_km": {@main_trace}, "friction": 0.6 }
        {@others.map(fields => ", \{ {fields} }").join("")}
      ],
      "imposed": \{ "fault": "Main", {@imposed} },
      "map": \{ "points": 11 }
    }
    """
}

test "a trace that touches the surface at a bend is refused" with scenarios {
  ridge = `"name": "Ridge", "trace_km": [[3, -4], [5, 0], [7, -4]], "friction": 0.6`
  with_source(Section { others: [ridge] }.model(), () => {
    expect run_command("model.json out") == failure(
      1,
      `"Ridge" touches the surface at a point that isn't an end; `
        + "a trace may only reach y = 0 with its ends",
    )
    expect read_file("out/patches.csv") is none
  })
}

test "a background that loads the surface is refused" with scenarios {
  background = `"shear_xz_mpa": 11, "shear_yz_mpa": 3, "normal_mpa": 20`
  with_source(Section { background }.model(), () => {
    expect run_command("model.json out")
      == failure(1, "background.shear_yz_mpa must be 0, since the surface is free")
  })
}

test "a shallow fault's name is inside the map" with scenarios {
  flat = `"name": "Flat", "trace_km": [[1, -0.1], [1.5, -0.1]], "friction": 0.6`
  with_source(Section { others: [flat] }.model(), () => {
    expect run_command("model.json out").exit_code == 0

    // The surface is at 90 pixels, and the fault at 96.
    expect read_file("out/stress_map.svg") is some(picture)
      and picture.contains(svg.label(275.0, 114.0, :middle, "Flat").xml())
  })
}

test "a barely buried tip gets the coarse warning, and no image is counted" with scenarios {
  main_trace = "[[0, -0.01], [0, -4], [0, -12]]"
  with_source(Section { main_trace, imposed: `"slip_m": 1, "segment": 2` }.model(), () => {
    ran = run_command("model.json out")
    expect_summary(ran, ["Main 16 8 0 1"])
    expect ran.stderr.contains(`"Main" are too coarse for how close another segment or the surface`)
    expect run_command("model.json out --max-patches 24") == ran
  })
}

const graded = Section {
  background: `"shear_xz_mpa": 1, "shear_xz_mpa_per_km": 5.8, "shear_yz_mpa": 0, `
    + `"normal_mpa": 2, "normal_mpa_per_km": 10`,
  main_trace: "[[0, 0], [0, -4], [0, -12], [0, -20]]",
  others: [
    `"name": "Deep", "trace_km": [[6, -22], [2, -13]], "friction": 0.6, "normal_mpa_per_km": 8.9`,
    `"name": "Shallow", "trace_km": [[-3, 0], [-2, -3]], "friction": 0.6, "normal_mpa": 1.7`,
  ],
  imposed: `"slip_m": 1.5, "segment": 2`,
}

test "each patch has the initial shear and the strength at its center's depth" with scenarios {
  with_source(graded.model(), () => {
    expect_summary(run_command("model.json out"), [
      "Main 16 16 8 1.5",
      "Deep 0 11 9 -0.05907",
      "Shallow 0 0 7 0",
    ])

    for at, row in read_table("out/patches.csv")[1..41] {
      depth_km = 0.25 + 0.5 * F64(at)
      expect_numbers([row[8], row[11]], [1.0 + 5.8 * depth_km, 0.6 * (2.0 + 10.0 * depth_km)])
    }
  })
}

test "a rate without a surface is refused" with scenarios {
  unbounded = Section {}.model().replace(`"surface": {},`, "")
  with_source(unbounded.replace("0.6", `0.6, "normal_mpa_per_km": 10`), () => {
    expect run_command("model.json out")
      == failure(1, `the normal_mpa_per_km of "Main" needs "surface", which depth is measured from`)
  })
}

fn expect_output(section: Section, stdout: Str) {
  with_source(section.model(), () => {
    ran = run_command("model.json out")
    expect ran.exit_code == 0 and ran.stdout == stdout
  })
}

const rupture = Section {
  imposed: `"slip_m": 2`,
  stations: [("West", -10.0), ("Trace", 0.1), ("East", 10.0), ("Far", 30.0)],
}

test "the summary goes on with the stations, and one by the trace is blank" with scenarios {
  expect_output(rupture, """
    fault  imposed  sliding  stuck  peak slip (m)
    Main        20        0      0              2

    station  displacement (m)  from sliding (m)
    West              -0.5000            0.0000
    Trace               blank             blank
    East               0.5000            0.0000
    Far                0.2048            0.0000

    """)
}

test "stations see the slip that spreads from a buried segment" with scenarios {
  buried = Section {
    main_trace: "[[0, 0], [0, -4], [0, -12], [0, -20]]",
    imposed: `"slip_m": 1, "segment": 2`,
    stations: [("West", -5.0), ("East", 2.0)],
  }

  expect_output(buried, """
    fault  imposed  sliding  stuck  peak slip (m)
    Main        16       23      1              1

    station  displacement (m)  from sliding (m)
    West              -0.3029           -0.1433
    East               0.3054            0.2104

    """)
}

test "stations see the slip under stress that grows with depth" with scenarios {
  expect_output(Section { ..graded, stations: [("West", -8.0), ("East", 8.0)] }, """
    fault    imposed  sliding  stuck  peak slip (m)
    Main          16       16      8            1.5
    Deep           0       11      9       -0.05907
    Shallow        0        0      7              0

    station  displacement (m)  from sliding (m)
    West              -0.4292           -0.1814
    East               0.4313            0.1834

    """)
}

test "a station may stand on a wedge" with scenarios {
  splayed = Section {
    background: `"shear_xz_mpa": -10, "shear_yz_mpa": 0, "normal_mpa": 20`,
    main_trace: "[[0, 0], [0, -5], [0, -14]]",
    others: [`"name": "Splay", "trace_km": [[0, -5], [4, 0]], "friction": 0.45`],
    imposed: `"slip_m": -1, "segment": 2`,
    stations: [("West", -3.0), ("Wedge", 2.0), ("East", 7.0)],
  }

  expect_output(splayed, """
    fault  imposed  sliding  stuck  peak slip (m)
    Main        18        3      7             -1
    Splay        0       13      0         0.6482

    station  displacement (m)  from sliding (m)
    West               0.2126            0.1078
    Wedge              0.0519            0.1279
    East              -0.2011           -0.0462

    """)
}

test "surface.csv has the profile, and then the stations in the model's order" with scenarios {
  with_source(Section { stations: [("遠, east", 99.0), ("Trace", 0.1)] }.model(), () => {
    expect run_command("model.json out").exit_code == 0
    rows = read_table("out/surface.csv")
    expect rows.size == 14 and rows[0].join(",") == "station,x_km,displacement_m,from_sliding_m"
    for at, row in rows[1..12] {
      x = 6.0 * F64(at - 5)
      expect row[0] == ""
      if x != 0.0 { expect_numbers(row[1..], [x, (10.0 / x).atan() / pi, 0.0]) }
    }

    expect rows[6] == ["", "0", "", ""] and rows[13] == ["Trace", "0.1", "", ""]
    expect rows[12][0] == "遠, east"
    expect_numbers(rows[12][1..], [99.0, (10.0 / 99.0).atan() / pi, 0.0])
  })
}

test "without a surface, its files are neither written nor removed" with scenarios {
  path = each("out/surface.csv", "out/surface.svg")
  with_source(row_of_three, () => {
    expect run_command("model.json out").exit_code == 0 and read_file(path) is none

    write_file("section.json", Section {}.model())
    expect run_command("section.json out").exit_code == 0
    earlier = read_file(path) else panic("it's written")
    expect run_command("model.json out").exit_code == 0 and read_file(path) == earlier
  })
}

test "the surface's files don't overwrite the model" with scenarios {
  name = each("surface.csv", "surface.svg")
  with_source("", () => {
    write_file(name, rupture.model())
    expect run_command("{name} .") == failure(2, "the model would be overwritten by {name}")
    expect read_file(name) == rupture.model() and read_file("patches.csv") is none
  })
}

fn with_event_only(model: Str, value: Str = "true") -> Text {
  model.replace(`"patch_length_km"`, "\"event_only\": {value}, \"patch_length_km\"")
}

// The background alone puts 11 MPa on Weak, whose strength is 9.
fn with_weak(trace: Str = "[[1, 1], [9, 1]]") -> Text {
  two_faults(`"points": 11`).replace(
    `"Next", "trace_km": [[1, 1], [9, 1]], "friction": 0.56`,
    "\"Weak\", \"trace_km\": {trace}, \"friction\": 0.45",
  )
}

test "with event_only, an overloaded fault starts at its strength, with no warning" with scenarios {
  with_source(with_event_only(with_weak()), () => {
    ran = run_command("model.json out")
    expect_summary(ran, ["Main 20 0 0 1", "Weak 0 16 0 0.2216"])
    expect ran.stderr == ""
    for row in read_table("out/patches.csv")[21..] {
      expect_numbers(row[8..], [9.0, 0.0, 9.0, 9.0])
    }
  })
}

test "an event_only that's false is the same as none" with scenarios {
  with_source(with_event_only(with_weak(), "false"), () => {
    ran = run_command("model.json out")
    expect_summary(ran, ["Main 20 0 0 1", "Weak 0 16 0 0.7484"])
    expect ran.stderr.contains("the background stress alone")

    write_file("plain.json", with_weak())
    expect run_command("plain.json plain") == ran and read_results("plain") == read_results("out")
  })
}

test "event_only changes nothing if the background overloads no fault" with scenarios {
  plain = two_faults(`"points": 11`)
  with_source(with_event_only(plain), () => {
    ran = run_command("model.json out")
    expect_summary(ran, ["Main 20 0 0 1", "Next 0 16 0 0.1754"])

    write_file("plain.json", plain)
    expect run_command("plain.json plain") == ran and read_results("plain") == read_results("out")
  })
}

test "an event_only that isn't true or false is refused by name" with scenarios {
  with_source(with_event_only(with_weak(), each(`"yes"`, `"true"`, "1", "0", "null")), () => {
    ran = run_command("model.json out")
    expect ran.exit_code == 1 and ran.stdout == "" and ran.stderr.contains("event_only")
    expect read_file("out/patches.csv") is none
  })
}

test "with event_only, stations see only what the event adds" with scenarios {
  creeping = Section {
    background: `"shear_xz_mpa": 3, "shear_xz_mpa_per_km": 5, "shear_yz_mpa": 0, `
      + `"normal_mpa": 0, "normal_mpa_per_km": 10`,
    main_trace: "[[0, 0], [0, -4], [0, -12], [0, -20]]",
    imposed: `"slip_m": 1, "segment": 2`,
    stations: [("West", -8.0), ("East", 1.5)],
  }

  with_source(with_event_only(creeping.model()), () => {
    ran = run_command("model.json out")
    expect ran.exit_code == 0 and ran.stdout == """
      fault  imposed  sliding  stuck  peak slip (m)
      Main        16        9     15              1

      station  displacement (m)  from sliding (m)
      West              -0.2873           -0.1220
      East               0.3830            0.3084

      """
  })
}

test "the resting state's slip loads the faults beyond it" with scenarios {
  beyond = `0.45 }, { "name": "Beyond", "trace_km": [[9.5, 0], [17, 0]], "friction": 0.59`
  with_source(with_event_only(with_weak("[[9, 1], [1, 1]]").replace("0.45", beyond)), () => {
    expect_summary(run_command("model.json out"), [
      "Main 20 0 0 1",
      "Weak 0 16 0 -0.2233",
      "Beyond 0 6 9 0.03023",
    ])
  })
}

// Subtracting two runs would have Weak slide back by up to 0.46 m, against 9 MPa.
test "a fault that slid at rest locks when the event unloads it" with scenarios {
  with_source(with_event_only(with_weak("[[-9, 2], [-1, 2]]")), () => {
    expect_summary(run_command("model.json out"), ["Main 20 0 0 1", "Weak 0 0 16 0"])
    for row in read_table("out/patches.csv")[21..] {
      x = row[3].to_float() else panic("it's a number")
      change = 15.0 / pi * (x / (x * x + 4.0) - (x + 10.0) / ((x + 10.0) * (x + 10.0) + 4.0))
      expect_numbers(row[7..], [0.0, 9.0, change, 9.0 + change, 9.0])
    }
  })
}

test "the check of resolution compares the event's totals" with scenarios {
  coarse = with_weak("[[-0.5, 0.8], [11.5, 0.8]]")
    .replace("0.45", "0.3")
    .replace(`"patch_length_km": 0.5`, `"patch_length_km": 2`)

  with_source(with_event_only(coarse), () => {
    ran = run_command("model.json out")
    expect_summary(ran, ["Main 5 0 0 1", "Weak 0 6 0 0.424"])
    expect ran.stderr == unsettled_warning("Weak", 3.64, 2.9)
  })
}

// Weak folds back on itself, in the shadow of the imposed slip. Patches of half a kilometer find no
// equilibrium there unless that slip holds it still.
fn folded(patch_length_km: F64) -> Text {
  with_weak("[[-8, 2], [-4, 2], [-5.5, 2.1]]")
    .replace(`"slip_m": 1`, `"slip_m": 2`)
    .replace(`"patch_length_km": 0.5`, "\"patch_length_km\": {patch_length_km}")
}

test "a resting state with no equilibrium exits with 4, and leaves no results" with scenarios {
  with_source(with_event_only(folded(0.5)), () => {
    ran = run_command("model.json out")
    expect ran.exit_code == 4 and ran.stdout == ""
    expect ran.stderr.starts_with(`faultslip: no stable equilibrium was found on "Weak"; `)
    expect read_file("out/patches.csv") is none

    write_file("model.json", folded(0.5))
    expect run_command("model.json out").exit_code == 0
  })
}

test "if only the finer resting state has no equilibrium, the resolution is unchecked"
    with scenarios {
  with_source(with_event_only(folded(1.0)), () => {
    ran = run_command("model.json out")
    expect_summary(ran, ["Main 10 0 0 2", "Weak 0 0 6 0"])
    expect ran.stderr.ends_with(
      "the resolution is unchecked, since no stable equilibrium was found with patches half as long\n"
    )
  })
}

// examples/section.json with another Splay, which goes from the surface at `x_km` down to Main.
fn splayed_section(x_km: F64, depth_km: F64, wedge_km: F64, patch_length_km: F64 = 0.25) -> Text {
  splay = "\"name\": \"Splay\", \"trace_km\": [[{x_km}, 0], [0, {-depth_km}]], "
    + `"friction": 0.6, "normal_mpa_per_km": 8`
  stations: List<(Text, F64)> = [("West", -8.0), ("Wedge", wedge_km), ("East", 8.0)]
  Section { ..graded, others: [splay], stations }.model()
    .replace(`"patch_length_km": 0.5`, "\"patch_length_km\": {patch_length_km}")
}

test "a splay that ends just inside the imposed segment gets the coarse warning" with scenarios {
  with_source(splayed_section(2.5, 4.01, wedge_km: 1.5), () => {
    ran = run_command("model.json out")
    expect ran.exit_code == 0 and ran.stdout == """
      fault  imposed  sliding  stuck  peak slip (m)
      Main        33       18     30            1.5
      Splay        0       19      0          1.455

      station  displacement (m)  from sliding (m)
      West              -0.4471           -0.1992
      Wedge             -0.5912           -0.7031
      East               0.4422            0.1943

      """
    expect ran.stderr.count("too coarse") == 1 and ran.stderr.contains(`"Splay" are too coarse`)
  })
}

test "a steeper splay that ends there gets its results too" with scenarios {
  with_source(splayed_section(1.5, 4.01, wedge_km: 0.75), () => {
    ran = run_command("model.json out")
    expect ran.exit_code == 0 and ran.stdout == """
      fault  imposed  sliding  stuck  peak slip (m)
      Main        33       16     32            1.5
      Splay        0       18      0          1.608

      station  displacement (m)  from sliding (m)
      West              -0.4836           -0.2357
      Wedge             -0.7274           -0.7861
      East               0.4813            0.2334

      """
    expect ran.stderr.contains(`"Splay" are too coarse`)
  })
}

test "such a splay gets its results with event_only" with scenarios {
  with_source(
    with_event_only(splayed_section(1.0, 4.001, wedge_km: 0.5, patch_length_km: 0.5)),
    () => {
      ran = run_command("model.json out")
      expect ran.exit_code == 0 and ran.stdout == """
        fault  imposed  sliding  stuck  peak slip (m)
        Main        17        8     16            1.5
        Splay        0        9      0          1.375

        station  displacement (m)  from sliding (m)
        West              -0.4479           -0.2001
        Wedge             -0.6054           -0.6449
        East               0.4468            0.1989

        """
      expect ran.stderr.contains(`"Splay" are too coarse`)
    },
  )
}

test "splays that end 1 m and 50 m inside get results, with or without event_only" with scenarios {
  (x_km, depth_km) = each((1.0, 4.001), (2.0, 4.05))
  with_source(
    with_event_only(splayed_section(x_km, depth_km, wedge_km: 0.5), each("true", "false")),
    () => {
      ran = run_command("model.json out")
      expect ran.exit_code == 0 and ran.stderr.contains(`"Splay" are too coarse`)
    },
  )
}

test "a sharp branch or a fold gets its results if only a guess was unstable" with scenarios {
  branch = row_of_three
    .replace("[[4, 0], [6, 0]]", "[[3, 0], [1, 0.3]]")
    .replace(`"patch_length_km": 2`, `"patch_length_km": 1`)

  with_source(branch, () => {
    expect_summary(run_command("model.json out"), ["野島 2 2 0 1", "B, east 0 0 3 0"])

    write_file("model.json", with_event_only(folded(0.5).replace("-5.5", "-5")))
    expect_summary(run_command("model.json out"), ["Main 20 0 0 2", "Weak 0 0 11 0"])
  })
}
