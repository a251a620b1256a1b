// What the tests in command/ share. They run the real main on a simulated machine.
import csv
import server/scenarios { CommandResult, read_file, write_file }
import ./sketches { Sketch }

// The scene starts with this in model.json.
pub fn with_model(sketch: Sketch, scene: fn()) { with_source(sketch.json(), scene) }

pub fn with_source(text: Str, scene: fn()) {
  scenarios.run(main, autostart: false, files: [("model.json", text.bytes)], scene)
}

pub fn write_model(sketch: Sketch) { write_file("model.json", sketch.json()) }

pub fn read_table(path: Str) -> List<List<Text>> {
  csv.rows(read_file(path) else panic("{path} wasn't written"), ',')
}

pub const result_names: List<Text> = [
  "patches.csv", "slip_profiles.svg", "stress_map.csv", "stress_map.svg",
]

pub fn read_results(folder: Str, names: [Text] = result_names) -> List<Text> {
  names.map(name => read_file("{folder}/{name}") else panic("{name} is missing"))
}

pub fn expect_numbers(cells: [Text], expected: [F64]) {
  expect cells.size == expected.size
  for at, cell in cells {
    expect (cell.to_float() else F64.nan()).is_near(expected[at], 1e-12)
  }
}

pub fn expect_summary(ran: CommandResult, rows: [Text]) {
  expect ran.exit_code == 0
  expect ran.stdout.lines()[1..].map(line => line.words().list().join(" ")) == rows
}

pub fn failure(exit_code: u8, message: Str) -> CommandResult {
  CommandResult { exit_code, stderr: "faultslip: {message}\n" }
}

pub fn unsettled_warning(name: Str, given: F64, halved: F64) -> Text {
  "faultslip: warning: the slip on \"{name}\" hasn't settled: slip times length is {given} m·km, "
    + "but {halved} with patches half as long; shorten patch_length_km\n"
}
