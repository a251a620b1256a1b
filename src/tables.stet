// The results as CSV files, and as a summary for the terminal.
import csv
import printf
import unicode
import ./ground { Reading }
import ./grouping { FaultOutcomes }
import ./model
import ./problems
import ./solution { Solution }
import ./stress_map { StressMap }

// The shortest text that reads back as the same number. Zero has no sign.
fn number(value: F64) -> Text {
  if value == 0.0 { "0" } else { "{value}" }
}

spec fn reads_as(cells: [List<u8>], written: [Text]) -> Bool {
  cells.size == written.size and every column, cell in written { cells[column] == cell }
}

// Each row is made as it's written, since a large map has millions.
fn to_csv(columns: List<Text>, count: Size, row_at: pure fn(Int) -> List<Text>) -> Text {
  require not columns.is_empty()
  proved require every at in 0..count { row_at(at).size == columns.size }

  // Read as CSV, the text has the heading, and then each of the rows.
  claim csv.table_of(result, ',').size == count + 1
  claim reads_as(csv.table_of(result, ',')[0], columns)
  claim every at in 0..count { reads_as(csv.table_of(result, ',')[at + 1], row_at(at)) }

  var out = csv.Writer.for_programs(',', line_ending: :lf)
  out.write_row(columns)
  spec var written: List<List<Text>> = [columns]
  proof csv.written_table_grows(out.pending_text(), "", written, 0, out)
  for at in 0..count {
    invariant not out.escapes_formulas() and out.separator_byte() == ',' and out.is_between_rows()
    invariant written.size == at + 1 and written[0] == columns
    invariant every i in 0..at { written[i + 1] == row_at(i) }
    invariant every row in written { row.size == columns.size }
    invariant csv.is_written_table(out.pending_text(), written, ',', false)

    row = row_at(at)
    spec before = out.pending_text()
    out.write_row(row)
    spec written += [row]
    proof csv.written_table_grows(out.pending_text(), before, written, at + 1, out)
  }

  proof csv.written_table_reads_back(out.pending_text(), written, ',', false)
  out.take_text()
}

const patch_columns: List<Text> = [
  "fault", "segment", "along_km", "x_km", "y_km", "length_km", "state", "slip_m",
  "initial_shear_mpa", "shear_change_mpa", "final_shear_mpa", "strength_mpa",
]

// Read as CSV, the text has a heading, and then one row for each patch, in order.
pub spec fn lists_patches(text: [u8], solved: Solution) -> Bool {
  rows = csv.table_of(text, ',')
  rows.size == solved.answer.outcomes.size + 1
    and rows[0].size == 12
    and (every column in 0..12 { rows[0][column] == patch_columns[column] })
    and every at in 0..solved.answer.outcomes.size { is_row_of(rows[at + 1], solved, at) }
}

spec fn is_row_of(cells: [List<u8>], solved: Solution, at: Int) -> Bool {
  require 0 <= at < solved.answer.outcomes.size

  (patch, outcome) = (solved.answer.problem.patches[at], solved.answer.outcomes[at])
  fault = solved.model.faults.get(patch.leg.fault) else return false
  initial_mpa = match solved.resting {
    some(before) => before.outcomes[at].shear_mpa
    none => problems.background_shear(solved.model, patch)
  }

  cells.size == 12
    and cells[0] == fault.name
    and cells[1] == signed_decimal(patch.leg.listed_index + 1)
    and cells[3] == number(patch.center().x)
    and cells[4] == number(patch.center().y)
    and cells[8] == number(initial_mpa)
    and cells[9] == number(outcome.shear_mpa - initial_mpa)
    and cells[10] == number(outcome.shear_mpa)
    and cells[11] == number(model.strength_of(fault, patch.center()))
    and match outcome.state {
      :imposed(slip_m) => cells[6] == "imposed" and cells[7] == number(slip_m)
      :sliding(slip_m) => cells[6] == "sliding" and cells[7] == number(slip_m)
      :stuck => cells[6] == "stuck" and cells[7] == "0"
    }
}

pub fn patches_csv(solved: Solution) -> Text {
  claim lists_patches(result, solved)

  to_csv(patch_columns, solved.answer.outcomes.size, at => patch_row(solved, at))
}

fn patch_row(solved: Solution, at: Int) -> List<Text> {
  require 0 <= at < solved.answer.outcomes.size
  claim is_row_of(result.map(cell => cell.bytes), solved, at)

  (patch, outcome) = (solved.answer.problem.patches[at], solved.answer.outcomes[at])
  condition = solved.answer.problem.conditions[at]
  [
    solved.model.faults[patch.leg.fault].name,
    "{patch.leg.listed_index + 1}",
    number(patch.along_km + patch.length_km() / 2.0),
    number(patch.center().x),
    number(patch.center().y),
    number(patch.length_km()),
    outcome.state.label(),
    number(outcome.state.slip_m()),
    number(condition.initial_mpa),
    number(outcome.shear_mpa - condition.initial_mpa),
    number(outcome.shear_mpa),
    number(condition.strength_mpa),
  ]
}

const map_columns: List<Text> = [
  "x_km", "y_km", "shear_xz_change_mpa", "shear_yz_change_mpa", "coulomb_change_mpa",
]

// Read as CSV, the text has a heading, and then one row for each point, with x running fastest.
pub spec fn lists_points(text: [u8], map: StressMap) -> Bool {
  rows = csv.table_of(text, ',')
  rows.size == map.y.count * map.x.count + 1
    and rows[0].size == 5
    and (every column in 0..5 { rows[0][column] == map_columns[column] })
    and every at in 0..rows.size - 1 {
      is_row_of_point(rows[at + 1], map, at / map.x.count, at % map.x.count)
    }
}

// A blank point keeps its row, with empty cells for the stresses.
spec fn is_row_of_point(cells: [List<u8>], map: StressMap, row: Int, column: Int) -> Bool {
  0 <= row < map.y.count
    and 0 <= column < map.x.count
    and cells.size == 5
    and cells[0] == number(map.x.at(column))
    and cells[1] == number(map.y.at(row))
    and match map.rows[row][column] {
      some(change) => cells[2] == number(change.shear_mpa.x)
        and cells[3] == number(change.shear_mpa.y)
        and cells[4] == number(change.coulomb_mpa)
      none => cells[2] == "" and cells[3] == "" and cells[4] == ""
    }
}

pub fn map_csv(map: StressMap) -> Text {
  claim lists_points(result, map)

  width = map.x.count
  to_csv(map_columns, map.y.count * width, at => point_row(map, at / width, at % width))
}

fn point_row(map: StressMap, row: Int, column: Int) -> List<Text> {
  claim is_row_of_point(result.map(cell => cell.bytes), map, row, column)

  (x, y) = (number(map.x.at(column)), number(map.y.at(row)))
  change = map.rows[row][column] else return [x, y, "", "", ""]
  [x, y, number(change.shear_mpa.x), number(change.shear_mpa.y), number(change.coulomb_mpa)]
}

const ground_columns: List<Text> = ["station", "x_km", "displacement_m", "from_sliding_m"]

// Read as CSV, the text has a heading, and then one row for each reading, in order.
pub spec fn lists_readings(text: [u8], readings: [Reading]) -> Bool {
  rows = csv.table_of(text, ',')
  rows.size == readings.size + 1
    and rows[0].size == 4
    and (every column in 0..4 { rows[0][column] == ground_columns[column] })
    and every at, reading in readings { is_row_of_reading(rows[at + 1], reading) }
}

spec fn is_row_of_reading(cells: [List<u8>], reading: Reading) -> Bool {
  cells.size == 4
    and cells[0] == reading.station
    and cells[1] == number(reading.x_km)
    and match reading.displacement {
      some(moved) => cells[2] == number(moved.total_m) and cells[3] == number(moved.from_sliding_m)
      none => cells[2] == "" and cells[3] == ""
    }
}

pub fn ground_csv(readings: [Reading]) -> Text {
  claim lists_readings(result, readings)

  to_csv(ground_columns, readings.size, at => reading_row(readings[at]))
}

fn reading_row(reading: Reading) -> List<Text> {
  claim is_row_of_reading(result.map(cell => cell.bytes), reading)

  moved = reading.displacement else return [reading.station, number(reading.x_km), "", ""]
  [reading.station, number(reading.x_km), number(moved.total_m), number(moved.from_sliding_m)]
}

// One line for each fault, with its counts of patches and the slip that's furthest from zero.
pub fn summary(faults: [FaultOutcomes]) -> Text {
  var rows: List<List<Text>> = [["fault", "imposed", "sliding", "stuck", "peak slip (m)"]]
  for fault in faults {
    states = fault.patches.map(each => each.outcome.state)
    peak = states.max_by(state => state.slip_m().abs()) else panic("every fault has a patch")
    rows.push([
      fault.name,
      "{states.count(state => state is :imposed(_))}",
      "{states.count(state => state is :sliding(_))}",
      "{states.count(state => state is :stuck)}",
      printf.format_double(peak.slip_m() + 0.0, 'g', 4),
    ])
  }

  unicode.format_table(rows, [:left, :right, :right, :right, :right])
}

// What the summary goes on with: an empty line and a table, or nothing if there are no stations.
pub fn station_summary(stations: [Reading]) -> Text {
  if stations.is_empty() { return "" }
  var rows: List<List<Text>> = [["station", "displacement (m)", "from sliding (m)"]]
  for reading in stations {
    rows.push(match reading.displacement {
      some(moved) => [
        reading.station,
        four_places(moved.total_m),
        four_places(moved.from_sliding_m),
      ]
      none => [reading.station, "blank", "blank"]
    })
  }

  "\n" + unicode.format_table(rows, [:left, :right, :right])
}

fn four_places(value: F64) -> Text {
  text = printf.format_double(value, 'f', 4)
  if text == "-0.0000" { "0.0000" } else { text }
}
