// The results as CSV files, and as a summary for the terminal.
import csv
import printf
import unicode
import ./equilibrium { FaultOutcomes }
import ./solution { Solution }
import ./stress_map { Change, StressMap }

// The shortest text that reads back as the same number. Zero has no sign.
fn number(value: F64) -> Text {
  if value == 0.0 { "0" } else { "{value}" }
}

const patch_columns: List<Text> = [
  "fault", "segment", "along_km", "x_km", "y_km", "length_km", "state", "slip_m",
  "initial_shear_mpa", "shear_change_mpa", "final_shear_mpa", "strength_mpa",
]

// Read as CSV, the text has a heading, and then one row for each patch, in order.
pub spec fn lists_patches(text: [u8], solved: Solution) -> Bool {
  rows = csv.table_of(text, ',')
  rows.size == solved.outcomes.size + 1
    and rows[0].size == 12
    and (every column in 0..12 { rows[0][column] == patch_columns[column] })
    and every at in 0..solved.outcomes.size { is_row_of(rows[at + 1], solved, at) }
}

spec fn is_row_of(cells: [List<u8>], solved: Solution, at: Int) -> Bool {
  require 0 <= at < solved.outcomes.size

  (patch, outcome) = (solved.problem.patches[at], solved.outcomes[at])
  fault = solved.model.faults.get(patch.leg.fault) else return false
  cells.size == 12
    and cells[0] == fault.name
    and cells[1] == signed_decimal(patch.leg.index + 1)
    and cells[3] == number(patch.center().x)
    and cells[4] == number(patch.center().y)
    and cells[10] == number(outcome.shear_mpa)
    and cells[11] == number(fault.strength_mpa)
    and match outcome.state {
      :imposed(slip_m) => cells[6] == "imposed" and cells[7] == number(slip_m)
      :sliding(slip_m) => cells[6] == "sliding" and cells[7] == number(slip_m)
      :stuck => cells[6] == "stuck" and cells[7] == "0"
    }
}

pub fn patches_csv(solved: Solution) -> Text {
  claim lists_patches(result, solved)

  var out = csv.Writer.for_programs(',', line_ending: :lf)
  out.write_row(patch_columns)
  spec var written: List<List<Text>> = [patch_columns]
  proof csv.written_table_grows(out.pending_text(), "", written, 0, out)
  for at in 0..solved.outcomes.size {
    invariant not out.escapes_formulas() and out.separator_byte() == ',' and out.is_between_rows()
    invariant written.size == at + 1 and written[0] == patch_columns
    invariant every i in 0..at { is_row_of(written[i + 1].map(cell => cell.bytes), solved, i) }
    invariant csv.is_written_table(out.pending_text(), written, ',', false)

    row = patch_row(solved, at)
    spec before = out.pending_text()
    out.write_row(row)
    spec written += [row]
    proof csv.written_table_grows(out.pending_text(), before, written, at + 1, out)
  }

  proof csv.written_table_reads_back(out.pending_text(), written, ',', false)
  out.take_text()
}

fn patch_row(solved: Solution, at: Int) -> List<Text> {
  require 0 <= at < solved.outcomes.size
  claim is_row_of(result.map(cell => cell.bytes), solved, at)

  (patch, outcome) = (solved.problem.patches[at], solved.outcomes[at])
  condition = solved.problem.conditions[at]
  [
    solved.model.faults[patch.leg.fault].name,
    "{patch.leg.index + 1}",
    number(patch.along_km + patch.length_km() / 2.0),
    number(patch.center().x),
    number(patch.center().y),
    number(patch.length_km()),
    outcome.state.label(),
    number(outcome.state.slip_m()),
    number(condition.initial_mpa),
    number(outcome.shear_mpa - condition.initial_mpa),
    number(outcome.shear_mpa),
    number(condition.strength_mpa),
  ]
}

// A blank point keeps its row, with empty cells for the stresses.
pub fn map_csv(map: StressMap) -> Text {
  var out = "x_km,y_km,shear_xz_change_mpa,shear_yz_change_mpa,coulomb_change_mpa\n"
  for row, changes in map.rows {
    for column, change in changes {
      stresses = match change {
        some(Change { shear_mpa, coulomb_mpa }) =>
          "{number(shear_mpa.x)},{number(shear_mpa.y)},{number(coulomb_mpa)}"
        none => ",,"
      }

      out.add("{number(map.x.at(column))},{number(map.y.at(row))},{stresses}\n")
    }
  }

  out
}

// One line for each fault, with its counts of patches and the slip that's furthest from zero.
pub fn summary(faults: [FaultOutcomes]) -> Text {
  var rows: List<List<Text>> = [["fault", "imposed", "sliding", "stuck", "peak slip (m)"]]
  for fault in faults {
    states = fault.patches.map(each => each.outcome.state)
    peak = states.max_by(state => state.slip_m().abs()) else panic("every fault has a patch")
    rows.push([
      fault.name,
      "{states.count(state => state is :imposed(_))}",
      "{states.count(state => state is :sliding(_))}",
      "{states.count(state => state is :stuck)}",
      printf.format_double(peak.slip_m() + 0.0, 'g', 4),
    ])
  }

  unicode.format_table(rows, [:left, :right, :right, :right, :right])
}
