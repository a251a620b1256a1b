// The results as CSV files, and as a summary for the terminal.
import csv
import printf
import unicode
import ./equilibrium { FaultOutcomes, Outcome, Problem }
import ./model { Model }
import ./stress_map { Change, StressMap }

// The shortest text that reads back as the same number. Adding zero turns -0 into 0.
fn number(value: F64) -> Text { "{value + 0.0}" }

const patch_columns: List<Text> = [
  "fault", "segment", "along_km", "x_km", "y_km", "length_km", "state", "slip_m",
  "initial_shear_mpa", "shear_change_mpa", "final_shear_mpa", "strength_mpa",
]

pub fn patches_csv(model: Model, problem: Problem, outcomes: [Outcome]) -> Text {
  var out = csv.Writer.for_programs(',', line_ending: :lf)
  out.write_row(patch_columns)
  for at, outcome in outcomes {
    patch = problem.patches[at]
    condition = problem.conditions[at]
    out.write_row([
      model.faults[patch.leg.fault].name,
      "{patch.leg.index + 1}",
      number(patch.along_km + patch.length_km() / 2.0),
      number(patch.center().x),
      number(patch.center().y),
      number(patch.length_km()),
      outcome.state.label(),
      number(outcome.state.slip_m()),
      number(condition.initial_mpa),
      number(outcome.shear_mpa - condition.initial_mpa),
      number(outcome.shear_mpa),
      number(condition.strength_mpa),
    ])
  }

  out.take_text()
}

// A blank point keeps its row, with empty cells for the stresses.
pub fn map_csv(map: StressMap) -> Text {
  var out = "x_km,y_km,shear_xz_change_mpa,shear_yz_change_mpa,coulomb_change_mpa\n"
  for row, changes in map.rows {
    for column, change in changes {
      stresses = match change {
        some(Change { shear_mpa, coulomb_mpa }) =>
          "{number(shear_mpa.x)},{number(shear_mpa.y)},{number(coulomb_mpa)}"
        none => ",,"
      }

      out.add("{number(map.x.at(column))},{number(map.y.at(row))},{stresses}\n")
    }
  }

  out
}

// One line for each fault, with its counts of patches and the slip that's furthest from zero.
pub fn summary(faults: [FaultOutcomes]) -> Text {
  var rows: List<List<Text>> = [["fault", "imposed", "sliding", "stuck", "peak slip (m)"]]
  for fault in faults {
    states = fault.patches.map(each => each.outcome.state)
    peak = states.max_by(state => state.slip_m().abs()) else panic("every fault has a patch")
    rows.push([
      fault.name,
      "{states.count(state => state is :imposed(_))}",
      "{states.count(state => state is :sliding(_))}",
      "{states.count(state => state is :stuck)}",
      printf.format_double(peak.slip_m() + 0.0, 'g', 4),
    ])
  }

  unicode.format_table(rows, [:left, :right, :right, :right, :right])
}
