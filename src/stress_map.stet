// The change in stress on a grid of points, from the imposed slip and all that it set off.
import parallel
import ./axes { Axis, extent, span }
import ./blanking { is_blank_at, is_too_close }
import ./elastic { Field }
import ./imposed_stretch { ImposedStretch }
import ./model { MapOptions, Model, Range }
import ./patches { Patch }
import ./solution { Answer, Solution }
import ./vector { Vector }

// Unless the model says otherwise, the map goes beyond the faults by this fraction of their extent.
const margin_fraction = 0.2

// `coulomb_mpa` is the change in shear stress on a plane that's parallel to the imposed segment,
// in the sense of its slip. The normal stress doesn't change, so that's the whole Coulomb change.
pub data Change { shear_mpa: Vector, coulomb_mpa: F64 }

// `rows` goes up in y, and each row goes up in x. A blank point is none.
pub data StressMap { x: Axis, y: Axis, rows: List<List<Change?>> }
  where rows.size == y.count and every row in rows { row.size == x.count }

// Each point of the grid is blank if it's too close to an end of any patch, and
// otherwise has the stress that all of the reported slips cause there.
pub spec fn is_map_of(map: StressMap, solved: Solution) -> Bool {
  every row, changes in map.rows {
    every column, change in changes {
      is_change_at(change, Vector { x: map.x.at(column), y: map.y.at(row) }, solved.answer)
    }
  }
}

spec fn is_change_at(change: Change?, point: Vector, answer: Answer) -> Bool {
  patches = answer.problem.patches
  is_blank = any patch in patches { is_too_close(point, patch) }
  found = change else return is_blank
  slips_m = answer.outcomes.map(outcome => outcome.state.slip_m())
  not is_blank
    and identical(
      found.shear_mpa,
      elastic.stress_from(patches, slips_m, point, answer.problem.solid),
    )
}

pub fn StressMap.new(solved: Solution) -> StressMap {
  claim is_map_of(result, solved)
  claim if solved.model.surface is not none {
    not any row in 0..result.y.count { result.y.at(row) > 0.0 }
  }

  model = solved.model
  Answer { problem, outcomes } = solved.answer
  slips_m = outcomes.map(outcome => outcome.state.slip_m())
  field = Field(problem.patches, slips_m, problem.solid)
  receiver = receiver_normal(model, problem.patches)
  (x, y) = axes_for(model.map, problem.patches, problem.solid.has_surface)
  rows = parallel.filled_by(y.count, row => List.filled_by(x.count, column => {
    change_at(Vector { x: x.at(column), y: y.at(row) }, problem.patches, field, receiver)
  }))

  StressMap { x, y, rows }
}

fn change_at(point: Vector, patches: [Patch], field: Field, receiver: Vector) -> Change? {
  claim (result is none) == any patch in patches { is_too_close(point, patch) }
  claim if result is some(change) { identical(change.shear_mpa, field.stress_at(point)) }

  if is_blank_at(point, patches) { return none }
  shear_mpa = field.stress_at(point)
  Change { shear_mpa, coulomb_mpa: shear_mpa.dot(receiver) }
}

// The normal of the planes that the Coulomb change is on, reversed if the imposed slip is negative.
fn receiver_normal(model: Model, patches: [Patch]) -> Vector {
  sense = if model.imposed.slip_m < 0.0 { -1.0 } else { 1.0 }
  ImposedStretch(model.imposed, patches).normal().times(sense)
}

fn axes_for(options: MapOptions, patches: [Patch], has_surface: Bool) -> (Axis, Axis) {
  ends = patches.flat_map(patch => [patch.start, patch.end])
  (left, right) = extent(ends.map(end => end.x))
  (bottom, top) = extent(ends.map(end => end.y))
  margin = margin_fraction * max(right - left, top - bottom)
  surface_km: F64? = if has_surface { 0.0 } else { none }
  x: Range = options.x_km else (left - margin, right + margin)
  y: Range = options.y_km else (bottom - margin, surface_km else (top + margin))
  step = max(span(x), span(y)) / F64(options.points - 1)
  (Axis.with_step(x, step), Axis { ..Axis.with_step(y, step), ceiling_km: surface_km })
}
