// Ranges of values, and evenly spaced coordinates along them.
import ./model { Range }

pub fn span(range: Range) -> F64 { range.1 - range.0 }

// The least value and the greatest.
pub fn extent(values: [F64]) -> (F64, F64) {
  var low = values[0], high = values[0]
  for value in values { (low, high) = (min(low, value), max(high, value)) }
  (low, high)
}

// Coordinates from one end of the range to the other. Over a vast range, the steps' error can take
// the last one beyond its end, but never beyond `ceiling_km`.
pub data Axis { range: Range, count: Int, ceiling_km: F64? = none } where count >= 2

// The spacing is the nearest to `step` that divides the range.
pub fn Axis.with_step(range: Range, step: F64) -> Axis {
  steps = (span(range) / step).round().to_int() else panic("no more than the longer side has")
  Axis { range, count: max(steps, 1) + 1 }
}

pub fn Axis.step(self) -> F64 { span(@range) / F64(@count - 1) }

pub fn Axis.at(self, index: Int) -> F64 {
  // Rounding far below a millimeter lets a grid of tenths print as 0.3, and not
  // 0.30000000000000004.
  km = (@range.0 + @step() * F64(index)).round_to(10)
  if @ceiling_km is some(ceiling) and km > ceiling { ceiling } else { km }
}

// The range's own ends, unrounded, with an axis's coordinates between them.
pub fn end_to_end(range: Range, count: Int) -> List<F64> {
  axis = Axis { range, count }
  [range.0] + List.filled_by(count - 2, at => axis.at(at + 1)) + [range.1]
}
