// Gaussian elimination for a stiffness matrix. A stable system's pivots are all positive, so rows
// are never exchanged, and a negative pivot shows that the system is unstable.
import math

// This many rows are subtracted from each later row at a time, while they're in the cache.
const panel_size = 32

// A pivot this small, relative to its row's scale, is zero but for rounding.
const negligible = 1e-11

pub type BadPivot =
  | loose(row: Int)  // Some motion meets no resistance, as when faults slide all around a block.
  | unstable(row: Int)

// Each row has its coefficients, and then its right-hand side. Its scale is the size of the terms
// that its diagonal entry was worked out from, which may have all but canceled.
pub fn solve(take rows: List<List<F64>>, scales: [F64]) -> List<F64> {
  require rows.all(row => row.size == rows.size + 1), scales.size == rows.size

  size = rows.size
  least_pivots = scales.map(scale => negligible * scale)
  for first in 0..size by panel_size {
    last = min(first + panel_size, size)
    for at in first..last {
      eliminate(rows[first..at], first, edit rows[at])
      if rows[at][at] < -least_pivots[at] { fail BadPivot.unstable(at) }
      if rows[at][at] <= least_pivots[at] { fail BadPivot.loose(at) }
    }

    eliminate_all(rows[first..last], first, edit rows[last..])
  }

  var answer = List.filled(size, 0.0)
  for at in reverse 0..size {
    known = math.dot(rows[at][at + 1..size], answer[at + 1..])
    answer[at] = (rows[at][size] - known) / rows[at][at]
  }

  answer
}

fn eliminate_all(panel: [List<F64>], first: Int, edit rows: [List<F64>]) {
  rows.parallel_each((_, edit row) => eliminate(panel, first, edit row))
}

// Eliminates the panel's columns, which begin at `first`. Their entries are never read again, so
// they aren't set to zero.
simd fn eliminate(panel: [List<F64>], first: Int, edit row: [F64]) {
  for offset, pivot_row in panel {
    column = first + offset
    factor = row[column] / pivot_row[column]
    subtract_multiple(edit row[column + 1..], pivot_row[column + 1..], factor)
  }
}

inline fn subtract_multiple(edit target: [F64], source: [F64], factor: F64) {
  require source.size == target.size

  for at in 0..target.size { target[at] -= factor * source[at] }
}
