// Gaussian elimination for a stiffness matrix. A stable system's pivots are all positive, so rows
// are never exchanged, and a negative pivot shows that the system is unstable.
import math

// This many rows are subtracted from each later row at a time, while they're in the cache.
const panel_size = 32

// A pivot this small, relative to its row's scale, is zero but for rounding.
const negligible = 1e-11

pub type BadPivot =
  | loose(row: Int)  // Some motion meets no resistance, as when faults slide all around a block.
  | unstable(row: Int)

// A matrix once it's eliminated. Left of the diagonal, a row has the multiple of each earlier row
// that was subtracted from it.
pub type Factors { rows: List<List<F64>> }

pub fn Factors.new() -> Factors { Factors { rows: [] } }

// Adds rows and columns, until there's one for each scale. Nothing is eliminated twice. A row's
// scale is the size of the terms that its diagonal entry was worked out from, which may have all
// but canceled.
pub fn Factors.extended(take self, scales: [F64], entry: pure fn(Int, Int) -> F64) -> Factors {
  var rows = take @rows
  (known, size) = (rows.size, scales.size)
  rows.grow_to(size, [])
  rows.parallel_each((at, edit row) => {
    row.reserve_exact(size - row.size)
    for column in row.size..size { row.push(entry(at, column)) }
  })

  for first in 0..size by panel_size {
    last = min(first + panel_size, size)
    for at in first..last {
      eliminate(rows[first..at], first, edit rows[at], first_new_column(at, known))
      if rows[at][at] < -negligible * scales[at] { fail BadPivot.unstable(at) }
      if rows[at][at] <= negligible * scales[at] { fail BadPivot.loose(at) }
    }

    eliminate_all(rows[first..last], first, edit rows[last..], known)
  }

  Factors { rows }
}

fn first_new_column(row: Int, known: Int) -> Int {
  if row < known { known } else { 0 }
}

pub fn Factors.has_pivots_above(self, fraction: F64, scales: [F64]) -> Bool {
  for at, row in @rows {
    if row[at] <= fraction * scales[at] { return false }
  }

  true
}

pub fn Factors.solve(self, right_side: [F64]) -> List<F64> {
  var answer = copy right_side
  for at, row in @rows {
    var left = answer[at]
    for column in 0..at { left -= row[column] * answer[column] }
    answer[at] = left
  }

  for at, row in reverse @rows {
    answer[at] = (answer[at] - math.dot(row[at + 1..], answer[at + 1..])) / row[at]
  }

  answer
}

// The rows are those that follow the panel.
fn eliminate_all(panel: [List<F64>], first: Int, edit rows: [List<F64>], known: Int) {
  rows.parallel_each((offset, edit row) => {
    eliminate(panel, first, edit row, first_new_column(first + panel.size + offset, known))
  })
}

// Eliminates the panel's columns, which begin at `first`. The row is already done up to `from`.
simd fn eliminate(panel: [List<F64>], first: Int, edit row: [F64], from: Int) {
  for offset, pivot_row in panel {
    column = first + offset
    if column >= from { row[column] /= pivot_row[column] }
    (factor, start) = (row[column], max(column + 1, from))
    subtract_multiple(edit row[start..], pivot_row[start..], factor)
  }
}

inline fn subtract_multiple(edit target: [F64], source: [F64], factor: F64) {
  require source.size == target.size

  for at in 0..target.size { target[at] -= factor * source[at] }
}
