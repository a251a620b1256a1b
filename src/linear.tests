import random

// Each row has its coefficients, and then its right-hand side.
fn solve(rows: List<List<F64>>, scales: [F64]) -> List<F64> {
  Factors()
    .extended(scales, (at, column) => rows[at][column])
    .solve(rows.map(row => row[rows.size]))
}

test "a known answer is recovered, at sizes on both sides of a panel's edge" {
  size = each(0, 1, 2, 31, 32, 33, 70)
  var rng = random.new(size)
  wanted = List.filled_by(size, _ => rng.normal())
  var rows = List<List<F64>>()
  for at in 0..size {
    var row = List.filled_by(size, _ => rng.float() - 0.5)
    row[at] += F64(size)
    row.push(math.dot(row, wanted))
    rows.push(row)
  }

  answer = solve(rows, List.filled(size, F64(size)))
  expect answer.size == size
  for at in 0..size { expect answer[at].is_near(wanted[at], 1e-12) }
}

test "an unstable system is refused" {
  expect solve([[1.0, 2.0, 1.0], [2.0, 1.0, 1.0]], [1.0, 1.0]) fails BadPivot.unstable(1)
}

test "a motion that meets no resistance is refused, however it's pushed" {
  expect solve(
    [[1.0, -1.0, each(1.0, -1.0, 1e-9, 0.0)], [-1.0, 1.0, 0.0]],
    [1.0, 1.0],
  ) fails BadPivot.loose(1)
}

test "a pivot that's only rounding at its row's scale is loose, whatever its sign" {
  expect solve([[each(1e-15, -1e-15), 1.0]], [1.0]) fails BadPivot.loose(0)
  expect solve([[1e-15, 1e-15]], [1e-15]) == [1.0]
}

test "factors that are extended in steps are the same as those made at once" (seed: u32) {
  var rng = random.new(seed)
  size = rng.below(80)
  rows = List.filled_by(size, at => {
    List.filled_by(size, column => rng.float() + if column == at { F64(size) } else { 0.0 })
  })

  scales = List.filled(size, F64(size))
  var grown = Factors()
  for step in [rng.below(size + 1), rng.below(size + 1), size].sorted() {
    grown = grown.extended(scales[..step], (at, column) => rows[at][column])
  }

  expect grown.rows == Factors().extended(scales, (at, column) => rows[at][column]).rows
}
