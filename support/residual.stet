// Measures how well a solution meets its equations.

import cholesky { Entry }

// Returns the largest error of any equation, as a fraction of the size of its terms. The entries
// have to include the lower triangle, and the upper one is ignored.
pub fn residual(entries: [Entry], x: [F64], right_side: [F64]) -> F64 {
  var errors = right_side.list(), scales = right_side.map(value => value.abs())
  for Entry { row, column, value } in entries {
    if row < column { continue }
    errors[row] -= value * x[column]
    scales[row] += (value * x[column]).abs()
    if row == column { continue }
    errors[column] -= value * x[row]
    scales[column] += (value * x[row]).abs()
  }

  var largest = 0.0
  for row, error in errors { largest = max(largest, error.abs() / scales[row]) }
  largest
}
