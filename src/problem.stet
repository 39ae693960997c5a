// The reasons for refusing a call.

// Every row, column and index here is in the caller's own numbering.
pub type Problem =
  | bad_size(size: Int)
  | out_of_range(row: Int, column: Int)
  | outside_pattern(row: Int, column: Int)
  | entry_not_finite(row: Int, column: Int)
  | not_symmetric(row: Int, column: Int)
  | failed_pivot(index: Int, pivot: F64)
  | wrong_length(expected: Int, given: Int)
  | right_side_not_finite(index: Int)
  | solution_overflow
  | inverse_overflow
  | trace_overflow

pub Problem is Shown {
  fn text(self) -> Text {
    match self {
      :bad_size(size) => "a matrix has from 0 to 2^31 - 1 unknowns, and not {size}"
      :out_of_range(row, column) => "entry ({row}, {column}) is outside the matrix"
      :outside_pattern(row, column) => "entry ({row}, {column}) is outside the planned pattern"
      :entry_not_finite(row, column) => "entry ({row}, {column}) isn't a finite number"
      :not_symmetric(row, column) => "entries ({row}, {column}) and ({column}, {row}) differ"
      :failed_pivot(index, pivot) =>
        "the matrix isn't positive definite within rounding: unknown {index} has pivot {pivot}"
      :wrong_length(expected, given) =>
        "the right-hand side has {given} numbers, and needs {expected}"
      :right_side_not_finite(index) => "number {index} of the right-hand side isn't finite"
      :solution_overflow => "solving overflowed the range of a float"
      :inverse_overflow => "the inverse is past the range or the precision of a float"
      :trace_overflow => "the trace overflowed the range of a float"
    }
  }
}

// What's wrong with a supplied order. A position is a place in that list, from 0. These aren't
// cases of Problem, so that a caller who supplies no order needn't match them.
pub type OrderProblem =
  | wrong_order_length(needed: Int, given: Int)
  | unknown_out_of_range(position: Int, number: Int)
  | unknown_repeated(position: Int, number: Int)

pub OrderProblem is Shown {
  fn text(self) -> Text {
    match self {
      :wrong_order_length(needed, given) => "the order has {given} numbers, and needs {needed}"
      :unknown_out_of_range(position, number) =>
        "the {number} at position {position} of the order is outside the matrix"
      :unknown_repeated(position, number) =>
        "the {number} at position {position} of the order repeats an earlier number"
    }
  }
}
