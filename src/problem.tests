fn message(problem: Problem) -> Text { "{problem}" }

test message {
  :bad_size(-1)             => "a matrix has from 0 to 2^31 - 1 unknowns, and not -1"
  :out_of_range(9, 2)       => "entry (9, 2) is outside the matrix"
  :outside_pattern(1, 2)    => "entry (1, 2) is outside the planned pattern"
  :entry_not_finite(1, 2)   => "entry (1, 2) isn't a finite number"
  :not_symmetric(2, 1)      => "entries (2, 1) and (1, 2) differ"
  :failed_pivot(7, -0.5)    => "the matrix isn't positive definite within rounding: unknown 7 has pivot -0.5"
  :wrong_length(3, 2)       => "the right-hand side has 2 numbers, and needs 3"
  :right_side_not_finite(4) => "number 4 of the right-hand side isn't finite"
  :solution_overflow        => "solving overflowed the range of a float"
  :inverse_overflow         => "the inverse is past the range or the precision of a float"
  :trace_overflow           => "the trace overflowed the range of a float"
}

fn order_message(problem: OrderProblem) -> Text { "{problem}" }

test order_message {
  :wrong_order_length(4, 3)   => "the order has 3 numbers, and needs 4"
  :unknown_out_of_range(2, 4) => "the 4 at position 2 of the order is outside the matrix"
  :unknown_repeated(2, 3)     => "the 3 at position 2 of the order repeats an earlier number"
}
