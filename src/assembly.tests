import math
import random

// Assembles on a chain of three unknowns, whose slots are (0, 0), (1, 0), (1, 1), (2, 1) and (2,
// 2).
fn chain(off_diagonal: [(Int, Int, F64)], tolerance: F64 = 1e-12) -> List<F64> {
  planned = [(1, 0), (1, 2)].map(((row, column)) => Entry { row, column, value: 0.0 })
  var entries = List.filled_by(3, index => Entry { row: index, column: index, value: 4.0 })
  for (row, column, value) in off_diagonal { entries.push(Entry { row, column, value }) }
  assemble(Pattern.new(3, planned), entries, tolerance)
}

test "either triangle or both give the same matrix" {
  lower = [(1, 0, -1.0), (2, 1, -2.0)]
  upper = [(0, 1, -1.0), (1, 2, -2.0)]
  expect chain(each(lower.list(), upper.list(), lower.list() + upper))
    == [4.0, -1.0, 4.0, -2.0, 4.0]
}

test "entries at one place are added, and a planned place may be left out" {
  expect chain([(1, 0, -1.0), (2, 2, 1.0), (1, 0, -0.5)]) == [4.0, -1.5, 4.0, 0.0, 5.0]
}

test "zeros don't make a triangle count as given" {
  expect chain([(1, 0, 0.0), (0, 1, 3.0)]) == [4.0, 3.0, 4.0, 0.0, 4.0]
  expect chain([(1, 0, 3.0), (0, 1, 0.0)]) == [4.0, 3.0, 4.0, 0.0, 4.0]
}

test "triangles that disagree are refused" {
  expect chain([(1, 0, -1.0), (0, 1, -1.001)]) fails Problem.not_symmetric(1, 0)
  expect chain([(1, 0, -1.0), (0, 1, -1.0), (1, 2, -2.0)]) fails Problem.not_symmetric(2, 1)
  expect chain([(1, 0, -1.0), (1, 2, -2.0)]) fails Problem.not_symmetric(1, 0)
}

test "triangles may differ by rounding, unless the tolerance is 0" {
  rounded = [(1, 0, 0.3), (0, 1, 0.1 + 0.2), (2, 1, 1e-17), (1, 2, -1e-17)]
  expect chain(rounded) == [4.0, 0.3, 4.0, 1e-17, 4.0]
  expect chain(rounded, 0.0) fails Problem.not_symmetric(1, 0)
}

test "a huge diagonal entry doesn't hide a disagreement" {
  expect chain([(0, 0, 1e30), (1, 0, -1.0), (0, 1, -2.0)]) fails Problem.not_symmetric(1, 0)
}

test "an entry outside the pattern is refused, even a zero" {
  (row, column) = each((2, 0), (0, 2), (3, 3), (-1, 0), (0, Int.max_value()))
  expect chain([(row, column, each(0.0, 1.0))]) fails Problem.outside_pattern(row, column)
}

test "a value or a sum that isn't finite is refused" {
  bad = each(F64.nan(), F64.infinity(), -F64.infinity(), F64.max_value())
  expect chain([(1, 2, bad), (1, 2, bad)]) fails Problem.entry_not_finite(1, 2)
}

test "a sum is right to its last digit, however many entries it has" (count: u8, seed: u64) {
  var rng = random.new(seed), values = List<F64>()
  (row, column) = each((1, 0), (0, 1))
  for _ in 0..10 * Int(count) { values.push((rng.float() - 0.3) * (10.0).powi(rng.below(9))) }

  exact = math.exact_sum(values)
  sum = chain(values.map(value => (row, column, value)))[1]
  expect (sum - exact).abs() <= F64.epsilon() * exact.abs()
}
