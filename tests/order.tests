// Plans that are given their order.

import cholesky { Entry, OrderProblem, Plan, Problem }
import ../src/model { Few, entries_of }
import /support/checks { are_near }

fn star(hub: F64 = 4.0) -> List<Entry> {
  entries_of([(0, 0, hub)])
    + entries_of([1, 2, 3].flat_map(tip => [(tip, tip, 1.0), (tip, 0, -1.0)]))
}

test "a star is planned in the order that's supplied, and solved in its own numbering" {
  (order, stored, is_reordered) =
    each(([2, 3, 1, 0], 7, true), ([3, 0, 1, 2], 8, true), ([0, 1, 2, 3], 10, false))
  plan = Plan.with_order(4, star(), order)
  expect plan.elimination_order() == order and plan.is_reordered() == is_reordered
  expect plan.factor_entries == stored and plan.fill() == stored - 7
  expect plan.original_order_entries == 10

  factor = plan.factor(star())
  expect factor.stored_entries() == stored
  expect are_near(factor.solve([-5.0, 1.0, 2.0, 3.0]), [1.0, 2.0, 3.0, 4.0], 1e-12)
}

test "a place that a supplied order fills in is still outside the pattern" {
  plan = Plan.with_order(4, star(), [3, 0, 1, 2])
  inverse = plan.factor(star()).inverse()
  expect Plan.new(4, star()).factor_entries == 7
  expect are_near(inverse.variances(), [1.0, 2.0, 2.0, 2.0], 1e-12)
  expect are_near([inverse.entry(1, 0)], [1.0], 1e-12)
  expect inverse.entry(2, 1) fails Problem.outside_pattern(2, 1)
  expect plan.factor(star() + entries_of([(2, 1, 0.1)])) fails Problem.outside_pattern(2, 1)
}

test "the supplied order decides which pivot fails" {
  (order, unknown, wanted) = each(([2, 3, 1, 0], 0, -0.5), ([3, 0, 1, 2], 2, -1.0))
  expect Plan.with_order(4, star(), order).factor(star(2.5)) fails Problem.failed_pivot(
    index, pivot,
  )
    and index == unknown
    and are_near([pivot], [wanted], 1e-12)
}

test "a list that doesn't have each unknown once is refused" {
  expect Plan.with_order(4, star(), [1, 2, 3]) fails OrderProblem.wrong_order_length(4, 3)
  expect Plan.with_order(4, star(), []) fails OrderProblem.wrong_order_length(4, 0)
  expect Plan.with_order(4, star(), [1, 1, 2, 3, 0]) fails OrderProblem.wrong_order_length(4, 5)
  expect Plan.with_order(4, star(), [1, 2, 4, 0]) fails OrderProblem.unknown_out_of_range(2, 4)
  expect Plan.with_order(4, star(), [-1, 2, 3, 0]) fails OrderProblem.unknown_out_of_range(0, -1)
  expect Plan.with_order(4, star(), [3, 1, 3, 9]) fails OrderProblem.unknown_repeated(2, 3)
}

test "a bad size or entry is reported before a bad list" {
  expect Plan.with_order(4, star() + entries_of([(4, 0, 1.0)]), [
    1, 2, 3,
  ]) fails Problem.out_of_range(4, 0)
  size = each(-1, 1 << 31)
  expect Plan.with_order(size, star(), [1, 2, 3]) fails Problem.bad_size(size)
}

test "a short list for the largest size is refused, without the memory for its pattern" {
  size = (1 << 31) - 1
  expect Plan.with_order(size, star(), [0]) fails OrderProblem.wrong_order_length(size, 1)
}

test "either kind of refusal prints as its sentence" {
  (size, wanted) =
    each((4, "the order has 3 numbers, and needs 4"), (3, "entry (3, 3) is outside the matrix"))
  _ = Plan.with_order(size, star(), [0, 1, 2]) catch problem {
    expect "{problem}" == wanted
    return
  }

  expect false
}

test "no unknowns need the empty list" {
  expect Plan.with_order(0, [], []).factor_entries == 0
  expect Plan.with_order(0, [], [0]) fails OrderProblem.wrong_order_length(0, 1)
}

test "the original order is kept if the supplied one would create more fill" {
  plan = Plan.with_order(4, model.star(4, 3), [3, 2, 1, 0])
  expect plan.elimination_order() == [0, 1, 2, 3] and not plan.is_reordered()
  expect plan.factor_entries == 7 and plan.original_order_entries == 7
}

test "a supplied order that ties with the original one is used" {
  size = each(5, 100)
  backward = model.counting(size).reversed()
  plan = Plan.with_order(size, model.grid(size, 1), backward)
  expect plan.elimination_order() == backward and plan.is_reordered()
  expect plan.factor_entries == plan.original_order_entries
}

test "any supplied order gets plain elimination's count and factor" (extra: Few, seed: u64) {
  size = extra * (1 + Int(seed % 3))
  entries = model.random_matrix(size, seed)
  (supplied, original) = (model.shuffled(size, ~seed), model.counting(size))
  counts =
    [supplied, original].map(order => model.factor_rows(entries, order).sum(rows => rows.size))
  order = if counts[0] <= counts[1] { supplied } else { original }

  plan = Plan.with_order(size, entries, supplied)
  expect plan.elimination_order() == order
  expect plan.is_reordered() == (order != model.counting(size))
  expect plan.factor_entries == min(counts[0], counts[1])
    and plan.original_order_entries == counts[1]

  factor = plan.factor(entries)
  steps = order.sorted_indexes((a, b) => a < b)
  var wanted = model.factor(entries, order)
  for Entry { row, column, value } in factor.entries() {
    wanted[steps[row]][steps[column]] -= value
  }

  expect factor.stored_entries() == plan.factor_entries
  expect wanted.all(row => row.all(error => error.abs() < 1e-13))
}

// Returns the bits of every kind of answer that a plan gives for a matrix.
fn answers(plan: Plan, entries: [Entry]) -> List<u64> {
  factor = plan.factor(entries) catch :failed_pivot(index, pivot) {
    return [u64(index), pivot.bits()]
  }

  inverse = factor.inverse()
  numbers = factor.entries().map(entry => entry.value)
    + factor.solve(List.filled_by(plan.size(), at => F64(1 + at % 7)))
    + entries.map(entry => inverse.entry(entry.row, entry.column))
    + [factor.log_determinant(), inverse.trace(entries)]
  numbers.map(number => number.bits())
}

// The second plan gets the same pattern from other entries: zeros, mirrored and listed backward.
fn expect_the_same_again(first: Plan, entries: [Entry]) {
  places =
    entries.reversed().map(entry => Entry { row: entry.column, column: entry.row, value: 0.0 })
  again = Plan.with_order(first.size(), places, first.elimination_order())
  expect again.elimination_order() == first.elimination_order()
  expect again.factor_entries == first.factor_entries and again.fill() == first.fill()
  expect again.original_order_entries == first.original_order_entries
  expect again.is_reordered() == first.is_reordered()
  expect answers(again, entries) == answers(first, entries)
}

test "a plan's own order gives its predictions and its answers again" (extra: Few, seed: u64) {
  size = extra * (1 + Int(seed % 3))
  entries = model.random_matrix(size, seed)
  expect_the_same_again(Plan.new(size, entries), entries)
  expect_the_same_again(Plan.with_order(size, entries, model.shuffled(size, ~seed)), entries)
}

// A shuffled chain has fill, so its plan keeps the original order. A backward one has none.
test "so does a chain's, on either side of the length that has its own method" (
  extra: Few,
  seed: u64,
) {
  size = 56 + extra
  entries = model.any_chain(size, seed)
  expect_the_same_again(Plan.new(size, entries), entries)
  for order in [model.shuffled(size, seed), model.counting(size).reversed()] {
    expect_the_same_again(Plan.with_order(size, entries, order), entries)
  }
}

test "a long chain that's eliminated from both ends has its known answers" {
  entries = model.time_series(100)
  order = List.filled_by(100, step => if step % 2 == 0 { step / 2 } else { 99 - step / 2 })
  plan = Plan.with_order(100, entries, order)
  expect plan.elimination_order() == order and plan.fill() == 0

  factor = plan.factor(entries)
  wanted = List.filled_by(100, at => F64(at + 1))
  expect are_near(factor.solve(model.multiply(entries, wanted)), wanted, 1e-12)
  expect are_near(factor.inverse().variances(), List.filled(100, 4.0 / 3.0), 1e-12)
  expect are_near([factor.log_determinant()], [(0.75).ln()], 1e-12)
}
