import cholesky { Entry, Options, Plan, Problem }
import random
import ../src/model { Few, entries_of }
import /support/network

test "a factor times its transpose is the matrix" (size: Few, seed: u64) {
  entries = model.random_matrix(size, seed)
  var l = model.dense(size, [])
  for entry in Plan.new(size, entries).factor(entries).entries() {
    l[entry.row][entry.column] += entry.value
  }

  for row, wanted in model.dense(size, entries) {
    for column, value in wanted {
      product = model.counting(size).sum(k => l[row][k] * l[column][k])
      expect (product - value).abs() < 1e-13
    }
  }
}

test "a factor that's large enough for tiles is plain elimination's" (extra: Few, seed: u64) {
  size = 30 + 4 * extra
  entries = model.random_matrix(size, seed)
  plan = Plan.new(size, entries)
  steps = plan.elimination_order().sorted_indexes((a, b) => a < b)
  var wanted = model.factor(entries, plan.elimination_order())
  for Entry { row, column, value } in plan.factor(entries).entries() {
    wanted[steps[row]][steps[column]] -= value
  }

  expect wanted.all(row => row.all(error => error.abs() < 1e-13))
}

test "a factor stores the predicted number of entries, and needs each one" (size: Few, seed: u64) {
  entries = model.random_matrix(size, seed)
  plan = Plan.new(size, entries)
  factor = plan.factor(entries)
  expect factor.stored_entries() == plan.factor_entries
  expect factor.entries().count(entry => entry.value != 0.0) == plan.factor_entries

  // The count doesn't depend on the values.
  diagonal = entries.filter(entry => entry.row == entry.column)
  expect plan.factor(diagonal).stored_entries() == plan.factor_entries
}

test "an entry outside the pattern is refused, even where the factor has room" {
  plan = Plan.new(4, model.grid(2, 2))
  (row, column) = each((2, 1), (1, 2), (3, 0), (4, 4), (-1, 0))
  entries = model.grid(2, 2) + [Entry { row, column, value: 0.1 }]
  expect plan.factor(entries) fails Problem.outside_pattern(row, column)
}

test "a failed pivot is the one that plain elimination finds" (size: Few, seed: u64) {
  var rng = random.new(seed), entries = model.random_matrix(size, seed)
  for edit entry in entries {
    if entry.row == entry.column { entry.value *= rng.float() - 0.01 }
  }

  plan = Plan.new(size, entries)
  wanted = model.first_bad_pivot(entries, plan.elimination_order())

  _ = plan.factor(entries) catch :failed_pivot(index, pivot) {
    expect wanted is some((unknown, value)) and index == unknown and pivot.is_near(value, 1e-6)
    return
  }

  expect wanted is none
}

test "a failed pivot has the caller's index, and not its place in the order" {
  culprit = each(0..10)
  plan = Plan.new(10, model.star(10, 0))
  entries = model.star(10, 0) + [Entry { row: culprit, column: culprit, value: -20.0 }]
  expect plan.is_reordered()
  expect plan.factor(entries) fails Problem.failed_pivot(index, _) and index == culprit
}

test "an unknown that has no entries fails with a pivot of 0" {
  entries = entries_of([(0, 0, 1.0), (2, 2, 1.0)])
  expect Plan.new(3, entries).factor(entries) fails Problem.failed_pivot(1, pivot) and pivot == 0.0
}

test "a network with no ground fails, whichever way its last pivot is rounded" {
  side = each(2..14)
  places = model.grid(side, side).filter(entry => entry.row != entry.column)
  entries = network.terms(places.map(place => (place.row, place.column, 0.7)), :link_first)
  expect Plan.new(side * side, entries).factor(entries) fails Problem.failed_pivot(_, _)
}

test "a pivot at the level of rounding passes only with a tolerance of 0" {
  entries = entries_of([(0, 0, 1.0), (1, 0, 1.0), (1, 1, 1.0 + F64.epsilon())])
  plan = Plan.new(2, entries)
  expect plan.factor(entries) fails Problem.failed_pivot(1, pivot) and pivot == F64.epsilon()
  expect plan.factor(entries, Options { pivot_tolerance: 0.0 }).stored_entries() == 3
}

test "a stiff link and unknowns of very different scales aren't taken for singular" {
  entries = entries_of(
    each(
      [(0, 0, 1e12 + 1.0), (1, 0, -1e12), (1, 1, 1e12)],
      [(0, 0, 1e300), (1, 0, 0.5), (1, 1, 1e-300)],
    )
  )

  expect Plan.new(2, entries).factor(entries).stored_entries() == 3
}

test "an overflow during elimination fails a pivot" {
  entries = entries_of([(0, 0, 1e-300), (1, 0, 1e300), (1, 1, 1.0)])
  expect Plan.new(2, entries).factor(entries) fails Problem.failed_pivot(1, pivot)
    and (pivot == -F64.infinity() or pivot.is_nan())
}

test "a pivot that fails deep in a dense block has the caller's index" {
  culprit = each(0, 5, 6, 7, 8, 95, 96, 119, 191, 192, 204)
  var entries = List<Entry>()
  for row in 0..205 {
    for column in 0..row { entries.push(Entry { row, column, value: 1.0 }) }
    entries.push(Entry { row, column: row, value: if row == culprit { 0.0 } else { 2.0 } })
  }

  expect Plan.new(205, entries).factor(entries) fails Problem.failed_pivot(index, _)
    and index == culprit
}
