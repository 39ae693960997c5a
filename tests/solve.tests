import cholesky { Entry, Factor, Plan, Problem }
import parallel
import random
import ../src/model { Few }

// Says whether the factor recovers a known solution, whose values are all different.
fn solves(factor: Factor, size: Int, triangle: [Entry]) -> Bool {
  wanted = List.filled_by(size, index => F64(index + 1) / F64(size))
  found = factor.solve(model.multiply(triangle, wanted))
  found.size == size and model.counting(size).all(at => (found[at] - wanted[at]).abs() < 1e-11)
}

test "a solution comes back in the original order" (size: Few, seed: u64) {
  entries = model.random_matrix(size, seed)
  expect solves(Plan.new(size, entries).factor(entries), size, entries)
}

test "a plan from one triangle takes the other, or both" (size: Few, seed: u64) {
  lower = model.random_matrix(size, seed)
  upper = lower.map(entry => Entry { ..entry, row: entry.column, column: entry.row })
  both = lower + upper.filter(entry => entry.row != entry.column)
  plan = Plan.new(size, lower)
  expect solves(plan.factor(upper), size, lower) and solves(plan.factor(both), size, lower)
}

test "a plan is reused, after failures too, and leaves its factors alone" (size: Few, seed: u64) {
  var rng = random.new(seed)
  planned = model.random_matrix(size + 1, seed)
  plan = Plan.new(size + 1, planned)
  first = plan.factor(planned)

  for round in 1..4 {
    negated = planned.map(entry => Entry { ..entry, value: -entry.value })
    expect plan.factor(negated) fails Problem.failed_pivot(_, _)

    var changed = planned.filter(entry => entry.row == entry.column or rng.chance(0.7))
    for edit entry in changed {
      if entry.row == entry.column { entry.value += F64(round) }
    }

    rng.shuffle(edit changed)
    expect solves(plan.factor(changed), size + 1, changed)
  }

  expect solves(first, size + 1, planned)
  expect plan.factor(planned).entries() == first.entries()
}

test "grids and a band are solved" {
  (size, entries) =
    each((900, model.grid(30, 30)), (729, model.grid(9, 9, 9)), (300, model.grid(300, 1)))
  expect solves(Plan.new(size, entries).factor(entries), size, entries)
}

test "a matrix of no unknowns has an empty solution" {
  expect Plan.new(0, []).factor([]).solve([]).is_empty()
}

test "a bad right-hand side is refused, and so is a solution that overflows" {
  entries = [0, 1].map(index => Entry { row: index, column: index, value: 1e-200 })
  factor = Plan.new(2, entries).factor(entries)
  expect factor.solve([1.0]) fails Problem.wrong_length(2, 1)
  expect factor.solve([1.0, 2.0, 3.0]) fails Problem.wrong_length(2, 3)
  expect factor.solve([1.0, each(F64.nan(), F64.infinity())]) fails Problem.right_side_not_finite(1)
  expect factor.solve([1.0, 1e200]) fails Problem.solution_overflow
}

test "dense blocks are solved at each size around the edge of a tile or a panel" {
  size = each(5, 6, 7, 8, 9, 12, 13, 16, 17, 23, 24, 25, 95, 96, 97, 103, 192, 193, 227)
  var rng = random.new(1), entries = List<Entry>()
  for row in 0..size {
    for column in 0..row { entries.push(Entry { row, column, value: rng.float() }) }
    entries.push(Entry { row, column: row, value: F64(size) })
  }

  expect solves(Plan.new(size, entries).factor(entries), size, entries)
}

test "irregular matrices that are large enough for tiles are solved" (extra: Few, seed: u64) {
  size = 60 + 3 * extra
  entries = model.random_matrix(size, seed)
  expect solves(Plan.new(size, entries).factor(entries), size, entries)
}

test "several threads can factor with one plan at the same time" {
  planned = model.grid(12, 12)
  plan = Plan.new(144, planned)
  results = parallel.map(model.counting(8), round => {
    entries = planned + [Entry { row: round, column: round, value: F64(round) }]
    solves(plan.factor(entries), 144, entries)
  })

  expect results == List.filled(8, true)
}
