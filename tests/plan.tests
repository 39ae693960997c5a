import cholesky { Entry, Plan }
import ../src/model { Few }

fn plain_count(entries: [Entry], order: [Int]) -> Int {
  model.factor_rows(entries, order).sum(rows => rows.size)
}

test "the prediction is what plain elimination creates" (size: Few, seed: u64) {
  entries = model.random_matrix(size, seed)
  plan = Plan.new(size, entries)

  expect plan.size() == size
  expect plan.factor_entries == plain_count(entries, plan.elimination_order())
  expect plan.fill() == plan.factor_entries - entries.size
  expect plan.original_order_entries == plain_count(entries, model.counting(size))
  expect plan.factor_entries <= plan.original_order_entries
  expect plan.is_reordered() == (plan.elimination_order() != model.counting(size))
}

test "a hub that comes first is moved, and creates no fill" {
  plan = Plan.new(50, model.star(50, 0))
  expect plan.is_reordered() and plan.fill() == 0
  expect plan.factor_entries == 99 and plan.original_order_entries == 50 * 51 / 2
}

test "a crowded hub goes last" {
  entries = model.star(200, 7)
  plan = Plan.new(200, entries)
  expect plan.elimination_order().last() == 7
  expect plan.factor_entries == 399 and plan.original_order_entries == 18_735
  expect plan.factor(entries).log_determinant().is_near(142.546446658928, 1e-10)
}

test "the original order is kept if reordering would create more fill" {
  // Unknown 8 is a bridge between two cliques. It has the fewest neighbors, but eliminating it
  // first would link the cliques.
  var entries = [(8, 3), (8, 7)].map(((row, column)) => Entry { row, column, value: 1.0 })
  for row in 0..8 {
    for column in row / 4 * 4..row { entries.push(Entry { row, column, value: 1.0 }) }
  }

  plan = Plan.new(9, entries)
  expect plain_count(entries, [8] + model.counting(8)) == plan.factor_entries + 1
  expect plan.elimination_order() == model.counting(9)
  expect not plan.is_reordered() and plan.fill() == 0
}

test "the original order is kept in a tie" {
  plan = Plan.new(30, model.grid(30, 1))
  expect plan.elimination_order() == model.counting(30) and not plan.is_reordered()
}

test "a plan allows the places that it was given, and not those of its fill" {
  plan = Plan.new(4, model.grid(2, 2))
  expect plan.fill() == 1
  expect plan.allows(1, 0) and plan.allows(0, 1) and plan.allows(3, 3)
  expect not plan.allows(2, 1) and not plan.allows(3, 0) and not plan.allows(4, 4)
}
