import cholesky { Entry, Factor, Inverse, Plan, Problem }
import random
import ../src/model { Few, entries_of }

fn inverse_of(size: Int, entries: [Entry]) -> Inverse {
  Plan.new(size, entries).factor(entries).inverse()
}

fn star(hub: F64) -> List<Entry> {
  entries_of([(0, 0, hub), (1, 0, 1.0), (1, 1, 2.0), (2, 0, 1.0), (2, 2, 2.0)])
}

fn are_near(found: [F64], wanted: [F64]) -> Bool {
  found.size == wanted.size
    and model.counting(found.size)
      .all(at => found[at].is_near(wanted[at], 1e-13 * wanted[at].abs()))
}

test "a star has its known variances and covariances, and no other entries" {
  inverse = inverse_of(3, star(3.0))
  expect are_near(inverse.variances(), [0.5, 0.625, 0.625])
  expect are_near([inverse.entry(1, 0), inverse.entry(0, 1), inverse.entry(2, 0)], [-0.25; 3])
  (row, column) = each((1, 2), (3, 0), (-1, 0), (3, 3), (Int.max_value(), Int.min_value()))
  expect inverse.entry(row, column) fails Problem.outside_pattern(row, column)
}

test "a reserved place has its entry, though the factor left it out" {
  inverse = Plan.new(3, star(3.0) + entries_of([(2, 1, 0.0)])).factor(star(3.0)).inverse()
  expect are_near([inverse.entry(2, 1), inverse.entry(1, 2)], [0.125; 2])
}

test "a place that elimination fills in is refused" {
  links = entries_of([(1, 0, -1.0), (2, 1, -1.0), (3, 2, -1.0), (3, 0, -1.0)])
  inverse = inverse_of(4, copy links + entries_of(List.filled_by(4, at => (at, at, 3.0))))
  expect are_near(inverse.variances(), [7.0 / 15.0; 4])
  expect are_near(links.map(link => inverse.entry(link.row, link.column)), [0.2; 4])
  (row, column) = each((2, 0), (3, 1))
  expect inverse.entry(row, column) fails Problem.outside_pattern(row, column)
}

fn two_factors() -> (Factor, Factor) {
  plan = Plan.new(3, star(3.0))
  (plan.factor(star(3.0)), plan.factor(star(5.0)))
}

test "each factor keeps its own answers after the plan is dropped, and isn't changed by them" {
  (first, second) = two_factors()
  (solution, listed) = (first.solve([5.0, 3.0, 3.0]), first.entries())
  expect are_near(second.inverse().variances(), [0.25, 0.5625, 0.5625])
  expect are_near(first.inverse().variances(), [0.5, 0.625, 0.625])
  expect are_near([first.log_determinant(), second.log_determinant()], [(8.0).ln(), (16.0).ln()])
  expect are_near(solution, [1.0; 3]) and first.solve([5.0, 3.0, 3.0]) == solution
  expect first.entries() == listed and first.stored_entries() == 5
}

// Tries every place in the matrix and around it. The error is a fraction of the geometric mean of
// an entry's two variances.
fn expect_solved_entries(plan: Plan, factor: Factor, most_error: F64) {
  (size, inverse) = (plan.size(), factor.inverse())
  variances = inverse.variances()
  expect variances.size == size
  for column in -1..=size {
    solved = factor.solve(List.filled_by(size, row => F64(Int(row == column))))
    for row in -1..=size {
      if not plan.allows(row, column) {
        expect inverse.entry(row, column) fails Problem.outside_pattern(row, column)
        continue
      }

      found = inverse.entry(row, column)
      expect found == inverse.entry(column, row) and (row != column or found == variances[row])
      expect found.is_near(
        solved[row],
        most_error * variances[row].sqrt() * variances[column].sqrt(),
      )
    }
  }
}

test "each planned place has what a solve gives, in any units" (extra: Few, seed: u64) {
  var rng = random.new(seed)
  size = extra * (1 + rng.below(2))
  units = model.any_units(size, [0, 20, 490][rng.below(3)], seed)
  planned = model.in_units(model.random_matrix(size, seed), units)
  plan = Plan.new(size, planned)
  given = planned.filter(entry => entry.row == entry.column or rng.chance(0.8))
  expect_solved_entries(plan, plan.factor(given), 1e-13)
}

// The extreme units take the chain's own method away.
test "a long chain has its known inverse, in any unit" {
  unit = (2.0).powi(each(0, 30, 300, -300))
  inverse = inverse_of(100, model.in_units(model.time_series(100), List.filled(100, unit)))
  links = List.filled_by(99, at => inverse.entry(at, at + 1))
  expect are_near(inverse.variances(), List.filled(100, 4.0 / 3.0 / unit / unit))
  expect are_near(links, List.filled(99, 2.0 / 3.0 / unit / unit))
}

test "any long chain has what its solves give" (seed: u64) {
  size = 64 + Int(seed % 8)
  entries = model.any_chain(size, seed)
  plan = Plan.new(size, entries)
  factor = plan.factor(entries) catch :failed_pivot(_, _) { return }
  expect_solved_entries(plan, factor, 1e-13)
}

test "a matrix of no unknowns has no variances" {
  expect inverse_of(0, []).variances().is_empty()
  expect inverse_of(0, []).entry(0, 0) fails Problem.outside_pattern(0, 0)
}

test "an inverse that overflows is refused, and the factor still solves" {
  entries = entries_of([(0, 0, 1e-310)])
  factor = Plan.new(1, entries).factor(entries)
  expect factor.inverse() fails Problem.inverse_overflow
  expect are_near(factor.solve([1e-310]), [1.0])
}

test "variances at both ends of a float's range are given" {
  entries = entries_of([(0, 0, 1e-308), (1, 1, 1e308), (1, 0, 0.5)])
  inverse = inverse_of(2, entries)
  expect are_near(inverse.variances(), [1e308 / 0.75, 1e-308 / 0.75])
  expect are_near([inverse.entry(0, 1)], [-0.5 / 0.75])
}
