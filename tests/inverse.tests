import cholesky { Entry, Factor, Inverse, Options, Plan, Problem }
import random
import ../src/model { Few, entries_of, small_star }
import ../src/precise
import /support/checks { are_near }
import /support/matrices { in_units }

fn inverse_of(size: Int, entries: [Entry]) -> Inverse {
  Plan.new(size, entries).factor(entries).inverse()
}

test "a star has its known variances and covariances, and no other entries" {
  inverse = inverse_of(3, small_star(3.0))
  expect are_near(inverse.variances(), [0.5, 0.625, 0.625], 1e-13)
  expect are_near(
    [inverse.entry(1, 0), inverse.entry(0, 1), inverse.entry(2, 0)],
    [-0.25; 3],
    1e-13,
  )
  (row, column) = each((1, 2), (3, 0), (-1, 0), (3, 3), (Int.max_value(), Int.min_value()))
  expect inverse.entry(row, column) fails Problem.outside_pattern(row, column)
}

test "a reserved place has its entry, though the factor left it out" {
  inverse =
    Plan.new(3, small_star(3.0) + entries_of([(2, 1, 0.0)])).factor(small_star(3.0)).inverse()
  expect are_near([inverse.entry(2, 1), inverse.entry(1, 2)], [0.125; 2], 1e-13)
}

test "a place that elimination fills in is refused" {
  links = entries_of([(1, 0, -1.0), (2, 1, -1.0), (3, 2, -1.0), (3, 0, -1.0)])
  inverse = inverse_of(4, copy links + entries_of(List.filled_by(4, at => (at, at, 3.0))))
  expect are_near(inverse.variances(), [7.0 / 15.0; 4], 1e-13)
  expect are_near(links.map(link => inverse.entry(link.row, link.column)), [0.2; 4], 1e-13)
  (row, column) = each((2, 0), (3, 1))
  expect inverse.entry(row, column) fails Problem.outside_pattern(row, column)
}

fn two_factors() -> (Factor, Factor) {
  plan = Plan.new(3, small_star(3.0))
  (plan.factor(small_star(3.0)), plan.factor(small_star(5.0)))
}

test "each factor keeps its own answers after the plan is dropped, and isn't changed by them" {
  (first, second) = two_factors()
  (solution, listed) = (first.solve([5.0, 3.0, 3.0]), first.entries())
  expect are_near(second.inverse().variances(), [0.25, 0.5625, 0.5625], 1e-13)
  expect are_near(first.inverse().variances(), [0.5, 0.625, 0.625], 1e-13)
  expect are_near(
    [first.log_determinant(), second.log_determinant()],
    [(8.0).ln(), (16.0).ln()],
    1e-13,
  )
  expect are_near(solution, [1.0; 3], 1e-13) and first.solve([5.0, 3.0, 3.0]) == solution
  expect first.entries() == listed and first.stored_entries() == 5
}

// Tries every place in the matrix and around it. The error is a fraction of the geometric mean of
// an entry's two variances.
fn expect_solved_entries(plan: Plan, factor: Factor, most_error: F64) {
  (size, inverse) = (plan.size(), factor.inverse())
  variances = inverse.variances()
  expect variances.size == size
  for column in -1..=size {
    solved = factor.solve(List.filled_by(size, row => F64(Int(row == column))))
    for row in -1..=size {
      if not plan.allows(row, column) {
        expect inverse.entry(row, column) fails Problem.outside_pattern(row, column)
        continue
      }

      found = inverse.entry(row, column)
      expect found == inverse.entry(column, row) and (row != column or found == variances[row])
      expect found.is_near(
        solved[row],
        most_error * variances[row].sqrt() * variances[column].sqrt(),
      )
    }
  }
}

test "each planned place has what a solve gives, in any units" (extra: Few, seed: u64) {
  var rng = random.new(seed)
  size = extra * (1 + rng.below(2))
  units = model.any_units(size, [0, 20, 490][rng.below(3)], seed)
  planned = in_units(model.random_matrix(size, seed), units)
  plan = Plan.new(size, planned)
  given = planned.filter(entry => entry.row == entry.column or rng.chance(0.8))
  expect_solved_entries(plan, plan.factor(given), 1e-13)
}

// The extreme units take the chain's own method away.
test "a long chain has its known inverse, in any unit" {
  unit = (2.0).powi(each(0, 30, 300, -300))
  inverse = inverse_of(100, in_units(model.time_series(100), List.filled(100, unit)))
  links = List.filled_by(99, at => inverse.entry(at, at + 1))
  expect are_near(inverse.variances(), List.filled(100, 4.0 / 3.0 / unit / unit), 1e-13)
  expect are_near(links, List.filled(99, 2.0 / 3.0 / unit / unit), 1e-13)
}

test "any long chain has what its solves give" (seed: u64) {
  size = 64 + Int(seed % 8)
  entries = model.any_chain(size, seed)
  plan = Plan.new(size, entries)
  factor = plan.factor(entries) catch :failed_pivot(_, _) { return }
  expect_solved_entries(plan, factor, 1e-13)
}

// Returns what one observation adds to the lower triangle of a regression's normal equations.
fn observation(terms: [(Int, F64)]) -> List<Entry> {
  terms.flat_map(((row, x)) => {
    terms.filter(term => term.0 <= row).map(((column, y)) => Entry { row, column, value: x * y })
  })
}

// Unknowns 1 and 2 have variances of up to 1e13, which cancel in unknown 0's.
test "an effect beside two nearly collinear ones keeps its digits" {
  prior = each(1e-3, 1e-7, 1e-10, 1e-13)
  entries = observation([(0, 0.9), (1, 0.7), (2, 0.7)])
    + observation([(1, 1.1), (2, 1.1)])
    + entries_of([
      (0, 0, 1.3),
      (2, 2, prior),
      (3, 3, 1.0),
      (3, 1, 0.0),
      (3, 2, 0.0),
      (4, 4, 1.0),
      (4, 3, 0.0),
      (4, 1, 0.0),
      (4, 2, 0.0),
    ])
  wanted = (0.49 + 1.21) / ((0.81 + 1.3) * (0.49 + 1.21) - 0.63 * 0.63)
  factor = Plan.new(5, entries).factor(entries, Options { pivot_tolerance: each(0.0, 1e-15) })
  expect are_near(factor.inverse().variances()[..1], [wanted], 1e-13)
}

// A regression with a few effects in each observation. Some effects have a twin that's nearly the
// same, and some have only a weak prior.
fn collinear(size: Int, seed: u64) -> List<Entry> {
  var rng = random.new(seed), entries = List<Entry>()
  (prior, effects) = ((10.0).pow(-12.0 * rng.float()), 1 + rng.below(4))
  for _ in 0..size + rng.below(2 * size) {
    var terms = Map<Int, F64>()
    for _ in 0..effects {
      (effect, x) = (rng.below(size), rng.float() + 0.1)
      if effect < size / 4 * 2 {
        terms[effect / 2 * 2] = x
        terms[effect / 2 * 2 + 1] = x * (1.0 + prior.sqrt() * rng.float())
      } else {
        terms[effect] = x
      }
    }

    entries.append(observation(terms.map((effect, x) => (effect, x))))
  }

  entries + List.filled_by(size, at => Entry { row: at, column: at, value: prior })
}

// A solve's own rounding grows with the square root of the matrix's condition number. Errors that
// grew with the number itself would be up to a million times this large.
fn solving_error(size: Int, entries: [Entry]) -> F64 {
  max(1e-12, 2e-15 / precise.limit(size, entries).sqrt())
}

test "a nearly collinear regression has what its solves give, in any units" (
  extra: Few,
  seed: u64,
) {
  size = 4 + extra
  entries = in_units(collinear(size, seed), model.any_units(size, 450, seed))
  plan = Plan.new(size, entries)
  expect_solved_entries(plan, plan.factor(entries), solving_error(size, entries))
}

test "so does one in a supplied order" (extra: Few, seed: u64) {
  size = 4 + extra
  entries = collinear(size, seed)
  plan = Plan.with_order(size, entries, model.shuffled(size, ~seed))
  expect_solved_entries(plan, plan.factor(entries), solving_error(size, entries))
}

test "so does one whose variances are near the largest float" (extra: Few, seed: u64) {
  size = 4 + extra
  entries = collinear(size, seed)
  variances = inverse_of(size, entries).variances()

  // A few unknowns are at the other end of the range.
  units = List.filled_by(size, at => {
    (2.0).powi(
      if (seed >> at) & 7 == 7 { 495 } else { (variances[at].frexp().1 - 1023).ceil_div(2) }
    )
  })

  plan = Plan.new(size, entries)
  expect_solved_entries(plan, plan.factor(in_units(entries, units)), solving_error(size, entries))
}

// Unknown 0 is made from large terms that cancel, but by way of unknown 2, its total weights on
// their unknowns are small. So their variances alone don't show the loss.
test "a cancellation that's hidden behind another is found" {
  entries = observation([(0, 0.4), (2, -0.000848), (3, -0.03842), (4, -0.0391)])
    + observation([(1, 0.083), (4, 0.083)])
    + observation([(2, 0.002), (3, 0.0906), (4, 0.0922)])
    + observation([(3, 0.0018), (4, 0.001836)])
    + observation([(4, 0.00007)])
  plan = Plan.new(5, entries)
  factor = plan.factor(entries)
  solved = factor.solve([1.0, 0.0, 0.0, 0.0, 0.0])[0]
  expect not plan.is_reordered() and are_near(factor.inverse().variances()[..1], [solved], 1e-13)
}

// Each step extrapolates from the two after it. No one step cancels much, but together they do.
test "a smooth trend has what its solves give" {
  var rng = random.new(1), entries = entries_of([(598, 598, 1.0), (599, 599, 1.0)])
  for at in 2..600 {
    weight = 0.5 + rng.float()
    entries.append(observation([(at - 2, weight), (at - 1, -2.0 * weight), (at, weight)]))
  }

  factor = Plan.new(600, entries).factor(entries)
  solved = factor.solve([1.0] + List.filled(599, 0.0))[0]
  expect factor.inverse().entry(0, 0).is_near(solved, 1e-12 * solved)
}

test "a long ring with a stiff link has its known variances" {
  var entries =
    entries_of([(9998, 9998, 1e11), (9999, 9999, 1e11), (9999, 9998, -1e11), (9999, 9999, 0.01)])
  for node in 0..10_000 {
    entries.append(observation([(node, 1.0), ((node + 1) % 10_000, -1.0)]))
  }

  for node, variance in inverse_of(10_000, entries).variances() {
    wanted = 100.0 + if node == 9999 { 0.0 } else { F64((node + 1) * (9998 - node)) / 9999.0 }
    expect variance.is_near(wanted, 1e-3 * wanted)
  }
}

test "a matrix of no unknowns has no variances" {
  expect inverse_of(0, []).variances().is_empty()
  expect inverse_of(0, []).entry(0, 0) fails Problem.outside_pattern(0, 0)
}

test "an inverse that overflows is refused, and the factor still solves" {
  entries = entries_of([(0, 0, 1e-310)])
  factor = Plan.new(1, entries).factor(entries)
  expect factor.inverse() fails Problem.inverse_overflow
  expect are_near(factor.solve([1e-310]), [1.0], 1e-13)
}

test "variances at both ends of a float's range are given" {
  entries = entries_of([(0, 0, 1e-308), (1, 1, 1e308), (1, 0, 0.5)])
  inverse = inverse_of(2, entries)
  expect are_near(inverse.variances(), [1e308 / 0.75, 1e-308 / 0.75], 1e-13)
  expect are_near([inverse.entry(0, 1)], [-0.5 / 0.75], 1e-13)
}
