// The arithmetic is done in units of the package's choosing, and drops what's negligible in them.

import cholesky { Entry, Options, Plan, Problem }
import ../src/model { entries_of }
import /support/matrices { in_units }

test "a point load's faint far field meets its equations, in any units" (seed: u64) {
  // Each step away from the load takes 20 digits off, which comes to 280 at the far corner.
  strong = model.grid(6, 6, 5).map(entry => Entry {
    ..entry,
    value: if entry.row == entry.column { 1e20 } else { entry.value },
  })

  units = model.any_units(180, 20 * Int(seed % 2), seed)
  entries = in_units(strong, units)
  right_side = [1e20 * units[0]] + List.filled(179, 0.0)
  x = Plan.new(180, entries).factor(entries).solve(right_side)
  expect x[179] * units[179] > 1e-280 and model.meets_equations(entries, x, right_side, 1e-14)
}

test "a chain's link counts however weak it is" {
  entries = entries_of([(0, 0, 1e200), (1, 0, 1e-105), (1, 1, 1e200), (2, 1, 0.0), (2, 2, 1.0)])
  x = Plan.new(3, entries).factor(entries).solve([1e300, 0.0, 0.0])
  expect x[1].is_near(-1e-205, 1e-219)
}

test "a failed pivot is reported as it is, however far it is below its diagonal entry" {
  (diagonal, link) = each((1.0, 1e100), (1e-300, 1.0), (0.0, 1e-100), (-1e-300, 1e150))
  entries = entries_of([(0, 0, 1.0), (1, 0, link), (1, 1, diagonal)])
  expect Plan.new(2, entries).factor(entries) fails Problem.failed_pivot(1, pivot)
    and pivot == diagonal - link * link
}

// Each step back multiplies the variance by 4, and the arithmetic is exact.
test "a variance may be more than a float's range above its pivot's inverse" {
  unit = (2.0).powi(1000)
  entries = List.filled_by(1199, slot => {
    value = if slot == 0 { 1.0 } else if slot % 2 == 1 { 2.0 } else { 5.0 }
    Entry { row: (slot + 1) / 2, column: slot / 2, value: value * unit }
  })

  inverse = Plan.new(600, entries).factor(entries, Options { pivot_tolerance: 0.0 }).inverse()
  expect (inverse.entry(0, 0) / (2.0).powi(200)).is_near(1.0 / 3.0, 1e-14)
}
