import cholesky { Entry, Plan }
import ../src/model { Few, entries_of }
import /support/matrices { in_units }

fn log_determinant(size: Int, entries: [Entry]) -> F64 {
  Plan.new(size, entries).factor(entries).log_determinant()
}

test "the log determinant is plain elimination's, in any units" (extra: Few, seed: u64) {
  size = 3 * extra
  (entries, units) = (model.random_matrix(size, seed), model.any_units(size, each(0, 480), seed))
  l = model.factor(entries, model.counting(size))
  wanted = model.counting(size).sum(step => 2.0 * (l[step][step] * units[step]).ln())
  found = log_determinant(size, in_units(entries, units))
  expect (found - wanted).abs() <= 1e-14 * units.sum(unit => 1.0 + unit.ln().abs())
}

test "a star and a ring have their known determinants" {
  expect (log_determinant(3, model.small_star(3.0)) - (8.0).ln()).abs() < 1e-14

  ring = model.counting(4).flat_map(at => entries_of([
    (at, at, 3.0),
    (max(at, (at + 1) % 4), min(at, (at + 1) % 4), -1.0),
  ]))
  expect (log_determinant(4, ring) - (45.0).ln()).abs() < 1e-14
}

// The extreme units take the chain's own method away.
test "a long chain has its known determinant, even far outside a float's range" {
  (size, power) = (each(64, 1000), each(0, 30, -30, 300, -300))
  entries = in_units(model.time_series(size), List.filled(size, (2.0).powi(power)))
  wanted = (0.75).ln() + F64(2 * power * size) * (2.0).ln()
  expect (log_determinant(size, entries) - wanted).abs() <= 1e-13 * wanted.abs()
}

test "no unknowns give 0, and the extremes of a float give a finite number" {
  expect log_determinant(0, []).bits() == 0
  (value, wanted) = each((1e-310, -713.801378828), (F64.max_value(), 709.782712893))
  expect (log_determinant(1, entries_of([(0, 0, value)])) - wanted).abs() < 1e-6
}
