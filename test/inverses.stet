// Works out the log determinants, inverses and traces of large matrices whose answers are known.

import cholesky { Entry, Plan }
import random

fn check(name: Str, found: F64, wanted: F64, most_error: F64) {
  if not found.is_near(wanted, most_error) { panic("{name} is {found}, and not {wanted}") }
}

fn check_time_series(scale: F64, log_determinant: F64, most_error: F64) {
  size = 2_000_000
  entries = List.filled_by(2 * size - 1, slot => {
    value = if slot % 2 == 1 { -0.5 } else if 0 < slot < 2 * size - 2 { 1.25 } else { 1.0 }
    Entry { row: (slot + 1) / 2, column: slot / 2, value: scale * value }
  })

  factor = Plan.new(size, entries).factor(entries)
  check("the series' log determinant", factor.log_determinant(), log_determinant, most_error)
  inverse = factor.inverse()
  for at, variance in inverse.variances() {
    check("a variance of the series", scale * variance, 4.0 / 3.0, 1e-12)
    if at > 0 {
      check("a link of the series", scale * inverse.entry(at - 1, at), 2.0 / 3.0, 5e-13)
    }
  }

  check("the series' trace", inverse.trace(entries), F64(size), 1e-6)
}

fn check_grid() {
  var entries = List<Entry>()
  for row in 0..490_000 {
    entries.push(Entry { row, column: row, value: 4.0 })
    if row % 700 > 0 { entries.push(Entry { row, column: row - 1, value: -1.0 }) }
    if row >= 700 { entries.push(Entry { row, column: row - 700, value: -1.0 }) }
  }

  factor = Plan.new(490_000, entries).factor(entries)
  inverse = factor.inverse()
  check("the grid's log determinant", factor.log_determinant(), 571_854.919945, 1e-5)
  check("the grid's corner", inverse.variances()[0], 0.302347273683, 1e-11)
  check("the grid's middle", inverse.variances()[245_350], 1.201946761069, 1e-11)
  check("the grid's trace", inverse.trace(entries), 490_000.0, 1e-6)
}

// Each observation has one of 20,000 subjects, one of 400 items, and two covariates that are nearly
// the same. Their huge variances cancel in all of the others.
fn check_regression() {
  size = 20_402
  var rng = random.new(1), entries = List<Entry>()
  for effect in 0..size - 1 {
    entries.push(Entry {
      row: effect,
      column: effect,
      value: if effect < 20_400 { 1.0 } else { 1e-4 },
    })
  }

  for _ in 0..100_000 {
    x = rng.float()
    terms = [(rng.below(20_000), 1.0), (20_000 + rng.below(400), 1.0), (20_400, x), (20_401, x)]
    for at, (row, a) in terms {
      for (column, b) in terms[..=at] { entries.push(Entry { row, column, value: a * b }) }
    }
  }

  plan = Plan.new(size, entries)
  factor = plan.factor(entries)
  inverse = factor.inverse()
  variances = inverse.variances()
  for column in [0, 9_999, 20_000, 20_399, 20_400, 20_401] {
    for row, solved in factor.solve(List.filled_by(size, at => F64(Int(at == column)))) {
      if not plan.allows(row, column) { continue }
      most_error = (variances[row] * variances[column]).sqrt()
        * if max(row, column) < 20_400 { 1e-13 } else { 1e-11 }
      check("entry ({row}, {column})", inverse.entry(row, column), solved, most_error)
    }
  }
}

fn main() {
  check_time_series(1.0, (0.75).ln(), 1e-8)

  // This scale takes the chain's own method away.
  check_time_series((2.0).powi(600), 831_776_616.384, 0.1)
  check_grid()
  check_regression()
  Console.print("the inverses are right")
}
