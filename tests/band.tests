// A wide band is worked on in padded panels, and interleaved ones in another order too. Neither
// should show in any answer.

import cholesky { Entry, Plan, Problem }
import random
import ../src/model

const size = 200

// Two bands, one of the even unknowns and one of the odd, with some of their links left out.
fn bands(seed: u64) -> List<Entry> {
  var rng = random.new(seed), entries = List<Entry>()
  for row in 0..size {
    entries.push(Entry { row, column: row, value: 20.0 })
    for column in max(row - 100, row % 2)..row by 2 {
      if column + 100 == row or rng.chance(0.3) {
        entries.push(Entry { row, column, value: rng.float() - 0.5 })
      }
    }
  }

  entries
}

test "interleaved bands get plain elimination's factor and inverse" {
  entries = bands(u64(each(0..2)))
  plan = Plan.with_order(size, entries, model.counting(size))
  factor = plan.factor(entries)
  expect factor.stored_entries()
    == model.factor_rows(entries, model.counting(size)).sum(rows => rows.size)

  var errors = model.factor(entries, model.counting(size))
  for Entry { row, column, value } in factor.entries() { errors[row][column] -= value }
  expect errors.all(row => row.all(error => error.abs() < 1e-13))

  (inverse, wanted) = (factor.inverse(), model.inverse(size, entries))
  for Entry { row, column, .. } in entries {
    expect inverse.entry(row, column).is_near(wanted[row][column], 1e-15)
  }
}

test "of two failed pivots, the first in the plan's order is reported" {
  (first, second) = each((20, 151), (21, 150), (20, 150), (151, 152), (198, 199))
  entries = bands(1) + model.entries_of([(first, first, -30.0), (second, second, -30.0)])
  (_, wanted) = model.first_bad_pivot(entries, model.counting(size)) else panic("a pivot is bad")
  plan = Plan.with_order(size, entries, model.counting(size))
  expect plan.factor(entries) fails Problem.failed_pivot(index, pivot)
    and index == first
    and pivot.is_near(wanted, 1e-12)
}
