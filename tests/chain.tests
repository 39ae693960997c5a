// Long chains have a method of their own. Reserving one more place takes it away, and shouldn't
// change any answer.

import cholesky { Entry, Options, Plan, Problem }
import random
import ../src/model { Few, entries_of }
import ../src/precise
import /support/network { Link }

fn cable(size: Int, ground: F64, unit: F64, seed: u64) -> List<Entry> {
  var rng = random.new(seed), links = List<Link>()
  for node in 1..size { links.push((node, node - 1, (0.1 + rng.float()) * unit)) }
  entries_of([(0, 0, ground * unit)]) + network.terms(links, :ends_first)
}

fn solution(plan: Plan, entries: [Entry], tolerance: F64, load: F64) -> List<F64>? {
  factor = plan.factor(entries, Options { pivot_tolerance: tolerance }) catch :failed_pivot(_, _) {
    return none
  }

  expect factor.stored_entries() == plan.factor_entries
  factor.solve(List.filled(plan.size(), load))
}

test "a long chain gets the verdict and the solution that any other matrix would" (
  extra: Few,
  seed: u64,
) {
  var rng = random.new(seed)
  size = 60 + extra
  ground = [-1.0, 0.0, 1e-4, 1.0, 1e20][rng.below(5)]
  unit = [1.0, 1e-40, 1e20, 1e-200, 1e200][rng.below(5)]
  tolerance = [1e-15, 1e-8, 3e-7, 1e-6, 1e-4][rng.below(5)]
  entries = cable(size, ground, unit, seed)

  found = solution(Plan.new(size, entries), entries, tolerance, unit)
  wanted = solution(Plan.new(size, entries + entries_of([(2, 0, 0.0)])), entries, tolerance, unit)
  expect (found is none) == (wanted is none)
  if found is some(x) and wanted is some(y) {
    for node, volts in x { expect (volts - y[node]).abs() <= 1e-8 * volts.abs() }
  }
}

type Verdict = solved(List<F64>) | refused(index: Int)

fn verdict(entries: [Entry], tolerance: F64, right_side: [F64]) -> Verdict {
  options = Options { pivot_tolerance: tolerance }
  factor = Plan.new(right_side.size, entries)
      .factor(entries, options) catch :failed_pivot(index, _) {
    return :refused(index)
  }

  Verdict.solved(factor.solve(right_side))
}

// Returns the part of a chain that's joined to this unknown by nonzeros, numbered from 0.
fn piece_at(entries: [Entry], unknown: Int) -> List<Entry> {
  var first = unknown, last = unknown
  while first > 0 and entries[2 * first - 1].value != 0.0 { first -= 1 }
  while entries.get(2 * last + 1) is some(link) and link.value != 0.0 { last += 1 }
  entries[2 * first..=2 * last].map(entry => Entry {
    ..entry,
    row: entry.row - first,
    column: entry.column - first,
  })
}

// Each chain is tried at the default tolerance, and from far inside its limit to just past it.
test "a long chain with unequal links, any grounds and any units gets the usual answers" (
  seed: u64,
) {
  var rng = random.new(seed), right_side = List<F64>()
  size = 64 + rng.below(300)
  entries = model.any_chain(size, rng.next())
  for step in 0..size {
    right_side.push((rng.float() - 0.5) * entries[2 * step].value.abs().sqrt())
  }

  // A lone unknown takes the chain's method away too. Unlike a reserved place, it leaves the random
  // probes as they were, and those choose among pivots that are equally in doubt.
  with_lone = entries + entries_of([(size, size, 1.0)])

  // The limit is between this and twice this.
  limit = precise.limit(size, entries)
  for tolerance in [1e-15, limit / 4096.0, limit / 64.0, limit / 8.0, limit / 2.0, 3.0 * limit] {
    if not (1e-15 <= tolerance < 0.1) { continue }
    wanted = verdict(with_lone, tolerance, copy right_side + [0.0])
    match verdict(entries, tolerance, right_side) {
      :solved(x) => {
        expect wanted is :solved(_) and precise.can_spare(size, entries, tolerance / 2.0)
        expect precise.error_of(x, entries, right_side) <= 1e-15 / limit
      }
      :refused(index) => {
        piece = piece_at(entries, index)
        expect wanted == :refused(index)
        expect not precise.can_spare((piece.size + 1) / 2, piece, 1.5 * tolerance)
      }
    }
  }
}

test "a long chain keeps its order, has no fill, and allows only its own places" {
  entries = cable(100, 1.0, 1.0, 1)
  plan = Plan.new(100, entries)
  expect plan.elimination_order() == model.counting(100) and not plan.is_reordered()
  expect plan.factor_entries == 199 and plan.original_order_entries == 199 and plan.fill() == 0
  expect plan.allows(98, 99) and plan.allows(99, 99)
  expect not plan.allows(97, 99) and not plan.allows(100, 99) and not plan.allows(0, -1)
  expect plan.factor(entries + entries_of([(5, 7, 0.0)])) fails Problem.outside_pattern(5, 7)
  expect plan.factor(entries + entries_of([(40, 40, -9.0)])) fails Problem.failed_pivot(40, _)
}

test "a long chain's factor lists plain elimination's entries" {
  entries = cable(70, 1.0, 1.0, 1)
  wanted = model.factor(entries, model.counting(70))
  listed = Plan.new(70, entries).factor(entries).entries()
  expect listed.size == 139
  for Entry { row, column, value } in listed {
    expect (value - wanted[row][column]).abs() <= 1e-12 * value.abs()
  }
}

test "a chain with a link missing doesn't allow that link" {
  missing = each(1, 50, 99)
  entries = model.grid(100, 1).filter(entry => entry.row != missing or entry.column == missing)
  plan = Plan.new(100, entries)
  expect plan.factor_entries == 198 and not plan.allows(missing, missing - 1)
}

test "a long chain refuses a bad right-hand side, and a solution that overflows" {
  entries = cable(100, 1.0, 1.0, 1)
  factor = Plan.new(100, entries).factor(entries)
  expect factor.solve(List.filled(99, 1.0)) fails Problem.wrong_length(100, 99)
  expect factor.solve(List.filled(99, 1.0) + [F64.nan()]) fails Problem.right_side_not_finite(99)
  expect factor.solve(List.filled(100, 1e306)) fails Problem.solution_overflow
}

test "a stiff link far along a cable carries all of its current" {
  entries = model.line(1e-3, List.filled_by(4999, at => if at == 4095 { 1e10 } else { 1.0 }))
  right_side = List.filled_by(5000, node => F64(Int(node == 4090) - Int(node == 4099)))
  x = Plan.new(5000, entries).factor(entries).solve(right_side)
  expect (1e10 * (x[4095] - x[4096])).is_near(1.0, 1e-3)
}

test "a long cable with links from 1 to a million meets every equation" {
  size = 5000
  entries = model.line(1.0, List.filled_by(size - 1, at => (10.0).powi((at + 6) % 7)))
  right_side = model.multiply(entries, List.filled_by(size, node => F64(node % 5)))
  x = Plan.new(size, entries).factor(entries).solve(right_side)
  expect model.meets_equations(entries, x, right_side, 1e-14)
}

// A chain that's short, near the limit, in extreme units or in another order goes by panels.
test "any chain's solution meets every equation, by either method" (seed: u64) {
  var rng = random.new(seed)
  size = 1 + rng.below(150)
  entries = model.any_chain(size, rng.next())
  order = if rng.chance(0.8) { model.counting(size) } else { model.counting(size).reversed() }
  factor = Plan.with_order(size, entries, order).factor(entries) catch :failed_pivot(_, _) {
    return
  }

  right_side = model.any_right_side(entries, rng.next())
  expect model.meets_equations(entries, factor.solve(right_side), right_side, 1e-14)
}
