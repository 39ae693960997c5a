import cholesky { Entry, Inverse, Options, Plan, Problem }
import random
import ../src/model { Few, entries_of, small_star }

fn star_inverse() -> Inverse {
  Plan.new(3, small_star(3.0)).factor(small_star(3.0)).inverse()
}

fn trace(triples: [(Int, Int, F64)]) -> F64 { star_inverse().trace(entries_of(triples)) }

test "a link counts for itself and its mirror image, however it's given" {
  expect trace([(1, 0, 1.0), (1, 1, 2.0)]).is_near(0.75, 1e-14)
  expect trace([(0, 1, 1.0), (1, 1, 2.0)]).is_near(0.75, 1e-14)
  expect trace([(1, 0, 1.0), (0, 1, 1.0), (1, 1, 2.0)]).is_near(0.75, 1e-14)
  expect trace([(1, 0, 0.5), (1, 1, 2.0), (1, 0, 0.5)]).is_near(0.75, 1e-14)
}

test "the other matrix may be the factored one, indefinite or empty" {
  expect star_inverse().trace(small_star(3.0)).is_near(3.0, 1e-14)
  expect trace([(0, 0, -2.0)]).is_near(-1.0, 1e-14)
  expect trace([]).bits() == 0 and Plan.new(0, []).factor([]).inverse().trace([]).bits() == 0
}

test "entries are refused as they are for factoring" {
  expect trace([(1, 0, 1.0), (0, 1, 2.0)]) fails Problem.not_symmetric(1, 0)
  expect trace([(2, 1, 0.0)]) fails Problem.outside_pattern(2, 1)
  expect trace([(0, 3, 1.0)]) fails Problem.outside_pattern(0, 3)
  expect trace([(1, 1, F64.nan())]) fails Problem.entry_not_finite(1, 1)
  expect trace([(0, 1, 1e308), (0, 1, 1e308)]) fails Problem.entry_not_finite(0, 1)
}

test "the symmetry tolerance can be set, and the lower triangle is used" {
  entries = entries_of([(1, 0, 1.0), (0, 1, 1.001)])
  expect star_inverse().trace(entries) fails Problem.not_symmetric(1, 0)
  expect star_inverse().trace(entries, Options { symmetry_tolerance: 0.01 }).is_near(-0.5, 1e-14)
}

test "a diagonal entry that isn't positive excuses no difference between the triangles" {
  entries = entries_of([(0, 0, 2.0), (1, 0, 1.0), (1, 1, 2.0)])
  inverse = Plan.new(2, entries).factor(entries).inverse()
  rest = entries_of([(0, 0, 3.0), (1, 0, 1e-20), (0, 1, -1e-20)])
  expect inverse.trace(entries_of([(1, 1, 3.0)]) + rest).is_near(4.0, 1e-14)
  refused = entries_of([(1, 1, each(0.0, -3.0))]) + rest
  expect inverse.trace(refused) fails Problem.not_symmetric(1, 0)
}

test "a trace that overflows is refused, and one whose terms only do on the way isn't" {
  huge = each(1.5e308, -1.5e308)
  expect trace([(0, 0, huge), (1, 1, huge), (2, 2, huge)]) fails Problem.trace_overflow
  expect trace([(1, 0, huge)]).is_near(-0.5 * huge, 1e294)
  expect trace([(0, 0, huge), (1, 0, -huge), (1, 1, huge), (2, 2, -huge)]).is_near(huge, 1e294)
}

test "a trace is the plain product's, from either triangle or both" (size: Few, seed: u64) {
  var rng = random.new(seed), lower = List<Entry>()
  entries = model.random_matrix(size, seed)
  for entry in entries {
    for _ in 0..rng.below(3) { lower.push(Entry { ..entry, value: rng.float() - 0.5 }) }
  }

  rng.shuffle(edit lower)
  upper = lower.map(entry => Entry { ..entry, row: entry.column, column: entry.row })
  both = copy lower + upper.filter(entry => entry.row != entry.column)
  columns = model.inverse(size, entries)
  wanted = model.counting(size).sum(at => model.multiply(lower, columns[at])[at])
  inverse = Plan.new(size, entries).factor(entries).inverse()
  for given in [lower, upper, both] { expect inverse.trace(given).is_near(wanted, 1e-13) }
}

test "a long chain's trace with its own entries is its size" {
  set_time_limit(120s)
  entries = model.time_series(each(64, 20_000))
  size = (entries.size + 1) / 2
  expect Plan.new(size, entries).factor(entries).inverse().trace(entries).is_near(F64(size), 1e-10)
}
