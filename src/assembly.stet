// Adds up a caller's entries into one value for each slot of a pattern.

import ./pattern { Entry, Pattern }
import ./problem { Problem }

// The proof about sums covers numbers and lists up to these sizes.
const moderate_value = 1e30
const moderate_count = 1 << 40

// Says whether the entries give one triangle, at places that the pattern has, with numbers that
// are far from overflowing.
pub spec fn are_well_formed(pattern: Pattern, entries: [Entry]) -> Bool {
  entries.size <= moderate_count
    and entries.all(entry => pattern.has(entry.row, entry.column))
    and entries.all(entry => entry.value.abs() <= moderate_value)
    and (entries.all(entry => entry.row >= entry.column)
      or entries.all(entry => entry.row <= entry.column))
}

// The entries may give either triangle, or both. `tolerance` is how far the two may then differ,
// as a fraction of their size.
pub fn assemble(pattern: Pattern, entries: [Entry], tolerance: F64) -> List<F64> {
  claim if succeeds {
    every entry in entries { pattern.has(entry.row, entry.column) }
  }

  claim if succeeds { result.size == pattern.slot_count() }
  claim if fails Problem.outside_pattern(row, column) { not pattern.has(row, column) }
  claim never fails Problem.failed_pivot(_, _)
  claim if are_well_formed(pattern, entries) { succeeds }
  claim never panics
  claim terminates

  spec is_well_formed = are_well_formed(pattern, entries)

  // The diagonal goes with the lower triangle.
  var below = Triangle { sums: List.filled(pattern.slot_count(), 0.0) }, above = Triangle {}
  for at, entry in entries {
    invariant below.sums.size == pattern.slot_count()
      and (above.sums.is_empty() or above.sums.size == pattern.slot_count())
    invariant if is_well_formed { below.has_at_most(at) and above.has_at_most(at) }
    invariant if entries.all(given => given.row >= given.column) { above.sums.is_empty() }
    invariant if entries.all(given => given.row <= given.column) {
      has_no_links(pattern, below.sums)
    }

    Entry { row, column, value } = entry
    slot = pattern.slot(row, column) else fail Problem.outside_pattern(row, column)
    prove if row == column {
      every other in 0..pattern.size {
        not (pattern.diagonal_slot(other) < slot < pattern.diagonal_slot(other + 1))
      }
    }

    edit triangle = if row >= column { below } else { above }
    triangle.add(slot, value, pattern.slot_count(), proof_only(at))
    if not triangle.sums[slot].is_finite() { fail Problem.entry_not_finite(row, column) }
  }

  var lower = take below.sums
  upper = above.sums
  if upper.all(value => value == 0.0) { return lower }

  if is_diagonal(pattern, lower) {
    for slot, value in upper { lower[slot] += value }
  } else {
    // This is decided for the whole matrix and not for each pair. A caller who scatters one
    // triangle over both sides means a pair to be added, and would silently lose half of an equal
    // one.
    pattern.each_link(0, pattern.size, (slot, row, column) => {
      pair = Pair { row, column, below: lower[slot], above: upper[slot] }
      if pair.disagrees(pattern, lower, tolerance) { fail Problem.not_symmetric(row, column) }
    })
  }

  lower
}

// The sum at each slot, and what rounding it left out. Without that, the errors of many entries
// would pile up, and could make a singular matrix definite. Each list is empty until it's needed.
type Triangle { sums: List<F64> = [], remainders: List<F64> = [] }

spec fn most_sum(count: Int) -> F64 { F64(count) * 2e30 }

// Says whether its numbers are no larger than this many moderate values could make them.
spec fn Triangle.has_at_most(self, count: Int) -> Bool {
  @sums.all(sum => sum.abs() <= most_sum(count))
    and @remainders.all(remainder => remainder.abs() <= moderate_value / 100.0)
}

// `count` is how many values have been added.
fn Triangle.add(edit self, slot: Int, value: F64, slot_count: Size, count: ProofOnly<Int>) {
  proved require 0 <= slot < slot_count
  spec is_moderate =
    0 <= count < moderate_count and (old self).has_at_most(count) and value.abs() <= moderate_value
  claim if is_moderate { @has_at_most(count + 1) }
  claim every other, sum in old @sums { other == slot or identical(@sums[other], sum) }
  claim @sums.size == max(slot_count, (old @sums).size)
  claim never panics

  @sums.grow_to(slot_count, 0.0)
  proof sums_grow_slowly(count, @sums[slot], value, @remainders.get(slot) else 0.0)
  (sum, remainder) = add_exactly(@sums[slot], value)
  if remainder == 0.0 and @remainders.is_empty() {
    @sums[slot] = sum
  } else {
    @remainders.grow_to(slot_count, 0.0)
    (@sums[slot], @remainders[slot]) = add_exactly(sum, @remainders[slot] + remainder)
  }
}

proof fn sums_grow_slowly(count: Int, before: F64, value: F64, left_out: F64) {
  spec is_moderate = 0 <= count < moderate_count
    and before.abs() <= most_sum(count)
    and value.abs() <= moderate_value
    and left_out.abs() <= moderate_value / 100.0
  spec sum = add_exactly(before, value).0
  spec remainder = add_exactly(before, value).1
  claim if 0 <= count < moderate_count { 0.0 <= most_sum(count) <= most_sum(count + 1) <= 2.5e42 }
  claim if is_moderate { sum.abs() <= most_sum(count + 1) }
  claim if is_moderate { (left_out + remainder).abs() <= moderate_value / 10.0 }
  claim if is_moderate { (sum + (left_out + remainder)).abs() <= most_sum(count + 1) }

  // The bound grows by more than a value and its rounding.
  if 0 <= count < moderate_count { prove most_sum(count + 1) >= most_sum(count) + 1.5e30 }
}

// Returns the rounded sum, and the rest of the exact one.
fn add_exactly(a: F64, b: F64) -> (F64, F64) {
  claim identical(result.0, a + b)
  claim if a.abs() <= 3e42 and b.abs() <= 3e42 { result.1.abs() <= moderate_value / 100.0 }

  sum = a + b
  if a.abs() >= b.abs() { (sum, (a - sum) + b) } else { (sum, (b - sum) + a) }
}

spec fn has_no_links(pattern: Pattern, values: [F64]) -> Bool {
  require values.size == pattern.slot_count()

  every column in 0..pattern.size {
    every slot in pattern.diagonal_slot(column) + 1..pattern.diagonal_slot(column + 1) {
      values[slot] == 0.0
    }
  }
}

fn is_diagonal(pattern: Pattern, values: [F64]) -> Bool {
  proved require values.size == pattern.slot_count()
  claim if has_no_links(pattern, values) { result }

  var has_link = false
  pattern.each_link(0, pattern.size, (slot, _, _) => {
    if values[slot] != 0.0 { has_link = true }
  })

  not has_link
}

// The sums at a place below the diagonal, and at its mirror image.
pub data Pair { row: Int, column: Int, below: F64, above: F64 }

pub spec fn Pair.is_in(self, pattern: Pattern) -> Bool { 0 <= @column < @row < pattern.size }

pub fn Pair.disagrees(self, pattern: Pattern, lower: [F64], tolerance: F64) -> Bool {
  proved require @is_in(pattern) and lower.size == pattern.slot_count()
  claim never panics
  claim terminates

  if @below == @above { return false }

  // Terms that should cancel leave rounding errors that are only small beside the diagonal.
  diagonal = min(lower[pattern.diagonal_slot(@row)], lower[pattern.diagonal_slot(@column)])
  (@below - @above).abs() > tolerance * max(@below.abs(), diagonal)
}
