// Adds up a caller's entries into one value for each slot of a pattern.

import ./pattern { Entry, Pattern }
import ./problem { Problem }

// The entries may give either triangle, or both. `tolerance` is how far the two may then differ,
// as a fraction of their size.
pub fn assemble(pattern: Pattern, entries: [Entry], tolerance: F64) -> List<F64> {
  claim if succeeds {
    every entry in entries { pattern.has(entry.row, entry.column) }
  }

  claim if succeeds { result.size == pattern.slot_count() }
  claim if fails Problem.outside_pattern(row, column) { not pattern.has(row, column) }
  claim never panics
  claim terminates

  // The diagonal goes with the lower triangle.
  var below = Triangle { sums: List.filled(pattern.slot_count(), 0.0) }, above = Triangle {}
  for entry in entries {
    invariant below.sums.size == pattern.slot_count()
      and (above.sums.is_empty() or above.sums.size == pattern.slot_count())

    Entry { row, column, value } = entry
    slot = pattern.slot(row, column) else fail Problem.outside_pattern(row, column)
    edit triangle = if row >= column { below } else { above }
    triangle.add(slot, value, pattern.slot_count())
    if not triangle.sums[slot].is_finite() { fail Problem.entry_not_finite(row, column) }
  }

  var lower = take below.sums
  upper = above.sums
  if upper.all(value => value == 0.0) { return lower }

  if is_diagonal(pattern, lower) {
    for slot, value in upper { lower[slot] += value }
  } else {
    // This is decided for the whole matrix and not for each pair. A caller who scatters one
    // triangle over both sides means a pair to be added, and would silently lose half of an equal
    // one.
    pattern.each_link(0, pattern.size, (slot, row, column) => {
      pair = Pair { row, column, below: lower[slot], above: upper[slot] }
      if pair.disagrees(pattern, lower, tolerance) { fail Problem.not_symmetric(row, column) }
    })
  }

  lower
}

// The sum at each slot, and what rounding it left out. Without that, the errors of many entries
// would pile up, and could make a singular matrix definite. Each list is empty until it's needed.
type Triangle { sums: List<F64> = [], remainders: List<F64> = [] }

fn Triangle.add(edit self, slot: Int, value: F64, slot_count: Size) {
  @sums.grow_to(slot_count, 0.0)
  (sum, remainder) = add_exactly(@sums[slot], value)
  if remainder == 0.0 and @remainders.is_empty() {
    @sums[slot] = sum
  } else {
    @remainders.grow_to(slot_count, 0.0)
    (@sums[slot], @remainders[slot]) = add_exactly(sum, @remainders[slot] + remainder)
  }
}

// Returns the rounded sum, and the rest of the exact one.
fn add_exactly(a: F64, b: F64) -> (F64, F64) {
  sum = a + b
  (sum, if a.abs() >= b.abs() { (a - sum) + b } else { (b - sum) + a })
}

fn is_diagonal(pattern: Pattern, values: [F64]) -> Bool {
  var has_link = false
  pattern.each_link(0, pattern.size, (slot, _, _) => {
    if values[slot] != 0.0 { has_link = true }
  })

  not has_link
}

// The sums at a place below the diagonal, and at its mirror image.
pub data Pair { row: Int, column: Int, below: F64, above: F64 }

pub spec fn Pair.is_in(self, pattern: Pattern) -> Bool { 0 <= @column < @row < pattern.size }

pub fn Pair.disagrees(self, pattern: Pattern, lower: [F64], tolerance: F64) -> Bool {
  proved require @is_in(pattern) and lower.size == pattern.slot_count()
  claim never panics
  claim terminates

  if @below == @above { return false }

  // Terms that should cancel leave rounding errors that are only small beside the diagonal.
  diagonal = min(lower[pattern.diagonal_slot(@row)], lower[pattern.diagonal_slot(@column)])
  (@below - @above).abs() > tolerance * max(@below.abs(), diagonal)
}
