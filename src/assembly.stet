// Adds up a caller's entries into one value for each slot of a pattern.

import ./pattern { Entry, Pattern }
import ./problem { Problem }

// The entries may give either triangle, or both. `tolerance` is how far the two may then differ,
// as a fraction of their size.
pub fn assemble(pattern: Pattern, entries: [Entry], tolerance: F64) -> List<F64> {
  claim if succeeds {
    every entry in entries { pattern.has(entry.row, entry.column) }
  }

  claim if fails Problem.outside_pattern(row, column) { not pattern.has(row, column) }

  // The diagonal goes with the lower triangle.
  var lower = List.filled(pattern.slot_count(), 0.0), upper = List.filled(pattern.slot_count(), 0.0)
  for entry in entries {
    Entry { row, column, value } = entry
    slot = pattern.slot(row, column) else fail Problem.outside_pattern(row, column)
    edit sum = if row >= column { lower[slot] } else { upper[slot] }
    sum += value
    if not sum.is_finite() { fail Problem.entry_not_finite(row, column) }
  }

  if upper.all(value => value == 0.0) { return lower }

  if is_diagonal(pattern, lower) {
    for slot, value in upper { lower[slot] += value }
  } else if find_asymmetry(pattern, lower, upper, tolerance) is some(slot) {
    // This is decided for the whole matrix and not for each pair. A caller who scatters one
    // triangle over both sides means a pair to be added, and would silently lose half of an equal
    // one.
    (row, column) = pattern.place(slot)
    fail Problem.not_symmetric(row, column)
  }

  lower
}

fn is_diagonal(pattern: Pattern, values: [F64]) -> Bool {
  for slot, value in values {
    (row, column) = pattern.place(slot)
    if row != column and value != 0.0 { return false }
  }

  true
}

fn find_asymmetry(pattern: Pattern, lower: [F64], upper: [F64], tolerance: F64) -> Int? {
  for slot, below in lower {
    above = upper[slot]
    (row, column) = pattern.place(slot)
    if row == column or below == above { continue }

    // Terms that should cancel leave rounding errors that are only small beside the diagonal.
    diagonal = min(lower[pattern.diagonal_slot(row)], lower[pattern.diagonal_slot(column)])
    if (below - above).abs() > tolerance * max(below.abs(), diagonal) { return slot }
  }

  none
}
