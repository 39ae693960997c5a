// Gives the same matrix in another numbering, or in other units.

import cholesky { Entry }

// Gives each unknown its place in the list as its new number.
pub fn renumbered(entries: [Entry], order: [Int]) -> List<Entry> {
  names = order.sorted_indexes((a, b) => a < b)
  entries.map(entry => {
    (a, b) = (names[entry.row], names[entry.column])
    Entry { ..entry, row: max(a, b), column: min(a, b) }
  })
}

// Multiplies each unknown's row and column by its unit.
pub fn in_units(entries: [Entry], units: [F64]) -> List<Entry> {
  entries.map(entry => Entry {
    ..entry,
    value: entry.value * units[entry.row] * units[entry.column],
  })
}
