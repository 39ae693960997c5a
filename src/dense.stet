// The arithmetic on blocks and columns, where nearly all of a factoring's time goes.

import ./layout { Panel }

// Subtracts a factored panel's contribution from a later one. `rows` are the source's, and those
// from `from` to `to` are the target's columns. `positions` finds a row among the target's.
pub fn update(
  edit values: [F64],
  source: Panel,
  rows: [u32],
  from: Int,
  to: Int,
  target: Panel,
  positions: [u32],
) {
  for j in from..to {
    into = target.origin(rows[j] - target.first)
    for k in 0..source.width {
      origin = source.origin(k)
      multiplier = values[origin + j]
      for i in j..rows.size {
        values[into + positions[rows[i]]] -= multiplier * values[origin + i]
      }
    }
  }
}

pub simd fn subtract_multiple(edit into: [F64], column: [F64], multiplier: F64) {
  require into.size == column.size

  for i in 0..into.size { into[i] -= multiplier * column[i] }
}

pub simd fn scale(edit column: [F64], multiplier: F64) {
  for edit value in column { value *= multiplier }
}
