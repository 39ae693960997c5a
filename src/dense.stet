// The arithmetic on blocks and columns, where nearly all of a factoring's time goes.

import ./layout { Panel, max_width }

// A tile of sums fills 12 of AVX2's 16 registers.
const tile_height = 8
pub const tile_width = 6

// What the first `depth` columns of a factored source contribute to some columns of a target. Those
// are the ones that the source's rows name, from position `from` up to `to`.
pub data Update { source: Panel, depth: Int, from: Int, to: Int, target: Panel }

// Copies of the source's values, in the order that a tile reads them.
pub type Scratch { left: List<[F64; tile_height]>, right: List<[F64; tile_width]> }

pub fn Scratch.new() -> Scratch {
  Scratch {
    left: List.filled(max_width, [0.0; tile_height]),
    right: List.filled(max_width * Int(max_width).ceil_div(tile_width), [0.0; tile_width]),
  }
}

// Subtracts an update from its target. `rows` are the source's, and `positions` finds a row among
// the target's.
pub fn apply(
  edit values: [F64],
  update: Update,
  rows: [u32],
  positions: [u32],
  edit scratch: Scratch,
) {
  // A thin update wouldn't repay the copying.
  if update.depth * (update.to - update.from) < 8 {
    apply_by_entries(edit values, update, rows, positions)
  } else {
    apply_by_tiles(edit values, update, rows, positions, edit scratch)
  }
}

fn apply_by_entries(edit values: [F64], update: Update, rows: [u32], positions: [u32]) {
  for j in update.from..update.to {
    into = update.target.origin(rows[j] - update.target.first)
    for k in 0..update.depth {
      origin = update.source.origin(k)
      multiplier = values[origin + j]
      for i in j..rows.size {
        values[into + positions[rows[i]]] -= multiplier * values[origin + i]
      }
    }
  }
}

simd fn apply_by_tiles(
  edit values: [F64],
  update: Update,
  rows: [u32],
  positions: [u32],
  edit scratch: Scratch,
) {
  Update { source, depth, from, to, target } = update
  strips = (to - from).ceil_div(tile_width)
  for strip in 0..strips {
    edit right = scratch.right[strip * depth..(strip + 1) * depth]
    pack(values, source, from + strip * tile_width, to, edit right)
  }

  var origins = [0; max_width], places = [0; tile_height]
  for j in from..to { origins[j - from] = target.origin(rows[j] - target.first) }

  for top in from..rows.size by tile_height {
    height = min(tile_height, rows.size - top)
    pack(values, source, top, rows.size, edit scratch.left[..depth])
    for i in 0..height { places[i] = positions[rows[top + i]] }
    is_one_run = height == tile_height and places[tile_height - 1] - places[0] == tile_height - 1

    for strip in 0..strips {
      first = from + strip * tile_width
      if first >= top + height { break }  // The rest are above the diagonal.

      tile = multiply(scratch.left[..depth], scratch.right[strip * depth..(strip + 1) * depth])
      for c in 0..min(tile_width, to - first) {
        origin = origins[first + c - from]
        if is_one_run and first + c <= top {
          edit run = values[origin + places[0]..origin + places[0] + tile_height]
          for i in 0..tile_height { run[i] -= tile[c][i] }
        } else {
          for i in max(0, first + c - top)..height { values[origin + places[i]] -= tile[c][i] }
        }
      }
    }
  }
}

// Copies n rows of the source's first columns, from position `top`. Rows from `end` on are zeros.
inline fn pack<n>(values: [F64], source: Panel, top: Int, end: Int, edit into: [[F64; n]]) {
  var start = source.origin(0) + top
  for k in 0..into.size {
    if top + n <= end {
      run = values[start..start + n]
      for i in 0..n { into[k][i] = run[i] }
    } else {
      for i in 0..n {
        into[k][i] = if top + i < end { values[start + i] } else { 0.0 }
      }
    }

    start += source.height - k - 1
  }
}

inline fn multiply(
  left: [[F64; tile_height]],
  right: [[F64; tile_width]],
) -> [[F64; tile_height]; tile_width] {
  require left.size == right.size

  var tile = [[0.0; tile_height]; tile_width]
  for k in 0..left.size {
    column = left[k]
    for c in 0..tile_width {
      multiplier = right[k][c]
      for i in 0..tile_height { tile[c][i] = column[i].mul_add(multiplier, tile[c][i]) }
    }
  }

  tile
}

pub simd fn subtract_multiple(edit into: [F64], column: [F64], multiplier: F64) {
  require into.size == column.size

  for i in 0..into.size { into[i] -= multiplier * column[i] }
}

pub simd fn scale(edit column: [F64], multiplier: F64) {
  for edit value in column { value *= multiplier }
}
