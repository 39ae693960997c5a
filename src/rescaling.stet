// Measures each unknown in a unit of the package's choosing, for as long as it's factoring or
// inverting. The units are powers of two, so they round nothing.
//
// With a strong diagonal, the entries of a factor and an inverse die away with distance, until
// their products are subnormal. The processor takes about 30 times as long over those. So an entry
// is dropped before that, and chosen units make sure that it's negligible, whatever the caller's
// are.

import parallel
import ./block { Block, Panel }
import ./layout { Layout }
import ./order { Order }
import ./panel { Lanes, Shape, Values, count_all, triangle_size }
import ./pattern { Pattern }

// The size below which a number is dropped.
pub type Cutoff { least: F64 }

pub const no_cutoff = Cutoff { least: 0.0 }

// Returns 0 in place of a number that's below the cutoff. A NaN is kept.
pub inline fn Cutoff.apply(self, number: F64) -> F64 {
  if number.abs() < @least { 0.0 } else { number }
}

// Does the same for a settled number of n floats, as in digits.stet.
pub inline fn Cutoff.apply_to_digits<n>(self, number: [F64; n]) -> [F64; n] {
  var kept = number
  for p in 0..n {
    kept[p] = if number[0].abs() < @least { 0.0 } else { number[p] }
  }

  kept
}

// In these units, each row of the factor is multiplied by its scale, and so are that row and that
// column of the matrix. The rows are steps, unless the units are those of one block.
pub type Units { scales: List<F64>, pub readonly cutoff: Cutoff }

// How many steps a thread takes at a time.
const batch_size = 8192

// Takes each of a matrix's diagonal entries to about 2^960, which leaves nearly all of a float's
// range for entries to die away in.
//
// The cutoff is for an entry that's about to be divided by its pivot's root. The product of any two
// that are kept is normal. One that's dropped is under 1e-297 of its diagonal entries' geometric
// mean, so it would be at the end of the range in ordinary units too.
pub fn Units.for_factoring(diagonal: [F64]) -> Units {
  var scales = List.filled(diagonal.size, 0.0)
  parallel.each_index(diagonal.size.ceil_div(batch_size), batch => {
    edit own = scales.chunk_up_to(batch, batch_size)
    for at, entry in diagonal.chunk_up_to(batch, batch_size) {
      own[at] = if entry > 0.0 { (1.0).ldexp(480 - (entry.frexp().1 >> 1)) } else { 1.0 }
    }
  })

  Units { scales, cutoff: Cutoff { least: (0.5).powi(29) } }
}

// Takes each of a factor's pivots to about 1, so that no variance is much less than that. Where one
// is near the largest float, this also leaves its terms room to cancel. What's kept has normal
// products, even with 32 digits.
pub fn Units.for_inverting(layout: Layout, values: [Values]) -> Units {
  scales = parallel.filled_by(values.size, index => {
    layout.blocks[index].diagonal(values[index]).map(root => (1.0).ldexp(-root.frexp().1))
  })

  Units { scales: scales.join([]), cutoff: Cutoff { least: (0.5).powi(450) } }
}

pub fn Units.of_caller(size: Size) -> Units {
  Units { scales: List.filled(size, 1.0), cutoff: no_cutoff }
}

// Returns the same units, except that one step is left in the caller's.
pub fn Units.except_at(self, step: Int) -> Units {
  var units = copy self
  units.scales[step] = 1.0
  units
}

// Returns the same units, by a block's own numbers for its rows.
pub fn Units.of_block(self, block: Block) -> Units {
  scales = List.filled_by(block.row_count(), row => @scales[block.step_of(row)])
  Units { scales, cutoff: @cutoff }
}

// Takes an entry of the matrix into these units.
pub inline fn Units.scale_entry(self, entry: F64, row: Int, column: Int) -> F64 {
  entry * @scales[column] * @scales[row]
}

// Takes a factored panel into these units, which are its block's.
pub inline fn Units.scale_panel(
  self,
  block: Block,
  panel: Panel,
  edit strips: [Lanes],
  edit loose: [F64],
) {
  scale_rows(panel.shape(), edit strips, edit loose, @cutoff, place => {
    @scales[block.row_at(panel, place)]
  })
}

// Takes a pivot back to the caller's units.
pub inline fn Units.restore_pivot(self, pivot: F64, row: Int) -> F64 {
  pivot / @scales[row] / @scales[row]
}

// Takes the square root of a variance back to the caller's units.
pub inline fn Units.restore_deviation(self, deviation: F64, row: Int) -> F64 {
  deviation * @scales[row]
}

// Takes a factor back to the caller's units.
pub fn Units.restore_factor(self, layout: Layout, edit values: [Values]) {
  claim count_all(values) == count_all(old values)

  values.parallel_each((index, edit own) => {
    @restore_block(layout.blocks[index], edit own.strips[..], edit own.loose[..])
  })
}

simd fn Units.restore_block(self, block: Block, edit strips: [Lanes], edit loose: [F64]) {
  scales = List.filled_by(block.row_count(), row => 1.0 / @scales[block.step_of(row)])
  back = Units { scales, cutoff: no_cutoff }
  for panel in block.panels {
    back.scale_panel(
      block,
      panel,
      edit strips[panel.strips_start..],
      edit loose[panel.loose_start..],
    )
  }
}

// Takes an inverse, by slot, back to the caller's units.
pub fn Units.restore_inverse(self, places: Pattern, order: Order, edit entries: [F64]) {
  exponents = order.steps.map(step => @scales[step].frexp().1 - 1)
  for unknown in 0..places.size {
    slot = places.diagonal_slot(unknown)
    entries[slot] = entries[slot].ldexp(2 * exponents[unknown])
  }

  places.each_link(0, places.size, (slot, row, column) => {
    entries[slot] = entries[slot].ldexp(exponents[row] + exponents[column])
  })
}

// Multiplies each of a panel's rows by a number, and drops the entries that are then below the
// cutoff.
inline fn scale_rows(
  shape: Shape,
  edit strips: [Lanes],
  edit loose: [F64],
  cutoff: Cutoff,
  scale_of: fn(Int) -> F64,
) {
  (width, loose_rows) = (shape.width, shape.loose_rows())
  for i in 0..loose_rows {
    scale = scale_of(width + shape.below - loose_rows + i)
    for k in 0..width {
      edit entry = loose[k * loose_rows + i]
      entry = cutoff.apply(entry * scale)
    }
  }

  edit triangles = loose[loose_rows * width..]
  scale_triangle(edit triangles, shape.head(), cutoff, scale_of)
  for group in 0..shape.groups() {
    depth = shape.depth(group)
    scale_triangle(
      edit triangles[shape.triangle_start(group)..],
      8,
      cutoff,
      i => scale_of(depth + i),
    )
    scale_strip(edit strips[shape.strip_start(group)..][..depth], cutoff, i => scale_of(depth + i))
  }

  for strip in 0..shape.strips_below() {
    start = shape.corner_vectors() + strip * width
    scale_strip(edit strips[start..][..width], cutoff, i => scale_of(width + 8 * strip + i))
  }
}

inline fn scale_triangle(
  edit triangle: [F64],
  size: Int,
  cutoff: Cutoff,
  scale_of: fn(Int) -> F64,
) {
  for row in 0..size {
    scale = scale_of(row)
    for edit entry in triangle[triangle_size(row)..][..row + 1] {
      entry = cutoff.apply(entry * scale)
    }
  }
}

inline fn scale_strip(edit strip: [Lanes], cutoff: Cutoff, scale_of: fn(Int) -> F64) {
  var scales = [0.0; 8]
  for i in 0..8 { scales[i] = scale_of(i) }
  for edit lanes in strip {
    for i in 0..8 { lanes[i] = cutoff.apply(lanes[i] * scales[i]) }
  }
}
