// Measures each unknown in a unit of the package's choosing. The units are powers of two, so they
// round nothing.
//
// With a strong diagonal, the entries of a factor and an inverse die away with distance, until
// their products are subnormal. The processor takes about 30 times as long over those. So an entry
// is dropped before that, and chosen units make sure that it's negligible, whatever the caller's
// are.

import parallel
import ./layout { Layout }
import ./order { Order }
import ./panel { Lanes, Shape, Values, triangle_size }
import ./pattern { Pattern }

// Returns 0 in place of a number that's smaller than this. A NaN is kept.
pub inline fn at_least(number: F64, least: F64) -> F64 {
  if number.abs() < least { 0.0 } else { number }
}

// A factoring multiplies a row and its column by its lift, which takes their diagonal entry to
// about 2^960. That leaves nearly all of a float's range for entries to die away in.
pub inline fn lift_for(diagonal: F64) -> F64 {
  if diagonal > 0.0 { (1.0).ldexp(480 - (diagonal.frexp().1 >> 1)) } else { 1.0 }
}

// A lifted entry is dropped if it's smaller than this when it's about to be divided by its pivot's
// root. The product of any two that are left is normal. One that's dropped is under 1e-297 of its
// diagonal entries' geometric mean, so it would be at the end of the range in ordinary units too.
pub const least_lifted = (0.5).powi(29)

// Multiplies each of a panel's rows by a number, and drops the entries that are then below `least`.
pub inline fn scale_rows(
  shape: Shape,
  edit strips: [Lanes],
  edit loose: [F64],
  least: F64,
  scale_of: fn(Int) -> F64,
) {
  (width, loose_rows) = (shape.width, shape.loose_rows())
  for i in 0..loose_rows {
    scale = scale_of(width + shape.below - loose_rows + i)
    for k in 0..width { scale_entry(edit loose[k * loose_rows + i], scale, least) }
  }

  edit triangles = loose[loose_rows * width..]
  scale_triangle(edit triangles, shape.head(), least, scale_of)
  for group in 0..shape.groups() {
    depth = shape.depth(group)
    scale_triangle(
      edit triangles[shape.triangle_start(group)..],
      8,
      least,
      i => scale_of(depth + i),
    )
    scale_strip(edit strips[shape.strip_start(group)..][..depth], least, i => scale_of(depth + i))
  }

  for strip in 0..shape.strips_below() {
    start = shape.corner_vectors() + strip * width
    scale_strip(edit strips[start..][..width], least, i => scale_of(width + 8 * strip + i))
  }
}

inline fn scale_entry(edit entry: F64, scale: F64, least: F64) {
  entry = at_least(entry * scale, least)
}

inline fn scale_triangle(edit triangle: [F64], size: Int, least: F64, scale_of: fn(Int) -> F64) {
  for row in 0..size {
    scale = scale_of(row)
    for edit entry in triangle[triangle_size(row)..][..row + 1] {
      scale_entry(edit entry, scale, least)
    }
  }
}

inline fn scale_strip(edit strip: [Lanes], least: F64, scale_of: fn(Int) -> F64) {
  var scales = [0.0; 8]
  for i in 0..8 { scales[i] = scale_of(i) }
  for edit lanes in strip {
    for i in 0..8 { lanes[i] = at_least(lanes[i] * scales[i], least) }
  }
}

// The units that an inverse is worked out in. Each step's row of the factor is multiplied by its
// scale, and numbers below `least` are dropped.
pub data Units { scales: List<F64>, least: F64 }

// Brings each pivot near 1, so that no variance is much less than that. Where one is near the
// largest float, this also leaves its terms room to cancel. What's kept has normal products, even
// with 32 digits.
pub fn Units.of_pivots(layout: Layout, values: [Values]) -> Units {
  scales = parallel.filled_by(values.size, index => {
    layout.blocks[index].diagonal(values[index]).map(root => (1.0).ldexp(-root.frexp().1))
  })

  Units { scales: scales.join([]), least: (0.5).powi(450) }
}

pub fn Units.of_caller(size: Size) -> Units { Units { scales: List.filled(size, 1.0), least: 0.0 } }

// Takes an inverse, by slot, back to the caller's units.
pub fn Units.restore(self, places: Pattern, order: Order, edit entries: [F64]) {
  exponents = order.steps.map(step => @scales[step].frexp().1 - 1)
  for unknown in 0..places.size {
    slot = places.diagonal_slot(unknown)
    entries[slot] = entries[slot].ldexp(2 * exponents[unknown])
  }

  places.each_link(0, places.size, (slot, row, column) => {
    entries[slot] = entries[slot].ldexp(exponents[row] + exponents[column])
  })
}
