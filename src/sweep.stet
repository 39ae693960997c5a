// Solves with one block of a factor. Vectors are indexed by the block's rows, and each item has a
// number for each of n right-hand sides.

import math
import parallel
import ./block { Block }
import ./panel { Lanes, Shape, Stored, Values, lanes_at, triangle_size }

// How far ahead to fetch vectors, loose values and rows.
const vectors_ahead = 96
const items_ahead = 256

// Solves for the block's own steps with L, and takes their products off its outer rows. `add`
// adds an update to a later row.
pub simd fn forward<n>(
  block: Block,
  values: Values,
  grain: Int,
  edit x: [[F64; n]],
  add: fn(edit [F64; n], [F64; n]),
) {
  for panel in block.panels {
    rows = block.rows_of(panel)
    rows.prefetch(items_ahead)
    values.loose.prefetch(Int(panel.loose_start) + items_ahead)
    if panel.width == 1 {
      column = values.loose[panel.loose_start..][..rows.size + 1]
      var solved = x[panel.first]
      for p in 0..n { solved[p] /= column[rows.size] }
      x[panel.first] = solved
      if is_long_run(rows) {
        edit run = x[rows[0]..][..rows.size]
        for at in 0..run.size { add(edit run[at], scaled(solved, -column[at])) }
      } else {
        for at, row in rows { add(edit x[row], scaled(solved, -column[at])) }
      }
    } else {
      stored = panel.stored(values)
      width = stored.shape.width
      x.edit_split(panel.first + width, (edit before, edit after) => {
        edit own = before[panel.first..]
        forward_corner(stored, edit own)
        if band_strips(stored.shape, grain) is some(strips) {
          for at, product in multiply_in_bands(stored, own, strips) {
            add(edit after[rows[at] - panel.first - width], scaled(product, -1.0))
          }
        } else {
          multiply_below(stored, own, 0, stored.shape.below, (at, product) => {
            add(edit after[rows[at] - panel.first - width], scaled(product, -1.0))
          })
        }
      })
    }
  }
}

inline fn scaled<n>(numbers: [F64; n], multiplier: F64) -> [F64; n] {
  var products = numbers
  for p in 0..n { products[p] *= multiplier }
  products
}

// A band matrix's rows are like this, and vectors can take them.
inline fn is_long_run(rows: [u32]) -> Bool {
  rows.size >= 24 and rows[rows.size - 1] - rows[0] == rows.size - 1
}

inline fn forward_corner<n>(stored: Stored, edit x: [[F64; n]]) {
  shape = stored.shape
  triangles = stored.loose[shape.loose_rows() * shape.width..]
  forward_triangle(triangles, edit x[..shape.head()])
  for group in 0..shape.groups() {
    depth = shape.depth(group)
    strip = stored.strips[shape.strip_start(group)..][..depth]
    for line in 0..5 {
      triangles.prefetch(shape.triangle_start(group + 2) + 8 * line)
    }

    products = multiply_strip(x[..depth], k => fetching(strip, k, vectors_ahead))
    edit own = x[depth..][..8]
    for i in 0..8 {
      for p in 0..n { own[i][p] -= products[p][i] }
    }

    forward_triangle(triangles[shape.triangle_start(group)..], edit own)
  }
}

inline fn forward_triangle<n>(triangle: [F64], edit x: [[F64; n]]) {
  for row in 0..x.size {
    values = triangle[triangle_size(row)..][..row + 1]
    var solved = x[row]
    for column in 0..row {
      for p in 0..n { solved[p] -= values[column] * x[column][p] }
    }

    for p in 0..n { solved[p] /= values[row] }
    x[row] = solved
  }
}

// Returns how many strips each thread should take at a time, or none if the panel is too small to
// share. It doesn't depend on the number of threads, so the answers don't either.
inline fn band_strips(shape: Shape, grain: Int) -> Int? {
  entries = shape.width * shape.below
  if entries < grain { return none }
  shape.below.ceil_div(8 * if entries < 4 * grain { 4 } else { 8 })
}

fn multiply_in_bands<n>(stored: Stored, x: [[F64; n]], strips: Int) -> List<[F64; n]> {
  var products = List.filled(stored.shape.below, [0.0; n])
  products.parallel_chunks(8 * strips, (top, edit band) => multiply_band(stored, x, top, edit band))
  products
}

simd fn multiply_band<n>(stored: Stored, x: [[F64; n]], top: Int, edit products: [[F64; n]]) {
  multiply_below(stored, x, top, top + products.size, (at, product) => {
    products[at - top] = product
  })
}

// Multiplies the rows below the corner from top up to bottom by x, and passes on each row's
// product. They have to be whole strips, or end with the last row.
inline fn multiply_below<n>(
  stored: Stored,
  x: [[F64; n]],
  top: Int,
  bottom: Int,
  use: fn(Int, [F64; n]),
) {
  shape = stored.shape
  strips = stored.strips[shape.corner_vectors()..]
  for index in top / 8..bottom / 8 {
    strip = strips[index * shape.width..][..x.size]
    products = multiply_strip(x, k => fetching(strip, k, vectors_ahead))
    for i in 0..8 { use(8 * index + i, lane_of(products, i)) }
  }

  loose_rows = bottom % 8
  if loose_rows == 0 { return }
  products = multiply_strip(x, k => lanes_at(stored.loose, k * loose_rows))
  for i in 0..loose_rows { use(bottom - loose_rows + i, lane_of(products, i)) }
}

inline fn lane_of<n>(vectors: [Lanes; n], lane: Int) -> [F64; n] {
  var numbers = [0.0; n]
  for p in 0..n { numbers[p] = vectors[p][lane] }
  numbers
}

inline fn fetching(strip: [Lanes], k: Size, ahead: Int) -> Lanes {
  strip.prefetch(k + ahead)
  strip[k]
}

inline fn multiply_strip<n>(x: [[F64; n]], column_at: fn(Int) -> Lanes) -> [Lanes; n] {
  var sums = [[0.0; 8]; n]
  for k in 0..x.size {
    column = column_at(k)
    for p in 0..n {
      multiplier = x[k][p]
      for i in 0..8 { sums[p][i] = column[i].mul_add(multiplier, sums[p][i]) }
    }
  }

  sums
}

// Solves for them with the transpose of L, given the outer rows. It reads the values from last to
// first, as one stream.
pub simd fn backward(block: Block, values: Values, grain: Int, edit x: [[F64; 1]]) {
  var scratch = List<Lanes>()
  for panel in reverse block.panels {
    rows = block.rows_of(panel)
    rows.prefetch(-items_ahead)
    values.loose.prefetch(Int(panel.loose_start) - items_ahead)
    if panel.width == 1 {
      column = values.loose[panel.loose_start..][..rows.size + 1]
      var sum = 0.0
      if is_long_run(rows) {
        sum = math.sum_of_pairs(
          column[..rows.size],
          x[rows[0]..][..rows.size],
          (value, known) => value * known[0],
        )
      } else {
        for at, row in reverse rows { sum += column[at] * x[row][0] }
      }

      x[panel.first][0] = (x[panel.first][0] - sum) / column[rows.size]
    } else {
      stored = panel.stored(values)
      scratch.grow_to(panel.width, [0.0; 8])
      edit sums = scratch[..panel.width]
      start_with_loose_rows(stored, rows, x, edit sums)
      strips = stored.strips[stored.shape.corner_vectors()..]
      if band_strips(stored.shape, grain) is some(count) {
        for band in sum_in_bands(strips, rows, x, sums.size, count) {
          for k, lanes in band {
            for i in 0..8 { sums[k][i] += lanes[i] }
          }
        }
      } else {
        add_strips(strips, rows, x, edit sums)
      }

      backward_corner(stored, edit sums, edit x[panel.first..])
    }
  }
}

// The lanes of sums[k] add up to the product of column k and x, for the rows that have been added.
inline fn start_with_loose_rows(stored: Stored, rows: [u32], x: [[F64; 1]], edit sums: [Lanes]) {
  loose_rows = stored.shape.loose_rows()
  if loose_rows == 0 { return sums.fill([0.0; 8]) }

  // The lanes past these rows have other values of the factor, which are finite, times 0.
  var known = [0.0; 8]
  for i, row in rows[rows.size - loose_rows..] { known[i] = x[row][0] }
  for k in reverse 0..sums.size {
    var column = lanes_at(stored.loose, k * loose_rows)
    for i in 0..8 { column[i] *= known[i] }
    sums[k] = column
  }
}

// Returns the sums of each band of `count` strips.
fn sum_in_bands(
  strips: [Lanes],
  rows: [u32],
  x: [[F64; 1]],
  width: Int,
  count: Int,
) -> List<List<Lanes>> {
  parallel.filled_by((rows.size / 8).ceil_div(count), band => {
    sum_band(strips[band * count * width..], rows.chunk_up_to(band, 8 * count), x, width)
  })
}

simd fn sum_band(strips: [Lanes], rows: [u32], x: [[F64; 1]], width: Int) -> List<Lanes> {
  var sums = List.filled(width, [0.0; 8])
  add_strips(strips, rows, x, edit sums)
  sums
}

// Adds the strips that these rows fill.
inline fn add_strips(strips: [Lanes], rows: [u32], x: [[F64; 1]], edit sums: [Lanes]) {
  for index in reverse 0..rows.size / 8 {
    names = rows[8 * index..][..8]
    var known = [0.0; 8]
    for i in 0..8 { known[i] = x[names[i]][0] }
    add_strip(strips[index * sums.size..], known, edit sums)
  }
}

inline fn add_strip(strip: [Lanes], known: Lanes, edit sums: [Lanes]) {
  require sums.size <= strip.size

  for k in reverse 0..sums.size {
    column = fetching(strip, k, -vectors_ahead)
    for i in 0..8 { sums[k][i] = column[i].mul_add(known[i], sums[k][i]) }
  }
}

inline fn backward_corner(stored: Stored, edit sums: [Lanes], edit x: [[F64; 1]]) {
  shape = stored.shape
  triangles = stored.loose[shape.loose_rows() * shape.width..]
  for group in reverse 0..shape.groups() {
    depth = shape.depth(group)
    for line in 0..5 {
      triangles.prefetch(shape.triangle_start(group - 2) + 8 * line)
    }

    edit own = x[depth..][..8]
    backward_triangle(triangles[shape.triangle_start(group)..], sums[depth..], edit own)
    var known = [0.0; 8]
    for i in 0..8 { known[i] = own[i][0] }
    add_strip(stored.strips[shape.strip_start(group)..], known, edit sums[..depth])
  }

  backward_triangle(triangles, sums, edit x[..shape.head()])
}

inline fn backward_triangle(triangle: [F64], sums: [Lanes], edit x: [[F64; 1]]) {
  for column in reverse 0..x.size {
    s = sums[column]
    var rest = x[column][0] - (((s[0] + s[1]) + (s[2] + s[3])) + ((s[4] + s[5]) + (s[6] + s[7])))
    for row in reverse column + 1..x.size {
      rest -= triangle[triangle_size(row) + column] * x[row][0]
    }

    x[column][0] = rest / triangle[triangle_size(column) + column]
  }
}
