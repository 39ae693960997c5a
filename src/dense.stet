// The arithmetic on panels, where nearly all of a factoring's time goes.
//
// A panel is added up on a sheet, which starts with the matrix's own values and has the updates of
// earlier panels taken off. The sheet is then factored into the panel's storage.

import ./panel { Count, Lanes, Shape, Stored, lanes_at, triangle_size }
import ./rescaling { Cutoff, no_cutoff }
import ./sum { Care, Sum }

pub data BadPivot { step: Int, pivot: F64 }

// A panel's rows are on a sheet's lines. The corner ends on a multiple of 8, so some lines before
// it may be blank.
pub inline fn first_line(shape: Shape) -> Int { 8 - shape.head() }

// `height` lines of a panel, column by column. Each column ends with 8 spare cells, which take the
// lanes of a tile that aren't wanted.
pub type Sheet {
  pub cells: List<F64> = [],
  pub readonly height: Count = 0,
  cutoff: Cutoff,  // Applies to a cell as it's factored.

  // A careful sheet keeps each cell's updates apart from it, until they're settled.
  care: Care,
  pending: List<Sum> = [],

  // For the update in progress, the line of each of the source's rows, and the first cell of each
  // column that it updates.
  lines: List<[u32; 8]> = [],
  columns: List<Int> = [],
  tile: List<Lanes> = [],
  spare: List<Lanes> = [],  // Loose rows, laid out as strips.
}

pub fn Sheet.new(care: Care, cutoff: Cutoff) -> Sheet { Sheet { care, cutoff } }

pub inline fn Sheet.stride(self) -> Int { @height + 8 }

pub inline fn Sheet.reset(edit self, width: Int, lines: Int) {
  @height = (lines + 7) / 8 * 8
  size = width * @stride()
  cleared = min(size, @cells.size)
  @cells[..cleared].fill(0.0)
  @cells.grow_to(size, 0.0)
  if @care is :careful { @pending.grow_to(size, Sum {}) }
}

// Brings the cells up to date, once all of the updates have been subtracted.
pub inline fn Sheet.settle(edit self) {
  for at in 0..@pending.size {
    @pending[at].add(@cells[at])
    @cells[at] = @pending[at].total()
  }

  @pending.clear()
}

// Adds the lines of a taller sheet, from `low` on.
pub simd fn Sheet.add(edit self, whole: Sheet, width: Int, low: Int) {
  for k in 0..width {
    terms = whole.cells[k * whole.stride() + low..][..@height]
    edit column = @cells[k * @stride()..][..terms.size]
    for i, term in terms { column[i] += term }
  }
}

// Part of what a factored panel takes off a later one. The source's rows from `from` up to `to` are
// columns of the sheet, and those from `top` up to `bottom` are its lines. They count from the
// first row below the source's corner.
pub data Reach { from: Int, to: Int, top: Int, bottom: Int }

// Subtracts an update. The functions find one of the source's rows among the sheet's columns and
// among its lines.
pub inline fn Sheet.subtract(
  edit self,
  source: Stored,
  rows: [u32],
  reach: Reach,
  column_of: fn(Int) -> Int,
  line_of: fn(Int) -> Int,
) {
  Reach { from, to, top, bottom } = reach
  stride = @stride()
  if source.shape.width == 1 and (to - from < 8 or bottom - top < 24) {
    values = source.loose[..bottom]
    names = rows[..bottom]
    for j in from..to {
      (start, multiplier) = (column_of(rows[j]) * stride, source.loose[j])
      if @care is :careful {
        edit column = @pending[start..]
        for i in max(j, top)..bottom { column[line_of(names[i])].add(-multiplier * values[i]) }
      } else {
        edit column = @cells[start..]
        for i in max(j, top)..bottom { column[line_of(names[i])] -= multiplier * values[i] }
      }
    }

    return
  }

  @columns.clear()
  for j in from..to { @columns.push(column_of(rows[j]) * stride) }

  @lines.clear()
  for strip in top / 8..(bottom + 7) / 8 {
    var lines = [u32(0); 8]
    for lane in 0..8 {
      i = 8 * strip + lane
      lines[lane] = u32(if top <= i < bottom { line_of(rows[i]) } else { @height + lane })
    }

    @lines.push(lines)
  }

  @subtract_tiles(source, reach)
}

simd fn Sheet.subtract_tiles(edit self, source: Stored, reach: Reach) {
  Shape { width, .. } = source.shape
  (first, end) = (reach.top / 8, (reach.bottom + 7) / 8)
  whole = if width == 1 { end } else { source.shape.strips_below() }
  if width == 1 {
    @spare.grow_to(end, [0.0; 8])
    for at in reach.from / 8..end { @spare[at] = lanes_at(source.loose, 8 * at) }
  } else if end > whole {
    @spare.grow_to(width, [0.0; 8])
    loose_rows = source.shape.loose_rows()
    for k in 0..width { @spare[k] = lanes_at(source.loose, k * loose_rows) }
  }

  strips = if width == 1 { @spare[..] } else { source.strips[source.shape.corner_vectors()..] }
  @tile.grow_to(24, [0.0; 8])
  edit tile = @tile[..24]
  var strip = first
  while strip < end {
    count = (min(end, whole) - strip).clamp(1, 3)
    left = if strip < whole { strips[strip * width..] } else { @spare[..] }

    // Later columns would be above the diagonal.
    for across in reach.from / 8..min((reach.to + 7) / 8, strip + count) {
      right = (if across < whole { strips[across * width..] } else { @spare[..] })[..width]
      (low, high) = (max(reach.from, 8 * across), min(reach.to, 8 * across + 8))
      columns = @columns[low - reach.from..high - reach.from]
      if count == 3 {
        if width >= 32 {
          for start in columns {
            for j in 0..3 { @cells.prefetch(start +% Int(@lines[strip - first + j][0])) }
            @cells.prefetch(start +% Int(@lines[strip - first + 2][7]))
          }
        }

        keep(
          multiply<3>(left, width, right, 3 * width + min(5, across - reach.from / 8) * width / 2),
          edit tile,
        )
      } else if count == 2 {
        keep(multiply<2>(left, width, right, 2 * width), edit tile)
      } else {
        keep(multiply<1>(left, width, right, width), edit tile)
      }

      for j in 0..count {
        (products, lines) = (tile[8 * j + low - 8 * across..], @lines[strip - first + j])
        match @care {
          :quick => scatter(edit @cells, products, columns, lines, @height)
          :careful => scatter_carefully(edit @pending, products, columns, lines)
        }
      }
    }

    strip += count
  }
}

// Sums that are indexed by data wouldn't stay in registers, so they're copied once they're done.
inline fn keep<n>(sums: [[Lanes; 8]; n], edit tile: [Lanes]) {
  require 8 * n <= tile.size

  for j in 0..n {
    for c in 0..8 {
      for i in 0..8 { tile[8 * j + c][i] = sums[j][c][i] }
    }
  }
}

inline fn scatter(
  edit cells: [F64],
  products: [Lanes],
  columns: [Int],
  lines: [u32; 8],
  height: Int,
) {
  if lines[7] < height and Int(lines[7]) - Int(lines[0]) == 7 {
    for c, start in columns {
      product = products[c]
      edit run = cells[start + lines[0]..][..8]
      for i in 0..8 { run[i] -= product[i] }
    }
  } else {
    for c, start in columns {
      edit column = cells[start..]
      for i in 0..8 { column[lines[i]] -= products[c][i] }
    }
  }
}

fn scatter_carefully(edit pending: [Sum], products: [Lanes], columns: [Int], lines: [u32; 8]) {
  for c, start in columns {
    for i in 0..8 { pending[start + lines[i]].add(-products[c][i]) }
  }
}

// Multiplies n strips, which start `step` vectors apart, by the transpose of another. With 3, the
// sums fill 24 of AVX-512's 32 registers. Meanwhile it fetches a strip's worth from left[ahead].
inline fn multiply<n>(
  left: [Lanes],
  step: Count,
  right: [Lanes],
  ahead: Int = 0,
) -> [[Lanes; 8]; n] {
  require (n - 1) * step + right.size <= left.size

  var tile = [[[0.0; 8]; 8]; n], k: Size = 0
  while k + 2 <= right.size {
    right.prefetch(k + 24)
    right.prefetch(k + 25)
    left.prefetch(ahead +% k / 2)
    add_products(edit tile, left, step, right, k)
    add_products(edit tile, left, step, right, k + 1)
    k += 2
  }

  if k < right.size { add_products(edit tile, left, step, right, k) }
  tile
}

inline fn add_products<n>(
  edit tile: [[Lanes; 8]; n],
  left: [Lanes],
  step: Count,
  right: [Lanes],
  k: Size,
) {
  for c in 0..8 {
    multiplier = right[k][c]
    for j in 0..n {
      for i in 0..8 {
        tile[j][c][i] = left[j * step + k][i].mul_add(multiplier, tile[j][c][i])
      }
    }
  }
}

// An unknown of a chain has a neighbor on each side, and eliminating it leaves a shorter chain. So
// in any order, a chain's column has at most this many rows below the diagonal.
const most_chain_rows = 2

// Factors a thin panel. It fails with a step of 0 unless the pivot is above the floor.
pub inline fn Sheet.factor_thin(self, below: Count, floor: F64, edit loose: [F64]) fails BadPivot {
  root = root_of(@cells[7], floor, 0)
  inverse = 1.0 / root

  // A chain's link is kept however weak it is, since it may be the whole of an equation.
  cutoff = if below <= most_chain_rows { no_cutoff } else { @cutoff }
  for i, value in @cells[8..8 + below] { loose[i] = cutoff.apply(value) * inverse }
  loose[below] = root
}

inline fn root_of(pivot: F64, floor: F64, step: Int) -> F64 fails BadPivot {
  // Any overflow in a row reaches its pivot, as minus infinity or a NaN, and both fail here.
  if not (pivot > floor) { fail BadPivot { step, pivot } }
  pivot.sqrt()
}

// A panel's factored corner, or as much of it as has been factored.
pub data Corner { shape: Shape, strips: [Lanes], triangles: [F64], inverses: [F64] }

// Factors the corner, which starts the sheet, and gives the inverse of each diagonal entry. It
// fails at the first column whose pivot isn't above its floor.
pub simd fn Sheet.factor_corner(
  self,
  shape: Shape,
  floors: [F64],
  edit strips: [Lanes],
  edit triangles: [F64],
  edit inverses: [F64],
) fails BadPivot {
  claim terminates

  stride = @stride()
  head = shape.head()
  for column in 0..head {
    for row in column..head {
      triangles[triangle_size(row) + column] = @cells[column * stride + first_line(shape) + row]
    }
  }

  factor_triangle(edit triangles, 0, head, floors, edit inverses)

  for group in 0..shape.groups() {
    (depth, line) = (shape.depth(group), 8 + 8 * group)
    start = shape.strip_start(group)
    strips.edit_split(start, (edit done, edit next) => {
      @divide<1>(line, Corner { shape, strips: done, triangles, inverses }, group, edit next)
    })

    strip = strips[start..start + depth]
    products = multiply<1>(strip, 0, strip)[0]
    edit triangle = triangles[shape.triangle_start(group)..]
    for column in 0..8 {
      cells = @cells[(depth + column) * stride + line..][..8]
      for row in column..8 {
        triangle[triangle_size(row) + column] = cells[row] - products[column][row]
      }
    }

    factor_triangle(edit triangle, depth, 8, floors, edit inverses)
  }
}

// Factors a triangle in place. `first` is its first column's place in the panel.
inline fn factor_triangle(
  edit triangle: [F64],
  first: Int,
  size: Int,
  floors: [F64],
  edit inverses: [F64],
) fails BadPivot {
  for k in 0..size {
    root = root_of(triangle[triangle_size(k) + k], floors[first + k], first + k)
    inverse = 1.0 / root
    triangle[triangle_size(k) + k] = root
    inverses[first + k] = inverse
    for row in k + 1..size {
      start = triangle_size(row)
      value = triangle[start + k] * inverse
      triangle[start + k] = value
      for column in k + 1..row + 1 {
        triangle[start + column] -= value * triangle[triangle_size(column) + k]
      }
    }
  }
}

// Factors the strips below the corner that start at this line, as many as `strips` has room for.
pub simd fn Sheet.factor_strips(self, line: Int, corner: Corner, edit strips: [Lanes]) {
  claim terminates

  width = corner.shape.width
  groups = corner.shape.groups()
  var at = 0, next_line = line
  while at + 3 * width <= strips.size {
    @divide<3>(next_line, corner, groups, edit strips[at..])
    (at, next_line) = (at + 3 * width, next_line + 24)
  }

  while at < strips.size {
    @divide<1>(next_line, corner, groups, edit strips[at..])
    (at, next_line) = (at + width, next_line + 8)
  }
}

// Factors the loose rows, which start at this line.
pub fn Sheet.factor_loose(edit self, line: Int, corner: Corner, edit loose: [F64]) {
  claim terminates

  (width, rows) = (corner.shape.width, corner.shape.loose_rows())
  if rows == 0 { return }

  var strip = @spare.take()
  strip.grow_to(width, [0.0; 8])
  @factor_strips(line, corner, edit strip[..width])
  for k in 0..width {
    for i in 0..rows { loose[k * rows + i] = strip[k][i] }
  }

  @spare = strip
}

// Divides n strips of the sheet by the transpose of the corner's head and first groups.
inline fn Sheet.divide<n>(self, line: Int, corner: Corner, groups: Int, edit strips: [Lanes]) {
  shape = corner.shape
  (width, stride) = (shape.width, @stride())
  for k in 0..shape.head() {
    var column = [[0.0; 8]; n]
    cells = @cells[k * stride + line..][..8 * n]
    for j in 0..n {
      for i in 0..8 { column[j][i] = cells[8 * j + i] }
    }

    for earlier, multiplier in corner.triangles[triangle_size(k)..][..k] {
      for j in 0..n {
        done = strips[j * width + earlier]
        for i in 0..8 { column[j][i] -= multiplier * done[i] }
      }
    }

    inverse = corner.inverses[k]
    for j in 0..n {
      for i in 0..8 { column[j][i] = @cutoff.apply(column[j][i]) * inverse }

      strips[j * width + k] = column[j]
    }
  }

  for group in 0..groups {
    depth = shape.depth(group)
    var tile = multiply<n>(strips, width, corner.strips[shape.strip_start(group)..][..depth])
    triangle = corner.triangles[shape.triangle_start(group)..][..36]
    inverses = corner.inverses[depth..][..8]
    for c in 0..8 {
      cells = @cells[(depth + c) * stride + line..][..8 * n]
      for j in 0..n {
        for i in 0..8 {
          tile[j][c][i] = @cutoff.apply(cells[8 * j + i] - tile[j][c][i]) * inverses[c]
        }

        strips[j * width + depth + c] = tile[j][c]
      }

      for later in 0..8 {
        if later <= c { continue }
        multiplier = triangle[triangle_size(later) + c]
        for j in 0..n {
          for i in 0..8 {
            tile[j][later][i] = tile[j][c][i].mul_add(multiplier, tile[j][later][i])
          }
        }
      }
    }
  }
}
