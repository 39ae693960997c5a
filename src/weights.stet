// Turns a factored panel into the weights that its part of the inverse is made from.
//
// Take the inverse as the covariances of some random unknowns. A panel's own unknowns are then
// weighted sums of those in the rows below it, and of some new noise for each row of its corner. If
// L is the corner and B the rows below, the weights are the rows of [I; -B] times L's inverse.
// Each has n floats, as in digits.stet.

import cpu/simd512
import ./digits { add_multiple, lane, multiply_strips, plus, set_lane, times }
import ./panel { Lanes, Shape, Stored, lanes_at }
import ./rescaling { Cutoff }

// The most rows that a band has. Eight of its columns then stay in the fastest cache.
pub const band_height = 96

// The weights of some rows, which count from the panel's first. They're all in the corner, or all
// below it.
pub type Band<n> {
  pub readonly rows: Span = Span { start: 0, end: 0 },
  lanes: List<[Lanes; n]> = [],
  strip: List<[Lanes; n]> = [],  // The eight rows in progress, column by column.
}

pub data Span { start: Int, end: Int }

pub inline fn Span.size(self) -> Int { @end - @start }

// Returns a vector for each row, of its weights in the columns from 8 * group on. Those past the
// panel's last column are 0.
pub inline fn Band.group(self, group: Int) -> [[Lanes; n]] {
  @lanes[group * @rows.size()..][..@rows.size()]
}

// This is kept from one panel to the next, to save allocating.
pub type Weights<n> { corner: Corner<n>, all_bands: List<Band<n>> = [], count: Size = 0 }

// Weights that are below the cutoff will be dropped.
pub fn Weights.new(cutoff: Cutoff) -> Weights<n> { Weights { corner: Corner { cutoff } } }

// Returns the bands, from the top down.
pub inline fn Weights.bands(self) -> [Band<n>] { @all_bands[..@count] }

pub fn Weights.load(edit self, stored: Stored, is_shared: Bool) {
  shape = stored.shape
  @corner.load(stored)
  @count = shape.width.ceil_div(band_height) + shape.below.ceil_div(band_height)
  if @all_bands.size < @count { @all_bands.grow_to(@count, Band {}) }

  corner = @corner
  edit bands = @all_bands[..@count]
  if is_shared {
    bands.parallel_each((index, edit band) => band.load(stored, corner, band_rows(shape, index)))
  } else {
    for index, edit band in bands { band.load(stored, corner, band_rows(shape, index)) }
  }
}

fn band_rows(shape: Shape, index: Int) -> Span {
  in_corner = shape.width.ceil_div(band_height)
  if index < in_corner {
    return Span { start: index * band_height, end: min((index + 1) * band_height, shape.width) }
  }

  start = shape.width + (index - in_corner) * band_height
  Span { start, end: min(start + band_height, shape.width + shape.below) }
}

// L's entries below its diagonal, negated, and extended with zeros to a multiple of 8 rows and
// columns. Each group of 8 columns has a vector for each row. `inverses` stands for the diagonal.
type Corner<n> {
  cutoff: Cutoff,
  groups: Int = 0,
  lanes: List<[Lanes; n]> = [],
  inverses: List<F64> = [],
}

fn Corner.load(edit self, stored: Stored) {
  width = stored.shape.width
  @groups = width.ceil_div(8)
  @lanes.clear()
  @lanes.grow_to(8 * @groups * @groups, [[0.0; 8]; n])
  @inverses.clear()
  @inverses.grow_to(8 * @groups, 0.0)
  for row in 0..width {
    @inverses[row] = 1.0 / stored.value(row, row)
    for column in 0..row {
      @lanes[column / 8 * 8 * @groups + row][0][column % 8] = -stored.value(row, column)
    }
  }
}

simd fn Band.load(edit self, stored: Stored, corner: Corner<n>, rows: Span) {
  simd512.enable()
  shape = stored.shape
  @rows = rows
  @lanes.grow_to(corner.groups * rows.size(), [[0.0; 8]; n])
  @strip.grow_to(8 * corner.groups, [[0.0; 8]; n])
  edit strip = @strip[..8 * corner.groups]
  for top in rows.start..rows.end by 8 {
    strip.fill([[0.0; 8]; n])
    if top < shape.width {
      for i in 0..8 { strip[top + i][0][i] = 1.0 }
      corner.divide(edit strip[..top + 8])
    } else {
      negate_strip(stored, (top - shape.width) / 8, edit strip[..shape.width])
      corner.divide(edit strip)
    }

    for group in 0..corner.groups {
      columns = strip[8 * group..][..8]
      edit turned = @lanes[group * rows.size() + top - rows.start..][..min(8, rows.end - top)]
      for i, edit row in turned {
        for c in 0..8 { set_lane(edit row, c, lane(columns[c], i)) }
      }
    }
  }
}

// The lanes past the panel's last row get other values of the factor, and aren't used.
inline fn negate_strip<n>(stored: Stored, index: Int, edit strip: [[Lanes; n]]) {
  shape = stored.shape
  for k, edit column in strip {
    values = if index < shape.strips_below() {
      stored.strips[shape.corner_vectors() + index * shape.width + k]
    } else {
      lanes_at(stored.loose, 8 * (index - shape.strips_below()) + k * shape.loose_rows())
    }

    for i in 0..8 { column[0][i] = -values[i] }
  }
}

// Multiplies eight rows by L's inverse. Columns that the strip leaves off are 0.
inline fn Corner.divide(self, edit strip: [[Lanes; n]]) {
  for group in reverse 0..strip.size / 8 {
    first = 8 * group
    rows = @lanes[first * @groups..][first..strip.size]
    var tile = multiply_strips(strip[first + 8..], rows[8..])
    inverses = @inverses[first..][..8]
    edit columns = strip[first..][..8]
    for back in 0..8 {
      c = 7 - back
      for i in 0..8 {
        weight = times(plus(lane(columns[c], i), lane(tile[c], i)), inverses[c])
        set_lane(edit tile[c], i, @cutoff.apply_to_digits(weight))
      }

      solved = tile[c]
      columns[c] = solved
      for earlier in 0..8 {
        if earlier < c {
          add_multiple(edit tile[earlier], solved, lane(rows[c], earlier))
        }
      }
    }
  }
}
