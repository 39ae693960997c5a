// Works out the inverse at each place of a factor, from the last panel to the first.
//
// With a panel's weights split into C for its corner and W for the rows below, and Z the inverse
// among those rows, its entries are Z W below the corner and C' C + W' Z W in it.

import parallel
import cpu/simd512
import ./arrangement { Arrangement }
import ./cancellation
import ./digits { from_float, lane, multiply_strips, plus, set_lane, settled, with_product }
import ./front { Front, Known, first_cell, row_start, variance_cell }
import ./layout { Layout }
import ./panel { Lanes, Shape, Stored, Values }
import ./pattern { Pattern }
import ./rescaling { Cutoff, Units }
import ./weights { Band, Span, Weights, band_height }

// Returns the inverse's entry at each slot of the pattern that the arrangement was made for. It
// tries plain floats first, and then 32 digits.
pub fn inverse(arrangement: Arrangement, values: [Values], places: Pattern) -> List<F64> {
  proved require arrangement.order.unknowns.size == places.size
  claim result.size == places.slot_count()

  layout = arrangement.layout
  units = Units.for_inverting(layout, values)

  // Each try is dropped before the next is made.
  {
    quick = invert<1>(layout, values, units)
    if cancellation.is_harmless(layout, values, quick, units) {
      return by_slot(arrangement, quick, units, places)
    }
  }

  {
    precise = by_slot(arrangement, invert<2>(layout, values, units), units, places)
    if precise.all(entry => entry.is_finite()) { return precise }
  }

  // It may be only in those units that something overflowed.
  given = Units.of_caller(places.size)
  by_slot(arrangement, invert<2>(layout, values, given), given, places)
}

// Returns each block's cells, which are laid out as front.stet says. Each has n floats, and is in
// these units.
fn invert<n>(layout: Layout, values: [Values], units: Units) -> List<List<[F64; n]>> {
  var cells = List.filled(layout.blocks.size, List<[F64; n]>())
  for stage in reverse layout.stages {
    inverted =
      parallel.map(stage, index => invert_block(layout, index, values[index], units, cells))
    for at, done in take inverted { cells[stage[at]] = done }
  }

  cells
}

// Picks out the entry at each slot of the pattern, in the caller's units.
fn by_slot<n>(
  arrangement: Arrangement,
  cells: [List<[F64; n]>],
  units: Units,
  places: Pattern,
) -> List<F64> {
  proved require arrangement.order.unknowns.size == places.size
  claim result.size == places.slot_count()

  Arrangement { order, layout } = arrangement
  var entries = List.filled(places.slot_count(), 0.0)
  for index, block in layout.blocks {
    for at, panel in block.panels {
      own = cells[index][first_cell(panel)..]
      for k in 0..panel.width {
        slot = places.diagonal_slot(order.unknowns[block.first + panel.first + k])
        entries[slot] = cells[index][variance_cell(panel, k)][0]
      }

      for load in block.loads_of(at) {
        entries[load.slot()] = own[row_start(panel.width, load.row) + load.column][0]
      }
    }
  }

  units.restore_inverse(places, order, edit entries)
  entries
}

simd fn invert_block<n>(
  layout: Layout,
  index: Int,
  values: Values,
  units: Units,
  later: [List<[F64; n]>],
) -> List<[F64; n]> {
  block = layout.blocks[index]
  var cells = List.filled(values.count(), [0.0; n])
  own_units = units.of_block(block)
  var inverter = Inverter<n>.new(Front.new(layout, index), units.cutoff)
  var strips = List<Lanes>(), loose = List<F64>()
  for panel in reverse block.panels {
    shape = panel.shape()
    strips.clear()
    strips.extend(values.strips[panel.strips_start..][..shape.vectors()])
    loose.clear()
    loose.extend(values.loose[panel.loose_start..][..shape.loose_count()])
    own_units.scale_panel(block, panel, edit strips, edit loose)

    end = first_cell(panel) + row_start(shape.width, shape.width + shape.below)
    cells.edit_split(end, (edit before, edit after) => {
      known = Known { later, index, own: after, own_start: end }
      inverter.front.locate(layout, known, block.rows_of(panel))
      edit own = before[first_cell(panel)..]
      is_shared = is_worth_sharing(shape, layout.grain)
      if shape.width == 1 and not is_shared {
        inverter.invert_thin(loose, known, edit own)
      } else {
        inverter.invert_in_bands(Stored { shape, strips, loose }, known, is_shared, edit own)
      }
    })
  }

  cells
}

// Fetching one of Z's entries takes about as long as multiplying it by this many weights.
const fetch_work = 16

inline fn is_worth_sharing(shape: Shape, grain: Int) -> Bool {
  F64(shape.width + shape.below).powi(2) * F64(shape.width + fetch_work) > F64(32 * grain)
}

// What's kept from one of a block's panels to the next.
type Inverter<n> { front: Front, cutoff: Cutoff, weights: Weights<n>, thin_weights: List<F64> = [] }

fn Inverter.new(take front: Front, cutoff: Cutoff) -> Inverter<n> {
  Inverter { front, cutoff, weights: Weights<n>.new(cutoff) }
}

// A thin panel has only one weight for each row, so it uses each of Z's entries as it's fetched.
inline fn Inverter.invert_thin(edit self, column: [F64], known: Known<n>, edit cells: [[F64; n]]) {
  all = Span { start: 0, end: column.size - 1 }
  inverse = 1.0 / column[all.end]
  edit weights = @thin_weights
  weights.clear()
  for value in column[..all.end] { weights.push(-value * inverse) }

  edit below = cells[1..]
  @front.each_entry(known, all, all, (row, other, value) => {
    below[row] = with_product(below[row], value, from_float<n>(weights[other]))
    if row != other {
      below[other] = with_product(below[other], value, from_float<n>(weights[row]))
    }
  })

  var variance = from_float<n>(inverse * inverse)
  for row, weight in weights {
    below[row] = @cutoff.apply_to_digits(settled(below[row]))
    variance = with_product(variance, below[row], from_float<n>(weight))
  }

  cells[0] = settled(variance)
}

fn Inverter.invert_in_bands(
  edit self,
  stored: Stored,
  known: Known<n>,
  is_shared: Bool,
  edit cells: [[F64; n]],
) {
  @weights.load(stored, is_shared)
  (width, bands) = (stored.shape.width, @weights.bands())
  cells.edit_split(row_start(width, width), (edit corner, edit below) => {
    lower_bands = bands[width.ceil_div(band_height)..]
    lower_rows = Span { start: width, end: width + stored.shape.below }
    each_part(width, lower_rows, is_shared, edit below, (rows, edit part) => {
      fill_below(width, lower_bands, @front, known, rows, edit part)
      drop_below(@cutoff, edit part)
    })

    each_part(width, Span { start: 0, end: width }, is_shared, edit corner, (rows, edit part) => {
      fill_corner(width, bands, below, rows, edit part)
      drop_below(@cutoff, edit part)
    })
  })
}

simd fn drop_below<n>(cutoff: Cutoff, edit cells: [[F64; n]]) {
  for edit cell in cells { cell = cutoff.apply_to_digits(cell) }
}

// The most parts that a panel's rows are shared out in. Each part reads all of the weights.
const most_parts = 24

// Calls `fill` with some of a panel's rows at a time, and their cells.
inline fn each_part<n>(
  width: Int,
  rows: Span,
  is_shared: Bool,
  edit cells: [[F64; n]],
  fill: pure fn(Span, edit [[F64; n]]),
) {
  if not is_shared or rows.size() <= 8 { return fill(rows, edit cells) }

  height = 8 * rows.size().ceil_div(8 * most_parts)
  tops = List.filled_by(rows.size().ceil_div(height) + 1, part => {
    min(rows.start + part * height, rows.end)
  })

  bounds = tops.map(top => row_start(width, top) - row_start(width, rows.start))
  parallel.parts(edit cells, bounds, (part, edit own) => {
    fill(Span { start: tops[part], end: tops[part + 1] }, edit own)
  })
}

// Works out some rows of Z W.
simd fn fill_below<n>(
  width: Int,
  bands: [Band<n>],
  front: Front,
  known: Known<n>,
  rows: Span,
  edit cells: [[F64; n]],
) {
  simd512.enable()
  var strip = [[[0.0; 8]; n]; band_height]
  for band in bands {
    across = Span { start: band.rows.start - width, end: band.rows.end - width }
    for top in rows.start..rows.end by 8 {
      down = Span { start: top - width, end: min(top + 8, rows.end) - width }
      front.each_entry(known, down, across, (row, column, value) => {
        set_lane(edit strip[column - across.start], row - down.start, value)
      })

      front.each_entry(known, across, down, (row, column, value) => {
        set_lane(edit strip[row - across.start], column - down.start, value)
      })

      add_products(
        width,
        band,
        strip,
        Span { start: top, end: top + down.size() },
        edit cells[(top - rows.start) * width..],
      )
    }
  }
}

// Works out some rows of C' C + W' Z W, given the cells of Z W.
simd fn fill_corner<n>(
  width: Int,
  bands: [Band<n>],
  below: [[F64; n]],
  rows: Span,
  edit cells: [[F64; n]],
) {
  simd512.enable()
  var strip = [[[0.0; 8]; n]; band_height]
  for band in bands {
    // C is 0 above its diagonal.
    for top in rows.start..min(rows.end, band.rows.end) by 8 {
      down = Span { start: top, end: min(top + 8, rows.end) }
      for k in 0..band.rows.size() {
        if band.rows.start < width {
          strip[k] = band.group(top / 8)[k]
        } else {
          line = below[(band.rows.start + k - width) * width..]
          for i, value in line[down.start..down.end] { set_lane(edit strip[k], i, value) }
        }
      }

      start = row_start(width, top) - row_start(width, rows.start)
      add_products(width, band, strip, down, edit cells[start..])
    }
  }
}

// Adds a strip times a band's weights to up to eight rows of a panel, which `cells` starts with.
inline fn add_products<n>(
  width: Int,
  band: Band<n>,
  strip: [[Lanes; n]],
  rows: Span,
  edit cells: [[F64; n]],
) {
  for group in 0..min(width, rows.end).ceil_div(8) {
    tile = multiply_strips(band.group(group), strip[..band.rows.size()])
    var start = 0
    for c in 0..8 {
      if c >= rows.size() { continue }
      length = min(width, rows.start + c + 1)
      edit line = cells[start + 8 * group..start + length]
      if line.size >= 8 {
        for i in 0..8 { line[i] = plus(line[i], lane(tile[c], i)) }
      } else {
        for i in 0..8 {
          if i < line.size { line[i] = plus(line[i], lane(tile[c], i)) }
        }
      }

      start += length
    }
  }
}
