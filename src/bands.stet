// Factors a large panel on several threads, each of which takes a band of its rows at a time.

import parallel
import ./block { Panel }
import ./dense { BadPivot, Corner, Sheet, first_line }
import ./panel { Values }
import ./target { Inputs, Target, add_up }

// A band is as tall as this many tiles at most, so that its sheet stays in the cache.
const most_band_tiles = 10
const most_bands = 32

// A scrap takes about as long as this many vector operations.
const scrap_work = 50

// Returns how many strips each band should have, or none if the panel isn't worth sharing among
// threads.
pub inline fn band_strips(inputs: Inputs, target: Target) -> Int? {
  shape = target.panel.shape()
  if shape.width == 1 or 4 * shape.below * (shape.width + 64) < inputs.layout.grain { return none }

  // This estimates the vector operations, each of which takes less than an entry's solving does.
  var work = F64(shape.width * shape.width * shape.below / 16)
  links = inputs.layout.imports[inputs.index].links
  for visit in target.visits {
    source = inputs.layout.blocks[links[visit.link].block].panels[visit.source]
    work += tile_work(source, visit.from, visit.to)
  }

  for update in target.updates {
    source = inputs.layout.blocks[inputs.index].panels[update.source]
    work += tile_work(source, update.from, update.to)
  }

  work += F64(scrap_work * target.scraps.size)

  // More bands leave threads less to wait for at the end, and each costs a pass over the sources.
  bands = (work / F64(5 * inputs.layout.grain)).sqrt().to_int_clamped(0, most_bands)
  if bands < 2 { return none }
  3 * min(most_band_tiles, shape.below.ceil_div(24 * bands))
}

inline fn tile_work(source: Panel, from: Int, to: Int) -> F64 {
  F64((Int(source.below) - from) * (to - from) * (Int(source.width) + 8) / 8)
}

const scrap_parts = 4

// Scratch space, which is kept from one panel to the next.
pub type Bands { bands: List<Band> = [], scrap_sheets: List<Sheet> = [] }

// The first band is the panel's corner, and only that one uses `corner` and `inverses`.
type Band { sheet: Sheet, corner: Values, inverses: List<F64> = [] }

pub fn Bands.new() -> Bands { Bands {} }

// After the corner, each band has this many strips, apart from the last, which has what's left and
// the loose rows.
pub fn Bands.factor(
  edit self,
  inputs: Inputs,
  target: Target,
  strips: Int,
  floors: [F64],
  edit values: Values,
) fails BadPivot {
  shape = target.panel.shape()
  corner_end = first_line(shape) + shape.width

  // Every band would have to look at every scrap. So if there are many, they're shared out first.
  total = target.scraps.size
  parts = if 40 * total > shape.width * (shape.width + shape.below) { scrap_parts } else { 0 }
  @scrap_sheets.grow_to(parts, inputs.new_sheet())
  @scrap_sheets[..parts].parallel_each((part, edit sheet) => {
    scraps = target.scraps[part * total / parts..(part + 1) * total / parts]
    only_scraps = Target { ..target, diagonal: [], loads: [], visits: [], updates: [], scraps }
    add_up(edit sheet, inputs, values, only_scraps, 0, corner_end + shape.below)
  })

  rest = Target { ..target, scraps: if parts > 0 { [] } else { target.scraps } }
  count = shape.below.ceil_div(8 * strips)
  @bands.grow_to(1 + count, Band {
    sheet: inputs.new_sheet(),
    corner: Values { strips: [], loose: [] },
  })

  scrap_sheets = @scrap_sheets[..parts]
  edit bands = @bands[..1 + count]
  bands.parallel_each((index, edit band) => {
    low = if index == 0 { 0 } else { corner_end + 8 * strips * (index - 1) }
    add_up(
      edit band.sheet,
      inputs,
      values,
      rest,
      low,
      corner_end + min(8 * strips * index, shape.below),
    )
    for whole in scrap_sheets { band.sheet.add(whole, shape.width, low) }
    if index > 0 { return }

    band.corner.strips.grow_to(shape.corner_vectors(), [0.0; 8])
    band.corner.loose.grow_to(shape.triangle_start(shape.groups()), 0.0)
    band.inverses.grow_to(shape.width, 0.0)
    band.sheet.factor_corner(
      shape,
      floors,
      edit band.corner.strips,
      edit band.corner.loose,
      edit band.inverses,
    )
  })

  bands.edit_split(1, (edit first, edit below) => {
    corner = Corner {
      shape,
      strips: first[0].corner.strips[..shape.corner_vectors()],
      triangles: first[0].corner.loose[..shape.triangle_start(shape.groups())],
      inverses: first[0].inverses,
    }

    bounds = [0] + List.filled_by(count + 1, band => {
      shape.corner_vectors() + min(band * strips, shape.strips_below()) * shape.width
    })

    parallel.parts(edit values.strips[target.panel.strips_start..], bounds, (part, edit stored) => {
      if part == 0 {
        stored.copy_from(corner.strips)
      } else {
        below[part - 1].sheet.factor_strips(0, corner, edit stored)
      }
    })

    edit loose = values.loose[target.panel.loose_start..][..shape.loose_count()]
    loose[shape.loose_rows() * shape.width..].copy_from(corner.triangles)
    line = 8 * (shape.strips_below() - (count - 1) * strips)
    below[count - 1].sheet.factor_loose(line, corner, edit loose)
  })
}
