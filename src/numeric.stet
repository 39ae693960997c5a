// Turns a matrix's values into its Cholesky factor. Each panel first takes the updates of the
// earlier panels that have rows in its columns, and is then factored as a dense block.

import parallel
import ./block { Block, Load, Panel }
import ./dense { BadPivot, Corner, Reach, Sheet, first_line }
import ./layout { Layout, Visit }
import ./panel { Values, max_width }

type Outcome = factored(Values) | failed(BadPivot)

// Returns each block's values, or fails at the first step whose pivot isn't above its floor. `sums`
// has a value for each slot.
pub fn factor(layout: Layout, sums: [F64], floors: [F64]) -> List<Values> fails BadPivot {
  var values = List.filled(layout.blocks.size, Values { strips: [], loose: [] })
  var first_bad: BadPivot? = none
  for stage in layout.stages {
    // A later stage may have an earlier step that fails, so the blocks before a failure go on.
    limit = first_bad?.step else floors.size
    wanted = stage.filter(index => layout.blocks[index].first < limit)
    outcomes = parallel.map(wanted, index => {
      Outcome.factored(
        factor_block(Inputs { layout, index, earlier: values, sums }, floors) catch bad {
          return Outcome.failed(bad)
        }
      )
    })

    for at, outcome in take outcomes {
      match take outcome {
        :factored(done) => values[wanted[at]] = done
        :failed(bad) => if bad.step < (first_bad?.step else limit) { first_bad = bad }
      }
    }
  }

  if first_bad is some(bad) { fail bad }
  values
}

// What a block is factored from. `earlier` has the values of the earlier stages' blocks.
type Inputs { layout: read Layout, index: Int, earlier: [Values], sums: [F64] }

fn factor_block(inputs: Inputs, floors: [F64]) -> Values fails BadPivot {
  block = inputs.layout.blocks[inputs.index]
  imports = inputs.layout.imports[inputs.index]
  var visits = imports.visits[..], scraps = imports.scraps[..]
  var values = block.zeros(), queues = Queues.new(block), updates = List<Update>()
  var lines = List.filled(block.row_count(), u32(0))
  var sheet = Sheet.new(), inverses = List.filled(max_width, 0.0)

  for index, panel in block.panels {
    shape = panel.shape()
    first = Int(panel.first)
    line = first_line(shape)
    for k in 0..shape.width { lines[first + k] = u32(line + k) }
    for k, row in block.rows_of(panel) { lines[row] = u32(line + shape.width + k) }

    queues.drain(block, index, edit updates)
    target = Target {
      panel,
      loads: block.loads_of(index),
      visits: leading(visits, index),
      scraps: leading(scraps, index),
      updates,
      lines,
    }

    {
      own_floors = floors[block.first + first..]
      if band_strips(inputs, target) is some(strips) {
        factor_in_bands(inputs, target, strips, own_floors, edit values)
      } else {
        add_up(edit sheet, inputs, values, target, 0, line + shape.width + shape.below)
        finish(edit sheet, panel, own_floors, edit values, edit inverses)
      }
    } catch bad {
      fail BadPivot { ..bad, step: block.first + first + bad.step }
    }

    (visits, scraps) = (visits[target.visits.size..], scraps[target.scraps.size..])
    queues.add(block, index, block.rows_of(panel), 0)
  }

  values
}

// Returns the visits to this panel from the front of a list.
inline fn leading(visits: [Visit], panel: Int) -> [Visit] {
  if visits.is_empty() or visits[0].target != panel { return visits[..0] }
  visits[..visits.partition_point(visit => visit.target == panel)]
}

// The rows of a panel of the same block, from `from` up to `to`, are columns of the target.
type Update { source: u32, from: u32, to: u32 }

// A panel, and all that goes into it. `lines` has the line of each of its rows.
type Target {
  panel: Panel,
  loads: [Load],
  visits: [Visit],
  scraps: [Visit],
  updates: [Update],
  lines: [u32],
}

// Starts the sheet again, as the target's lines from low up to high with all of their updates.
inline fn add_up(
  edit sheet: Sheet,
  inputs: Inputs,
  values: Values,
  target: Target,
  low: Int,
  high: Int,
) {
  Target { panel, lines, .. } = target
  (shape, first) = (panel.shape(), Int(panel.first))
  is_whole = low == 0 and high == first_line(shape) + shape.width + shape.below
  sheet.reset(shape.width, high - low)
  stride = sheet.stride()
  for load in target.loads {
    line = first_line(shape) + load.row
    if low <= line < high {
      sheet.cells[Int(load.column) * stride + line - low] = inputs.sums[load.slot]
    }
  }

  links = inputs.layout.imports[inputs.index].links
  for at in 0..target.scraps.size + target.visits.size {
    visit = if at < target.scraps.size {
      target.scraps[at]
    } else {
      target.visits[at - target.scraps.size]
    }

    link = links[visit.link]
    other = inputs.layout.blocks[link.block]
    source = other.panels[visit.source]
    rows = other.rows_of(source)
    var reach = Reach { from: visit.from, to: visit.to, top: visit.from, bottom: rows.size }
    if not is_whole {
      reach = within(reach, rows, low, high, row => lines[link.rows[row - link.start]])
    }

    if reach.top == reach.bottom { continue }
    sheet.subtract(
      source.stored(inputs.earlier[link.block]),
      rows,
      reach,
      row => link.rows[row - link.start] - first,
      row => lines[link.rows[row - link.start]] - low,
    )
  }

  block = inputs.layout.blocks[inputs.index]
  for update in target.updates {
    source = block.panels[update.source]
    rows = block.rows_of(source)
    var reach = Reach { from: update.from, to: update.to, top: update.from, bottom: rows.size }
    if not is_whole { reach = within(reach, rows, low, high, row => lines[row]) }
    if reach.top == reach.bottom { continue }
    sheet.subtract(source.stored(values), rows, reach, row => row - first, row => lines[row] - low)
  }
}

// Narrows a reach to the rows whose lines are from low up to high. That's the corner, if low is 0.
inline fn within(reach: Reach, rows: [u32], low: Int, high: Int, line_of: fn(Int) -> Int) -> Reach {
  if low == 0 { return Reach { ..reach, bottom: reach.to } }
  top = reach.to + rows[reach.to..].partition_point(row => line_of(row) < low)
  Reach { ..reach, top, bottom: top + rows[top..].partition_point(row => line_of(row) < high) }
}

// A band is as tall as this many tiles at most, so that its sheet stays in the cache.
const most_band_tiles = 10

// A scrap takes about as long as this many vector operations.
const scrap_work = 50

// Returns how many strips each band should have, or none if the panel isn't worth sharing among
// threads.
inline fn band_strips(inputs: Inputs, target: Target) -> Int? {
  shape = target.panel.shape()
  if shape.width == 1 or 4 * shape.below * (shape.width + 64) < inputs.layout.grain { return none }

  // This estimates the vector operations, each of which takes less than an entry's solving does.
  var work = F64(shape.width * shape.width * shape.below / 16)
  links = inputs.layout.imports[inputs.index].links
  for visit in target.visits {
    source = inputs.layout.blocks[links[visit.link].block].panels[visit.source]
    work += tile_work(source, visit.from, visit.to)
  }

  for update in target.updates {
    source = inputs.layout.blocks[inputs.index].panels[update.source]
    work += tile_work(source, update.from, update.to)
  }

  work += F64(scrap_work * target.scraps.size)
  bands = (work / F64(4 * inputs.layout.grain)).to_int_clamped(0, 16)
  if bands < 2 { return none }
  3 * min(most_band_tiles, shape.below.ceil_div(24 * bands))
}

inline fn tile_work(source: Panel, from: Int, to: Int) -> F64 {
  F64((Int(source.below) - from) * (to - from) * (Int(source.width) + 8) / 8)
}

const scrap_parts = 4

// What a thread makes of some of a panel's lines.
type Band = corner(values: Values, inverses: List<F64>) | below(Sheet)

// Factors a large panel on several threads. The corner is one band, and the others each have this
// many strips, apart from the last, which has what's left and the loose rows.
fn factor_in_bands(inputs: Inputs, target: Target, strips: Int, floors: [F64], edit values: Values)
    fails BadPivot {
  shape = target.panel.shape()
  corner_end = first_line(shape) + shape.width
  count = shape.below.ceil_div(8 * strips)

  // Every band would have to look at every scrap. So if there are many, they're shared out first.
  is_scrappy = 40 * target.scraps.size > shape.width * (shape.width + shape.below)
  scrap_sheets = parallel.filled_by(if is_scrappy { scrap_parts } else { 0 }, part => {
    total = target.scraps.size
    scraps = target.scraps[part * total / scrap_parts..(part + 1) * total / scrap_parts]
    var sheet = Sheet.new()
    only_scraps = Target { ..target, loads: [], visits: [], updates: [], scraps }
    add_up(edit sheet, inputs, values, only_scraps, 0, corner_end + shape.below)
    sheet
  })

  rest = Target { ..target, scraps: if is_scrappy { [] } else { target.scraps } }
  var bands = parallel.filled_by(1 + count, band => {
    low = if band == 0 { 0 } else { corner_end + 8 * strips * (band - 1) }
    var sheet = Sheet.new()
    high = corner_end + min(8 * strips * band, shape.below)
    add_up(edit sheet, inputs, values, rest, low, high)
    for whole in scrap_sheets { sheet.add(whole, shape.width, low) }
    if band > 0 { return Band.below(sheet) }

    var own = List.filled(shape.corner_vectors(), [0.0; 8])
    var inverses = List.filled(shape.width, 0.0)
    var triangles = List.filled(shape.triangle_start(shape.groups()), 0.0)
    sheet.factor_corner(shape, floors, edit own, edit triangles, edit inverses)
    Band.corner(Values { strips: own, loose: triangles }, inverses)
  })

  :corner(own, inverses) = bands.remove(0) else panic("the first band is the corner")
  corner = Corner { shape, strips: own.strips, triangles: own.loose, inverses }
  bounds = [0] + List.filled_by(count + 1, band => {
    shape.corner_vectors() + min(band * strips, shape.strips_below()) * shape.width
  })

  parallel.parts(edit values.strips[target.panel.strips_start..], bounds, (part, edit stored) => {
    if part == 0 {
      stored.copy_from(corner.strips)
    } else if bands[part - 1] is :below(sheet) {
      sheet.factor_strips(0, corner, edit stored)
    }
  })

  edit loose = values.loose[target.panel.loose_start..][..shape.loose_count()]
  loose[shape.loose_rows() * shape.width..].copy_from(corner.triangles)
  if edit bands[count - 1] is :below(sheet) {
    sheet.factor_loose(8 * (shape.strips_below() - (count - 1) * strips), corner, edit loose)
  }
}

const no_panel = -1

// A factored panel waits in a linked list for the next panel of its block that it has to update.
type Queues { heads: List<i32>, waiting: List<Waiting> }

// The panel has been applied to the columns of its first `rows_done` rows.
type Waiting { next: i32 = no_panel, rows_done: u32 = 0 }

fn Queues.new(block: Block) -> Queues {
  count = block.panels.size
  Queues { heads: List.filled(count, i32(no_panel)), waiting: List.filled(count, Waiting {}) }
}

inline fn Queues.add(edit self, block: Block, index: Int, rows: [u32], rows_done: Int) {
  row = rows.get(rows_done) else return
  target = block.column_panels.get(row) else return
  @waiting[index] = Waiting {
    next: replace(edit @heads[target], i32(index)),
    rows_done: u32(rows_done),
  }
}

// Lists the updates of the panels that are waiting for the target, and moves those panels on.
inline fn Queues.drain(edit self, block: Block, target: Int, edit updates: List<Update>) {
  updates.clear()
  end = Int(block.panels[target].first) + Int(block.panels[target].width)
  var index = @heads[target]
  while index != no_panel {
    Waiting { next, rows_done } = @waiting[index]
    rows = block.rows_of(block.panels[index])
    var to = Int(rows_done) + 1
    while to < rows.size and rows[to] < end { to += 1 }
    updates.push(Update { source: u32(index), from: rows_done, to: u32(to) })
    @add(block, index, rows, to)
    index = next
  }
}

// Factors a sheet that has had all of its updates.
inline fn finish(
  edit sheet: Sheet,
  target: Panel,
  floors: [F64],
  edit values: Values,
  edit inverses: [F64],
) fails BadPivot {
  shape = target.shape()
  edit loose = values.loose[target.loose_start..]
  if shape.width == 1 { return sheet.factor_thin(shape.below, floors[0], edit loose) }

  edit strips = values.strips[target.strips_start..][..shape.vectors()]
  strips.edit_split(shape.corner_vectors(), (edit corner_strips, edit below) => {
    loose.edit_split(shape.loose_rows() * shape.width, (edit loose_rows, edit triangles) => {
      sheet.factor_corner(shape, floors, edit corner_strips, edit triangles, edit inverses)
      corner = Corner { shape, strips: corner_strips, triangles, inverses }
      line = first_line(shape) + shape.width
      sheet.factor_strips(line, corner, edit below)
      sheet.factor_loose(line + 8 * shape.strips_below(), corner, edit loose_rows)
    })
  })
}
