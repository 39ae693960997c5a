// Adds up a panel on a sheet, from the matrix's own values and the updates of earlier panels.

import ./block { Load, Panel }
import ./dense { Reach, Sheet, first_line }
import ./layout { Layout, Visit }
import ./panel { Values }
import ./rescaling { Units }
import ./sum { Care }

// What a block is factored from. `earlier` has the values of the earlier stages' blocks, and
// `units` are this one's own.
pub data Inputs {
  layout: read Layout,
  index: Int,
  earlier: [Values],
  sums: [F64],
  units: read Units,
  care: Care,
}

pub fn Inputs.new_sheet(self) -> Sheet { Sheet.new(@care, @units.cutoff) }

// The rows of a panel of the same block, from `from` up to `to`, are columns of the target.
pub data Update { source: u32, from: u32, to: u32 }

// A panel, and all that goes into it. `lines` has the line of each of its rows.
pub data Target {
  panel: Panel,
  diagonal: [F64],
  loads: [Load],
  visits: [Visit],
  scraps: [Visit],
  updates: [Update],
  lines: [u32],
}

// Starts the sheet again, as the target's lines from low up to high with all of their updates.
pub inline fn add_up(
  edit sheet: Sheet,
  inputs: Inputs,
  values: Values,
  target: Target,
  low: Int,
  high: Int,
) {
  claim terminates

  Target { panel, lines, .. } = target
  (shape, first) = (panel.shape(), Int(panel.first))
  is_whole = low == 0 and high == first_line(shape) + shape.width + shape.below
  sheet.reset(shape.width, high - low)
  stride = sheet.stride()
  if low == 0 {
    for k, entry in target.diagonal {
      sheet.cells[k * stride + first_line(shape) + k] =
        inputs.units.scale_entry(entry, first + k, first + k)
    }
  }

  block = inputs.layout.blocks[inputs.index]
  for load in target.loads {
    line = first_line(shape) + load.row
    if low <= line < high {
      (row, column) = (block.row_at(panel, load.row), first + load.column)
      sheet.cells[Int(load.column) * stride + line - low] =
        inputs.units.scale_entry(inputs.sums[load.slot()], row, column)
    }
  }

  links = inputs.layout.imports[inputs.index].links
  for at in 0..target.scraps.size + target.visits.size {
    visit = if at < target.scraps.size {
      target.scraps[at]
    } else {
      target.visits[at - target.scraps.size]
    }

    link = links[visit.link]
    other = inputs.layout.blocks[link.block]
    source = other.panels[visit.source]
    rows = other.rows_of(source)
    var reach = Reach { from: visit.from, to: visit.to, top: visit.from, bottom: rows.size }
    if not is_whole {
      reach = within(reach, rows, low, high, row => lines[link.rows[row - link.start]])
    }

    if reach.top == reach.bottom { continue }
    sheet.subtract(
      source.stored(inputs.earlier[link.block]),
      rows,
      reach,
      row => link.rows[row - link.start] - first,
      row => lines[link.rows[row - link.start]] - low,
    )
  }

  for update in target.updates {
    source = block.panels[update.source]
    rows = block.rows_of(source)
    var reach = Reach { from: update.from, to: update.to, top: update.from, bottom: rows.size }
    if not is_whole { reach = within(reach, rows, low, high, row => lines[row]) }
    if reach.top == reach.bottom { continue }
    sheet.subtract(source.stored(values), rows, reach, row => row - first, row => lines[row] - low)
  }

  sheet.settle()
}

// Narrows a reach to the rows whose lines are from low up to high. That's the corner, if low is 0.
inline fn within(reach: Reach, rows: [u32], low: Int, high: Int, line_of: fn(Int) -> Int) -> Reach {
  if low == 0 { return Reach { ..reach, bottom: reach.to } }
  top = reach.to + rows[reach.to..].partition_point(row => line_of(row) < low)
  Reach { ..reach, top, bottom: top + rows[top..].partition_point(row => line_of(row) < high) }
}
