// Where each entry of a factor is stored.
//
// The values are stored column by column, each from its diagonal down, with no padding. Adjacent
// columns that have the same rows below them form a panel, which lists those rows once and can be
// worked on as a dense block. Rows and columns here are steps of the order.

import ./graph { Graph }
import ./order { Order }
import ./tree { Tree, no_step }

// A wider run of columns is split, so that the block in use stays in the cache.
pub const max_width = 96

// A panel has `height` rows, of which the first `width` are its own columns.
pub data Panel { first: Int, width: Int, height: Int, rows_start: Int, values_start: Int }

// The value in the panel's kth column and pth row is at origin(k) + p, for p from k up.
pub fn Panel.origin(self, k: Int) -> Int { @values_start + k * @height - k * (k + 1) / 2 }

pub type Layout {
  pub readonly panels: List<Panel>,
  pub readonly column_panels: List<u32>,
  rows: List<u32>,
}

pub fn Layout.of(graph: Graph, order: Order, tree: Tree) -> Layout {
  var panels = List<Panel>(), column_panels = List<u32>(), rows_start = 0, values_start = 0
  for step, count in tree.counts {
    is_like_previous =
      step > 0 and tree.parents[step - 1] == step and tree.counts[step - 1] == count + 1

    if is_like_previous and panels[panels.size - 1].width < max_width {
      panels[panels.size - 1].width += 1
    } else {
      panels.push(Panel { first: step, width: 1, height: count, rows_start, values_start })
      rows_start += count
    }

    column_panels.push(u32(panels.size - 1))
    values_start += count
  }

  var layout = Layout { panels, column_panels, rows: List.filled(rows_start, u32(0)) }
  layout.find_rows(graph, order, tree)
  layout
}

// A panel's progress while its rows are being listed.
type Listing { parent: Int, next: Int, latest_row: Int = no_step }

// Adds each row, in rising order, to the panels on the paths that lead up to it from its entries in
// the matrix.
fn Layout.find_rows(edit self, graph: Graph, order: Order, tree: Tree) {
  var listings = @panels.map(panel => {
    above = tree.parents[panel.first + panel.width - 1]
    parent = if above == no_step { no_step } else { Int(@column_panels[above]) }
    Listing { parent, next: panel.rows_start }
  })

  for row, unknown in order.unknowns {
    climb(edit listings, edit @rows, @column_panels[row], row, stop: @column_panels[row])
    for neighbor in graph.neighbors(unknown) {
      column = order.steps[neighbor]
      if column < row {
        climb(edit listings, edit @rows, @column_panels[column], row, stop: @column_panels[row])
      }
    }
  }

  // The heights were counted by another method, without finding any rows.
  for index, panel in @panels {
    if listings[index].next != panel.rows_start + panel.height {
      panic("a column doesn't have the number of entries that was predicted")
    }
  }
}

// Adds a row to the panels from start up to stop, until one already has it.
fn climb(edit listings: [Listing], edit rows: [u32], start: Int, row: Int, stop: Int) {
  var panel = start
  while listings[panel].latest_row != row {
    edit listing = listings[panel]
    rows[listing.next] = u32(row)
    listing.next += 1
    listing.latest_row = row
    if panel != stop { panel = listing.parent }
  }
}

pub fn Layout.rows_of(self, panel: Panel) -> [u32] {
  @rows[panel.rows_start..panel.rows_start + panel.height]
}

// Returns how many entries each row of the factor has to the left of its diagonal.
pub fn Layout.row_lengths(self) -> List<Int> {
  var lengths = List.filled(@column_panels.size, 0)
  for panel in @panels {
    for at, row in @rows_of(panel) { lengths[row] += min(at, panel.width) }
  }

  lengths
}

// Returns where the factor's entry at this place, or at its mirror image, is stored.
pub fn Layout.offset(self, row: Int, column: Int) -> Int {
  panel = @panels[@column_panels[min(row, column)]]
  rows = @rows_of(panel)
  at = rows.partition_point(other => other < max(row, column))
  if rows[at] != max(row, column) { panic("the factor has no entry there") }
  panel.origin(min(row, column) - panel.first) + at
}
