// Where each entry of a factor is stored.
//
// Adjacent columns that have the same rows below them form a panel, which lists those rows once.
// Rows and columns here are steps of the order.

import ./graph { Graph }
import ./order { Order }
import ./panel { Shape, Stored, Values, max_width }
import ./pattern { Pattern }
import ./tree { Tree, no_step }

pub data Panel { first: Int, shape: Shape, rows_start: Int, strips_start: Int, loose_start: Int }

pub inline fn Panel.stored(self, values: Values) -> Stored {
  Stored {
    shape: @shape,
    strips: values.strips[@strips_start..],
    loose: values.loose[@loose_start..],
  }
}

// Where a slot of the pattern is in its panel, counting from the panel's first row and column.
pub data Load { slot: Int, row: u32, column: u32 }

pub type Layout {
  pub readonly panels: List<Panel>,
  pub readonly column_panels: List<u32>,
  rows: List<u32>,
  loads: List<Load> = [],
  load_starts: List<Int> = [],
  vectors: Int,
  loose_count: Int,
}

pub fn Layout.of(places: Pattern, graph: Graph, order: Order, tree: Tree) -> Layout {
  var panels = List<Panel>(), column_panels = List<u32>()
  var first = 0, rows_start = 0, strips_start = 0, loose_start = 0
  for step, count in tree.counts {
    column_panels.push(u32(panels.size))
    is_like_next = tree.parents[step] == step + 1 and count == tree.counts[step + 1] + 1
    if is_like_next and step + 1 - first < max_width { continue }

    shape = Shape { width: step + 1 - first, below: count - 1 }
    panels.push(Panel { first, shape, rows_start, strips_start, loose_start })
    first = step + 1
    rows_start += shape.below
    strips_start += shape.vectors()
    loose_start += shape.loose_count()
  }

  rows = List.filled(rows_start, u32(0))
  var layout = Layout {
    panels,
    column_panels,
    rows,
    vectors: strips_start,
    loose_count: loose_start,
  }

  layout.find_rows(graph, order, tree)
  layout.find_loads(places, graph, order)
  layout
}

// A panel's progress while its rows are being listed.
type Listing { parent: Int, next: Int, latest_row: Int = no_step }

// Adds each row, in rising order, to the panels on the paths that lead up to it from its entries in
// the matrix.
fn Layout.find_rows(edit self, graph: Graph, order: Order, tree: Tree) {
  var listings = @panels.map(panel => {
    above = tree.parents[panel.first + panel.shape.width - 1]
    parent = if above == no_step { no_step } else { Int(@column_panels[above]) }
    Listing { parent, next: panel.rows_start }
  })

  for row, unknown in order.unknowns {
    listings[@column_panels[row]].latest_row = row  // A panel doesn't list its own rows.
    for neighbor in graph.neighbors(unknown) {
      column = order.steps[neighbor]
      if column < row {
        climb(edit listings, edit @rows, @column_panels[column], row)
      }
    }
  }

  // The heights were counted by another method, without finding any rows.
  for index, panel in @panels {
    if listings[index].next != panel.rows_start + panel.shape.below {
      panic("a column doesn't have the number of entries that was predicted")
    }
  }
}

// Adds a row to the panels from start up, until one already has it.
fn climb(edit listings: [Listing], edit rows: [u32], start: Int, row: Int) {
  var index = start
  while listings[index].latest_row != row {
    edit listing = listings[index]
    rows[listing.next] = u32(row)
    listing.next += 1
    listing.latest_row = row
    index = listing.parent
  }
}

fn Layout.find_loads(edit self, places: Pattern, graph: Graph, order: Order) {
  var positions = List.filled(graph.size, u32(0))
  @loads.reserve_exact(places.slot_count())
  for panel in @panels {
    @load_starts.push(@loads.size)
    width = panel.shape.width
    for k in 0..width { positions[panel.first + k] = u32(k) }
    for at, row in @rows[panel.rows_start..][..panel.shape.below] {
      positions[row] = u32(width + at)
    }

    for k in 0..width {
      unknown = order.unknowns[panel.first + k]
      @loads.push(Load { slot: places.diagonal_slot(unknown), row: u32(k), column: u32(k) })
      for neighbor in graph.neighbors(unknown) {
        row = order.steps[neighbor]
        if row < panel.first + k { continue }
        slot = places.slot(neighbor, unknown) else panic("a link of the graph is in the pattern")
        @loads.push(Load { slot, row: positions[row], column: u32(k) })
      }
    }
  }

  @load_starts.push(@loads.size)
}

// Returns the rows below a panel's corner.
pub inline fn Layout.rows_of(self, panel: Panel) -> [u32] {
  @rows[panel.rows_start..panel.rows_start + panel.shape.below]
}

pub inline fn Layout.loads_of(self, index: Int) -> [Load] {
  @loads[@load_starts[index]..@load_starts[index + 1]]
}

pub fn Layout.zeros(self) -> Values {
  Values { strips: List.filled(@vectors, [0.0; 8]), loose: List.filled(@loose_count, 0.0) }
}

// Returns how many entries each row of the factor has to the left of its diagonal.
pub fn Layout.row_lengths(self) -> List<Int> {
  var lengths = List.filled(@column_panels.size, 0)
  for panel in @panels {
    for k in 0..panel.shape.width { lengths[panel.first + k] += k }
    for row in @rows_of(panel) { lengths[row] += panel.shape.width }
  }

  lengths
}

// Calls `visit` with the row, column and value of each entry, down each column in turn.
pub fn Layout.each_entry(self, values: Values, visit: fn(Int, Int, F64)) {
  for panel in @panels {
    (stored, width) = (panel.stored(values), panel.shape.width)
    for k in 0..width {
      for at in k..width {
        visit(panel.first + at, panel.first + k, stored.value(at, k))
      }

      for at, row in @rows_of(panel) { visit(row, panel.first + k, stored.value(width + at, k)) }
    }
  }
}

pub fn Layout.diagonal(self, values: Values, step: Int) -> F64 {
  panel = @panels[@column_panels[step]]
  panel.stored(values).value(step - panel.first, step - panel.first)
}
