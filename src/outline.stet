// Finds a factor's panels, and the rows below each one. Rows and columns here are steps.

import ./graph { Graph }
import ./order { Order, no_step }
import ./panel { Shape, entries_in, max_width }
import ./tree { Tree }

// Panel i has the columns from firsts[i], and its rows start at rows[row_starts[i]]. Both lists
// have an extra item at the end.
pub type Outline {
  pub readonly firsts: List<u32>,
  pub readonly column_panels: List<u32>,
  row_starts: List<Int>,
  rows: List<u32>,
}

// Returns the number of entries in each panel.
pub spec fn Outline.sizes(self) -> List<Int> { panel_sizes(@firsts, @row_starts) }

spec fn panel_sizes(firsts: [u32], row_starts: [Int]) -> List<Int> {
  range_list(0, min(firsts.size, row_starts.size) - 1).map(panel => {
    entries_in(Int(firsts[panel + 1]) - firsts[panel], row_starts[panel + 1] - row_starts[panel])
  })
}

pub fn Outline.of(graph: Graph, order: Order, tree: Tree) -> Outline {
  claim result.sizes().size == result.panel_count()
  claim result.sizes().sum() == tree.counts.sum(count => Int(count))
  claim terminates

  var firsts: List<u32> = [0], row_starts: List<Int> = [0], column_panels = List<u32>()
  var first = 0, row_count = 0
  column_panels.reserve_exact(graph.size)
  for step, count in tree.counts {
    invariant firsts.size == row_starts.size and firsts.size > 0 and 0 <= first <= step
    invariant firsts[firsts.size - 1] == first and row_starts[firsts.size - 1] == row_count
    invariant tree.counts[..step].sum(earlier => Int(earlier))
      == panel_sizes(firsts, row_starts).sum()
        + if first == step { 0 } else { entries_in(step - first, tree.counts[step]) }

    spec sizes = panel_sizes(firsts, row_starts)
    spec size = entries_in(step + 1 - first, Int(count) - 1)
    proof one_more_column(step - first, count)
    column_panels.push(u32(firsts.size - 1))
    is_like_next = tree.parents[step] == step + 1 and count == tree.counts[step + 1] + 1
    if is_like_next and step + 1 - first < max_width { continue }

    first = step + 1
    row_count += Int(count) - 1
    firsts.push(u32(first))
    row_starts.push(row_count)
    prove panel_sizes(firsts, row_starts) == sizes + [size]
  }

  var outline = Outline { firsts, column_panels, row_starts, rows: List.filled(row_count, u32(0)) }
  outline.find_rows(graph, order, tree)
  outline
}

// Returns an outline whose panels start at these steps. In a panel, each step has to be the parent
// of the one before it. They all get the rows of the last, which has those of the others.
pub fn Outline.padded(graph: Graph, order: Order, tree: Tree, take firsts: List<u32>) -> Outline {
  require firsts.size > 0
  claim result.sizes().size == result.panel_count()

  var row_starts = List.filled(firsts.size, 0), column_panels = List<u32>()
  for panel, end in firsts[1..] {
    column_panels.grow_to(end, u32(panel))
    row_starts[panel + 1] = row_starts[panel] + Int(tree.counts[end - 1]) - 1
  }

  rows = List.filled(row_starts[firsts.size - 1], u32(0))
  var outline = Outline { firsts, column_panels, row_starts, rows }
  outline.find_rows(graph, order, tree)
  outline
}

proof fn one_more_column(width: Int, count: Int) {
  require width >= 0
  claim entries_in(width + 1, count - 1) == entries_in(width, count) + count
}

pub fn Outline.panel_count(self) -> Int { @firsts.size - 1 }

pub inline fn Outline.rows_of(self, panel: Int) -> [u32] { @rows_between(panel, panel + 1) }

// Returns the rows of the panels from start up to end, one panel after another.
pub inline fn Outline.rows_between(self, start: Int, end: Int) -> [u32] {
  @rows[@row_starts[start]..@row_starts[end]]
}

pub inline fn Outline.shape(self, panel: Int) -> Shape {
  claim 0 <= panel < @sizes().size and entries_in(result.width, result.below) == @sizes()[panel]

  Shape { width: @firsts[panel + 1] - @firsts[panel], below: @rows_of(panel).size }
}

pub fn Outline.parent(self, panel: Int) -> Int {
  if @rows_of(panel).first() is some(row) { Int(@column_panels[row]) } else { no_step }
}

// Returns how many entries each row of the factor has to the left of its diagonal.
pub fn Outline.row_lengths(self) -> List<u32> {
  var lengths = List.filled(@column_panels.size, u32(0))
  for panel in 0..@panel_count() {
    width = @firsts[panel + 1] - @firsts[panel]
    for k in 0..width { lengths[@firsts[panel] + k] += u32(k) }
    for row in @rows_of(panel) { lengths[row] += width }
  }

  lengths
}

// A panel's progress while its rows are being listed.
type Listing { next: Int, parent: i32, latest_row: i32 = no_step }

// Adds each row, in rising order, to the panels on the paths that lead up to it from its entries in
// the matrix.
fn Outline.find_rows(edit self, graph: Graph, order: Order, tree: Tree) {
  var listings = List.filled_by(@panel_count(), panel => {
    above = tree.parents[@firsts[panel + 1] - 1]
    parent = if above == no_step { no_step } else { Int(@column_panels[above]) }
    Listing { parent: i32(parent), next: @row_starts[panel] }
  })

  for row, unknown in order.unknowns {
    graph.look_ahead(order.unknowns, row)
    listings[@column_panels[row]].latest_row = i32(row)  // A panel doesn't list its own rows.
    for neighbor in graph.neighbors(unknown) {
      column = order.steps[neighbor]
      if column < row {
        climb(edit listings, edit @rows, @column_panels[column], row)
      }
    }
  }

  // The heights were counted by another method, without finding any rows.
  for panel, listing in listings {
    if listing.next != @row_starts[panel + 1] {
      panic("a column doesn't have the number of entries that was predicted")
    }
  }
}

// Adds a row to the panels from start up, until one already has it.
inline fn climb(edit listings: [Listing], edit rows: [u32], start: Int, row: Int) {
  var panel = start
  while listings[panel].latest_row != row {
    decreases listings.count(listing => listing.latest_row != row)

    edit listing = listings[panel]
    rows[listing.next] = u32(row)
    listing.next += 1
    listing.latest_row = i32(row)
    panel = listing.parent
  }
}
