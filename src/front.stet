// Finds the inverse's entries among the rows below a panel. Elimination links those rows to each
// other, so each such entry is at a place of some later panel.
//
// A block's part of the inverse has a cell for each entry of the factor. Its panels are in order,
// and each is stored row by row.

import ./block { Block, Panel }
import ./layout { Layout }
import ./panel { triangle_size }
import ./weights { Span }

// Returns a panel's first cell, which is the number of entries that the panels before it have.
pub inline fn first_cell(panel: Panel) -> Int {
  8 * Int(panel.strips_start) + Int(panel.loose_start)
}

// Returns where a row starts among its panel's cells. Rows count from the panel's first.
pub inline fn row_start(width: Int, row: Int) -> Int {
  if row < width { triangle_size(row) } else { triangle_size(width) + (row - width) * width }
}

// Returns the cell that has the diagonal entry of a panel's column.
pub inline fn variance_cell(panel: Panel, column: Int) -> Int {
  first_cell(panel) + triangle_size(column) + column
}

// The cells that are done. `own` has those of block `index`, from its cell `own_start` on.
pub data Known<n> { later: [List<[F64; n]>], index: Int, own: [[F64; n]], own_start: Int }

inline fn Known.cells_of(self, block: Int) -> [[F64; n]] {
  if block == @index { @own } else { @later[block][..] }
}

// The block that has an outer row's column, and which of its links is to this one.
type Home { block: Int, link: Int }

// Some of the rows, which are columns of one later panel. For row i, from the run's first on, that
// panel's row starts at the cell row_starts[table + i].
type Run { rows: Span, block: Int, table: Int }

// Rows here count from the first below the panel's corner.
pub type Front {
  homes: List<Home>,
  runs: List<Run> = [],
  row_starts: List<Int> = [],
  columns: List<Int> = [],  // Which column each row is, in its run's panel.
}

// Returns a front for the panels of one block.
pub fn Front.new(layout: Layout, index: Int) -> Front {
  var homes = List<Home>()
  for step in layout.blocks[index].outer {
    block = layout.block_at(step)
    if homes.last() is some(last) and last.block == block {
      homes.push(last)
    } else {
      link = layout.imports[block].links.find_where(link => link.block == index)
        else panic("a block has a link to each one that has rows in its columns")
      homes.push(Home { block, link })
    }
  }

  Front { homes }
}

// Moves on to the panel that has these rows.
pub inline fn Front.locate<n>(edit self, layout: Layout, known: Known<n>, rows: [u32]) {
  @runs.clear()
  @row_starts.clear()
  @columns.clear()
  block = layout.blocks[known.index]
  for at, row in rows {
    if at < @columns.size { continue }
    if row < block.size {
      @add_run(block, known.index, known.own_start, rows[at..], name => name)
    } else {
      home = @homes[row - block.size]
      link = layout.imports[home.block].links[home.link]
      @add_run(layout.blocks[home.block], home.block, 0, rows[at..], name => {
        link.rows[name - link.start]
      })
    }
  }
}

// Adds the run that these rows start with. `rename` gives the home block's number for one.
inline fn Front.add_run(
  edit self,
  home: Block,
  index: Int,
  skipped: Int,
  rows: [u32],
  rename: fn(u32) -> u32,
) {
  panel = home.panels[home.column_panels[rename(rows[0])]]
  (width, start) = (Int(panel.width), first_cell(panel) - skipped)
  (first, table) = (@columns.size, @row_starts.size - @columns.size)
  for row in rows {
    column = Int(rename(row)) - Int(panel.first)
    if column >= width { break }
    @columns.push(column)
    @row_starts.push(start + triangle_size(column))
  }

  @runs.push(Run { rows: Span { start: first, end: @columns.size }, block: index, table })
  (rest, listed) = (rows[@columns.size - first..], home.rows_of(panel))
  below = start + triangle_size(width)
  var at = 0
  for row in rest {
    at += find_row(listed[at..], rename(row))
    @row_starts.push(below + at * width)
    at += 1
  }
}

// Returns the place of a row that's in a rising list. It's quick where the list has no gaps.
inline fn find_row(listed: [u32], row: u32) -> Int {
  if listed[0] == row { return 0 }
  last = min(Int(row - listed[0]), listed.size - 1)
  if listed[last] == row { last } else { listed[..last].partition_point(other => other < row) }
}

// Calls `visit` with the row, column and value of each entry on or below the diagonal, among these
// rows and columns.
pub inline fn Front.each_entry<n>(
  self,
  known: Known<n>,
  rows: Span,
  columns: Span,
  visit: fn(Int, Int, [F64; n]),
) {
  for run in @runs[@runs.partition_point(run => run.rows.end <= columns.start)..] {
    first = max(run.rows.start, columns.start)
    if first >= min(columns.end, rows.end) { break }
    cells = known.cells_of(run.block)
    places = @columns[first..min(run.rows.end, columns.end)]
    for row in max(first, rows.start)..rows.end {
      line = cells[@row_starts[run.table + row]..]
      for k, place in places.first_items(row + 1 - first) { visit(row, first + k, line[place]) }
    }
  }
}
