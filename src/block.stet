// Some adjacent panels of a factor, which one thread works through.
//
// A block has its own numbers for rows, so that it can work on a short vector of its own. Its own
// steps come first, and then the later ones that its panels have rows for.

import ./graph { Graph }
import ./order { Order }
import ./outline { Outline }
import ./panel { Shape, Stored, Values, no_lane_is_spare }
import ./pattern { Pattern }

pub data Panel {
  first: u32,
  width: u32,
  below: u32,
  rows_start: u32,
  strips_start: u32,
  loose_start: u32,
}

pub inline fn Panel.shape(self) -> Shape { Shape { width: @width, below: @below } }

pub inline fn Panel.stored(self, values: Values) -> Stored {
  Stored {
    shape: @shape(),
    strips: values.strips[@strips_start..],
    loose: values.loose[@loose_start..],
  }
}

// Where a slot below the diagonal is in its panel, counting from the panel's first row and column.
// A list has fewer than 2^48 items, so the slot's number can be split to keep this small.
pub type Load { slot_low: u32, pub readonly row: u32, slot_high: u16, pub readonly column: u16 }

fn Load.new(slot: Int, row: u32, column: Int) -> Load {
  Load { slot_low: u32(slot % (1 << 32)), row, slot_high: u16(slot >> 32), column: u16(column) }
}

pub inline fn Load.slot(self) -> Int { (Int(@slot_high) << 32) + Int(@slot_low) }

pub type Block {
  pub readonly first: Int,
  pub readonly size: Size,        // The number of its own steps.
  pub readonly outer: List<u32>,  // The steps of its other rows, in rising order.
  pub readonly panels: List<Panel> = [],
  pub readonly column_panels: List<u32>,
  pub readonly rows: List<u32> = [],
  loads: List<Load> = [],
  load_starts: List<u32> = [],
  vectors: Int = 0,
  loose_count: Int = 0,
}

pub spec fn Block.entry_count(self) -> Int { 8 * @vectors + @loose_count }

// Makes a block of the outline's panels from start up to end.
pub fn Block.of(outline: Outline, start: Int, end: Int) -> Block {
  proved require 0 <= start <= end <= outline.sizes().size
  claim result.entry_count() == outline.sizes()[start..end].sum()
  claim terminates

  (first, after) = (Int(outline.firsts[start]), Int(outline.firsts[end]))

  // A panel has all of its children's later rows.
  var outer = List<u32>()
  for index in start..end {
    rows = outline.rows_of(index)
    if rows.first() is some(row) and row >= after { outer.extend(rows) }
  }

  outer.sort_by_int(row => row)
  outer.dedup()
  outer.shrink_to_fit()

  column_panels = outline.column_panels[first..after].map(index => u32(index - start))
  var block = Block { first, size: after - first, outer, column_panels }
  block.rows = outline.rows_between(start, end).map(step => u32(block.row_of(step)))
  block.panels.reserve_exact(end - start)

  var rows_start = 0
  for index in start..end {
    invariant block.entry_count() == outline.sizes()[start..index].sum()

    shape = outline.shape(index)
    proof no_lane_is_spare(shape)
    block.panels.push(Panel {
      first: u32(outline.firsts[index] - first),
      width: u32(shape.width),
      below: u32(shape.below),
      rows_start: u32(rows_start),
      strips_start: u32(block.vectors),
      loose_start: u32(block.loose_count),
    })

    rows_start += shape.below
    block.vectors += shape.vectors()
    block.loose_count += shape.loose_count()
  }

  block
}

pub simd fn Block.find_loads(edit self, places: Pattern, graph: Graph, order: Order) {
  claim @entry_count() == (old self).entry_count()
  claim terminates

  var positions = List.filled(@row_count(), u32(0)), loads = List<Load>(), starts = List<u32>()
  starts.reserve_exact(@panels.size)
  for panel in @panels {
    starts.push(u32(loads.size))
    for k in 0..panel.width { positions[panel.first + k] = u32(k) }
    for at, row in @rows_of(panel) { positions[row] = u32(panel.width + at) }

    for k in 0..panel.width {
      step = @first + panel.first + k
      unknown = order.unknowns[step]
      graph.look_ahead(order.unknowns, step)
      for neighbor in graph.neighbors(unknown) {
        if order.steps[neighbor] < step { continue }
        slot = places.slot(neighbor, unknown) else panic("a link of the graph is in the pattern")
        loads.push(Load.new(slot, positions[@row_of(order.steps[neighbor])], k))
      }
    }
  }

  loads.shrink_to_fit()
  (@loads, @load_starts) = (loads, starts)
}

pub fn Block.row_count(self) -> Int { @size + @outer.size }

// Returns the block's number for a step that it has a row for.
pub inline fn Block.row_of(self, step: Int) -> Int {
  if step < @first + @size {
    step - @first
  } else {
    @size + @outer.partition_point(row => row < step)
  }
}

pub inline fn Block.step_of(self, row: Int) -> Int {
  if row < @size { @first + row } else { @outer[row - @size] }
}

// Returns the rows below a panel's corner.
pub inline fn Block.rows_of(self, panel: Panel) -> [u32] {
  @rows[panel.rows_start..Int(panel.rows_start) + Int(panel.below)]
}

// Returns the row that's at a place in a panel, counting from the panel's first.
pub inline fn Block.row_at(self, panel: Panel, place: Int) -> Int {
  if place < panel.width { panel.first + place } else { @rows_of(panel)[place - panel.width] }
}

pub inline fn Block.loads_of(self, index: Int) -> [Load] {
  end = if index + 1 < @load_starts.size { Int(@load_starts[index + 1]) } else { @loads.size }
  @loads[@load_starts[index]..end]
}

// Starts to fetch the matrix's values for a panel that comes a little after this one.
pub inline fn Block.look_ahead(self, index: Int, sums: [F64]) {
  if index + 8 >= @panels.size { return }
  for load in @loads_of(index + 8) { sums.prefetch(load.slot()) }
}

// Returns the factor's diagonal entry for each of the block's own steps.
pub fn Block.diagonal(self, values: Values) -> List<F64> {
  var roots = List<F64>()
  roots.reserve_exact(@size)
  for panel in @panels {
    stored = panel.stored(values)
    for k in 0..panel.width { roots.push(stored.value(k, k)) }
  }

  roots
}

// A huge page has 2 MB.
const page_vectors = 1 << 15

pub fn Block.zeros(self) -> Values {
  claim result.count() == @entry_count()

  var strips = List.filled(@vectors, [0.0; 8])

  // The system clears a large list's pages as they're first written. If that's left until they're
  // needed, threads that share a page wait for each other.
  strips.parallel_chunks(page_vectors, (_, edit page) => { page[0] = [0.0; 8] })
  Values { strips, loose: List.filled(@loose_count, 0.0) }
}
