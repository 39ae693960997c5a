// Where each entry of a factor is stored, and how its blocks depend on each other.

import parallel
import ./block { Block, Panel }
import ./graph { Graph }
import ./order { Order }
import ./outline { Outline }
import ./panel { Values, triangle_size }
import ./pattern { Pattern }
import ./schedule { Node }

// The least work that's worth giving to another thread, in entries of the factor.
pub const usual_grain = 50_000

// What a panel costs besides its entries.
const panel_weight = 20

// An earlier block that has rows in this one's columns. From its row `start` on, `rows` has this
// block's numbers for its rows, and the first `shared` of those are this block's own steps.
pub data Link { block: Int, start: Int, shared: Int, rows: List<u32> }

// An update from an earlier block: the rows of a linked block's panel `source`, from `from` up to
// `to`, are columns of the panel `target`.
pub data Visit { target: u32, link: u32, source: u32, from: u32, to: u32 }

// What a block takes from earlier ones. A scrap is a visit from a thin panel that has only a few
// rows left. Both lists are in the order of their targets.
pub data Imports { links: List<Link> = [], visits: List<Visit> = [], scraps: List<Visit> = [] }

const most_scrap_rows = 48

pub type Layout {
  pub readonly blocks: List<Block>,
  pub readonly imports: List<Imports> = [],
  pub readonly stages: List<List<Int>>,  // The blocks of each stage.
  pub readonly grain: Int,
}
  claim every index in 0..@blocks.size { is_staged(@stages, index) }

pub spec fn is_staged(stages: [List<Int>], index: Int) -> Bool {
  any stage in stages { stage.has(index) }
}

pub spec fn Layout.entry_count(self) -> Int { @blocks.sum(block => block.entry_count()) }

pub fn Layout.of(
  places: Pattern,
  graph: Graph,
  order: Order,
  outline: Outline,
  grain: Int = usual_grain,
) -> Layout {
  proved require outline.sizes().size == outline.panel_count()
  claim result.entry_count() == outline.sizes().sum()

  nodes = List.filled_by(outline.panel_count(), index => {
    shape = outline.shape(index)
    entries = triangle_size(shape.width) + shape.width * shape.below
    Node { parent: outline.parent(index), weight: entries + panel_weight }
  })

  cuts = schedule.cut(nodes, grain)
  blocks = parallel.filled_by(cuts.size, index => {
    var made = Block.of(outline, cuts[index].start, cuts.get(index + 1)?.start else nodes.size)
    made.find_loads(places, graph, order)
    made
  })

  spec sizes = outline.sizes()
  spec bounds = cuts.map(cut => cut.start) + [nodes.size]

  prove every end in 0..blocks.size + 1 {
    blocks[..end].sum(block => block.entry_count()) == sizes[..bounds[end]].sum()
  }

  var stages = List<List<Int>>()
  for index, cut in cuts {
    invariant every earlier in 0..index {
      0 <= cuts[earlier].stage < stages.size and stages[cuts[earlier].stage].has(earlier)
    }

    stages.grow_to(cut.stage + 1, [])
    stages[cut.stage].push(index)
  }

  var layout = Layout { blocks, stages, grain }
  layout.imports = layout.find_imports()
  layout
}

// The visits that one block pays to another.
type Export { to: Int, visits: List<Visit> = [] }

fn Layout.find_imports(self) -> List<Imports> {
  exports = parallel.map(@blocks, source => @find_exports(source))
  parallel.filled_by(@blocks.size, index => {
    target = @blocks[index]
    var imports = Imports {}
    for earlier in 0..index {
      sent = exports[earlier].first_where(candidate => candidate.to == index) else continue
      source = @blocks[earlier]
      for visit in sent.visits {
        Panel { width, below, .. } = source.panels[visit.source]
        is_scrap = width == 1 and below - visit.from <= most_scrap_rows
        edit list = if is_scrap { imports.scraps } else { imports.visits }
        list.push(Visit { ..visit, link: u32(imports.links.size) })
      }

      start = source.row_of(target.first)
      rows = source.outer[start - source.size..].map(step => u32(target.row_of(step)))
      shared = rows.partition_point(row => row < target.size)
      imports.links.push(Link { block: earlier, start, shared, rows })
    }

    count = target.panels.size
    Imports {
      ..imports,
      visits: by_target(imports.visits, count),
      scraps: by_target(imports.scraps, count),
    }
  })
}

// A counting sort.
fn by_target(visits: [Visit], panel_count: Int) -> List<Visit> {
  var sorted = visits.list()
  var starts = List.filled(if visits.is_empty() { 0 } else { panel_count }, 0)
  var total = 0
  for visit in visits { starts[visit.target] += 1 }
  for edit start in starts { total += replace(edit start, total) }
  for visit in visits {
    sorted[starts[visit.target]] = visit
    starts[visit.target] += 1
  }

  sorted
}

fn Layout.find_exports(self, source: Block) -> List<Export> {
  claim terminates

  // For each outer row, its export and the panel there that has its column.
  var exports = List<Export>(), homes = List<(u32, u32)>()
  for step in source.outer {
    to = @block_at(step)
    if exports.last()?.to != to { exports.push(Export { to }) }
    homes.push((u32(exports.size - 1), @blocks[to].column_panels[step - @blocks[to].first]))
  }

  for index, panel in source.panels {
    rows = source.rows_of(panel)
    if not (rows.last() is some(last) and last >= source.size) { continue }
    var from = rows.partition_point(row => row < source.size)
    while from < rows.size {
      (at, target) = homes[rows[from] - source.size]
      var to = from + 1
      while to < rows.size and homes[rows[to] - source.size] == (at, target) { to += 1 }
      exports[at].visits.push(Visit {
        target,
        link: 0,
        source: u32(index),
        from: u32(from),
        to: u32(to),
      })

      from = to
    }
  }

  exports
}

pub fn Layout.block_at(self, step: Int) -> Int {
  @blocks.partition_point(block => block.first <= step) - 1
}

// Calls `visit` with the row, column and value of each entry, down each column in turn. Rows and
// columns are steps.
pub fn Layout.each_entry(self, values: [Values], visit: fn(Int, Int, F64)) {
  for index, block in @blocks {
    for panel in block.panels {
      (stored, first) = (panel.stored(values[index]), block.first + panel.first)
      for k in 0..panel.width {
        for at in k..panel.width { visit(first + at, first + k, stored.value(at, k)) }
        for at, row in block.rows_of(panel) {
          visit(block.step_of(row), first + k, stored.value(panel.width + at, k))
        }
      }
    }
  }
}

pub fn Layout.diagonal(self, values: [Values], step: Int) -> F64 {
  index = @block_at(step)
  block = @blocks[index]
  panel = block.panels[block.column_panels[step - block.first]]
  k = step - block.first - panel.first
  panel.stored(values[index]).value(k, k)
}
