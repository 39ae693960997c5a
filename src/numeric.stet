// Turns a matrix's values into its Cholesky factor. Each panel first takes the updates of the
// earlier panels that have rows in its columns, and is then factored as a dense block.

import parallel
import ./block { Block, Panel }
import ./dense { BadPivot, Corner, Reach, Sheet, first_line }
import ./layout { Layout }
import ./panel { Values, max_width }

type Outcome = factored(Values) | failed(BadPivot)

// Returns each block's values, or fails at the first step whose pivot isn't above its floor. `sums`
// has a value for each slot.
pub fn factor(layout: Layout, sums: [F64], floors: [F64]) -> List<Values> fails BadPivot {
  var values = List.filled(layout.blocks.size, Values { strips: [], loose: [] })
  var first_bad: BadPivot? = none
  for stage in layout.stages {
    // A later stage may have an earlier step that fails, so the blocks before a failure go on.
    limit = first_bad?.step else floors.size
    wanted = stage.filter(index => layout.blocks[index].first < limit)
    outcomes = parallel.map(wanted, index => {
      Outcome.factored(factor_block(layout, index, values, sums, floors) catch bad {
        return Outcome.failed(bad)
      })
    })

    for at, outcome in take outcomes {
      match take outcome {
        :factored(done) => values[wanted[at]] = done
        :failed(bad) => if bad.step < (first_bad?.step else limit) { first_bad = bad }
      }
    }
  }

  if first_bad is some(bad) { fail bad }
  values
}

// `earlier` has the values of the earlier stages' blocks.
fn factor_block(layout: Layout, index: Int, earlier: [Values], sums: [F64], floors: [F64]) -> Values
    fails BadPivot {
  block = layout.blocks[index]
  imports = layout.imports[index]
  var values = block.zeros(), queues = Queues.new(block), visited = 0
  var lines = List.filled(block.row_count(), u32(0))  // The line of each of the target's rows.
  var sheet = Sheet.new(), inverses = List.filled(max_width, 0.0)

  for at, target in block.panels {
    shape = target.shape()
    first = Int(target.first)
    line = first_line(shape)
    sheet.reset(shape.width, line + shape.width + shape.below)
    stride = sheet.stride()
    for load in block.loads_of(at) {
      sheet.cells[Int(load.column) * stride + line + load.row] = sums[load.slot]
    }

    for k in 0..shape.width { lines[first + k] = u32(line + k) }
    for k, row in block.rows_of(target) { lines[row] = u32(line + shape.width + k) }

    while imports.visits.get(visited) is some(visit) and visit.target == at {
      link = imports.links[visit.link]
      source = layout.blocks[link.block].panels[visit.source]
      sheet.subtract(
        source.stored(earlier[link.block]),
        layout.blocks[link.block].rows_of(source),
        Reach { from: visit.from, to: visit.to, top: visit.from, bottom: source.below },
        row => link.rows[row - link.start] - first,
        row => lines[link.rows[row - link.start]],
      )

      visited += 1
    }

    queues.drain(block, at, (source, rows, from, to) => {
      reach = Reach { from, to, top: from, bottom: rows.size }
      sheet.subtract(source.stored(values), rows, reach, row => row - first, row => lines[row])
    })

    finish(
      edit sheet,
      target,
      floors[block.first + first..],
      edit values,
      edit inverses,
    ) catch bad {
      fail BadPivot { ..bad, step: block.first + first + bad.step }
    }

    queues.add(block, at, block.rows_of(target), 0)
  }

  values
}

const no_panel = -1

// A factored panel waits in a linked list for the next panel of its block that it has to update.
type Queues { heads: List<i32>, waiting: List<Waiting> }

// The panel has been applied to the columns of its first `rows_done` rows.
type Waiting { next: i32 = no_panel, rows_done: u32 = 0 }

fn Queues.new(block: Block) -> Queues {
  count = block.panels.size
  Queues { heads: List.filled(count, i32(no_panel)), waiting: List.filled(count, Waiting {}) }
}

inline fn Queues.add(edit self, block: Block, index: Int, rows: [u32], rows_done: Int) {
  row = rows.get(rows_done) else return
  target = block.column_panels.get(row) else return
  @waiting[index] = Waiting {
    next: replace(edit @heads[target], i32(index)),
    rows_done: u32(rows_done),
  }
}

// Calls `update` with each panel that's waiting for the target, its rows, and the range of those
// that are the target's columns.
inline fn Queues.drain(edit self, block: Block, target: Int, update: fn(Panel, [u32], Int, Int)) {
  end = Int(block.panels[target].first) + Int(block.panels[target].width)
  var index = @heads[target]
  while index != no_panel {
    Waiting { next, rows_done } = @waiting[index]
    source = block.panels[index]
    rows = block.rows_of(source)
    var to = Int(rows_done) + 1
    while to < rows.size and rows[to] < end { to += 1 }
    @add(block, index, rows, to)
    update(source, rows, rows_done, to)
    index = next
  }
}

// Factors a sheet that has had all of its updates.
inline fn finish(
  edit sheet: Sheet,
  target: Panel,
  floors: [F64],
  edit values: Values,
  edit inverses: [F64],
) fails BadPivot {
  shape = target.shape()
  edit loose = values.loose[target.loose_start..]
  if shape.width == 1 { return sheet.factor_thin(shape.below, floors[0], edit loose) }

  edit strips = values.strips[target.strips_start..][..shape.vectors()]
  strips.edit_split(shape.corner_vectors(), (edit corner_strips, edit below) => {
    loose.edit_split(shape.loose_rows() * shape.width, (edit loose_rows, edit triangles) => {
      sheet.factor_corner(shape, floors, edit corner_strips, edit triangles, edit inverses)
      corner = Corner { shape, strips: corner_strips, triangles, inverses }
      line = first_line(shape) + shape.width
      sheet.factor_strips(line, corner, edit below)
      sheet.factor_loose(line + 8 * shape.strips_below(), corner, edit loose_rows)
    })
  })
}
