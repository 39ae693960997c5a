// Turns a matrix's values into its Cholesky factor. Each panel first takes the updates of the
// earlier panels that have rows in its columns, and is then factored as a dense block.

import parallel
import ./bands { Bands, band_strips }
import ./block { Block, Panel }
import ./dense { BadPivot, Corner, Sheet, first_line }
import ./diagonal { Diagonal }
import ./layout { Layout, Visit, is_staged }
import ./panel { Values, count_all, max_width }
import ./rescaling { Units }
import ./sum { Care }
import ./target { Inputs, Target, Update, add_up }

type Outcome = factored(Values) | failed(BadPivot)

// Returns each block's values, or fails at the first step whose pivot isn't above its margin.
// `sums` has a value for each slot.
pub fn factor(layout: Layout, sums: [F64], diagonal: Diagonal, care: Care) -> List<Values>
    fails BadPivot {
  claim if succeeds { count_all(result) == layout.entry_count() }

  units = Units.for_factoring(diagonal.entries)
  var values = factor_in_units(layout, sums, diagonal, units, care) catch bad {
    if care is :quick or bad.pivot.is_finite() { fail bad }
    fail remeasure_pivot(bad, layout, sums, diagonal, units)
  }

  units.restore_factor(layout, edit values)
  values
}

// A pivot that's far below its diagonal entry can overflow just because of the chosen units. This
// factors the whole matrix a second time, to measure that pivot in the caller's unit.
fn remeasure_pivot(
  overflowed: BadPivot,
  layout: Layout,
  sums: [F64],
  diagonal: Diagonal,
  units: Units,
) -> BadPivot {
  others = units.except_at(overflowed.step)
  _ = factor_in_units(layout, sums, diagonal, others, :careful) catch bad {
    if bad.step == overflowed.step { return bad }
  }

  overflowed
}

// The values are left in these units, but a bad pivot is in the caller's.
fn factor_in_units(
  layout: Layout,
  sums: [F64],
  diagonal: Diagonal,
  units: Units,
  care: Care,
) -> List<Values> fails BadPivot {
  claim if succeeds { count_all(result) == layout.entry_count() }

  var values = List.filled(layout.blocks.size, Values { strips: [], loose: [] })
  var first_bad: BadPivot? = none
  for number, stage in layout.stages {
    invariant first_bad is not none or every index, block in layout.blocks {
      values[index].count() == block.entry_count() or not is_staged(layout.stages[..number], index)
    }

    // A later stage may have an earlier step that fails, so the blocks before a failure go on.
    wanted = stage.filter(index => is_before(layout.blocks[index].first, first_bad))
    outcomes = parallel.map(wanted, index => {
      own = units.of_block(layout.blocks[index])
      inputs = Inputs { layout, index, earlier: values, sums, units: own, care }
      done = factor_block(inputs, diagonal) catch bad { return Outcome.failed(bad) }
      Outcome.factored(done)
    })

    spec was_sound = first_bad is none
    spec before = values
    prove if was_sound { wanted == stage }
    for at, outcome in take outcomes {
      invariant values.size == layout.blocks.size and (was_sound or first_bad is not none)
      invariant first_bad is not none or every index, block in layout.blocks {
        values[index].count() == block.entry_count()
          or (before[index].count() != block.entry_count() and not wanted[..at].has(index))
      }

      match take outcome {
        :factored(done) => values[wanted[at]] = done
        :failed(bad) => if is_before(bad.step, first_bad) { first_bad = bad }
      }
    }
  }

  if first_bad is some(bad) { fail bad }
  prove every end in 0..values.size + 1 {
    count_all(values[..end]) == layout.blocks[..end].sum(block => block.entry_count())
  }

  values
}

fn is_before(step: Int, bad: BadPivot?) -> Bool { bad is not some(found) or step < found.step }

fn factor_block(inputs: Inputs, diagonal: Diagonal) -> Values fails BadPivot {
  claim if succeeds {
    result.count() == inputs.layout.blocks[inputs.index].entry_count()
  }

  block = inputs.layout.blocks[inputs.index]
  imports = inputs.layout.imports[inputs.index]
  var visits = imports.visits[..], scraps = imports.scraps[..]
  var values = block.zeros(), queues = Queues.new(block), updates = List<Update>()
  var lines = List.filled(block.row_count(), u32(0))
  var sheet = inputs.new_sheet(), shared = Bands.new(), inverses = List.filled(max_width, 0.0)
  var floors = List.filled(max_width, 0.0)

  for index, panel in block.panels {
    shape = panel.shape()
    first = Int(panel.first)
    line = first_line(shape)
    for k in 0..shape.width {
      lines[first + k] = u32(line + k)
      margin = diagonal.margin(block.first + first + k)
      floors[k] = inputs.units.scale_entry(margin, first + k, first + k)
    }

    for k, row in block.rows_of(panel) { lines[row] = u32(line + shape.width + k) }

    block.look_ahead(index, inputs.sums)
    queues.drain(block, index, edit updates)
    target = Target {
      panel,
      diagonal: diagonal.entries[block.first + first..][..shape.width],
      loads: block.loads_of(index),
      visits: leading(visits, index),
      scraps: leading(scraps, index),
      updates,
      lines,
    }

    {
      if band_strips(inputs, target) is some(strips) {
        shared.factor(inputs, target, strips, floors, edit values)
      } else {
        add_up(edit sheet, inputs, values, target, 0, line + shape.width + shape.below)
        finish(edit sheet, panel, floors, edit values, edit inverses)
      }
    } catch bad {
      row = first + bad.step
      fail BadPivot { step: block.first + row, pivot: inputs.units.restore_pivot(bad.pivot, row) }
    }

    (visits, scraps) = (visits[target.visits.size..], scraps[target.scraps.size..])
    queues.add(block, index, block.rows_of(panel), 0)
  }

  values
}

// Returns the visits to this panel from the front of a list.
inline fn leading(visits: [Visit], panel: Int) -> [Visit] {
  if visits.is_empty() or visits[0].target != panel { return visits[..0] }
  visits[..visits.partition_point(visit => visit.target == panel)]
}

const no_panel = -1

// A factored panel waits in a linked list for the next panel of its block that it has to update.
type Queues { heads: List<i32>, waiting: List<Waiting> }

// The panel has been applied to the columns of its first `rows_done` rows.
type Waiting { next: i32 = no_panel, rows_done: u32 = 0 }

fn Queues.new(block: Block) -> Queues {
  count = block.panels.size
  Queues { heads: List.filled(count, i32(no_panel)), waiting: List.filled(count, Waiting {}) }
}

inline fn Queues.add(edit self, block: Block, index: Int, rows: [u32], rows_done: Int) {
  row = rows.get(rows_done) else return
  target = block.column_panels.get(row) else return
  @waiting[index] = Waiting {
    next: replace(edit @heads[target], i32(index)),
    rows_done: u32(rows_done),
  }
}

// Lists the updates of the panels that are waiting for the target, and moves those panels on.
inline fn Queues.drain(edit self, block: Block, target: Int, edit updates: List<Update>) {
  claim terminates

  updates.clear()
  end = Int(block.panels[target].first) + Int(block.panels[target].width)
  var index = @heads[target]
  while index != no_panel {
    decreases target - updates.size

    if updates.size >= target { panic("more panels are waiting than have been factored") }
    Waiting { next, rows_done } = @waiting[index]
    rows = block.rows_of(block.panels[index])
    var to = Int(rows_done) + 1
    while to < rows.size and rows[to] < end { to += 1 }
    updates.push(Update { source: u32(index), from: rows_done, to: u32(to) })
    @add(block, index, rows, to)
    index = next
  }
}

// Factors a sheet that has had all of its updates.
inline fn finish(
  edit sheet: Sheet,
  target: Panel,
  floors: [F64],
  edit values: Values,
  edit inverses: [F64],
) fails BadPivot {
  shape = target.shape()
  edit loose = values.loose[target.loose_start..]
  if shape.width == 1 { return sheet.factor_thin(shape.below, floors[0], edit loose) }

  edit strips = values.strips[target.strips_start..][..shape.vectors()]
  strips.edit_split(shape.corner_vectors(), (edit corner_strips, edit below) => {
    loose.edit_split(shape.loose_rows() * shape.width, (edit loose_rows, edit triangles) => {
      sheet.factor_corner(shape, floors, edit corner_strips, edit triangles, edit inverses)
      corner = Corner { shape, strips: corner_strips, triangles, inverses }
      line = first_line(shape) + shape.width
      sheet.factor_strips(line, corner, edit below)
      sheet.factor_loose(line + 8 * shape.strips_below(), corner, edit loose_rows)
    })
  })
}
