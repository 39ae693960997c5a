// Turns a matrix's values into its Cholesky factor, in place. Each panel first takes the updates of
// the earlier panels that have rows in its columns, and is then factored as a dense block.

import ./dense { Scratch, Update, tile_width }
import ./layout { Layout, Panel }

const no_panel = -1

pub data BadPivot { step: Int, pivot: F64 }

// A factored panel waits in a linked list for the next panel that it has to update. It has been
// applied to the columns of its first `rows_done` rows.
type Waiting { next: Int = no_panel, rows_done: Int = 0 }

// Fails at the first step whose pivot isn't above its floor.
pub fn factor(layout: Layout, edit values: [F64], floors: [F64]) fails BadPivot {
  var first_waiting = List.filled(layout.panels.size, no_panel)
  var waiting = List.filled(layout.panels.size, Waiting {})
  var positions = List.filled(floors.size, u32(0))  // Where each row is among the target's rows.
  var scratch = Scratch.new()

  for index, target in layout.panels {
    target_rows = layout.rows_of(target)
    for position, row in target_rows { positions[row] = u32(position) }

    var source = first_waiting[index]
    while source != no_panel {
      Waiting { next, rows_done } = waiting[source]
      panel = layout.panels[source]
      rows = layout.rows_of(panel)
      end = rows_done + rows[rows_done..].partition_point(row => row < target.first + target.width)
      update = Update { source: panel, depth: panel.width, from: rows_done, to: end, target }
      dense.apply(edit values, update, rows, positions, edit scratch)
      wait_for_next(layout, edit first_waiting, edit waiting, source, end)
      source = next
    }

    // The panel is factored a few columns at a time, so that most of its own work is done by tiles.
    for from in 0..target.width by tile_width {
      to = min(from + tile_width, target.width)
      if from > 0 {
        update = Update { source: target, depth: from, from, to, target }
        dense.apply(edit values, update, target_rows, positions, edit scratch)
      }

      factor_columns(edit values, target, from, to, floors)
    }

    wait_for_next(layout, edit first_waiting, edit waiting, index, target.width)
  }
}

fn wait_for_next(
  layout: Layout,
  edit first_waiting: [Int],
  edit waiting: [Waiting],
  index: Int,
  rows_done: Int,
) {
  row = layout.rows_of(layout.panels[index]).get(rows_done) else return
  next = replace(edit first_waiting[layout.column_panels[row]], index)
  waiting[index] = Waiting { next, rows_done }
}

// Finishes some columns of a panel, which have had the updates of all the columns before them.
fn factor_columns(edit values: [F64], panel: Panel, from: Int, to: Int, floors: [F64])
    fails BadPivot {
  for k in from..to {
    start = panel.origin(k) + k
    end = panel.origin(k) + panel.height
    for earlier in from..k {
      top = panel.origin(earlier) + k
      values.edit_split(start, (edit before, edit after) => {
        column = before[top..top + end - start]
        dense.subtract_multiple(edit after[..column.size], column, column[0])
      })
    }

    // Any overflow in a row reaches its pivot, as minus infinity or a NaN, and both fail here.
    pivot = values[start]
    if not (pivot > floors[panel.first + k]) { fail BadPivot { step: panel.first + k, pivot } }

    root = pivot.sqrt()
    values[start] = root
    dense.scale(edit values[start + 1..end], 1.0 / root)
  }
}
