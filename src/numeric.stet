// Turns a matrix's values into its Cholesky factor. Each panel first takes the updates of the
// earlier panels that have rows in its columns, and is then factored as a dense block.

import ./dense { BadPivot, Corner, Reach, Sheet, first_line }
import ./layout { Layout, Panel }
import ./panel { Values, max_width }

const no_panel = -1

// A factored panel waits in a linked list for the next panel that it has to update. It has been
// applied to the columns of its first `rows_done` rows.
type Waiting { next: Int = no_panel, rows_done: Int = 0 }

// Fails at the first step whose pivot isn't above its floor. `sums` has a value for each slot.
pub fn factor(layout: Layout, sums: [F64], floors: [F64]) -> Values fails BadPivot {
  var values = layout.zeros()
  var first_waiting = List.filled(layout.panels.size, no_panel)
  var waiting = List.filled(layout.panels.size, Waiting {})
  var lines = List.filled(floors.size, u32(0))  // The line of each of the target's rows.
  var sheet = Sheet.new(), inverses = List.filled(max_width, 0.0)

  for index, target in layout.panels {
    shape = target.shape
    end = target.first + shape.width
    line = first_line(shape)
    sheet.reset(shape.width, line + shape.width + shape.below)
    stride = sheet.stride()
    for load in layout.loads_of(index) {
      sheet.cells[Int(load.column) * stride + line + load.row] = sums[load.slot]
    }

    var source = first_waiting[index]
    if source != no_panel {
      for k in 0..shape.width { lines[target.first + k] = u32(line + k) }
      for at, row in layout.rows_of(target) { lines[row] = u32(line + shape.width + at) }
    }

    while source != no_panel {
      Waiting { next, rows_done } = waiting[source]
      earlier = layout.panels[source]
      rows = layout.rows_of(earlier)
      var to = rows_done + 1
      while to < rows.size and rows[to] < end { to += 1 }
      reach = Reach { from: rows_done, to, top: rows_done, bottom: rows.size }
      sheet.subtract(
        earlier.stored(values),
        rows,
        reach,
        row => row - target.first,
        row => lines[row],
      )
      wait_for_next(layout, edit first_waiting, edit waiting, source, to)
      source = next
    }

    finish(edit sheet, target, floors[target.first..], edit values, edit inverses) catch bad {
      fail BadPivot { ..bad, step: target.first + bad.step }
    }

    wait_for_next(layout, edit first_waiting, edit waiting, index, 0)
  }

  values
}

inline fn wait_for_next(
  layout: Layout,
  edit first_waiting: [Int],
  edit waiting: [Waiting],
  index: Int,
  rows_done: Int,
) {
  row = layout.rows_of(layout.panels[index]).get(rows_done) else return
  next = replace(edit first_waiting[layout.column_panels[row]], index)
  waiting[index] = Waiting { next, rows_done }
}

// Factors a sheet that has had all of its updates.
inline fn finish(
  edit sheet: Sheet,
  target: Panel,
  floors: [F64],
  edit values: Values,
  edit inverses: [F64],
) fails BadPivot {
  shape = target.shape
  edit loose = values.loose[target.loose_start..]
  if shape.width == 1 { return sheet.factor_thin(shape.below, floors[0], edit loose) }

  edit strips = values.strips[target.strips_start..][..shape.vectors()]
  strips.edit_split(shape.corner_vectors(), (edit corner_strips, edit below) => {
    loose.edit_split(shape.loose_rows() * shape.width, (edit loose_rows, edit triangles) => {
      sheet.factor_corner(shape, floors, edit corner_strips, edit triangles, edit inverses)
      corner = Corner { shape, strips: corner_strips, triangles, inverses }
      line = first_line(shape) + shape.width
      sheet.factor_strips(line, corner, edit below)
      sheet.factor_loose(line + 8 * shape.strips_below(), corner, edit loose_rows)
    })
  })
}
