// Solves with a factor. Each panel's rows are gathered into a dense vector and worked on there.

import math
import ./dense
import ./layout { Layout }

// Replaces a right-hand side with its solution. Both are indexed by step.
pub fn solve(layout: Layout, values: [F64], edit x: [F64]) {
  var gathered = List.filled(x.size, 0.0)
  forward(layout, values, edit x, edit gathered)
  backward(layout, values, edit x, edit gathered)
}

// Replaces x with the inverse of L times x. `gathered` is scratch space, as long as x.
pub simd fn forward(layout: Layout, values: [F64], edit x: [F64], edit gathered: [F64]) {
  for panel in layout.panels {
    rows = layout.rows_of(panel)
    for at, row in rows { gathered[at] = x[row] }

    for k in 0..panel.width {
      column = values[panel.origin(k) + k..panel.origin(k) + panel.height]
      solved = gathered[k] / column[0]
      gathered[k] = solved
      dense.subtract_multiple(edit gathered[k + 1..panel.height], column[1..], solved)
    }

    for at, row in rows { x[row] = gathered[at] }
  }
}

// Does the same with the transpose of L.
pub simd fn backward(layout: Layout, values: [F64], edit x: [F64], edit gathered: [F64]) {
  for panel in reverse layout.panels {
    for at, row in layout.rows_of(panel) { gathered[at] = x[row] }

    for k in reverse 0..panel.width {
      column = values[panel.origin(k) + k..panel.origin(k) + panel.height]
      gathered[k] = (gathered[k] - math.dot(column[1..], gathered[k + 1..panel.height])) / column[0]
      x[panel.first + k] = gathered[k]
    }
  }
}
