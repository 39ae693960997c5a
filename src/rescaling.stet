// Measures each unknown in a unit that brings its pivot near 1. The units are powers of two, so
// they round nothing. Where a variance is near the largest float, that leaves its terms room to
// cancel.

import parallel
import ./block { Block }
import ./layout { Layout }
import ./order { Order }
import ./panel { Values }
import ./pattern { Pattern }

// A factor's values, with each step's row divided by 2 to the power of its exponent.
pub type Rescaled { pub readonly values: List<Values>, exponents: List<Int> }

pub fn Rescaled.of(layout: Layout, values: [Values]) -> Rescaled {
  var exponents = List<Int>()
  for index, block in layout.blocks {
    for root in block.diagonal(values[index]) { exponents.push(root.frexp().1) }
  }

  divided = parallel.filled_by(values.size, index => {
    divide_rows(layout.blocks[index], copy values[index], exponents)
  })

  Rescaled { values: divided, exponents }
}

fn divide_rows(block: Block, take values: Values, exponents: [Int]) -> Values {
  var divided = values
  for panel in block.panels {
    (shape, rows) = (panel.shape(), block.rows_of(panel))
    for line in 0..shape.width + shape.below {
      row = if line < shape.width { panel.first + line } else { Int(rows[line - shape.width]) }
      multiplier = (1.0).ldexp(-exponents[block.step_of(row)])
      for column in 0..min(line + 1, shape.width) {
        match shape.spot(line, column) {
          :in_strip(vector, lane) => divided.strips[panel.strips_start + vector][lane] *= multiplier
          :loose(at) => divided.loose[panel.loose_start + at] *= multiplier
        }
      }
    }
  }

  divided
}

// Takes the rescaled factor's inverse, by slot, back to the caller's units.
pub fn Rescaled.restore(self, places: Pattern, order: Order, edit entries: [F64]) {
  exponents = order.steps.map(step => @exponents[step])
  for unknown in 0..places.size {
    slot = places.diagonal_slot(unknown)
    entries[slot] = entries[slot].ldexp(-2 * exponents[unknown])
  }

  places.each_link(0, places.size, (slot, row, column) => {
    entries[slot] = entries[slot].ldexp(-exponents[row] - exponents[column])
  })
}
