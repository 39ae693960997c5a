// Which unknowns share an equation.

import ./pattern { Dimension, Pattern }

// The neighbors of unknown u are links[starts[u]..starts[u + 1]]. None is its own neighbor.
pub type Graph { pub readonly size: Dimension, starts: List<Int>, links: List<u32> }

pub fn Graph.of(pattern: Pattern) -> Graph {
  size = pattern.size
  var starts = List.filled(size + 1, 0)
  for slot in 0..pattern.slot_count() {
    (row, column) = pattern.place(slot)
    if row == column { continue }
    starts[row] += 1
    starts[column] += 1
  }

  // Each start begins at the end of its list, and moves back as the list is filled.
  for unknown in 0..size { starts[unknown + 1] += starts[unknown] }
  var links = List.filled(starts[size], u32(0))
  for slot in reverse 0..pattern.slot_count() {
    (row, column) = pattern.place(slot)
    if row == column { continue }
    starts[row] -= 1
    links[starts[row]] = u32(column)
    starts[column] -= 1
    links[starts[column]] = u32(row)
  }

  Graph { size, starts, links }
}

pub fn Graph.neighbors(self, unknown: Int) -> [u32] {
  @links[@starts[unknown]..@starts[unknown + 1]]
}
