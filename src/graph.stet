// Which unknowns share an equation.

import ./pattern { Dimension, Pattern }

// The neighbors of unknown u are links[starts[u]..starts[u + 1]]. None is its own neighbor.
pub type Graph { pub readonly size: Dimension, starts: List<Int>, links: List<u32> }

pub fn Graph.of(pattern: Pattern) -> Graph {
  size = pattern.size
  var starts = List.filled(size + 1, 0)
  pattern.each_link(0, size, (_, row, column) => {
    starts[row + 1] += 1
    starts[column + 1] += 1
  })

  // Each end begins at the start of its list, and moves on as the list is filled.
  var total = 0
  edit ends = starts[1..]
  for edit end in ends { total += replace(edit end, total) }
  var links = List.filled(total, u32(0))
  pattern.each_link(0, size, (_, row, column) => {
    links[ends[row]] = u32(column)
    ends[row] += 1
    links[ends[column]] = u32(row)
    ends[column] += 1
  })

  Graph { size, starts, links }
}

pub inline fn Graph.neighbors(self, unknown: Int) -> [u32] {
  @links[@starts[unknown]..@starts[unknown + 1]]
}

// Each link is counted from both of its ends.
pub fn Graph.link_count(self) -> Size { @links.size }

// Starts to fetch the neighbors of the unknowns that come a little after this step.
pub inline fn Graph.look_ahead(self, unknowns: [Int], step: Int) {
  if step + 16 >= unknowns.size { return }
  @starts.prefetch(unknowns[step + 16])
  @links.prefetch(@starts[unknowns[step + 8]])
}
