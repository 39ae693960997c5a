// The elimination tree, which predicts a factor's size without finding its entries. Its nodes are
// steps, and a step's parent is the first row below the diagonal in that column of the factor.

import ./graph { Graph }
import ./order { Order }

// Stands for no step, as in the parent of a root.
pub const no_step = -1

// counts[step] is the number of entries in that column of the factor, with the diagonal.
pub type Tree { pub readonly parents: List<Int>, pub readonly counts: List<Int> }

// Takes time close to linear in the graph's size, however large the factor would be.
pub fn Tree.of(graph: Graph, order: Order) -> Tree {
  parents = find_parents(graph, order)
  counts = count_columns(graph, order, parents)
  Tree { parents, counts }
}

pub fn Tree.factor_entries(self) -> Int { @counts.sum() }

// Returns an order with the same fill in which each subtree's steps are together, so that columns
// which have the same rows tend to be side by side.
pub fn gather_subtrees(graph: Graph, order: Order) -> Order {
  claim result.unknowns.size == graph.size

  Order.of(postorder(find_parents(graph, order)).map(step => order.unknowns[step]))
}

// Liu's method: each step adopts the current root above each of its earlier neighbors.
fn find_parents(graph: Graph, order: Order) -> List<Int> {
  var parents = List.filled(graph.size, no_step), shortcuts = List.filled(graph.size, no_step)
  for step, unknown in order.unknowns {
    for neighbor in graph.neighbors(unknown) {
      var node = order.steps[neighbor]
      while node != no_step and node < step {
        above = replace(edit shortcuts[node], step)
        if above == no_step { parents[node] = step }
        node = above
      }
    }
  }

  parents
}

// Returns the number of steps below each one.
fn count_descendants(parents: [Int]) -> List<Int> {
  var descendants = List.filled(parents.size, 0)
  for step, parent in parents {
    if parent != no_step { descendants[parent] += descendants[step] + 1 }
  }

  descendants
}

// Lists the steps so that each comes just after all of its descendants. Siblings keep their order.
fn postorder(parents: [Int]) -> List<Int> {
  descendants = count_descendants(parents)

  // Each subtree takes the end of the room that its parent has left.
  var listed = List.filled(parents.size, 0), room_ends = List.filled(parents.size, 0)
  var roots_end = parents.size
  for step, parent in reverse parents {
    edit room_end = if parent == no_step { roots_end } else { room_ends[parent] }
    at = room_end - 1
    room_end = at - descendants[step]
    listed[at] = step
    room_ends[step] = at
  }

  listed
}

// The method of Gilbert, Ng and Peyton. A row of the factor has entries on the paths that lead up
// to it from its entries in the matrix. So put +1 where each path starts, and -1 where it meets the
// row's previous path and above the row itself. A column's count is then the sum over its subtree.
fn count_columns(graph: Graph, order: Order, parents: [Int]) -> List<Int> {
  var counts = List.filled(graph.size, 0), latest_starts = List.filled(graph.size, no_step)
  var shortcuts = List.filled_by(graph.size, step => step)
  for step in postorder(parents) {
    if latest_starts[step] == no_step { counts[step] += 1 }  // This row has only its diagonal.

    for neighbor in graph.neighbors(order.unknowns[step]) {
      row = order.steps[neighbor]
      if row < step { continue }
      counts[step] += 1
      previous = replace(edit latest_starts[row], step)
      if previous != no_step { counts[unfinished_ancestor(edit shortcuts, previous)] -= 1 }
    }

    parent = parents[step]
    if parent != no_step {
      counts[parent] += counts[step] - 1
      shortcuts[step] = parent
    }
  }

  counts
}

// Returns the nearest step at or above start that the postorder hasn't left, which is where the
// path from start meets the path from the current step.
fn unfinished_ancestor(edit shortcuts: [Int], start: Int) -> Int {
  var node = start
  while shortcuts[node] != node {
    shortcuts[node] = shortcuts[shortcuts[node]]
    node = shortcuts[node]
  }

  node
}
