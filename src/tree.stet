// The elimination tree, which predicts a factor's size without finding its entries. Its nodes are
// steps, and a step's parent is the first row below the diagonal in that column of the factor.

import ./counts { count_columns }
import ./fill { Links }
import ./forest { is_forest, is_tree_of, is_under, reaches }
import ./graph { Graph }
import ./order { Order, no_step }
import ./postorder { Postorder }

// counts[step] is the number of entries in that column of the factor, with the diagonal.
pub type Tree { pub readonly parents: List<i32>, pub readonly counts: List<u32> }

pub spec fn Tree.is_for(self, links: Links) -> Bool {
  is_tree_of(@parents, links)
    and @counts.size == links.size()
    and every step, count in @counts { count == links.column_entries(step) }
}

// Takes time close to linear in the graph's size, however large the factor would be.
pub fn Tree.of(graph: Graph, order: Order) -> Tree {
  proved require order.unknowns.size == graph.size
  claim result.is_for(graph.by_step(order.unknowns))
  claim never panics
  claim terminates

  parents = find_parents(graph, order)
  counts = count_columns(graph, order, parents, Postorder.of(parents))
  Tree { parents, counts }
}

pub fn Tree.factor_entries(self) -> Int { @counts.sum(count => Int(count)) }

// Returns an order with the same fill in which each subtree's steps are together, so that columns
// which have the same rows tend to be side by side. It returns that order's tree too.
pub fn gather_subtrees(graph: Graph, order: Order) -> (Order, Tree) {
  proved require order.unknowns.size == graph.size
  claim result.0.unknowns.size == graph.size and result.1.is_for(graph.by_step(result.0.unknowns))
  claim never panics
  claim terminates

  old_parents = find_parents(graph, order)
  walk = Postorder.of(old_parents)
  prove walk.steps.size == graph.size and old_parents.size == graph.size
  gathered = order.rearranged(walk.steps, proof_only(walk.places))
  parents = walk.steps.map(step => {
    if old_parents[step] == no_step {
      i32(no_step)
    } else {
      gathered.steps[order.unknowns[old_parents[step]]]
    }
  })

  prove every step, place in walk.places {
    gathered.unknowns[place] == order.unknowns[step]
      and gathered.steps[order.unknowns[step]] == place
  }

  proof postorder.renumbering_keeps_the_tree(
    walk,
    graph.by_step(order.unknowns),
    parents,
    graph.by_step(gathered.unknowns),
  )
  counts = count_columns(graph, gathered, parents, walk.renumbered(proof_only(parents)))
  (gathered, Tree { parents, counts })
}

// Liu's method: each step adopts the current root above each of its earlier neighbors.
fn find_parents(graph: Graph, order: Order) -> List<i32> {
  proved require order.unknowns.size == graph.size
  spec links = graph.by_step(order.unknowns)
  claim is_tree_of(result, links)
  claim never panics
  claim terminates

  var grown = Growing {
    parents: List.filled(graph.size, i32(no_step)),
    shortcuts: List.filled(graph.size, i32(no_step)),
  }

  for step, unknown in order.unknowns {
    invariant grown.is_up_to(links, step) and grown.has_rows(links, step)

    graph.look_ahead(order.unknowns, step)
    neighbors = graph.neighbors(unknown)
    for at, neighbor in neighbors {
      invariant grown.is_up_to(links, step) and grown.has_rows(links, step)
      invariant every k in 0..at {
        order.steps[neighbors[k]] >= step
          or is_under(grown.parents, order.steps[neighbors[k]], step)
      }

      column = order.steps[neighbor]
      if column < step { grown.adopt(column, step, proof_only(links)) }
    }
  }

  take grown.parents
}

// The tree of the steps so far. A step's shortcut is one of its ancestors, if it has any.
type Growing { parents: List<i32>, shortcuts: List<i32> }

// No step after this one is a parent yet, and each subtree is linked to its parent.
spec fn Growing.is_up_to(self, links: Links, step: Int) -> Bool {
  @parents.size == links.size()
    and @shortcuts.size == links.size()
    and is_forest(@parents)
    and (every at, parent in @parents {
      parent <= step and (parent == no_step or reaches(links, @parents, parent, at))
    })
    and every at, shortcut in @shortcuts {
      if shortcut == no_step {
        @parents[at] == no_step
      } else {
        at < shortcut <= step and is_under(@parents, at, shortcut)
      }
    }
}

spec fn Growing.has_rows(self, links: Links, end: Int) -> Bool {
  every row in 0..end {
    every column in 0..row {
      if links.has(row, column) { is_under(@parents, column, row) }
    }
  }
}

// Makes a step the parent of the root above a column that it's linked to, unless it's that root.
inline fn Growing.adopt(edit self, column: i32, step: Int, links: ProofOnly<Links>) {
  proved require @is_up_to(links, step) and links.has(step, column)
  claim @is_up_to(links, step) and is_under(@parents, column, step)
  claim every low in 0..step {
    every top in 0..step + 1 {
      if is_under(old @parents, low, top) { is_under(@parents, low, top) }
    }
  }

  claim terminates
  proved require step < 1 << 31
  claim never panics

  spec before = self
  var node = column
  while node < step {
    invariant 0 <= node <= step and is_under(@parents, column, node)
    invariant every at, parent in @parents {
      parent == before.parents[at]
        or (node == step
          and parent == step
          and before.parents[at] == no_step
          and is_under(before.parents, column, at)
          and at < step)
    }

    invariant every at, shortcut in @shortcuts {
      shortcut == before.shortcuts[at]
        or (shortcut == step and at < node and is_under(before.parents, column, at))
    }

    decreases step - node

    prove @parents == before.parents
    above = replace(edit @shortcuts[node], i32(step))
    if above == no_step {
      @parents[node] = i32(step)
      proof forest.growing_keeps_ancestors(before.parents, @parents, column, node)
      proof forest.under_is_transitive(@parents, column, node, step)
      node = i32(step)
    } else {
      node = above
    }
  }

  prove every low in 0..links.size() {
    every top in 0..links.size() {
      if is_under(before.parents, low, top) { is_under(@parents, low, top) }
    }
  }

  prove every at in 0..step {
    if is_under(@parents, column, at) { is_under(@parents, at, step) }
  } by {
    forest.ancestors_line_up(@parents, column, at, step)
  }
}
