// Factors sparse symmetric positive definite matrices, and solves systems of equations with them.
//
// Make a Plan once for a pattern of nonzeros. Every index that goes in or comes out is in the
// caller's own numbering, from 0.

pub module

import ./src/graph { Graph }
import ./src/minimum_degree
import ./src/order { Order }
import ./src/pattern { Pattern }
import ./src/problem
import ./src/tree { Tree }

pub type Entry = pattern.Entry
pub type Problem = problem.Problem

// All that can be worked out from where a matrix's nonzeros are, without their values.
pub type Plan {
  pattern: Pattern,
  order: Order,

  // How many numbers each factor will store, at 8 bytes each.
  pub readonly factor_entries: Int,

  // How many a factor would store if the unknowns weren't reordered.
  pub readonly original_order_entries: Int,
}

// Plans for matrices of `size` unknowns that have nonzeros only at these entries' places, at their
// mirror images and on the diagonal. The values are ignored, so an entry of 0 reserves its place.
pub fn Plan.new(size: Int, entries: [Entry]) -> Plan fails problem.Problem {
  places = Pattern.new(size, entries)
  graph = Graph.of(places)
  original = Candidate.of(graph, Order.original(graph.size))
  reordered = Candidate.of(graph, tree.gather_subtrees(graph, minimum_degree.order(graph)))

  original_order_entries = original.entries
  chosen = if reordered.entries < original.entries { reordered } else { original }
  Plan {
    pattern: places,
    order: chosen.order,
    factor_entries: chosen.entries,
    original_order_entries,
  }
}

// An order, and what it would cost.
type Candidate { order: Order, tree: Tree, entries: Int }

fn Candidate.of(graph: Graph, take order: Order) -> Candidate {
  elimination_tree = Tree.of(graph, order)
  entries = elimination_tree.factor_entries()
  Candidate { order, tree: elimination_tree, entries }
}

// Returns the number of unknowns.
pub fn Plan.size(self) -> Size { @pattern.size }

// Returns how many of a factor's entries elimination creates, where the matrix has none.
pub fn Plan.fill(self) -> Int { @factor_entries - @pattern.slot_count() }

// Returns false if the original order was kept, because reordering wouldn't have made less fill.
pub fn Plan.is_reordered(self) -> Bool { @factor_entries < @original_order_entries }

// Returns the unknowns in the order that they're eliminated.
pub fn Plan.elimination_order(self) -> [Int] { @order.unknowns }

// Says whether a matrix may have an entry at this place.
pub fn Plan.allows(self, row: Int, column: Int) -> Bool { @pattern.slot(row, column) is not none }
