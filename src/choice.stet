// Chooses the order that a plan eliminates its unknowns in.

import parallel
import ./entry { Entry, is_given }
import ./fill { Links }
import ./graph { Graph }
import ./minimum_degree
import ./order { Order, is_original }
import ./tree { Tree }

// The order that was chosen, and how many entries a factor would have in the original one.
pub data Choice { chosen: Candidate, original_entries: Int }

// Compares the original order with the supplied one, or else with minimum degree's. A supplied
// order wins a tie, and minimum degree's doesn't.
pub fn choose_order(graph: Graph, take supplied: Order?) -> Choice {
  proved require if supplied is some(given) { given.unknowns.size == graph.size }
  claim result.chosen.is_for(graph) and result.chosen.entries <= result.original_entries
  claim result.original_entries == graph.by_step(range_list(0, graph.size)).factor_entries()
  claim if is_original(result.chosen.order.unknowns) {
    result.chosen.entries == result.original_entries
  }

  claim if (old supplied) is some(given) {
    if graph.by_step(given.unknowns).factor_entries() <= result.original_entries {
      result.chosen.order.unknowns == given.unknowns
    } else {
      is_original(result.chosen.order.unknowns)
    }
  } else {
    result.chosen.entries < result.original_entries or is_original(result.chosen.order.unknowns)
  }

  wins_ties = supplied is not none
  (rival, original) = parallel.both_complete(
    () => if supplied is some(given) {
      Candidate.of(graph, given)
    } else {
      by_minimum_degree(graph)
    },
    () => Candidate.original(graph),
  )

  prove original.order.unknowns == range_list(0, graph.size)
  wins = rival.entries < original.entries or (wins_ties and rival.entries == original.entries)
  Choice { original_entries: original.entries, chosen: if wins { rival } else { original } }
}

// Orders once with any crowded unknowns put last, and once with them treated like the rest. The
// second is kept only if it has less fill.
fn by_minimum_degree(graph: Graph) -> Candidate {
  claim result.is_for(graph)

  (usual, other) = parallel.both_complete(
    () => Candidate.gathered(graph, minimum_degree.order(graph)),
    () => minimum_degree.order_with_crowded(graph).map(found => Candidate.gathered(graph, found)),
  )

  if take other is some(found) and found.entries < usual.entries { found } else { usual }
}

// An order, its elimination tree, and how many entries a factor would have in it.
pub data Candidate { order: Order, tree: Tree, entries: Int }

pub spec fn Candidate.is_for(self, graph: Graph) -> Bool {
  @order.unknowns.size == graph.size
    and @tree.counts.size == graph.size
    and @entries == @tree.counts.sum(count => Int(count))
    and @entries == graph.by_step(@order.unknowns).factor_entries()
}

// Takes an order just as it's given.
fn Candidate.of(graph: Graph, take given: Order) -> Candidate {
  proved require given.unknowns.size == graph.size
  claim result.is_for(graph) and result.order == old given

  elimination_tree = Tree.of(graph, given)
  Candidate { entries: elimination_tree.factor_entries(), order: given, tree: elimination_tree }
}

// Takes the order that the caller numbered the unknowns in.
pub fn Candidate.original(graph: Graph) -> Candidate {
  claim result.is_for(graph) and every step, unknown in result.order.unknowns { unknown == step }

  Candidate.of(graph, Order.original(graph.size))
}

// Rearranges an order so that each subtree's steps are together. That has the same fill, in wider
// panels.
fn Candidate.gathered(graph: Graph, given: Order) -> Candidate {
  proved require given.unknowns.size == graph.size
  claim result.is_for(graph)

  (gathered, elimination_tree) = tree.gather_subtrees(graph, given)
  Candidate { entries: elimination_tree.factor_entries(), order: gathered, tree: elimination_tree }
}

// So what's claimed here of a graph holds for the entries that it was made from.
pub proof fn graph_counts_as_entries(graph: Graph, entries: [Entry], order: Order) {
  require order.unknowns.size == graph.size
  require every a in 0..graph.size {
    every b in 0..graph.size { graph.has(a, b) == (a != b and is_given(entries, a, b)) }
  }

  claim graph.by_step(order.unknowns).factor_entries()
    == Links.of(entries, order.unknowns).factor_entries()

  fill.same_links_give_the_same_count(
    graph.by_step(order.unknowns),
    Links.of(entries, order.unknowns),
  )
}
