// Lays a matrix out with a tiny grain, so that a small one is divided up the way that large ones
// are.

import random
import ./assembly
import ./diagonal { Diagonal }
import ./graph { Graph }
import ./layout { Layout }
import ./minimum_degree
import ./model
import ./order { Order }
import ./outline { Outline }
import ./pattern { Entry, Pattern }
import ./tree { Tree }

pub data Divided { order: Order, layout: Layout, sums: List<F64>, diagonal: Diagonal }

// The order is a good one, with or without its subtrees together, or a random one.
pub fn divide(size: Int, entries: [Entry], seed: u64) -> Divided {
  var rng = random.new(seed)
  places = Pattern.new(size, entries)
  graph = Graph.of(places)
  order = match rng.below(3) {
    0 => tree.gather_subtrees(graph, minimum_degree.order(graph)).0
    1 => minimum_degree.order(graph)
    else => Order.of(model.shuffled(size, seed))
  }

  panels = Outline.of(graph, order, Tree.of(graph, order))
  layout = Layout.of(places, graph, order, panels, [1, 40, 300][rng.below(3)])
  sums = assembly.assemble(places, entries, 0.0)
  Divided {
    diagonal: Diagonal.of(places, List.filled(size, u32(1)), sums, order, 0.0),
    order,
    layout,
    sums,
  }
}
