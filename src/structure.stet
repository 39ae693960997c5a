// Factors and solves by panels, which suits any pattern.

import parallel
import ./arrangement { Arrangement }
import ./choice { Candidate }
import ./dense { BadPivot }
import ./diagonal { Diagonal }
import ./fill
import ./graph { Graph }
import ./layout { Layout }
import ./order { Order }
import ./outline { Outline }
import ./padding
import ./panel { Values, count_all }
import ./pattern { Pattern }
import ./rounding { Audit }
import ./storage { Storage }
import ./substitution
import ./sum { Care, total_of }
import ./sweep

// The part of a plan that its factors share.
pub type Structure {
  storage: Storage,
  row_places: List<u32>,   // How many places each unknown has in the pattern.
  row_lengths: List<u32>,  // How many earlier steps update each step.
}

pub fn Structure.of(places: Pattern, graph: Graph, take chosen: Candidate) -> Structure {
  proved require chosen.is_for(graph)
  claim result.order() == old chosen.order
  claim result.layout().entry_count() == old chosen.entries

  Candidate { order, tree, .. } = take chosen
  panels = Outline.of(graph, order, tree)
  (layout, (padded, row_places, row_lengths)) = parallel.both_complete(
    () => Layout.of(places, graph, order, panels),
    () => (
      padding.arrange(places, graph, order, tree, panels),
      List.filled_by(graph.size, unknown => u32(1 + graph.neighbors(unknown).size)),
      panels.row_lengths(),
    ),
  )

  Structure { storage: Storage.new(Arrangement { order, layout }, padded), row_places, row_lengths }
}

// Returns a chain's structure in its original order, for when its own method can't be used.
pub fn Structure.of_chain(places: Pattern) -> Structure {
  proved require places.is_chain
  claim result.order().unknowns.size == places.size
  claim result.layout().entry_count() == places.slot_count()

  graph = Graph.of(places)
  original = Candidate.original(graph)
  proof fill.a_chain_has_no_fill(graph.by_step(original.order.unknowns))
  Structure.of(places, graph, original)
}

pub inline fn Structure.order(self) -> read Order { @storage.own.order }

pub inline fn Structure.layout(self) -> read Layout { @storage.own.layout }

// A factor's numbers, and the care that its matrix needs.
pub data Factored { values: List<Values>, care: Care }

// `sums` has a value for each slot of the pattern that the structure was made for.
pub fn Structure.factor(self, places: Pattern, sums: [F64], tolerance: F64) -> Factored
    fails BadPivot {
  claim if succeeds { count_all(result.values) == @layout().entry_count() }
  proved require @order().unknowns.size == places.size

  entries = Diagonal.of(places, @row_places, sums, @order(), tolerance)
  audit = Audit { pattern: places, sums, order: @order(), diagonal: entries }
  {
    quick = @storage.factor(sums, entries, :quick)
    if audit.clears(@layout(), quick, @row_lengths) {
      return Factored { values: quick, care: :quick }
    }
  } catch _ {}

  // Lost updates can spoil such a factor, or fail a sound pivot, so only the careful way decides.
  values = @storage.factor(sums, entries, :careful)
  audit.check(@layout(), values, @row_lengths)
  Factored { values, care: :careful }
}

// The right-hand side and the solution are in the caller's order.
pub fn Structure.solve(self, factored: Factored, right_side: [F64]) -> List<F64> {
  claim result.size == @order().unknowns.size

  values = factored.values[..]

  // A small matrix would spend most of its time setting up the stages.
  if factored.care is :quick and @layout().blocks is [block] {
    var x = @order().unknowns.map(unknown => [right_side[unknown]])
    sweep.forward(block, values[0], @layout().grain, edit x, substitution.add_quickly)
    sweep.backward(block, values[0], @layout().grain, edit x)
    return @order().steps.map(step => x[step][0])
  }

  // Only the forward pass needs care, since the backward one magnifies its own errors far less.
  pieces = match factored.care {
    :quick => substitution.forward_one(@layout(), values, (first, edit x) => {
      for at, unknown in @order().unknowns[first..][..x.size] { x[at][0] = right_side[unknown] }
    })
    :careful =>
      substitution.forward_carefully(@layout(), values, step => right_side[@order().unknowns[step]])
  }

  by_step = substitution.backward(@layout(), values, pieces)
  parallel.map(@order().steps, step => by_step[step])
}

pub fn Structure.log_determinant(self, factored: Factored) -> F64 {
  totals = parallel.filled_by(@layout().blocks.size, index => {
    roots = @layout().blocks[index].diagonal(factored.values[index])
    total_of(roots.size, at => roots[at].ln())
  })

  2.0 * total_of(totals.size, index => totals[index])
}

// Returns the inverse's entry at each slot of the pattern that the structure was made for.
pub fn Structure.inverse(self, places: Pattern, factored: Factored) -> List<F64> {
  proved require @order().unknowns.size == places.size
  claim result.size == places.slot_count()

  @storage.inverse(factored.values, places)
}
