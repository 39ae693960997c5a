// Factors and solves by panels, which suits any pattern.

import parallel
import ./cancellation
import ./dense { BadPivot }
import ./diagonal { Diagonal }
import ./graph { Graph }
import ./inversion
import ./layout { Layout }
import ./numeric
import ./order { Order }
import ./outline { Outline }
import ./padding { Padded }
import ./panel { Values, count_all }
import ./pattern { Pattern }
import ./rescaling { Units }
import ./rounding { Audit }
import ./substitution
import ./sum { Care, total_of }
import ./sweep
import ./transfer { transfer }
import ./tree { Tree }

// The part of a plan that its factors share.
pub type Structure {
  pub readonly order: Order,
  pub readonly layout: Layout,
  padded: Padded?,
  row_places: List<u32>,   // How many places each unknown has in the pattern.
  row_lengths: List<u32>,  // How many earlier steps update each step.
}

pub fn Structure.of(places: Pattern, graph: Graph, take order: Order, tree: Tree) -> Structure {
  claim result.order == old order
  claim result.layout.entry_count() == tree.counts.sum(count => Int(count))

  panels = Outline.of(graph, order, tree)
  (layout, (padded, row_places, row_lengths)) = parallel.both_complete(
    () => Layout.of(places, graph, order, panels),
    () => (
      Padded.of(places, graph, order, tree, panels),
      List.filled_by(graph.size, unknown => u32(1 + graph.neighbors(unknown).size)),
      panels.row_lengths(),
    ),
  )

  Structure { order, layout, padded, row_places, row_lengths }
}

// A factor's numbers, and the care that its matrix needs.
pub data Factored { values: List<Values>, care: Care }

// `sums` has a value for each slot of the pattern that the structure was made for.
pub fn Structure.factor(self, places: Pattern, sums: [F64], tolerance: F64) -> Factored
    fails BadPivot {
  claim if succeeds { count_all(result.values) == @layout.entry_count() }
  proved require @order.unknowns.size == places.size

  entries = Diagonal.of(places, @row_places, sums, @order, tolerance)
  audit = Audit { pattern: places, sums, order: @order, diagonal: entries }
  {
    quick = @eliminate(sums, entries, :quick)
    if audit.clears(@layout, quick, @row_lengths) {
      return Factored { values: quick, care: :quick }
    }
  } catch _ {}

  // Lost updates can spoil such a factor, or fail a sound pivot, so only the careful way decides.
  values = @eliminate(sums, entries, :careful)
  audit.check(@layout, values, @row_lengths)
  Factored { values, care: :careful }
}

// Returns the factor's values. If it's careful, it fails at the first bad pivot in the plan's
// order.
fn Structure.eliminate(self, sums: [F64], entries: Diagonal, care: Care) -> List<Values>
    fails BadPivot {
  claim if succeeds { count_all(result) == @layout.entry_count() }

  padded = @padded else return numeric.factor(@layout, sums, entries, care)
  steps = padded.order.unknowns.map(unknown => @order.steps[unknown])
  values = numeric.factor(padded.layout, sums, entries.rearranged(steps), care) catch bad {
    step = steps[bad.step]
    if care is :careful and steps[bad.step..].any(untried => untried < step) {
      return numeric.factor(@layout, sums, entries, care)
    }

    fail BadPivot { ..bad, step }
  }

  transfer(values, padded.layout, padded.order, @layout, @order)
}

// The right-hand side and the solution are in the caller's order.
pub fn Structure.solve(self, factored: Factored, right_side: [F64]) -> List<F64> {
  claim result.size == @order.unknowns.size

  values = factored.values[..]

  // A small matrix would spend most of its time setting up the stages.
  if factored.care is :quick and @layout.blocks is [block] {
    var x = @order.unknowns.map(unknown => [right_side[unknown]])
    sweep.forward(block, values[0], @layout.grain, edit x, substitution.add_quickly)
    sweep.backward(block, values[0], @layout.grain, edit x)
    return @order.steps.map(step => x[step][0])
  }

  // Only the forward pass needs care, since the backward one magnifies its own errors far less.
  pieces = match factored.care {
    :quick => substitution.forward_one(@layout, values, (first, edit x) => {
      for at, unknown in @order.unknowns[first..][..x.size] { x[at][0] = right_side[unknown] }
    })
    :careful =>
      substitution.forward_carefully(@layout, values, step => right_side[@order.unknowns[step]])
  }

  by_step = substitution.backward(@layout, values, pieces)
  parallel.map(@order.steps, step => by_step[step])
}

pub fn Structure.log_determinant(self, factored: Factored) -> F64 {
  totals = parallel.filled_by(@layout.blocks.size, index => {
    roots = @layout.blocks[index].diagonal(factored.values[index])
    total_of(roots.size, at => roots[at].ln())
  })

  2.0 * total_of(totals.size, index => totals[index])
}

// Returns the inverse's entry at each slot of the pattern that the structure was made for.
pub fn Structure.inverse(self, places: Pattern, factored: Factored) -> List<F64> {
  proved require @order.unknowns.size == places.size
  claim result.size == places.slot_count()

  padded = @padded else return inverse_of(factored.values, @layout, @order, places)
  if padded.order.unknowns.size != places.size { panic("both orders have every unknown") }
  values = transfer(factored.values, @layout, @order, padded.layout, padded.order)
  inverse_of(values, padded.layout, padded.order, places)
}

fn inverse_of(values: [Values], layout: Layout, order: Order, places: Pattern) -> List<F64> {
  proved require order.unknowns.size == places.size
  claim result.size == places.slot_count()

  // Each try is dropped before the next is made.
  units = Units.for_inverting(layout, values)
  {
    quick = inversion.invert<1>(layout, values, units)
    if cancellation.is_harmless(layout, values, quick, units) {
      return inversion.by_slot(layout, quick, units, places, order)
    }
  }

  {
    precise =
      inversion.by_slot(layout, inversion.invert<2>(layout, values, units), units, places, order)
    if precise.all(entry => entry.is_finite()) { return precise }
  }

  // It may be only in those units that something overflowed.
  given = Units.of_caller(places.size)
  inversion.by_slot(layout, inversion.invert<2>(layout, values, given), given, places, order)
}
