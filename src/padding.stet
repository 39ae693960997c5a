// A second arrangement, for working on a factor whose own panels are too narrow to be quick.
//
// In a band, or along the edge of a separator, each column has a row that the one before it lacks.
// Each is then a panel of its own, and goes through all that it updates for just one product a
// cell. So the arithmetic is done on wider panels, with zeros where a column lacks a row. Those
// zeros stay zeros, and the finished factor doesn't store them.
//
// The padded order has the same tree as the plan's, and so the same factor, but it lists the
// columns of each panel together.

import ./arrangement { Arrangement }
import ./graph { Graph }
import ./layout { Layout }
import ./order { Order, no_step }
import ./outline { Outline }
import ./panel { max_width }
import ./pattern { Pattern }
import ./tree { Tree }

// Updating a cell takes about as long as this many of the products that go into it, and copying an
// entry to the other layout as long as this many.
const update_work = 32
const copy_work = 100

// At most one entry in this many is padding.
const entries_per_zero = 8

// Returns none unless padding would save a third of the work. `outline` has the plan's own panels.
pub fn arrange(
  places: Pattern,
  graph: Graph,
  order: Order,
  tree: Tree,
  outline: Outline,
) -> Arrangement? {
  claim if result is some(found) { found.order.unknowns.size == graph.size }

  var unpadded = 0.0, padded = F64(copy_work) * F64(tree.factor_entries())
  for index in 0..outline.panel_count() {
    shape = outline.shape(index)
    unpadded += work(shape.width, shape.below)
  }

  if 3.0 * padded >= 2.0 * unpadded { return none }

  heirs = find_heirs(tree)
  runs = find_runs(tree, heirs)
  for step, run in runs {
    if run.is_last { padded += work(run.width, Int(tree.counts[step]) - 1) }
  }

  if 3.0 * padded >= 2.0 * unpadded { return none }
  arrange_runs(places, graph, order, tree, heirs, runs)
}

fn arrange_runs(
  places: Pattern,
  graph: Graph,
  order: Order,
  tree: Tree,
  heirs: [i32],
  runs: [Run],
) -> Arrangement {
  claim result.order.unknowns.size == graph.size

  steps = heirs_last(tree, heirs)
  var firsts: List<u32> = [0]
  for at, step in steps {
    if runs[step].is_last { firsts.push(u32(at + 1)) }
  }

  gathered = Order.of(steps.map(step => order.unknowns[step]))
  if gathered.unknowns.size != graph.size { panic("the tree has a step for each unknown") }
  panels = Outline.padded(graph, gathered, Tree.of(graph, gathered), firsts)
  Arrangement { layout: Layout.of(places, graph, gathered, panels), order: gathered }
}

// Estimates the time that a panel takes, in products.
fn work(width: Int, below: Int) -> F64 {
  (w, b) = (F64(width), F64(below))
  (b * b * (w + F64(update_work)) + b * w * w + w * w * w / 3.0) / 2.0
}

// Returns each step's child that has the most rows, if any. A column has all of a child's other
// rows, so that's the one that would need the least padding.
fn find_heirs(tree: Tree) -> List<i32> {
  var heirs = List.filled(tree.parents.size, i32(no_step))
  for step, parent in tree.parents {
    if parent == no_step { continue }
    if heirs[parent] == no_step or tree.counts[step] >= tree.counts[heirs[parent]] {
      heirs[parent] = i32(step)
    }
  }

  heirs
}

// The columns of a padded panel, up to some step.
type Run { width: Int = 1, zeros: Int = 0, is_last: Bool = true }

// Each step carries on its heir's panel, unless that would take too many zeros.
fn find_runs(tree: Tree, heirs: [i32]) -> List<Run> {
  var runs = List.filled(heirs.size, Run {})
  for step, heir in heirs {
    if heir == no_step { continue }
    (count, run) = (Int(tree.counts[step]), runs[heir])
    added = run.width * (count + 1 - Int(tree.counts[heir]))
    longer = Run { width: run.width + 1, zeros: run.zeros + added }

    // A zero costs a product for each row, and a new panel costs an update for each pair of rows.
    is_worth_it =
      2 * added <= update_work * count and entries_per_zero * longer.zeros <= longer.width * count
    if is_worth_it and longer.width <= max_width {
      runs[heir].is_last = false
      runs[step] = longer
    }
  }

  runs
}

// Lists the steps so that each subtree's are together, and each comes just after its heir.
fn heirs_last(tree: Tree, heirs: [i32]) -> List<Int> {
  var sizes = List.filled(heirs.size, 1)
  for step, parent in tree.parents {
    if parent != no_step { sizes[parent] += sizes[step] }
  }

  // Any other subtree takes the end of the room that's left before its parent's heir's.
  var steps = List.filled(heirs.size, 0), places = copy steps, room_ends = copy steps
  var roots_end = heirs.size
  for step, parent in reverse tree.parents {
    if parent != no_step and heirs[parent] == step {
      places[step] = places[parent] - 1
    } else {
      edit room_end = if parent == no_step { roots_end } else { room_ends[parent] }
      place = room_end - 1
      room_end -= sizes[step]
      places[step] = place
    }

    steps[places[step]] = step
    if heirs[step] != no_step { room_ends[step] = places[step] - sizes[heirs[step]] }
  }

  steps
}
