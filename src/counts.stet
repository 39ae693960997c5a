// Counts the entries in each column of a factor, by the method of Gilbert, Ng and Peyton.
//
// A row of the factor has entries on the paths that lead up to it from its entries in the matrix.
// So put +1 where each path starts, and -1 where it meets the row's previous path and above the row
// itself. A column's count is then the sum over its subtree.
//
// The proof sees it another way. Each row has one marker, which is put where its latest path starts
// and rides up the tree as the postorder leaves steps. A step's count is the markers that it holds.

import ./fill { Links }
import ./forest { is_tree_of, is_under, reaches }
import ./graph { Graph }
import ./order { Order, no_step }
import ./postorder { Postorder }

part proofs/markers

// What's known of a step while the columns are counted.
type Tally { count: Int = 0, latest_start: i32 = no_step, shortcut: i32 }

// Returns each column's count, with the diagonal.
pub fn count_columns(graph: Graph, order: Order, parents: [i32], walk: Postorder) -> List<u32> {
  spec links = graph.by_step(order.unknowns)
  proved require order.unknowns.size == graph.size
  proved require is_tree_of(parents, links) and walk.parents == parents
  claim result.size == graph.size
  claim every step, count in result { count == links.column_entries(step) }
  claim never panics
  claim terminates

  var tallies = List.filled_by(graph.size, step => Tally { shortcut: i32(step) })
  for place, step in walk.steps {
    invariant is_counting(tallies, walk, links, place)

    graph.look_ahead(order.unknowns, step)
    neighbors = graph.neighbors(order.unknowns[step])
    for at, neighbor in neighbors {
      invariant is_counting(tallies, walk, links, place)
      invariant every k in 0..at {
        order.steps[neighbors[k]] < step or tallies[order.steps[neighbors[k]]].latest_start == step
      }

      row = order.steps[neighbor]
      if row > step {
        start_path(edit tallies, row, step, proof_only(walk), proof_only(links))
      }
    }

    prove every row in step + 1..graph.size {
      if links.has(row, step) { tallies[row].latest_start == step }
    } by {
      prove graph.has(order.unknowns[step], order.unknowns[row])
      prove neighbors.any(r => r == order.unknowns[row])
    }

    start_own_path(edit tallies, step, proof_only(walk), proof_only(links))
    leave(edit tallies, step, parents[step], proof_only(walk), proof_only(links))
  }

  tallies.map(tally => u32(tally.count))
}

// Starts a row's next path at the current step.
inline fn start_path(
  edit tallies: [Tally],
  row: i32,
  step: i32,
  walk: ProofOnly<Postorder>,
  links: ProofOnly<Links>,
) {
  proved require is_tree_of(walk.parents, links) and links.has(row, step)
  proved require is_counting(tallies, walk, links, walk.places[step])
  claim is_counting(tallies, walk, links, walk.places[step])
  claim every at, tally in tallies {
    tally.latest_start == if at == row { step } else { (old tallies)[at].latest_start }
  }

  claim never panics
  claim terminates

  spec before = tallies
  spec place = walk.places[step]
  previous = replace(edit tallies[row].latest_start, step)
  tallies[step].count += 1
  if previous != no_step {
    proof home_is_unfinished(walk, place, previous, row)
    meeting = unfinished_ancestor(edit tallies, previous, walk, proof_only(place))
    tallies[meeting].count -= 1
  }

  proof marker_moves(before, tallies, walk, place, row)
}

// A row that has no path yet has only its diagonal. Any other's marker is here already.
inline fn start_own_path(
  edit tallies: [Tally],
  step: i32,
  walk: ProofOnly<Postorder>,
  links: ProofOnly<Links>,
) {
  proved require is_tree_of(walk.parents, links) and 0 <= step < links.size()
  proved require is_counting(tallies, walk, links, walk.places[step])
  claim is_counting(tallies, walk, links, walk.places[step])
  claim every at, tally in tallies {
    tally.latest_start == if at == step { step } else { (old tallies)[at].latest_start }
  }

  claim never panics
  claim terminates

  spec before = tallies
  spec place = walk.places[step]
  previous = replace(edit tallies[step].latest_start, step)
  tallies[step].count += Int(previous == no_step)
  proof if previous != no_step { home_is_current(walk, place, previous) }
  proof marker_moves(before, tallies, walk, place, step)
}

// Passes on to the parent all of a step's rows but its own.
inline fn leave(
  edit tallies: [Tally],
  step: i32,
  parent: i32,
  walk: ProofOnly<Postorder>,
  links: ProofOnly<Links>,
) {
  proved require is_tree_of(walk.parents, links)
    and 0 <= step < links.size()
    and parent == walk.parents[step]
  proved require is_counting(tallies, walk, links, walk.places[step])
  proved require every row in step..links.size() {
    if row == step or links.has(row, step) { tallies[row].latest_start == step }
  }

  claim is_counting(tallies, walk, links, walk.places[step] + 1)
  claim never panics
  claim terminates

  spec before = tallies
  spec place = walk.places[step]
  proof markers_are_the_column(tallies, walk, links, place)
  if parent != no_step {
    tallies[parent].count += tallies[step].count - 1
    tallies[step].shortcut = parent
  }

  proof markers_ride_up(before, tallies, walk, place)
  prove every at in 0..tallies.size {
    home(walk, place + 1, at) == moved_up(walk, place, home(walk, place, at))
  } by {
    home_moves_up(walk, place, at)
  }
}

// Returns the nearest step at or above start that the postorder hasn't left, which is where the
// path from start meets the path from the current step.
inline fn unfinished_ancestor(
  edit tallies: [Tally],
  start: i32,
  walk: ProofOnly<Postorder>,
  place: ProofOnly<Int>,
) -> i32 {
  proved require has_shortcuts(tallies, walk, place) and 0 <= start < tallies.size
  claim result == home(walk, place, start) and has_shortcuts(tallies, walk, place)
  claim every at, tally in tallies {
    tally.count == (old tallies)[at].count and tally.latest_start == (old tallies)[at].latest_start
  }

  claim terminates
  claim never panics

  var node = start
  while tallies[node].shortcut != node {
    // A shortcut never leads past the ancestor that's wanted.
    invariant 0 <= node < tallies.size and home(walk, place, node) == home(walk, place, start)
    invariant has_shortcuts(tallies, walk, place)

    decreases tallies.size - node

    above = tallies[tallies[node].shortcut].shortcut
    tallies[node].shortcut = above
    node = above
  }

  node
}
