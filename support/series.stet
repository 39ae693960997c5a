// Statistical models and their simple orders, for the programs in this folder.

import cholesky { Entry }

// Each link is 1, and so is each node's ground. `order` is a simple one that has little fill.
pub data Network { name: Text, size: Int, entries: List<Entry>, order: List<Int> }

fn Network.of(take name: Text, links: [(Int, Int)], take order: List<Int>) -> Network {
  var entries = List.filled_by(order.size, node => Entry { row: node, column: node, value: 1.0 })
  for (a, b) in links {
    entries[a].value += 1.0
    entries[b].value += 1.0
    entries.push(Entry { row: max(a, b), column: min(a, b), value: -1.0 })
  }

  Network { name, size: order.size, entries, order }
}

// Each step is linked to the next, and to one of the effects that follow them all.
pub fn seasonal(steps: Int, effects: Int, effect_at: fn(Int) -> Int) -> Network {
  var links = List.filled_by(steps - 1, step => (step, step + 1))
  for step in 0..steps { links.push((step, steps + effect_at(step))) }
  order = halves_first(0, steps) + List.filled_by(effects, effect => steps + effect)
  Network.of("{steps} steps with {effects} effects", links, order)
}

// allow(may-not-terminate): each call halves the line.
fn halves_first(start: Int, end: Int) -> List<Int> {
  if start == end { return [] }
  middle = start + (end - start) / 2
  halves_first(start, middle) + halves_first(middle + 1, end) + [middle]
}

// Variable v at time t is unknown v * times + t. It's linked to the others at its own time and to
// all at the next, wherever `is_linked` says so.
pub fn over_time(variables: Int, times: Int, is_linked: fn() -> Bool) -> Network {
  order = List.filled_by(variables * times, at => at % variables * times + at / variables)
  var links = List<(Int, Int)>()
  for at, unknown in order {
    for other in order[at + 1..min((at / variables + 2) * variables, order.size)] {
      if is_linked() { links.push((unknown, other)) }
    }
  }

  Network.of("{variables} variables at {times} times", links, order)
}
