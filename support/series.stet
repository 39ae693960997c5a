// Statistical models and their simple orders.

import cholesky { Entry }
import ./network { Link }

// Each link is 1, and so is each node's ground. `order` is a simple one that has little fill.
pub data Network { name: Text, size: Int, entries: List<Entry>, order: List<Int> }

fn Network.of(take name: Text, links: [Link], take order: List<Int>) -> Network {
  Network { name, size: order.size, entries: network.summed(order.size, links, ground: 1.0), order }
}

// Each step is linked to the next, and to one of the effects that follow them all.
pub fn seasonal(steps: Int, effects: Int, effect_at: fn(Int) -> Int) -> Network {
  var links = List.filled_by(steps - 1, step => (step, step + 1, 1.0))
  for step in 0..steps { links.push((step, steps + effect_at(step), 1.0)) }
  order = halves_first(0, steps) + List.filled_by(effects, effect => steps + effect)
  Network.of("{steps} steps with {effects} effects", links, order)
}

// allow(may-not-terminate): each call halves the line.
fn halves_first(start: Int, end: Int) -> List<Int> {
  if start == end { return [] }
  middle = start + (end - start) / 2
  halves_first(start, middle) + halves_first(middle + 1, end) + [middle]
}

// Variable v at time t is unknown v * times + t. It's linked to the others at its own time and to
// all at the next, wherever `is_linked` says so.
pub fn over_time(variables: Int, times: Int, is_linked: fn() -> Bool) -> Network {
  order = List.filled_by(variables * times, at => at % variables * times + at / variables)
  var links = List<Link>()
  for at, unknown in order {
    for other in order[at + 1..min((at / variables + 2) * variables, order.size)] {
      if is_linked() { links.push((unknown, other, 1.0)) }
    }
  }

  Network.of("{variables} variables at {times} times", links, order)
}
