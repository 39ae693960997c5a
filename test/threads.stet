// Checks that threads change no bit of an answer, whether they share the work of one call or each
// make their own calls with one plan. `stet test` runs everything on one thread, so this can't be
// an ordinary test.

import cholesky { Entry, Plan }
import cores
import parallel
import random

type Network { size: Int, entries: List<Entry> }

// Grounds each node, and links it to the earlier ones that `pick` chooses. It gives both triangles.
fn network(size: Int, links: Int, pick: fn(Int, Int) -> Int) -> Network {
  var rng = random.new(1), entries = List<Entry>()
  for node in 0..size {
    entries.push(Entry { row: node, column: node, value: 0.01 })
    for link in 0..min(node, links) {
      (other, conductance) = (pick(node, link), 0.1 + rng.float())
      for (row, column) in [(node, node), (other, other), (node, other), (other, node)] {
        entries.push(Entry {
          row,
          column,
          value: if row == column { conductance } else { -conductance },
        })
      }
    }
  }

  Network { size, entries }
}

// Returns the solutions of several callers, who share a plan and run at the same time.
fn solutions(given: Network, callers: Int) -> List<List<F64>> {
  plan = Plan.new(given.size, given.entries)
  right_side = List.filled_by(given.size, node => F64(node % 7))
  parallel.filled_by(callers, _ => plan.factor(given.entries).solve(right_side))
}

fn main() {
  var rng = random.new(2)
  networks = [
    network(300_000, 1, (node, _) => node - 1),
    network(15_625, 3, (node, link) => max(0, node - 25.pow(link))),
    network(30_000, 5, (node, _) => rng.below(min(node, 600))),
  ]

  threaded = networks.map(given => solutions(given, 1) + solutions(given, 3))
  cores.at_most(1)
  for index, given in networks {
    alone = solutions(given, 1)[0]
    if not threaded[index].all(x => x == alone) {
      panic("network {index}: threads changed its solution")
    }
  }

  Console.print("threads change nothing")
}
