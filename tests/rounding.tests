// An unknown that has a stiff link, and a great many others eliminated into it, gets terms that are
// each too small to change its large numbers. Together they may decide the answer.

import cholesky { Entry, Plan }
import ../src/model { entries_of }

fn resistor(a: Int, b: Int, conductance: F64) -> List<Entry> {
  entries_of([(a, a, conductance), (b, b, conductance), (max(a, b), min(a, b), -conductance)])
}

// A ring of unit resistors, with a stiff link between its last two nodes and a ground at the last.
fn ring(size: Int, stiffness: F64, ground: F64) -> List<Entry> {
  var entries = resistor(size - 2, size - 1, stiffness) + entries_of([(size - 1, size - 1, ground)])
  for node in 0..size { entries.append(resistor(node, (node + 1) % size, 1.0)) }
  entries
}

test "a long ring with a stiff link gives the right voltage" {
  entries = ring(5000, 1e11, 1e-2)
  volts = Plan.new(5000, entries).factor(entries).solve(List.filled(4999, 0.0) + [1e-2])
  expect volts.all(value => (value - 1.0).abs() < 0.01)
}

test "a long ring with a stiff link factors when its ground is five times the limit" {
  entries = ring(5000, 1e10, 3e-4)
  expect Plan.new(5000, entries).factor(entries) succeeds
}

test "small currents aren't lost beside the large one in a stiff link" {
  entries = ring(5000, 1e10, 1e-2)

  // The pair holds the link's ends a volt apart, and the rest all flows out through the ground.
  currents = List.filled(4998, 9e-7) + [1e10, -1e10]
  volts = Plan.new(5000, entries).factor(entries).solve(currents)
  expect (volts[4999] - 4998.0 * 9e-7 / 1e-2).abs() < 0.01
}
