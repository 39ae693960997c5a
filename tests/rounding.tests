// An unknown that has a stiff link, and a great many others eliminated into it, gets terms that are
// each too small to change its large numbers. Together they may decide the answer.

import cholesky { Entry, Plan }
import random { Rng }
import ../src/model { entries_of }
import ../src/precise
import /support/matrices { in_units }
import /support/network

fn resistor(a: Int, b: Int, conductance: F64) -> List<Entry> {
  network.terms([(a, b, conductance)], :ends_first)
}

// A ring of unit resistors, with a stiff link between its last two nodes and a ground at the last.
fn ring(size: Int, stiffness: F64, ground: F64) -> List<Entry> {
  var entries = resistor(size - 2, size - 1, stiffness) + entries_of([(size - 1, size - 1, ground)])
  for node in 0..size { entries.append(resistor(node, (node + 1) % size, 1.0)) }
  entries
}

test "a long ring with a stiff link gives the right voltage" {
  entries = ring(5000, 1e11, 1e-2)
  volts = Plan.new(5000, entries).factor(entries).solve(List.filled(4999, 0.0) + [1e-2])
  expect volts.all(value => (value - 1.0).abs() < 0.01)
}

test "a long ring with a stiff link factors when its ground is five times the limit" {
  entries = ring(5000, 1e10, 3e-4)
  expect Plan.new(5000, entries).factor(entries) succeeds
}

test "small currents aren't lost beside the large one in a stiff link" {
  entries = ring(5000, 1e10, 1e-2)

  // The pair holds the link's ends a volt apart, and the rest all flows out through the ground.
  currents = List.filled(4998, 9e-7) + [1e10, -1e10]
  volts = Plan.new(5000, entries).factor(entries).solve(currents)
  expect (volts[4999] - 4998.0 * 9e-7 / 1e-2).abs() < 0.01
}

// A long loop of stations, each of which has up to three nodes that are joined to all of the next
// station's. It has stiff links, most of them near its end, and one ground from well inside the
// limit to past it. Its units are powers of two, so that they don't round it.
type Loop { size: Int, entries: List<Entry>, right_side: List<F64> }

fn any_loop(edit rng: Rng) -> Loop {
  width = [1, 1, 2, 3][rng.below(4)]
  stations = (200 + rng.below(1000)) / width
  size = stations * width
  (spread, closing) = ([0.0, 1.0][rng.below(2)], [1.0, 2.0 / F64(stations)][rng.below(2)])
  var entries = List<Entry>(), right_side = List<F64>()
  for node in 0..size {
    next = (node / width + 1) % stations * width
    for other in next..next + width {
      conductance = (1.0 + spread * rng.float()) * if next == 0 { closing } else { 1.0 }
      entries.append(resistor(node, other, conductance))
    }
  }

  stiffness = (10.0).pow(9.0 + 4.0 * rng.float())
  ground = stiffness * (10.0).pow(4.0 * rng.float() - 15.0)
  entries.append(entries_of([(size - 1, size - 1, ground)]))
  for _ in 0..size { right_side.push(ground * rng.float() / F64(size)) }
  for _ in 0..1 + rng.below(2) {
    node = size - 1 - rng.below([1, 1, 3, size - 1][rng.below(4)])
    entries.append(resistor(node, node - 1, stiffness))
    if rng.chance(0.5) {
      right_side[node] += stiffness
      right_side[node - 1] -= stiffness
    }
  }

  var units = List<F64>()
  for _ in 0..size { units.push((2.0).powi(rng.below(81) - 40)) }
  Loop {
    size,
    entries: in_units(entries, units),
    right_side: List.filled_by(size, node => right_side[node] * units[node]),
  }
}

test "however many updates an unknown gets, the limit holds and the solution is right" (seed: u64) {
  var rng = random.new(seed)
  Loop { size, entries, right_side } = any_loop(edit rng)
  factor = Plan.new(size, entries).factor(entries) catch :failed_pivot(_, _) {
    expect not precise.can_spare(size, entries, 1.5e-15)
    return
  }

  // Near the limit, rounding the entries themselves moves the solution by more than a hundredth.
  limit = precise.limit(size, entries)
  expect precise.can_spare(size, entries, 0.5e-15)
  expect precise.error_of(factor.solve(right_side), entries, right_side) <= max(0.01, 1e-15 / limit)
}
