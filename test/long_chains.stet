// Compares a very long chain's own method with the usual one, at tolerances from far inside the
// chain's limit to past it. One more unknown, which is linked to nothing, forces the usual method.
// It also checks each equation of two long cables.

import cholesky { Entry, Options, Plan }
import random
import /support/checks { are_near }
import /support/network
import /support/residual { residual }

type Chain {
  name: Text,
  size: Int,
  decades: F64,  // How many powers of ten its links are spread over.
  spread: F64,   // The same, for its units.
  grounds: List<Int>,
}

// Each node of the first third is well grounded, and a link of 0 joins those to the rest.
fn Chain.sound_nodes(self) -> Int { @size / 3 }

fn Chain.entries(self, units: [F64]) -> List<Entry> {
  var rng = random.new(1)
  var entries = @grounds.map(node => Entry { row: node, column: node, value: 1.0 })
  for node in 0..@sound_nodes() {
    entries.push(Entry { row: node, column: node, value: (10.0).pow(@decades) })
  }

  for node in 1..@size {
    link = if node == @sound_nodes() { 0.0 } else { (10.0).pow(@decades * rng.float()) }
    entries.append(network.terms([(node, node - 1, link)], :ends_first))
  }

  for edit entry in entries { entry.value *= units[entry.row] * units[entry.column] }
  entries
}

type Verdict = solved(List<F64>) | refused(index: Int)

// Puts one amp into each node, and returns the voltages.
fn verdict(plan: Plan, entries: [Entry], tolerance: F64, units: [F64]) -> Verdict {
  factor = plan.factor(entries, Options {
    pivot_tolerance: tolerance,
  }) catch :failed_pivot(index, _) {
    return :refused(index)
  }

  x = factor.solve(units)
  Verdict.solved(List.filled_by(x.size, node => x[node] * units[node]))
}

fn check(chain: Chain) {
  var rng = random.new(2), units = List<F64>()
  for _ in 0..=chain.size { units.push((10.0).pow(chain.spread * (rng.float() - 0.5))) }
  entries = chain.entries(units)
  with_lone = copy entries + [Entry { row: chain.size, column: chain.size, value: 1.0 }]
  (own, usual) = (Plan.new(chain.size, entries), Plan.new(chain.size + 1, with_lone))

  for round in 0..24 {
    tolerance = 1e-15 * (4.0).powi(round)
    found = verdict(own, entries, tolerance, units[..chain.size])
    match (found, verdict(usual, with_lone, tolerance, units)) {
      (:solved(x), :solved(y)) => {
        if y.any(volts => volts < 0.0) { panic("{chain.name}: a voltage is negative") }

        // A matrix that can spare this tolerance is well enough conditioned for this many digits.
        if not are_near(x, y[..chain.size], 1e-15 / tolerance) {
          panic("{chain.name}: the solutions differ")
        }
      }
      (:refused(index), :refused(other)) => {
        // These can differ, since the lone unknown moves the blocks that the probes are drawn for.
        if not [index, other].all(named => chain.sound_nodes() <= named < chain.size) {
          panic("{chain.name}: a sound node was named")
        }

        if (round == 0) != chain.grounds.is_empty() {
          panic("{chain.name}: refused at {tolerance}")
        }

        return Console.print("{chain.name}: refused from {tolerance}")
      }
      else => panic("{chain.name}: the verdicts differ at {tolerance}")
    }
  }

  panic("{chain.name}: it was never refused")
}

fn check_equations(size: Int, link_at: fn(Int) -> F64) {
  var entries: List<Entry> = [Entry { row: 0, column: 0, value: 1.0 }]
  var right_side = List.filled(size, 0.0)
  for node in 0..size - 1 {
    link = link_at(node)
    entries[2 * node].value += link
    entries.push(Entry { row: node + 1, column: node, value: -link })
    entries.push(Entry { row: node + 1, column: node + 1, value: link })
    current = link * F64(node % 5 - (node + 1) % 5)
    right_side[node] += current
    right_side[node + 1] -= current
  }

  worst = residual(entries, Plan.new(size, entries).factor(entries).solve(right_side), right_side)
  if not (worst <= 1e-14) { panic("an equation is off by {worst} of its terms") }
}

fn main() {
  check_equations(20_000, node => (10.0).powi((node + 6) % 7))
  check_equations(1_000_000, node => F64(1 + node % 3))
  often = List.filled_by(100, at => 70_000 + 1_299 * at)
  for chain in [
    Chain {
      name: "grounded at its end",
      size: 1_000_000,
      decades: 1.0,
      spread: 0.0,
      grounds: [999_999],
    },
    Chain { name: "in many units", size: 200_001, decades: 2.0, spread: 30.0, grounds: [120_000] },
    Chain { name: "with unequal links", size: 200_002, decades: 6.0, spread: 6.0, grounds: often },
    Chain {
      name: "whose last segment has one node",
      size: 4_097,
      decades: 6.0,
      spread: 30.0,
      grounds: [4_096],
    },
    Chain { name: "with no ground", size: 1_000_003, decades: 6.0, spread: 30.0, grounds: [] },
  ] {
    check(chain)
  }
}
