// Solves systems of a realistic size, where quadratic work or a huge factor would show.

import cholesky { Entry, Plan }
import /support/network { Link }

// Grounds each node of a network by a unit resistor, and recovers known voltages.
fn check(name: Str, size: Int, links: [Link], most_entries: Int) {
  entries = network.grounds(size, 1.0) + network.terms(links, :link_first)
  wanted = List.filled_by(size, index => F64(index % 11))
  var right_side = copy wanted
  for (a, b, conductance) in links {
    right_side[a] += conductance * (wanted[a] - wanted[b])
    right_side[b] += conductance * (wanted[b] - wanted[a])
  }

  plan = Plan.new(size, entries)
  if plan.factor_entries > most_entries {
    panic("{name}: {plan.factor_entries} entries is too many")
  }

  factor = plan.factor(entries)
  if factor.stored_entries() != plan.factor_entries { panic("{name}: the prediction was wrong") }

  for index, value in factor.solve(right_side) {
    if (value - wanted[index]).abs() > 1e-8 { panic("{name}: unknown {index} is {value}") }
  }

  Console.print("{name}: {plan.factor_entries} entries")
}

// A long solution is checked for overflow in batches, and only the batch with this unknown has one.
fn check_overflow(size: Int, unknown: Int) {
  entries = List.filled_by(size, index => Entry { row: index, column: index, value: 1e-20 })
  factor = Plan.new(size, entries).factor(entries)
  var right_side = List.filled(size, 1.0)
  _ = factor.solve(right_side)
  right_side[unknown] = 1e300
  _ = factor.solve(right_side) catch :solution_overflow { return }
  panic("an overflow at {unknown} was missed")
}

fn grid(side: Int, dimensions: Int) -> List<Link> {
  var links = List<Link>()
  for axis in 0..dimensions {
    stride = side.pow(axis)
    for cell in 0..side.pow(dimensions) {
      if cell / stride % side > 0 { links.push((cell, cell - stride, 1.0)) }
    }
  }

  links
}

fn main() {
  check("plate", 250_000, grid(500, 2), 10_000_000)
  check("cube", 15_625, grid(25, 3), 2_600_000)
  check("chain", 1_000_000, grid(1_000_000, 1), 1_999_999)
  check("star", 1_000_000, List.filled_by(999_999, tip => (0, tip + 1, 1.0)), 1_999_999)

  // Each observation has one of 199 effects and one of another 200.
  effects = List.filled_by(2 * 500_000, at => {
    observation = at / 2
    (399 + observation, if at % 2 == 0 { observation % 199 } else { 199 + observation % 200 }, 1.0)
  })

  check("crossed effects", 500_399, effects, 1_600_000)

  // Every other unknown is fixed, and the rest make 40 cables that lie side by side.
  cables = List.filled_by(499_960, at => (2 * at, 2 * at + 80, 1.0))
  check("interleaved cables", 1_000_000, cables, 1_499_960)

  for unknown in [0, 32_768, 69_999] { check_overflow(70_000, unknown) }
}
