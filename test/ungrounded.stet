// Tells large networks with no ground from grounded ones. Here one pivot gathers the rounding of a
// great many steps.

import cholesky { Entry, Plan }
import /support/network { Link }

// The network has to fail as it is. Grounded at node 0, one amp there has to give the right voltage
// to within this fraction.
fn check(name: Str, size: Int, links: [Link], ground: F64, error: F64) {
  entries = network.summed(size, links, ground: 0.0)
  plan = Plan.new(size, entries)
  if not is_refused(plan, entries) { panic("{name}: it has no ground, and got a factor") }

  factor = plan.factor(entries + [Entry { row: 0, column: 0, value: ground }])
  volts = factor.solve(List.filled_by(size, node => if node == 0 { 1.0 } else { 0.0 }))[0]
  if (volts * ground - 1.0).abs() > error { panic("{name}: {volts} volts is wrong") }
  Console.print("{name}: {volts} volts")
}

fn is_refused(plan: Plan, entries: [Entry]) -> Bool {
  _ = plan.factor(entries) catch :failed_pivot(_, _) { return true }
  false
}

fn grid(side: Int) -> List<Link> {
  var links = List<Link>()
  for node in 0..side * side {
    if node % side > 0 { links.push((node, node - 1, 1.0)) }
    if node >= side { links.push((node, node - side, 1.0)) }
  }

  links
}

fn main() {
  check("grid", 90_000, grid(300), ground: 1e-6, error: 1e-3)
  for node in [0, 7_020, 20_100, 39_998] {
    links = grid(200) + [(node, node + 1, 1e12)]
    check("grid with a stiff link at {node}", 40_000, links, ground: 1.0, error: 1e-2)
  }

  size = 300_000
  for conductance in [0.1, 0.3, 3.0] {
    links = List.filled_by(size - 1, tip => (0, tip + 1, conductance))
    check("star of {conductance}", size, links, ground: 1.0, error: 1e-4)
  }

  // A chain this long is solved in segments. The weaker ground is close enough to the limit that
  // the chain's own method leaves it to the usual one.
  cable = List.filled_by(1_999_999, node => (node, node + 1, 0.5 + F64(node % 97) / 97.0))
  check("cable", 2_000_000, cable, ground: 1.0, error: 1e-6)
  check("cable with a weak ground", 2_000_000, cable, ground: 2.5e-8, error: 1e-2)

  // Every step updates the last node, by less and less, until that's too little to change its
  // diagonal.
  ring = List.filled_by(size, node => (node, (node + 1) % size, 1.0))
  for stiffness in [1e4, 1e6, 1e8, 1e10] {
    links = copy ring + [(size - 2, size - 1, stiffness)]
    check("ring with a link of {stiffness}", size, links, ground: 1.0, error: 1e-2)
  }

  // Closed by a weak link, every update is that small, and they come to 900 times its margins.
  weak_ring = ring[..size - 1].list() + [(0, size - 1, 5e-6), (size - 2, size - 1, 2.7e5)]
  check("ring with a weak link", size, weak_ring, ground: 1.0, error: 1e-4)
  for ground in [4e-6, 1e-7] {
    check("the same with a ground of {ground}", size, weak_ring, ground, error: 1e-3)
  }
}
