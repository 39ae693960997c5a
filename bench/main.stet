// Times planning, factoring, solving and inverting. It takes a shape and a size, as in "plate
// 1000".

import cholesky { Entry, Plan }
import random
import /support/residual { residual }

// The heat equation on a square or a cube of cells.
fn grid(side: Int, dimensions: Int) -> List<Entry> {
  var entries = List<Entry>()
  for cell in 0..side.pow(dimensions) {
    entries.push(Entry { row: cell, column: cell, value: F64(2 * dimensions) })
    for axis in 0..dimensions {
      stride = side.pow(axis)
      if cell / stride % side > 0 {
        entries.push(Entry { row: cell, column: cell - stride, value: -1.0 })
      }
    }
  }

  entries
}

// A grounded network of resistors, where each node is joined to some earlier ones that `pick`
// chooses.
fn network(size: Int, links: Int, pick: fn(Int, Int) -> Int) -> List<Entry> {
  var entries = List<Entry>(), diagonal = List.filled(size, 0.1)
  for node in 1..size {
    for link in 0..min(links, node) {
      other = pick(node, link)
      entries.push(Entry { row: node, column: other, value: -1.0 })
      diagonal[node] += 1.0
      diagonal[other] += 1.0
    }
  }

  for node, value in diagonal { entries.push(Entry { row: node, column: node, value }) }
  entries
}

// A statistical model: after 200 shared effects for each factor, each unknown has one of each.
fn effects(size: Int, factors: Int) -> List<Entry> {
  var rng = random.new(1)
  network(size, factors, (node, link) => rng.below(min(node, 200 * (link + 1))))
}

fn matrix(shape: Str, n: Int) -> (Int, List<Entry>)? {
  var rng = random.new(1)
  match shape {
    "plate" => (n * n, grid(n, 2))
    "cube" => (n * n * n, grid(n, 3))
    "chain" => (n, grid(n, 1))
    "band" => (n, network(n, 50, (node, link) => node - link - 1))
    "dense" => (n, network(n, n, (_, link) => link))
    "hubs" => (n, network(n, 3, (_, link) => link))
    "nested" => (n, effects(n, 1))
    "crossed" => (n, effects(n, 2))
    "random" => (n, network(n, 2, (node, _) => rng.below(node)))
    else => none
  }
}

fn main() -> u8 {
  usage = "usage: bench plate|cube|chain|band|dense|hubs|nested|crossed|random SIZE"
  [shape, number] = Env.args() else {
    Log.line("{usage}")
    return 2
  }

  n = Size.of(number.to_int() else -1) else {
    Log.line("{usage}")
    return 2
  }

  (size, entries) = matrix(shape, n) else {
    Log.line("{usage}")
    return 2
  }

  right_side = List.filled_by(size, index => F64(1 + index % 7))

  started = Clock.monotonic()
  plan = Plan.new(size, entries)
  planned = Clock.monotonic()
  factor = plan.factor(entries)
  factored = Clock.monotonic()
  x = factor.solve(right_side)
  solved = Clock.monotonic()
  inverse = factor.inverse()
  inverted = Clock.monotonic()

  Console.print("{size} unknowns, and a relative residual of {residual(entries, x, right_side)}")
  Console.print(
    "{plan.factor_entries} entries, or {plan.original_order_entries} without reordering"
  )
  Console.print("plan {(planned - started).ms()} ms")
  Console.print("factor {(factored - planned).ms()} ms")
  Console.print("solve {(solved - factored).ms()} ms")
  Console.print("inverse {(inverted - solved).ms()} ms, and a trace of {inverse.trace(entries)}")
  0
}
