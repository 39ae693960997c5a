// Checks that models with heavily linked unknowns get at most twice the entries of a simple order,
// however they're numbered. test/heavy_links.sh runs it.

import cholesky { Plan }
import random { Rng }
import /support/checks { check }
import /support/matrices { renumbered }
import /support/series { Network }

fn check_fill(network: Network, edit rng: Rng) {
  Network { name, size, entries, order } = network
  simple = Plan.with_order(size, entries, order).factor_entries
  var numbering = copy order
  rng.shuffle(edit numbering)
  for numbered in [copy entries, renumbered(entries, numbering)] {
    found = Plan.new(size, numbered).factor_entries
    Console.print("{name}: {found} entries, and {simple} in a simple order")
    check(found <= 2 * simple, "{name} has little fill")
  }
}

fn main() {
  var rng = random.new(1)
  for round in 0..12 {
    (steps, effects) = (100_000 + rng.below(200_000), 2 + rng.below(70))
    seasonal = series.seasonal(steps, effects, step => {
      match round % 3 {
        0 => step % effects
        1 => step / 7 % effects
        else => rng.below(effects)
      }
    })

    check_fill(seasonal, edit rng)

    (variables, times, density) =
      (100 + rng.below(200), 6 + rng.below(14), [1.0, 0.95, 0.8][round % 3])
    check_fill(series.over_time(variables, times, () => rng.chance(density)), edit rng)
  }
}
