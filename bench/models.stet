// Times four models the way that a caller uses them. Each is planned once, factored with 10 sets of
// values, and solved for 5 right-hand sides after each. Name some of them to time only those.
// Add `inverse` to time each factor's log determinant, its inverse and a trace too.

import cholesky { Entry, Factor, Plan }
import random { Rng }
import /support/residual { residual }

const value_sets = 10
const right_sides = 5

table Model | size: Int {
  grid      | 700 * 700
  truss     | 3 * 20 * 20 * 20
  mixed     | 60_000 + 1_500
  cable     | 2_000_000
}

// Adds a model's entries. Their places are always the same, and their values are drawn.
fn Model.add_entries(self, edit entries: List<Entry>, edit rng: Rng) {
  match self {
    :grid => add_grid(edit entries, edit rng, 700)
    :truss => add_truss(edit entries, edit rng, 20)
    :mixed => add_observations(edit entries, edit rng, 60_000, 1_500, 300_000)
    :cable => add_cable(edit entries, edit rng, 2_000_000)
  }
}

// Adds a resistor between node a and an earlier node b.
fn add_resistor(edit entries: List<Entry>, a: Int, b: Int, conductance: F64) {
  entries.push(Entry { row: a, column: a, value: conductance })
  entries.push(Entry { row: b, column: b, value: conductance })
  entries.push(Entry { row: a, column: b, value: -conductance })
}

// A power grid, with a grounded pad at every 50th node each way.
fn add_grid(edit entries: List<Entry>, edit rng: Rng, side: Int) {
  for y in 0..side {
    for x in 0..side {
      node = y * side + x
      if x > 0 {
        add_resistor(edit entries, node, node - 1, 0.5 + rng.float())
      }

      if y > 0 {
        add_resistor(edit entries, node, node - side, 0.5 + rng.float())
      }

      if x % 50 == 0 and y % 50 == 0 {
        entries.push(Entry { row: node, column: node, value: 100.0 })
      }
    }
  }
}

// The bars from a joint: three edges, and both braces of three faces.
const bars = [
  [1, 0, 0],
  [0, 1, 0],
  [0, 0, 1],
  [1, 1, 0],
  [1, -1, 0],
  [1, 0, 1],
  [1, 0, -1],
  [0, 1, 1],
  [0, 1, -1],
]

// A space truss, whose base is held by stiff springs.
fn add_truss(edit entries: List<Entry>, edit rng: Rng, side: Int) {
  for joint in 0..side * side * side {
    (x, y, z) = (joint % side, joint / side % side, joint / (side * side))
    for bar in bars {
      if not (x + bar[0] < side and 0 <= y + bar[1] < side and 0 <= z + bar[2] < side) { continue }
      other = joint + bar[0] + side * (bar[1] + side * bar[2])
      add_bar(edit entries, joint, other, bar, 0.5 + rng.float())
    }

    if z == 0 {
      for unknown in 3 * joint..3 * joint + 3 {
        entries.push(Entry { row: unknown, column: unknown, value: 1e3 })
      }
    }
  }
}

// Adds a bar's whole stiffness matrix, which is 6 by 6.
fn add_bar(edit entries: List<Entry>, a: Int, b: Int, direction: [Int; 3], stiffness: F64) {
  scale = stiffness / F64(direction.sum(step => step * step))
  for (from, to, sign) in [(a, a, 1), (a, b, -1), (b, a, -1), (b, b, 1)] {
    for i in 0..3 {
      for j in 0..3 {
        value = scale * F64(sign * direction[i] * direction[j])
        entries.push(Entry { row: 3 * from + i, column: 3 * to + j, value })
      }
    }
  }
}

// A mixed model, in which each observation has a random subject and a random item.
fn add_observations(
  edit entries: List<Entry>,
  edit rng: Rng,
  subjects: Int,
  items: Int,
  observations: Int,
) {
  precision = 0.5 + rng.float()
  for effect in 0..subjects + items {
    entries.push(Entry { row: effect, column: effect, value: precision })
  }

  var design = random.new(7)
  for _ in 0..observations {
    subject = design.below(subjects)
    item = subjects + design.below(items)
    weight = 0.5 + rng.float()
    entries.push(Entry { row: subject, column: subject, value: weight })
    entries.push(Entry { row: item, column: item, value: weight })
    entries.push(Entry { row: item, column: subject, value: weight })
  }
}

// A cable that's grounded at its first node.
fn add_cable(edit entries: List<Entry>, edit rng: Rng, nodes: Int) {
  entries.push(Entry { row: 0, column: 0, value: 1.0 })
  for node in 1..nodes {
    add_resistor(edit entries, node, node - 1, 0.5 + rng.float())
  }
}

// Prints the time that a model spends in the package, and returns it.
fn run(model: Model, is_inverted: Bool) -> Duration {
  var rng = random.new(1), entries = List<Entry>(), right_side = List.filled(model.size, 0.0)
  model.add_entries(edit entries, edit rng)

  var started = Clock.monotonic()
  plan = Plan.new(model.size, entries)
  planning = Clock.monotonic() - started

  var factoring = 0s, solving = 0s, error = 0.0, inverting = InverseTimes {}
  for set in 0..value_sets {
    entries.clear()
    model.add_entries(edit entries, edit rng)
    started = Clock.monotonic()
    factor = plan.factor(entries)
    factoring += Clock.monotonic() - started

    for side in 0..right_sides {
      for edit value in right_side { value = rng.float() }
      started = Clock.monotonic()
      x = factor.solve(right_side)
      solving += Clock.monotonic() - started
      if set == 0 and side == 0 { error = residual(entries, x, right_side) }
    }

    if is_inverted { inverting.add(factor, entries) }
  }

  Console.print("{model.name}: {plan.factor_entries} entries, and a residual of {error}")
  Console.print("  plan {planning.ms()} ms, factor {factoring.ms()} ms, solve {solving.ms()} ms")
  if is_inverted { Console.print("  {inverting}") }
  planning + factoring + solving + inverting.determinant + inverting.inverse + inverting.trace
}

type InverseTimes { determinant: Duration = 0s, inverse: Duration = 0s, trace: Duration = 0s }

InverseTimes is Shown {
  fn text(self) -> Text {
    "log determinant {@determinant.ms()} ms, inverse {@inverse.ms()} ms, trace {@trace.ms()} ms"
  }
}

fn InverseTimes.add(edit self, factor: Factor, entries: [Entry]) {
  started = Clock.monotonic()
  determinant = factor.log_determinant()
  determined = Clock.monotonic()
  inverse = factor.inverse()
  inverted = Clock.monotonic()
  trace = inverse.trace(entries)
  @trace += Clock.monotonic() - inverted
  @inverse += inverted - determined
  @determinant += determined - started

  size = F64(inverse.variances().size)
  if not (determinant.is_finite() and trace.is_near(size, 1e-8 * size)) { panic("a wrong answer") }
}

fn main() -> u8 {
  var models = List<Model>()
  for name in Env.args() {
    if name == "inverse" { continue }
    model = Model.all.first_where(known => name == known.name) else {
      Log.line("usage: models [grid] [truss] [mixed] [cable] [inverse]")
      return 2
    }

    models.push(model)
  }

  if models.is_empty() { models.extend(Model.all) }
  var total = 0s
  for model in models { total += run(model, Env.args().has("inverse")) }
  Console.print("{total.ms()} ms in all")
  0
}
