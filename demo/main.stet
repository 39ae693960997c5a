// A program that uses the package. A current of 1 amp flows into a star of resistors, and out
// through the ground at one of its tips. It finds the voltages for several strengths of that
// ground.

import cholesky { Entry, Plan }

const names = ["center", "north", "east", "south", "west"]

// Each resistor adds its conductance to the diagonal at both ends. Entries at one place are summed.
fn network(grounding: F64) -> List<Entry> {
  var entries: List<Entry> = [Entry { row: 1, column: 1, value: grounding }]
  for tip in 1..names.size {
    entries.push(Entry { row: 0, column: 0, value: 0.5 })
    entries.push(Entry { row: tip, column: tip, value: 0.5 })
    entries.push(Entry { row: tip, column: 0, value: -0.5 })
  }

  entries
}

fn main() {
  plan = Plan.new(names.size, network(1.0))
  Console.print(
    "a factor takes {plan.factor_entries} numbers, down from {plan.original_order_entries}"
  )

  for grounding in [1.0, 0.25, 0.0] {
    factor = plan.factor(network(grounding)) catch :failed_pivot(index, _) {
      Console.print("grounding {grounding}: nothing fixes the voltage of the {names[index]} node")
      continue
    }

    volts = factor.solve([0.0, 0.0, 0.0, 0.0, 1.0])
    Console.print("grounding {grounding}: {volts.map(value => value.to_fixed(2)).join(" ")}")
  }
}
