// Checks that a model's time depends on how much arithmetic its factor needs, and on little else.
// Each numbering is compared with a shuffled one that the package orders, and each set of values
// with ordinary ones. test/speed.sh runs this on one core, whose own time is counted, so that other
// programs hardly change the result.

import cholesky { Entry, Plan }
import random { Rng }
import unix { Process }
import /support/checks { check }
import /support/matrices { in_units, renumbered }
import /support/mesh { Mesh }
import /support/series { Network }

type Cost { products: F64, factor: F64, inverse: F64 }

fn milliseconds() -> F64 { F64(Process.read_clock(:thread)) / 1e6 }

fn cost_of(plan: Plan, entries: [Entry]) -> Cost {
  var counts = List.filled(plan.size(), 0.0)
  for entry in plan.factor(entries).entries() { counts[entry.column] += 1.0 }

  var cost = Cost { products: counts.sum(count => count * count), factor: 1e9, inverse: 1e9 }
  for _ in 0..3 {
    started = milliseconds()
    factor = plan.factor(entries)
    factored = milliseconds()
    _ = factor.inverse()
    cost.inverse = min(cost.inverse, milliseconds() - factored)
    cost.factor = min(cost.factor, factored - started)
  }

  cost
}

// The machine's own speed varies too, so this allows three times as long where two would do.
fn check_cost(name: Str, cost: Cost, usual: Cost) {
  work = max(1.0, cost.products / usual.products)
  (factor, inverse) = (cost.factor / usual.factor / work, cost.inverse / usual.inverse / work)
  Console.print(
    "{name}: {factor.to_fixed(1)} times as long to factor, and {inverse.to_fixed(1)} to invert"
  )
  check(factor <= 3.0 and inverse <= 3.0, "{name} is about as quick as usual")
}

type Numbering = in_turn | from_both_ends | by_distance | dissected

fn Numbering.order(self, box: Mesh, entries: [Entry]) -> List<Int> {
  size = box.size()
  match self {
    :in_turn => box.in_turn()
    :from_both_ends => box.in_turn().map(at => if at % 2 == 0 { at / 2 } else { size - 1 - at / 2 })
    :by_distance => nearest_first(size, entries).reversed()
    :dissected => box.dissected()
  }
}

// Lists the unknowns by their distance from the first, as Cuthill and McKee do.
fn nearest_first(size: Int, entries: [Entry]) -> List<Int> {
  var neighbors = List.filled(size, List<Int>()), listed = Set.of([0]), order: List<Int> = [0]
  for entry in entries {
    neighbors[entry.row].push(entry.column)
    neighbors[entry.column].push(entry.row)
  }

  for at in 0..size {
    for other in neighbors[order[at]] {
      if not listed.has(other) { order.push(other) }
      listed.add(other)
    }
  }

  order
}

fn check_numberings(edit rng: Rng) {
  for round in 0..4 {
    sides = if round < 2 { [12, 12, 60] } else { [20, 20, 20] }
    box = Mesh {
      sides: [sides[0] + rng.below(5), sides[1] + rng.below(5), sides[2] + rng.below(9)],
    }

    entries = if round % 2 == 0 { box.entries(7.0) } else { box.entries(27.0, 1.0) }
    shuffled = renumbered(entries, box.shuffled())
    usual = cost_of(Plan.new(box.size(), shuffled), shuffled)

    for numbering in Numbering.all {
      numbered = renumbered(entries, numbering.order(box, entries))
      plan = Plan.with_order(box.size(), numbered, box.in_turn())
      check_cost("{box.sides}, {numbering}", cost_of(plan, numbered), usual)
    }
  }
}

// The diagonal outweighs the links by up to 1e40. The units are ordinary, all huge, all tiny or
// mixed.
fn check_values(edit rng: Rng) {
  box = Mesh { sides: [22, 24, 26] }
  for order in [Plan.new(box.size(), box.entries(7.0)).elimination_order().list(), box.in_turn()] {
    plan = Plan.with_order(box.size(), box.entries(7.0), order)
    usual = cost_of(plan, box.entries(7.0))
    for (lowest, highest) in [(0, 0), (400, 400), (-480, -480), (-480, 400)] {
      diagonal = (10.0).pow(4.0 * (10.0).pow(rng.float()))
      var units = List<F64>()
      for _ in 0..box.size() {
        units.push((2.0).powi(lowest + rng.below(highest - lowest + 1)))
      }

      check_cost(
        "a diagonal of 1e{diagonal.log10().round()} in units of 2^{lowest} to 2^{highest}",
        cost_of(plan, in_units(box.entries(diagonal), units)),
        usual,
      )
    }
  }
}

// Planning in a supplied order takes time in proportion to the factor, so finding the order should
// take no more than some times as long.
fn check_planning_time(name: Str, entries: [Entry], order: [Int]) {
  started = milliseconds()
  _ = Plan.with_order(order.size, entries, order)
  supplied = milliseconds()
  _ = Plan.new(order.size, entries)
  ratio = (milliseconds() - supplied) / (supplied - started)
  Console.print("{name}: {ratio.to_fixed(1)} times as long to plan")
  check(ratio <= 10.0, "{name} is quick to plan")
}

fn check_planning(edit rng: Rng) {
  for round in 0..6 {
    (steps, effects) =
      (100_000 + rng.below(100_000), (100 << (round / 2)) + rng.below(100 << (round / 2)))
    Network { name, entries, order, .. } = series.seasonal(
      steps,
      effects,
      step => if round % 2 == 0 { step % effects } else { rng.below(effects) },
    )
    check_planning_time(name, entries, order)
  }
}

// Every unknown is crowded, and ordering those by their degrees would take cubic time.
fn check_crossed_effects(edit rng: Rng) {
  var entries = List<Entry>()
  for _ in 0..3_000_000 {
    entries.push(Entry { row: 3000 + rng.below(3000), column: rng.below(3000), value: 1.0 })
  }

  check_planning_time("crossed effects", entries, List.filled_by(6000, level => level))
}

fn main() {
  var rng = random.new(1)
  check_numberings(edit rng)
  check_values(edit rng)
  check_planning(edit rng)
  check_crossed_effects(edit rng)
}
