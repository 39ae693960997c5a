// Factors a solid mesh in a nested dissection order, and again in the order that a plan listed.
// test/dissection.sh runs it.

import cholesky { Entry, Plan }
import /support/checks { check }
import /support/mesh { Mesh }

const cube = Mesh { sides: [31, 31, 31] }
const size = cube.size()

fn check_dissection(entries: [Entry]) {
  order = cube.dissected()
  check(
    order[..6] == [0, 2, 1, 62, 64, 63] and order[size - 1] == 15_375,
    "the order is the known one",
  )

  plan = Plan.with_order(size, entries, order)
  factor = plan.factor(entries)
  check(plan.elimination_order() == order, "the plan lists the order back")
  check(plan.factor_entries == 8_376_197, "the prediction is right")
  check(factor.stored_entries() == 8_376_197, "the factor stores what was predicted")
  check(factor.log_determinant().is_near(97_380.339178017, 9.7e-8), "the log determinant is right")
}

fn answers(plan: Plan, entries: [Entry]) -> List<u64> {
  check(plan.factor_entries == 15_144_090, "the prediction is minimum degree's")
  factor = plan.factor(entries)
  numbers =
    factor.solve(List.filled(size, 1.0)) + factor.inverse().variances() + [factor.log_determinant()]
  numbers.map(number => number.bits())
}

fn main() {
  entries = cube.entries(27.0, 1.0)
  check_dissection(entries)

  first = Plan.new(size, entries)
  again = Plan.with_order(size, entries, first.elimination_order())
  check(answers(again, entries) == answers(first, entries), "the same order gives the same bits")
  Console.print("the supplied orders are right")
}
