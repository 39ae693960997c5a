// Which entries are refused, and which mistake is named if there are several.

import cholesky { Entry, Plan, Problem }
import ../src/model { entries_of }

// Both of its links differ from their mirror images.
fn lopsided() -> List<Entry> {
  entries_of(List.filled_by(4, at => (at, at, 4.0)))
    + entries_of([(2, 1, 1.0), (1, 2, 2.0), (3, 0, 1.0), (0, 3, 2.0)])
}

fn lopsided_plan() -> Plan { Plan.new(4, entries_of([(2, 1, 0.0), (3, 0, 0.0)])) }

test "triangles that disagree are reported by the first such pair by column" {
  expect lopsided_plan().factor(lopsided()) fails Problem.not_symmetric(3, 0)
}

test "the first entry that's bad in itself is reported before any disagreement" {
  bad = entries_of([(3, 3, F64.nan()), (0, 1, 0.0)])
  expect lopsided_plan().factor(lopsided() + bad) fails Problem.entry_not_finite(3, 3)
  expect lopsided_plan().factor(lopsided() + bad.reversed()) fails Problem.outside_pattern(0, 1)
}

// Two stiff pairs of nodes are joined by a link of 1, and each has a ground of 1. Both triangles
// are given, but for one entry.
fn solve_without(row: Int, column: Int, stiffness: F64) -> List<F64> {
  links = [(0, 1, stiffness), (1, 2, 1.0), (2, 3, stiffness)]
  entries = entries_of(List.filled_by(4, node => (node, node, stiffness + 1.0)))
    + entries_of(links.flat_map(((a, b, link)) => [(a, b, -link), (b, a, -link)]))
  given = entries.filter(entry => (entry.row, entry.column) != (row, column))
  Plan.new(4, entries).factor(given).solve([1.0, 0.0, 0.0, 0.0])
}

test "a link that one triangle lacks passes within the tolerance, and the lower one is used" {
  (row, column, wanted) =
    each((1, 2, [2.0 / 3.0, 2.0 / 3.0, 1.0 / 3.0, 1.0 / 3.0]), (2, 1, [0.5, 0.5, 0.0, 0.0]))
  x = solve_without(row, column, 1e13)
  for node, volts in wanted { expect x[node].is_near(volts, 0.01) }
  expect solve_without(row, column, 1e11) fails Problem.not_symmetric(2, 1)
}
