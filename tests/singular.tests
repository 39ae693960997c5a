import cholesky { Entry, Plan }
import ../src/model { entries_of }

// Three nodes that are joined by conductances of 300 and 1, with this much from node 2 to ground.
fn three_nodes(ground: F64) -> List<Entry> {
  entries_of([
    (0, 0, 300.0),
    (1, 0, -300.0),
    (1, 1, 301.0),
    (2, 1, -1.0),
    (2, 2, 1.0),
    (2, 2, ground),
  ])
}

// Multiplies each unknown's row and column by its unit.
fn in_units(entries: [Entry], units: [F64]) -> List<Entry> {
  entries.map(entry => Entry {
    ..entry,
    value: entry.value * units[entry.row] * units[entry.column],
  })
}

// Returns the index of the failed pivot, or none if the matrix factors.
fn failed_index(size: Int, entries: [Entry]) -> Int? {
  _ = Plan.new(size, entries).factor(entries) catch :failed_pivot(index, _) { return index }
  none
}

test "a network with no ground fails when its conductances are unequal" {
  expect failed_index(3, three_nodes(0.0)) is some(0..=2)
}

test "a regression with an intercept and a column for every group fails" {
  entries = entries_of([(0, 0, 303.0), (1, 0, 3.0), (1, 1, 3.0), (2, 0, 300.0), (2, 2, 300.0)])
  expect failed_index(3, entries) is some(0..=2)
}

test "a network with no ground is named, and not the grounded pair beside it" {
  entries = three_nodes(0.0) + entries_of([(3, 3, 2.0), (4, 3, -1.0), (4, 4, 1.0)])
  expect failed_index(5, entries) is some(0..=2)
}

test "a network with an ordinary or a very strong ground is solved" {
  (ground, wanted) =
    each((1.0, [2.0 + 1.0 / 300.0, 2.0, 1.0]), (1e20, [1.0 + 1.0 / 300.0, 1.0, 1e-20]))
  entries = three_nodes(ground)
  for node, volts in Plan.new(3, entries).factor(entries).solve([1.0, 0.0, 0.0]) {
    expect (volts - wanted[node]).abs() <= 1e-9 * wanted[node]
  }
}

test "units don't decide whether a network has a ground" {
  units = [(2.0).powi(40), 1.0, (2.0).powi(-40)]
  expect failed_index(3, in_units(three_nodes(0.0), units)) is some(0..=2)
  expect failed_index(3, in_units(three_nodes(each(1.0, 1e20)), units)) is none
}
