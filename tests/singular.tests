import cholesky { Entry, Options, Plan }
import random { Rng }
import ../src/model { Few, entries_of }
import ../src/precise
import /support/matrices { in_units }

// Three nodes that are joined by conductances of 300 and 1, with this much from node 2 to ground.
fn three_nodes(ground: F64) -> List<Entry> {
  entries_of([
    (0, 0, 300.0),
    (1, 0, -300.0),
    (1, 1, 301.0),
    (2, 1, -1.0),
    (2, 2, 1.0),
    (2, 2, ground),
  ])
}

// Returns the index of the failed pivot, or none if the matrix factors.
fn failed_index(size: Int, entries: [Entry], options: Options = Options {}) -> Int? {
  _ = Plan.new(size, entries).factor(entries, options) catch :failed_pivot(index, _) {
    return index
  }

  none
}

test "a network with no ground fails when its conductances are unequal" {
  expect failed_index(3, three_nodes(0.0)) is some(0..=2)
}

test "a regression with an intercept and a column for every group fails" {
  entries = entries_of([(0, 0, 303.0), (1, 0, 3.0), (1, 1, 3.0), (2, 0, 300.0), (2, 2, 300.0)])
  expect failed_index(3, entries) is some(0..=2)
}

test "a network with no ground is named, and not the grounded pair beside it" {
  entries = three_nodes(0.0) + entries_of([(3, 3, 2.0), (4, 3, -1.0), (4, 4, 1.0)])
  expect failed_index(5, entries) is some(0..=2)
}

test "a network with an ordinary or a very strong ground is solved" {
  (ground, wanted) =
    each((1.0, [2.0 + 1.0 / 300.0, 2.0, 1.0]), (1e20, [1.0 + 1.0 / 300.0, 1.0, 1e-20]))
  entries = three_nodes(ground)
  for node, volts in Plan.new(3, entries).factor(entries).solve([1.0, 0.0, 0.0]) {
    expect (volts - wanted[node]).abs() <= 1e-9 * wanted[node]
  }
}

test "units don't decide whether a network has a ground" {
  units = [(2.0).powi(40), 1.0, (2.0).powi(-40)]
  expect failed_index(3, in_units(three_nodes(0.0), units)) is some(0..=2)
  expect failed_index(3, in_units(three_nodes(each(1.0, 1e20)), units)) is none
}

test "a redundant column fails when each observation is passed as entries of its own" {
  (observations, weight) = (each(1000, 3000, 10_000), each(0.1, 0.3))
  var sample = Sample { size: 3, entries: [] }
  for observation in 0..observations { sample.add([(0, 1.0), (1 + observation % 2, 1.0)], weight) }

  expect failed_index(3, sample.entries) is not none
}

test "rounding in the caller's own sums can hide a redundant column, which its terms show" {
  sum = 9.99999999999998
  summed = entries_of([(0, 0, 30.000000000000156)])
    + entries_of([1, 2, 3].flat_map(group => [(group, 0, sum), (group, group, sum)]))
  expect failed_index(4, summed) is none
  expect failed_index(4, summed, Options { pivot_tolerance: 1e-13 }) is not none

  var terms = Sample { size: 4, entries: [] }
  for observation in 0..300 { terms.add([(0, 1.0), (1 + observation % 3, 1.0)], 0.1) }
  expect failed_index(4, terms.entries) is not none
}

// The matrices below are singular by how they're built. Rounding lets few of them slip through, so
// each test draws many.
const draws = 40

type Sample { size: Int, entries: List<Entry> }

// Adds one equation's share of a least squares matrix. Its terms are (unknown, coefficient).
fn Sample.add(edit self, terms: [(Int, F64)], weight: F64) {
  for (row, a) in terms {
    for (column, b) in terms {
      if row >= column { @entries.push(Entry { row, column, value: weight * a * b }) }
    }
  }
}

// A connected network with no ground, whose conductances are powers of ten up to 10^decades.
fn network(edit rng: Rng, decades: Int) -> Sample {
  var sample = Sample { size: 3 + rng.below(28), entries: [] }
  for node in 1..sample.size {
    for _ in 0..1 + rng.below(2) {
      sample.add([(node, 1.0), (rng.below(node), -1.0)], (10.0).powi(rng.below(decades + 1)))
    }
  }

  sample
}

// A regression with an intercept, a column for every group, and a measurement that isn't redundant.
fn regression(edit rng: Rng, decades: Int) -> Sample {
  groups = 2 + rng.below(7)
  var sample = Sample { size: groups + 2, entries: [] }
  for group in 1..=groups {
    for measured in [-1.0, F64(rng.below(5))] {
      observations = (10.0).pow(F64(decades) * rng.float()).round()
      sample.add([(0, 1.0), (group, 1.0), (groups + 1, measured)], observations)
    }
  }

  sample
}

// Every equation is at right angles to one vector, whose numbers have mixed signs and sizes.
fn mechanism(edit rng: Rng, decades: Int) -> Sample {
  var sample = Sample { size: 3 + rng.below(12), entries: [] }
  var motion = List<F64>()
  for _ in 0..sample.size { motion.push(F64(2 * rng.below(10) - 9)) }
  for a in 1..sample.size {
    for _ in 0..2 {
      b = rng.below(a)
      sample.add([(a, motion[b]), (b, -motion[a])], (10.0).powi(rng.below(decades + 1)))
    }
  }

  sample
}

fn singular(edit rng: Rng) -> Sample {
  decades = [1, 3, 6, 12, 16, 30][rng.below(6)]
  match rng.below(3) {
    0 => network(edit rng, decades)
    1 => regression(edit rng, decades)
    else => mechanism(edit rng, decades)
  }
}

// A grounded network that's ordinary, or has a weak ground, a very strong one or a stiff link.
fn sound(edit rng: Rng) -> Sample {
  var sample = network(edit rng, 1)
  (ground, link) = [(1.0, 1.0), (1e-9, 1.0), (1e20, 1.0), (1.0, 1e12)][rng.below(4)]
  sample.add([(rng.below(sample.size), 1.0)], ground)
  sample.add([(0, 1.0), (1, -1.0)], link)
  sample
}

// Few of these units are powers of two, so they round the entries too.
fn Sample.in_any_units(self, edit rng: Rng) -> List<Entry> {
  var units = List<F64>()
  for _ in 0..@size { units.push((10.0).pow(200.0 * rng.float() - 100.0)) }
  in_units(@entries, units)
}

test "no singular matrix gets a factor, whatever its values and its units" (seed: u64) {
  var rng = random.new(seed)
  for _ in 0..draws {
    sample = singular(edit rng)
    expect failed_index(sample.size, sample.entries) is not none
    expect failed_index(sample.size, sample.in_any_units(edit rng)) is not none
  }
}

test "a sound matrix factors, whatever its units" (seed: u64) {
  var rng = random.new(seed)
  for _ in 0..draws {
    sample = sound(edit rng)
    expect failed_index(sample.size, sample.entries) is none
    expect failed_index(sample.size, sample.in_any_units(edit rng)) is none
  }
}

test "a supplied order neither hides a singular matrix nor fails a sound one" (seed: u64) {
  var rng = random.new(seed)
  for _ in 0..draws {
    expect not singular(edit rng).factors_in_any_order(edit rng)
    expect sound(edit rng).factors_in_any_order(edit rng)
  }
}

fn Sample.factors_in_any_order(self, edit rng: Rng) -> Bool {
  plan = Plan.with_order(@size, @entries, model.shuffled(@size, rng.next()))
  _ = plan.factor(@in_any_units(edit rng)) catch :failed_pivot(_, _) { return false }
  true
}

test "the failed pivot is in the singular part, even if zeros link it to a sound one" (seed: u64) {
  var rng = random.new(seed)
  for _ in 0..draws {
    bad = singular(edit rng)
    good = sound(edit rng)
    var entries = bad.entries + good.entries.map(entry => {
      Entry { ..entry, row: bad.size + entry.row, column: bad.size + entry.column }
    })

    for _ in 0..rng.below(3) {
      entries.push(Entry {
        row: bad.size + rng.below(good.size),
        column: rng.below(bad.size),
        value: 0.0,
      })
    }

    names = model.shuffled(bad.size + good.size, rng.next())
    renamed = entries.map(entry => {
      (a, b) = (names[entry.row], names[entry.column])
      Entry { ..entry, row: max(a, b), column: min(a, b) }
    })

    expect failed_index(names.size, renamed) is some(index) and names[..bad.size].has(index)
  }
}

// README.md's rule, by plain elimination.
fn can_spare(size: Int, triangle: [Entry], tolerance: F64) -> Bool {
  var lowered = triangle.list()
  for index, row in model.dense(size, triangle) {
    margin = tolerance * F64(row.count(value => value != 0.0)) * row[index]
    lowered.push(Entry { row: index, column: index, value: -margin })
  }

  model.first_bad_pivot(lowered, model.counting(size)) is none
}

test "a matrix factors just when it can spare its margins" (seed: u64) {
  var rng = random.new(seed), sample = singular(edit rng)
  sample.add([(rng.below(sample.size), 1.0)], 1.0)

  // These tolerances are so far above rounding that the limit is sharp.
  for power in 7..40 by 3 {
    tolerance = (0.5).powi(power)
    factors =
      failed_index(sample.size, sample.entries, Options { pivot_tolerance: tolerance }) is none
    if can_spare(sample.size, sample.entries, 1.05 * tolerance) { expect factors }
    if not can_spare(sample.size, sample.entries, 0.95 * tolerance) { expect not factors }
  }
}

// A singular matrix with one diagonal entry raised or lowered, by a fraction that's near the limit.
fn nearly_singular(edit rng: Rng) -> Sample {
  var sample = singular(edit rng)
  matrix = model.dense(sample.size, sample.entries)
  diagonal = List.filled_by(sample.size, index => matrix[index][index])
  index = if rng.chance(0.8) {
    diagonal.find_max_by(value => value) else 0
  } else {
    rng.below(sample.size)
  }

  sign = if rng.chance(0.9) { 1.0 } else { -1.0 }
  sample.add([(index, 1.0)], sign * diagonal[index] * (10.0).pow(4.0 * rng.float() - 16.0))
  sample
}

test "at the default tolerance, rounding moves the limit by less than half" (seed: u64) {
  var rng = random.new(seed)
  for _ in 0..draws {
    sample = nearly_singular(edit rng)
    entries = if rng.chance(0.5) { copy sample.entries } else { sample.in_any_units(edit rng) }
    if failed_index(sample.size, entries) is none {
      expect precise.can_spare(sample.size, entries, 0.5e-15)
    } else {
      expect not precise.can_spare(sample.size, entries, 1.5e-15)
    }
  }
}

test "a tolerance of 0 passes any positive pivot" {
  expect failed_index(3, three_nodes(0.0), Options { pivot_tolerance: 0.0 }) is none
}

test "places that are only reserved don't bring a stiff link closer to the limit" {
  var entries = entries_of([(0, 0, 1e12 + 1.0), (1, 0, -1e12), (1, 1, 1e12)])
  for other in 2..1000 {
    entries.append(entries_of([(other, other, 1.0), (other, 0, 0.0), (other, 1, 0.0)]))
  }

  expect failed_index(1000, entries) is none
}

test "drawn networks need a ground in the smallest and the largest units too" (seed: u64) {
  var rng = random.new(seed), sample = network(edit rng, 3)
  units = List.filled(sample.size, (2.0).powi(each(-525, -520, -515, -510, -500, 500)))
  expect failed_index(sample.size, in_units(sample.entries, units)) is not none
  sample.add([(0, 1.0)], 1.0)
  expect failed_index(sample.size, in_units(sample.entries, units)) is none
}

test "a network with no ground fails at both ends of a float's range" {
  unit = (2.0).powi(each(-525, -520, -515, -510, -500, 507))
  expect failed_index(3, in_units(three_nodes(0.0), [unit; 3])) is not none
  expect failed_index(3, in_units(three_nodes(1.0), [unit; 3])) is none
}

test "a matrix whose pivots are all 1 but whose inverse overflows is named by its own part" {
  // Unknown 0 is sound, and in each equation of the rest one unknown is 16 times the next.
  var sample = Sample { size: 400, entries: entries_of([(0, 0, 1.0), (1, 0, 0.0)]) }
  for unknown in 1..399 { sample.add([(unknown, 1.0), (unknown + 1, -16.0)], 1.0) }
  sample.add([(399, 1.0)], 1.0)
  expect failed_index(400, sample.entries) is some(1..=399)
}
