// Slow and obvious versions for the tests to compare with, and matrices to try them on. They use
// nothing of the package's but Entry.

import math
import random
import ./pattern { Entry }

pub type Few = Int where 0 <= it <= 24

pub fn entries_of(triples: [(Int, Int, F64)]) -> List<Entry> {
  triples.map(((row, column, value)) => Entry { row, column, value })
}

// Returns the rows of each column of the factor, by step, if the unknowns are eliminated in this
// order. Eliminating one links all of its later neighbors to each other.
pub fn factor_rows(entries: [Entry], order: [Int]) -> List<List<Int>> {
  size = order.size
  var linked = List.filled(size, List.filled(size, false))
  for entry in entries {
    a = order.find(entry.row) else panic("the order lacks a row")
    b = order.find(entry.column) else panic("the order lacks a column")
    linked[a][b] = true
    linked[b][a] = true
  }

  List.filled_by(size, step => {
    var rows: List<Int> = [step]
    for row in step + 1..size {
      if linked[row][step] { rows.push(row) }
    }

    for a in rows {
      for b in rows { linked[a][b] = true }
    }

    rows
  })
}

pub fn counting(size: Int) -> List<Int> { List.filled_by(size, index => index) }

pub fn shuffled(size: Int, seed: u64) -> List<Int> {
  var rng = random.new(seed), order = counting(size)
  rng.shuffle(edit order)
  order
}

// Returns the lower triangle of a positive definite matrix, with anything from no links to most.
pub fn random_matrix(size: Int, seed: u64) -> List<Entry> {
  var rng = random.new(seed), entries = List<Entry>(), diagonal = List.filled(size, 0.5)
  density = rng.float().powi(3)
  for row in 0..size {
    for column in 0..row {
      if not rng.chance(density) { continue }
      value = 2.0 * rng.float() - 1.0
      entries.push(Entry { row, column, value })
      diagonal[row] += value.abs()
      diagonal[column] += value.abs()
    }
  }

  for index, value in diagonal { entries.push(Entry { row: index, column: index, value }) }
  rng.shuffle(edit entries)
  entries
}

// Returns a positive definite matrix whose hub is linked to every other unknown.
pub fn star(size: Int, hub: Int) -> List<Entry> {
  var entries: List<Entry> = [Entry { row: hub, column: hub, value: F64(size) }]
  for index in 0..size {
    if index == hub { continue }
    entries.push(Entry { row: index, column: index, value: 2.0 })
    entries.push(Entry { row: max(index, hub), column: min(index, hub), value: -1.0 })
  }

  entries
}

// Returns the lower triangle of README.md's example, [[hub, 1, 1], [1, 2, 0], [1, 0, 2]].
pub fn small_star(hub: F64) -> List<Entry> {
  entries_of([(0, 0, hub), (1, 0, 1.0), (1, 1, 2.0), (2, 0, 1.0), (2, 2, 2.0)])
}

// Returns the lower triangle of the heat equation on a box of cells, which is positive definite.
pub fn grid(width: Int, height: Int, depth: Int = 1) -> List<Entry> {
  var entries = List<Entry>()
  for row in 0..width * height * depth {
    entries.push(Entry { row, column: row, value: 6.5 })
    for (stride, length) in [(1, width), (width, height), (width * height, depth)] {
      if row / stride % length > 0 {
        entries.push(Entry { row, column: row - stride, value: -1.0 })
      }
    }
  }

  entries
}

// Returns the lower triangle of a line of nodes that's grounded at its first, with its entries in
// the order of their slots. Link i joins nodes i and i + 1.
pub fn line(ground: F64, links: [F64]) -> List<Entry> {
  var entries = entries_of([(0, 0, ground)])
  for node, link in links {
    entries[2 * node].value += link
    entries.append(entries_of([(node + 1, node, -link), (node + 1, node + 1, link)]))
  }

  entries
}

// Returns the lower triangle of a time series' precision matrix. Its determinant is 3/4, and its
// inverse is 4/3 on the diagonal and 2/3 beside it.
pub fn time_series(size: Int) -> List<Entry> {
  List.filled_by(2 * size - 1, slot => {
    value = if slot % 2 == 1 { -0.5 } else if 0 < slot < 2 * size - 2 { 1.25 } else { 1.0 }
    Entry { row: (slot + 1) / 2, column: slot / 2, value }
  })
}

// Returns powers of two, which round nothing, from 2^-most to 2^most.
pub fn any_units(size: Int, most: Int, seed: u64) -> List<F64> {
  var rng = random.new(seed), units = List<F64>()
  for _ in 0..size { units.push((2.0).powi(rng.below(2 * most + 1) - most)) }
  units
}

// Returns the lower triangle of a chain, with its entries in the order of their slots. It may be
// sound, singular, indefinite or anywhere between. Its links have either sign and may be very
// unequal, a few may be 0, its grounds are anywhere, and each unknown has a unit of its own.
pub fn any_chain(size: Int, seed: u64) -> List<Entry> {
  var rng = random.new(seed), sums = List.filled(2 * size - 1, 0.0)
  decades = [0.0, 1.0, 3.0, 8.0, 20.0][rng.below(5)]
  (breaks, flips) = ([0.0, 0.0, 2.0][rng.below(3)], [0.0, 0.5][rng.below(2)])
  is_smooth = rng.chance(0.3)
  for step in 0..size - 1 {
    if rng.chance(breaks / F64(size)) { continue }
    link = (10.0).pow(
      decades * if is_smooth { (F64(step) * 7.0 / F64(size)).sin() / 2.0 } else { rng.float() }
    )
    sums[2 * step + 1] = if rng.chance(flips) { link } else { -link }
    sums[2 * step] += link
    sums[2 * step + 2] += link
  }

  ungrounded = copy sums
  weakest = [2.0, 10.0, 17.0][rng.below(3)]
  for _ in 0..[0, 1, 1, 2, 8, size, 10 * size][rng.below(7)] {
    step = if rng.chance(0.2) { (size - 1) * rng.below(2) } else { rng.below(size) }
    sums[2 * step] += max(ungrounded[2 * step], 1.0) * (10.0).pow(1.0 - weakest * rng.float())
  }

  if rng.chance(0.1) {
    sums[2 * rng.below(size)] *= 1.0 - (10.0).pow(-15.0 * rng.float())
  }

  spread = [0.0, 0.0, 3.0, 12.0, 22.0, 100.0][rng.below(6)]
  var units = List<F64>()
  for _ in 0..size { units.push((10.0).pow(spread * (2.0 * rng.float() - 1.0))) }
  List.filled_by(sums.size, slot => {
    (row, column) = ((slot + 1) / 2, slot / 2)
    Entry { row, column, value: sums[slot] * units[row] * units[column] }
  })
}

// Returns a right-hand side for a chain, in its units. It may be rough, have one sign, be nearly
// all zeros, or cancel so that the solution is rough or has long runs of zeros.
pub fn any_right_side(chain: [Entry], seed: u64) -> List<F64> {
  var rng = random.new(seed), right_side = List<F64>(), x = List<F64>()
  (size, kind) = ((chain.size + 1) / 2, rng.below(5))
  for step in 0..size {
    unit = chain[2 * step].value.abs().sqrt()
    draw = match kind {
      0 => rng.float()
      1 => F64(Int(step == size / 3) - Int(step == size / 2))
      2 => if step * 4 / size % 2 == 0 { 0.0 } else { rng.float() }
      else => rng.float() - 0.5
    }

    right_side.push(draw * unit)
    x.push(draw / unit)
  }

  if kind is 2 | 3 { multiply(chain, x) } else { right_side }
}

// Returns the size of the factor if each step takes an unknown that has the fewest neighbors.
pub fn exact_minimum_degree_entries(size: Int, entries: [Entry]) -> Int {
  var neighbors = Map.of(counting(size), unknown => (unknown, Set.of([unknown]))), total = 0
  for entry in entries {
    neighbors.get_or_insert(entry.row, Set()).add(entry.column)
    neighbors.get_or_insert(entry.column, Set()).add(entry.row)
  }

  while neighbors.keys().min_by(unknown => neighbors.get(unknown)?.size else 0) is some(pivot) {
    clique = neighbors.swap_remove(pivot) else panic("the pivot is a key")
    total += clique.size
    for member in clique {
      if edit neighbors.get(member) is some(others) {
        others.add_all(clique)
        _ = others.swap_remove(pivot)
      }
    }
  }

  total
}

// Returns the whole matrix that one triangle stands for.
pub fn dense(size: Int, triangle: [Entry]) -> List<List<F64>> {
  var matrix = List.filled(size, List.filled(size, 0.0))
  for entry in triangle {
    matrix[entry.row][entry.column] += entry.value
    if entry.row != entry.column { matrix[entry.column][entry.row] += entry.value }
  }

  matrix
}

// Eliminates the unknowns in this order, and returns the first whose pivot isn't positive, with it.
pub fn first_bad_pivot(triangle: [Entry], order: [Int]) -> (Int, F64)? {
  var matrix = dense(order.size, triangle)
  for step, unknown in order {
    pivot = matrix[unknown][unknown]
    if pivot <= 0.0 { return (unknown, pivot) }
    for row in order[step + 1..] {
      for column in order[step + 1..] {
        matrix[row][column] -= matrix[row][unknown] * matrix[unknown][column] / pivot
      }
    }
  }

  none
}

// Returns the Cholesky factor, by step, if the unknowns are eliminated in this order.
pub fn factor(triangle: [Entry], order: [Int]) -> List<List<F64>> {
  matrix = dense(order.size, triangle)
  var l = List<List<F64>>()
  for i, unknown in order {
    var row = List<F64>()
    for j in 0..i {
      row.push((matrix[unknown][order[j]] - math.dot(row, l[j][..j])) / l[j][j])
    }

    row.push((matrix[unknown][unknown] - math.dot(row, row)).sqrt())
    l.push(row)
  }

  l
}

// Returns the whole inverse, by Gauss-Jordan elimination.
pub fn inverse(size: Int, triangle: [Entry]) -> List<List<F64>> {
  var matrix = dense(size, triangle)
  for step in 0..size {
    pivot = replace(edit matrix[step][step], 1.0)
    line = matrix[step].map(value => value / pivot)
    for row, edit other in matrix {
      multiplier = replace(edit other[step], 0.0)
      if row == step or multiplier == 0.0 { continue }
      for column, value in line { other[column] -= multiplier * value }
    }

    matrix[step] = line
  }

  matrix
}

// Multiplies the matrix that one triangle stands for by a vector.
pub fn multiply(triangle: [Entry], x: [F64]) -> List<F64> {
  var product = List.filled(x.size, 0.0)
  for entry in triangle {
    product[entry.row] += entry.value * x[entry.column]
    if entry.row != entry.column { product[entry.column] += entry.value * x[entry.row] }
  }

  product
}

// Says whether each equation holds to this fraction of the sum of its terms' sizes. A solution may
// die away past the smallest float, so an unknown or a sum counts as at least 1e-300.
pub fn meets_equations(triangle: [Entry], x: [F64], right_side: [F64], fraction: F64) -> Bool {
  found = multiply(triangle, x)
  sizes = multiply(
    triangle.map(entry => Entry { ..entry, value: entry.value.abs() }),
    x.map(value => max(value.abs(), 1e-300)),
  )

  counting(x.size).all(row => {
    (found[row] - right_side[row]).abs()
      <= fraction * max(sizes[row] + right_side[row].abs(), 1e-300)
  })
}
