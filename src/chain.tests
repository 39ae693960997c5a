import random
import ./model { Few }
import ./pattern { Entry }
import ./precise

// Returns the entries of a chain that has these sums, in the order of its slots.
pub fn entries_of(sums: [F64]) -> List<Entry> {
  List.filled_by(sums.size, slot => Entry {
    row: (slot + 1) / 2,
    column: slot / 2,
    value: sums[slot],
  })
}

// Its links have either sign or are 0, and it has from a weak ground to a strong one at each node.
pub fn random_chain(size: Int, seed: u64) -> List<F64> {
  var rng = random.new(seed), sums = List.filled(2 * size - 1, 0.0)
  ground = [0.01, 1.0, 1e30][rng.below(3)]
  for step in 0..size {
    sums[2 * step] += ground
    if step + 1 == size or rng.chance(0.1) { continue }
    link = 2.0 * rng.float() - 1.0
    sums[2 * step + 1] = link
    sums[2 * step] += link.abs()
    sums[2 * step + 2] += link.abs()
  }

  sums
}

test "the factor is plain elimination's" (extra: Few, seed: u64) {
  var values = random_chain(1 + extra, seed)
  wanted = model.factor(entries_of(values), model.counting(1 + extra))
  expect try_factor(edit values, 1e-15)

  var count = 0
  each_entry(values, (row, column, value) => {
    expect (value - wanted[row][column]).abs() <= 1e-13 * value.abs()
    count += 1
  })

  expect count == values.size
}

fn is_taken(entries: [Entry], tolerance: F64) -> Bool {
  var values = entries.map(entry => entry.value)
  try_factor(edit values, tolerance)
}

test "a chain is only taken well inside the limit, and always far inside it" (seed: u64) {
  var rng = random.new(seed)
  size = 1 + rng.below([8, 80, 400][rng.below(3)])
  entries = model.any_chain(size, rng.next())

  // The limit is between this and twice this.
  limit = precise.limit(size, entries)
  expect not is_taken(entries, limit)
  if limit < 1e-15 { expect not is_taken(entries, 0.0) }

  far_inside = limit / (10.0 * F64(size))
  if far_inside >= 1e-15
      and entries.all(entry => entry.row != entry.column or 1e-45 < entry.value < 1e45) {
    expect is_taken(entries, far_inside)
  }
}

test "a chain that's indefinite, singular or in extreme units isn't taken" {
  var values = each(
    [1.0, 2.0, 1.0].list(),
    [0.1, -0.1, 0.4, -0.3, 0.3].list(),
    [0.0].list(),
    [-1.0].list(),
    [1e-300, 0.5, 1e300].list(),
    [1.0, 1e200, 1.0].list(),
  )

  expect not try_factor(edit values, each(0.0, 1e-15))
}

test "a chain is loose while its links are under about 0.45 of its diagonal" {
  (link, wanted) = each((0.0, true), (-0.44, true), (0.44, true), (0.45, false), (F64.nan(), false))
  claim is_loose([1.0, link, 1.0, link * 1e3, 1e6]) == wanted
}
