import random
import ./src/model { Few }

// This tries Plan.factor's tested claim, on matrices that only just meet its condition.
test "a matrix factors if its diagonal outweighs the rest, however unequal its values" (
  size: Few,
  seed: u64,
) {
  var rng = random.new(seed), entries = List<Entry>()
  decades = [0.0, 3.0, 25.0][rng.below(3)]
  for Entry { row, column, value } in model.random_matrix(size, seed) {
    if row == column {
      entries.push(Entry { row, column, value: 1e-100 })
    } else {
      link = value * (10.0).pow(decades * (2.0 * rng.float() - 1.0))
      entries.push(Entry { row, column, value: link })
      for end in [row, column] {
        entries.push(Entry { row: end, column: end, value: 1.002 * link.abs() })
      }
    }
  }

  claim is_dominant(size, entries)
  expect Plan.new(size, entries).factor(entries) succeeds
}
