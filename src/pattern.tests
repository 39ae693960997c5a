import ./model

type Small = Int where 0 <= it < 5

fn at(row: Int, column: Int) -> Entry { Entry { row, column, value: 0.0 } }

test "a pattern has the given places, their mirror images and the diagonal" (
  places: List<(Small, Small)>,
) {
  pattern = Pattern.new(5, places.map(((row, column)) => at(row, column)))

  var slots = Set<Int>(), links = Map<Int, (Int, Int)>()
  pattern.each_link(0, 5, (slot, row, column) => { links[slot] = (row, column) })
  for row in -1..7 {
    for column in -1..7 {
      is_given = places.any(((a, b)) => (a == row and b == column) or (a == column and b == row))
      is_diagonal = row == column and 0 <= row < 5
      expect (pattern.slot(row, column) is not none) == (is_given or is_diagonal)

      if pattern.slot(row, column) is some(slot) {
        expect (links.get(slot) else (row, row)) == (max(row, column), min(row, column))
        expect (slot == pattern.diagonal_slot(row)) == (row == column)
        slots.add(slot)
      }
    }
  }

  expect slots.size == pattern.slot_count()
}

test "a pattern is the same however its entries are shared among threads" (
  size: model.Few,
  seed: u64,
) {
  entries = model.random_matrix(3 * size, seed)
  (shared, whole) = (Pattern.new(3 * size, entries + entries, 1), Pattern.new(3 * size, entries))
  expect shared.starts == whole.starts and shared.rows == whole.rows
}

test "an entry outside the matrix is refused" {
  outside = each(-1, 3, Int.max_value(), Int.min_value())
  expect Pattern.new(3, [at(outside, 0)]) fails Problem.out_of_range(outside, 0)
  expect Pattern.new(3, [at(2, outside)]) fails Problem.out_of_range(2, outside)
}

test "a size that no matrix can have is refused" {
  size = each(-1, 1 << 31, Int.max_value())
  expect Pattern.new(size, []) fails Problem.bad_size(size)
}

expect Pattern.new(0, []).slot_count() == 0
