type Small = Int where 0 <= it < 5

fn entry(row: Int, column: Int) -> Entry { Entry { row, column, value: 0.0 } }

test "a pattern has the given places, their mirror images and the diagonal" (
  places: List<(Small, Small)>,
) {
  pattern = Pattern.new(5, places.map(((row, column)) => entry(row, column)))

  var slots = Set<Int>()
  for row in -1..7 {
    for column in -1..7 {
      is_given = places.any(((a, b)) => (a == row and b == column) or (a == column and b == row))
      is_diagonal = row == column and 0 <= row < 5
      expect (pattern.slot(row, column) is not none) == (is_given or is_diagonal)

      if pattern.slot(row, column) is some(slot) {
        expect pattern.place(slot) == (max(row, column), min(row, column))
        expect (slot == pattern.diagonal_slot(row)) == (row == column)
        slots.add(slot)
      }
    }
  }

  expect slots.size == pattern.slot_count()
}

test "an entry outside the matrix is refused" {
  outside = each(-1, 3, Int.max_value(), Int.min_value())
  expect Pattern.new(3, [entry(outside, 0)]) fails Problem.out_of_range(outside, 0)
  expect Pattern.new(3, [entry(2, outside)]) fails Problem.out_of_range(2, outside)
}

test "a size that no matrix can have is refused" {
  size = each(-1, 1 << 31, Int.max_value())
  expect Pattern.new(size, []) fails Problem.bad_size(size)
}

expect Pattern.new(0, []).slot_count() == 0
