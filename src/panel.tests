test "each value of a panel has a spot of its own, and there are no gaps" {
  shape = Shape { width: each(1, 2, 7, 8, 9, 16, 21, max_width), below: each(0, 1, 8, 19) }
  var numbers = List<Int>()
  for column in 0..shape.width {
    for row in column..shape.width + shape.below {
      numbers.push(match shape.spot(row, column) {
        :in_strip(vector, lane) => shape.loose_count() + 8 * vector + lane
        :loose(at) => at
      })
    }
  }

  expect numbers.sorted() == List.filled_by(shape.loose_count() + 8 * shape.vectors(), at => at)
}

expect lanes_at([1.0, 2.0, 3.0], 1) == [2.0, 3.0, 0.0, 0.0, 0.0, 0.0, 0.0, 0.0]
