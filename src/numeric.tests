import random
import ./divided { Divided, divide }
import ./model { Few }
import ./pattern { Entry }
import ./substitution

fn expect_plain_answers(size: Int, entries: [Entry], seed: u64) {
  Divided { order, layout, sums, diagonal } = divide(size, entries, seed)
  values = factor(layout, sums, diagonal, each(Care.all))
  var errors = model.factor(entries, order.unknowns)
  layout.each_entry(values, (row, column, value) => { errors[row][column] -= value })
  expect errors.all(row => row.all(error => error.abs() < 1e-13))

  wanted = List.filled_by(size, index => F64(index + 1) / F64(size))
  right_side = model.multiply(entries, wanted)
  second = substitution.forward<2, List<[F64; 1]>>(
    layout,
    values,
    (first, edit x) => {
      for at in 0..x.size { x[at] = [0.0, right_side[order.unknowns[first + at]]] }
    },
    (_, take piece) => piece.map(pair => [pair[1]]),
    substitution.add_quickly,
  )

  careful = substitution.forward_carefully(layout, values, step => right_side[order.unknowns[step]])
  for pieces in [second, careful] {
    for step, value in substitution.backward(layout, values, pieces) {
      expect (value - wanted[order.unknowns[step]]).abs() < 1e-12
    }
  }
}

test "blocks give plain elimination's factor and solution" (extra: Few, seed: u64) {
  expect_plain_answers(4 * extra, model.random_matrix(4 * extra, seed), seed)
}

test "so do those of a grid" {
  expect_plain_answers(216, model.grid(6, 6, 6), u64(each(0..8)))
}

test "so do those of crossed effects, whose trunk gets many scraps" {
  var rng = random.new(1), entries = List<Entry>()
  for subject in 0..120 {
    for _ in 0..5 {
      item = 120 + rng.below(40)
      entries.append(model.entries_of([
        (subject, subject, 1.1),
        (item, item, 1.1),
        (item, subject, 1.0),
      ]))
    }
  }

  expect_plain_answers(160, entries, u64(each(0..8)))
}

test "the first bad pivot is reported, whichever stage it's in" (extra: Few, seed: u64) {
  size = 1 + 2 * extra
  var rng = random.new(seed), entries = model.random_matrix(size, seed)
  for _ in 0..3 {
    index = rng.below(size)
    entries.push(Entry { row: index, column: index, value: -100.0 })
  }

  Divided { order, layout, sums, diagonal } = divide(size, entries, seed)
  expect factor(layout, sums, diagonal, each(Care.all)) fails BadPivot { step, pivot }
    and model.first_bad_pivot(entries, order.unknowns) is some((unknown, value))
    and order.unknowns[step] == unknown
    and pivot.is_near(value, 1e-9)
}
