import ./divided { Divided, divide }
import ./model { Few }
import ./numeric
import ./pattern { Entry }

fn expect_plain_inverse(size: Int, entries: [Entry], seed: u64) {
  Divided { order, layout, sums, diagonal } = divide(size, entries, seed)
  wanted = model.inverse(size, entries)
  values = numeric.factor(layout, sums, diagonal, :quick)
  units = Units.of_caller(size)
  precise = invert<2>(layout, values, units)
  for index, cells in invert<1>(layout, values, units) {
    block = layout.blocks[index]
    var at = 0
    for panel in block.panels {
      own = List.filled_by(panel.width, k => block.first + panel.first + k)
      for line, row in copy own + block.rows_of(panel).map(row => block.step_of(row)) {
        for column in own.first_items(line + 1) {
          entry = wanted[order.unknowns[row]][order.unknowns[column]]
          expect cells[at][0].is_near(entry, 1e-13) and precise[index][at][0].is_near(entry, 1e-13)
          at += 1
        }
      }
    }

    expect at == cells.size
  }
}

test "each place of the factor gets the plain inverse's entry" (extra: Few, seed: u64) {
  expect_plain_inverse(2 * extra, model.random_matrix(2 * extra, seed), seed)
}

test "so does each of a grid's" {
  expect_plain_inverse(125, model.grid(5, 5, 5), u64(each(0..8)))
}

test "so does each of panels that have several bands" {
  // Two cliques of 100 share a third.
  entries = model.counting(300).flat_map(row => {
    first = if 100 <= row < 200 { 100 } else { 0 }
    List.filled_by(row + 1 - first, at => Entry {
      row,
      column: first + at,
      value: if first + at == row { 300.0 } else { F64(row * row + at * at * at).sin() },
    })
  })

  expect_plain_inverse(300, entries, 1)
}
