import ./model { Few }
import ./pattern { Entry, Pattern }

fn layout_of(entries: [Entry], unknowns: [Int]) -> Layout {
  graph = Graph.of(Pattern.new(unknowns.size, entries))
  order = Order.of(unknowns)
  Layout.of(graph, order, Tree.of(graph, order))
}

test "just the entries of plain elimination are stored, with no gaps" (size: Few, seed: u64) {
  entries = model.random_matrix(size, seed)
  unknowns = model.shuffled(size, seed)
  layout = layout_of(entries, unknowns)

  var offset = 0
  for column, rows in model.factor_rows(entries, unknowns) {
    panel = layout.panels[layout.column_panels[column]]
    expect layout.rows_of(panel)[column - panel.first..].map(row => Int(row)) == rows
    for row in rows {
      expect layout.offset(row, column) == offset and layout.offset(column, row) == offset
      offset += 1
    }
  }
}

test "each row's length is the number of earlier columns that have it" (size: Few, seed: u64) {
  entries = model.random_matrix(size, seed)
  unknowns = model.shuffled(size, seed)
  columns = model.factor_rows(entries, unknowns)
  expect layout_of(entries, unknowns).row_lengths()
    == List.filled_by(size, row => columns[..row].count(rows => rows.has(row)))
}

test "a dense block is split into panels" {
  size = 2 * max_width + 5
  layout = layout_of(model.star(size, 0), model.counting(size))
  expect layout.panels.map(panel => panel.width) == [max_width, max_width, 5]
  expect layout.offset(size - 1, size - 1) == size * (size + 1) / 2 - 1
}
