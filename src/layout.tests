import ./model { Few }
import ./pattern { Entry, Pattern }

fn layout_of(entries: [Entry], unknowns: [Int]) -> Layout {
  places = Pattern.new(unknowns.size, entries)
  graph = Graph.of(places)
  order = Order.of(unknowns)
  Layout.of(places, graph, order, Tree.of(graph, order))
}

test "just the entries of plain elimination are stored, with no gaps" (size: Few, seed: u64) {
  entries = model.random_matrix(size, seed)
  unknowns = model.shuffled(size, seed)
  layout = layout_of(entries, unknowns)

  expect stored_rows(layout) == model.factor_rows(entries, unknowns)
}

// Returns the rows of each column, having checked that their entries use each stored value once.
fn stored_rows(layout: Layout) -> List<List<Int>> {
  var values = layout.zeros(), columns = List<List<Int>>(), numbers = List<F64>()
  for at in 0..values.loose.size { values.loose[at] = F64(at) }
  for at in 0..8 * values.strips.size {
    values.strips[at / 8][at % 8] = F64(values.loose.size + at)
  }

  layout.each_entry(values, (row, column, value) => {
    columns.grow_to(column + 1, [])
    columns[column].push(row)
    numbers.push(value)
  })

  expect numbers.sorted() == List.filled_by(values.count(), at => F64(at))
  columns
}

test "each row's length is the number of earlier columns that have it" (size: Few, seed: u64) {
  entries = model.random_matrix(size, seed)
  unknowns = model.shuffled(size, seed)
  columns = model.factor_rows(entries, unknowns)
  expect layout_of(entries, unknowns).row_lengths()
    == List.filled_by(size, row => columns[..row].count(rows => rows.has(row)))
}

test "a dense block is split into panels" {
  size = 2 * max_width + 5
  layout = layout_of(model.star(size, 0), model.counting(size))
  expect layout.panels.map(panel => panel.shape.width) == [max_width, max_width, 5]
  expect stored_rows(layout).sum(rows => rows.size) == size * (size + 1) / 2
}
