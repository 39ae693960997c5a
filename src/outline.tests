import ./model { Few }
import ./pattern { Pattern }

test "each row's length is the number of earlier columns that have it" (size: Few, seed: u64) {
  entries = model.random_matrix(size, seed)
  unknowns = model.shuffled(size, seed)
  columns = model.factor_rows(entries, unknowns)
  (graph, order) = (Graph.of(Pattern.new(size, entries)), Order.of(unknowns))
  expect Outline.of(graph, order, Tree.of(graph, order)).row_lengths().map(length => Int(length))
    == List.filled_by(size, row => columns[..row].count(rows => rows.has(row)))
}
