import ./model { Few }
import ./pattern { Pattern }

test "the tree and its counts match plain elimination in any order" (size: Few, seed: u64) {
  entries = model.random_matrix(size, seed)
  unknowns = model.shuffled(size, seed)
  tree = Tree.of(Graph.of(Pattern.new(size, entries)), Order.of(unknowns))

  columns = model.factor_rows(entries, unknowns)
  expect tree.counts == columns.map(rows => u32(rows.size))
  expect tree.parents == columns.map(rows => i32(rows.get(1) else no_step))
}

test "gathering subtrees doesn't change the fill" (size: Few, seed: u64) {
  graph = Graph.of(Pattern.new(size, model.random_matrix(size, seed)))
  order = Order.of(model.shuffled(size, seed))
  (gathered, tree) = gather_subtrees(graph, order)
  expect tree == Tree.of(graph, gathered)
  expect tree.counts.sorted() == Tree.of(graph, order).counts.sorted()
}

test "a factor of billions of entries is counted without being made" {
  size = 100_000
  graph = Graph.of(Pattern.new(size, model.star(size, 0)))
  expect Tree.of(graph, Order.original(size)).factor_entries() == 5_000_050_000
}
