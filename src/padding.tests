import ./assembly
import ./diagonal { Diagonal }
import ./model { Few }
import ./numeric
import ./pattern { Entry }
import ./transfer { transfer }

fn padded_for(entries: [Entry], order: Order) -> Arrangement? {
  places = Pattern.new(order.unknowns.size, entries)
  graph = Graph.of(places)
  tree = Tree.of(graph, order)
  arrange(places, graph, order, tree, Outline.of(graph, order, tree))
}

test "a wide band is padded by at most an eighth, into wide panels" {
  entries = model.grid(80, 10)
  padded = padded_for(entries, Order.original(800)) else panic("a band is padded")
  blocks = padded.layout.blocks
  expect padded.order.is_original() and blocks.sum(block => block.panels.size) <= 800 / 8
  expect 7 * blocks.sum(block => block.zeros().count())
    <= 8 * model.factor_rows(entries, model.counting(800)).sum(rows => rows.size)
}

test "a narrow band and a dense block aren't padded" {
  expect padded_for(each(model.grid(4, 50), model.star(200, 0)), Order.original(200)) is none
}

test "in any order, the padded factor is the plan's own with zeros added" (extra: Few, seed: u64) {
  size = 4 * extra
  entries = model.random_matrix(size, seed)
  (places, order) = (Pattern.new(size, entries), Order.of(model.shuffled(size, seed)))
  graph = Graph.of(places)
  tree = Tree.of(graph, order)
  heirs = find_heirs(tree)
  padded = arrange_runs(places, graph, order, tree, heirs, find_runs(tree, heirs))
  layout = Layout.of(places, graph, order, Outline.of(graph, order, tree), each(1, 50_000))
  own = Arrangement { order, layout }

  sums = assembly.assemble(places, entries, 0.0)
  diagonal = Diagonal.of(places, List.filled(size, u32(1)), sums, padded.order, 0.0)
  wide = numeric.factor(padded.layout, sums, diagonal, :quick)
  values = transfer(wide, padded, own)
  var errors = model.factor(entries, order.unknowns)
  layout.each_entry(values, (row, column, value) => { errors[row][column] -= value })
  expect errors.all(row => row.all(error => error.abs() < 1e-13))
  expect transfer(values, own, padded) == wide
}
