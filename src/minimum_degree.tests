import random
import ./model { Few }
import ./pattern { Entry, Pattern }
import ./plain_degree
import ./tree { Tree }

fn factor_entries(size: Int, entries: [Entry]) -> Int {
  graph = Graph.of(Pattern.new(size, entries))
  Tree.of(graph, order(graph)).factor_entries()
}

test "the order has every unknown once" (size: Few, seed: u64) {
  graph = Graph.of(Pattern.new(size, model.random_matrix(size, seed)))
  expect order(graph).unknowns.sorted() == model.counting(size)
}

test "a tree gets no fill, however it's numbered" (seed: u64) {
  var rng = random.new(seed), entries = List<Entry>()
  names = model.shuffled(60, seed)
  for child in 1..60 {
    entries.push(Entry { row: names[child], column: names[rng.below(child)], value: 1.0 })
  }

  expect factor_entries(60, entries) == 60 + 59
}

test "the fill is within a tenth of exact minimum degree's" {
  (size, entries) = each(
    (400, model.grid(20, 20)),
    (216, model.grid(6, 6, 6)),
    (120, model.random_matrix(120, 1)),
    (120, model.random_matrix(120, 2)),
    (120, model.random_matrix(120, 3)),
  )

  expect 10 * factor_entries(size, entries)
    <= 11 * model.exact_minimum_degree_entries(size, entries)
}

test "an unknown that's linked to all the others goes last, without quadratic work" {
  graph = Graph.of(Pattern.new(100_000, model.star(100_000, 7)))
  expect order(graph).unknowns.last() == 7
}

test "a full matrix has all of its unknowns set aside" {
  var entries = List<Entry>()
  for row in 0..130 {
    for column in 0..row { entries.push(Entry { row, column, value: 1.0 }) }
  }

  expect order(Graph.of(Pattern.new(130, entries))).unknowns == model.counting(130)
}

test "unknowns that have the same neighbors are merged" {
  // 0 and 3 are each linked to 1 and 2, so eliminating 0 leaves 1 and 2 alike.
  links = [(1, 0), (2, 0), (3, 1), (3, 2)].map(((row, column)) => Entry { row, column, value: 1.0 })
  var elimination = Elimination.new(Graph.of(Pattern.new(4, links)), [])
  elimination.queue.remove(0, 2)
  elimination.eliminate(0)
  expect elimination.nodes[1].weight == 2 and elimination.nodes[2].role is :gone
}

// Returns a pattern in which most unknowns are linked to one or two of the first few, and some to
// each other.
fn shared_effects(size: Int, effects: Int, seed: u64) -> List<Entry> {
  var rng = random.new(seed), entries = List<Entry>()
  chance_of_link = rng.float()
  for row in effects..size {
    for _ in 0..1 + rng.below(2) {
      entries.push(Entry { row, column: rng.below(effects), value: 1.0 })
    }

    if rng.chance(chance_of_link) {
      entries.push(Entry { row, column: rng.below(row), value: 1.0 })
    }
  }

  entries
}

test "putting off long lists' updates costs little fill" (effects: Few, seed: u64) {
  entries = shared_effects(400, 4 + effects / 3, seed)
  expect 10 * factor_entries(400, entries) <= 11 * model.exact_minimum_degree_entries(400, entries)
}

// Returns a line of steps that each have one of the effects that follow them.
fn seasons(steps: Int, effects: Int) -> List<Entry> {
  model.grid(steps, 1)
    + List.filled_by(steps, step => Entry { row: steps + step % effects, column: step, value: 1.0 })
}

test "putting off a season's updates costs little fill" {
  effects = each(3, 5, 8)
  entries = seasons(600, effects)
  expect 10 * factor_entries(600 + effects, entries)
    <= 11 * model.exact_minimum_degree_entries(600 + effects, entries)
}

test "a degree is never less than the true one" (effects: Few, seed: u64) {
  size = 300
  entries = shared_effects(size, 3 + effects / 4, seed) + model.grid(effects, 5)
  var elimination = Elimination.new(Graph.of(Pattern.new(size, entries)), [])
  var bounds = List<(Int, Int)>()
  while elimination.queue.pop_lowest() is some(pivot) {
    group = elimination.nodes[pivot]
    bounds.push((elimination.eliminated.size, Int(group.outside + group.weight)))
    elimination.eliminate(pivot)
  }

  columns = model.factor_rows(entries, elimination.eliminated)
  for (step, bound) in bounds { expect columns[step].size <= bound }
}

test "the order is exactly the plain version's" (few: Few, seed: u64) {
  (size, entries) = each(
    (5 * few, model.random_matrix(5 * few, seed)),
    (400, shared_effects(400, 3 + few / 2, seed) + model.grid(few, 5)),
    (24 * few, model.grid(few, 6, 4)),
    (601 + few, seasons(600, 1 + few)),
  )

  graph = Graph.of(Pattern.new(size, entries))
  expect order(graph).unknowns == plain_degree.order(graph).unknowns
}

test "so is the order that takes in crowded unknowns, whose fill is near exact minimum degree's" {
  (size, entries) =
    each((1002, seasons(1000, 2)), (1003, seasons(1000, 3)), (200, model.star(200, 7)))
  graph = Graph.of(Pattern.new(size, entries))
  found = order_with_crowded(graph) else panic("some unknowns are crowded")
  expect found.unknowns == plain_degree.order_with_crowded(graph).unknowns
  expect 10 * Tree.of(graph, found).factor_entries()
    <= 11 * model.exact_minimum_degree_entries(size, entries)
}

test "there's no such order if nothing is crowded" {
  expect order_with_crowded(Graph.of(Pattern.new(100, model.grid(10, 10)))) is none
}
