import ./model { Few }

test "each entry is in one part, and keeps its order there" (size: Few, seed: u64) {
  entries = each(model.random_matrix(3 * size, seed), model.grid(size, 3 * size))
  route = Route.of(3 * max(size, size * size), entries, 1) else panic("the entries are inside")
  var visited = List<Entry>(), sieve = Sieve.new()
  for part in 0..route.part_count() {
    for index in 0..route.chunk_count() {
      sieve.load(route, part, index, entries)
      visited.extend(sieve.kept(entries))
    }
  }

  expect visited.sorted_by(entry => entry.lower_column())
    == entries.sorted_by(entry => entry.lower_column())
}

test "entries in order get many parts, and shuffled ones get few" {
  entries = model.grid(1024, 1)
  shuffled = model.shuffled(entries.size, 1).map(at => entries[at])
  expect Route.of(1024, entries, 2)?.part_count() == 8
  expect Route.of(1024, shuffled, 2)?.part_count() == fewest_parts
}
