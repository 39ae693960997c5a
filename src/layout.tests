import ./model { Few }
import ./panel { max_width }
import ./pattern { Entry }
import ./tree { Tree }

fn layout_of(entries: [Entry], unknowns: [Int], grain: Int = usual_grain) -> Layout {
  places = Pattern.new(unknowns.size, entries)
  graph = Graph.of(places)
  order = Order.of(unknowns)
  Layout.of(places, graph, order, Outline.of(graph, order, Tree.of(graph, order)), grain)
}

test "just the entries of plain elimination are stored, with no gaps" (size: Few, seed: u64) {
  entries = model.random_matrix(size, seed)
  unknowns = model.shuffled(size, seed)
  layout = layout_of(entries, unknowns, each(1, usual_grain))

  expect stored_rows(layout) == model.factor_rows(entries, unknowns)
}

// Returns the rows of each column, having checked that their entries use each stored value once.
fn stored_rows(layout: Layout) -> List<List<Int>> {
  var values = layout.blocks.map(block => block.zeros()), count = 0
  for edit stored in values {
    for at in 0..stored.count() {
      if at < 8 * stored.strips.size {
        stored.strips[at / 8][at % 8] = F64(count + at)
      } else {
        stored.loose[at - 8 * stored.strips.size] = F64(count + at)
      }
    }

    count += stored.count()
  }

  var columns = List<List<Int>>(), numbers = List<F64>()
  layout.each_entry(values, (row, column, value) => {
    columns.grow_to(column + 1, [])
    columns[column].push(row)
    numbers.push(value)
  })

  expect numbers.sorted() == List.filled_by(count, at => F64(at))
  columns
}

test "a dense block is split into panels" {
  size = 2 * max_width + 5
  layout = layout_of(model.star(size, 0), model.counting(size))
  expect layout.blocks.flat_map(block => block.panels.map(panel => Int(panel.width)))
    == [max_width, max_width, 5]
  expect stored_rows(layout).sum(rows => rows.size) == size * (size + 1) / 2
}

test "interleaved cables with fixed unknowns among them aren't cut into a block for each" {
  // Every other unknown is fixed, and the rest make 40 cables that lie side by side.
  size = 100_000
  entries =
    List.filled_by(size / 2 - 40, at => { Entry { row: 2 * at + 80, column: 2 * at, value: 1.0 } })

  expect layout_of(entries, model.counting(size), 800).blocks.size <= 100
}
