// Solves with a factor, a stage of blocks at a time.

import parallel
import ./block { Block }
import ./layout { Layout }
import ./panel { Values }
import ./sum { Sum }
import ./sweep

// Finds the inverse of L times n vectors, in a piece for each block, and returns what `keep` makes
// of each piece. A piece starts with the block's own steps. `fill` is given those, with the first
// one's number, to put the vectors in. `add` adds an update to a later row.
pub fn forward<n, R: Owned>(
  layout: Layout,
  values: [Values],
  fill: pure fn(Int, edit [[F64; n]]),
  keep: pure fn(Block, take List<[F64; n]>) -> R,
  add: pure fn(edit [F64; n], [F64; n]),
) -> List<R> {
  var outers = List.filled(layout.blocks.size, List<[F64; n]>())
  var kept = List<R?>.filled_by(layout.blocks.size, _ => none)
  for stage in layout.stages {
    solved = parallel.map(stage, index => {
      block = layout.blocks[index]
      var x = List.filled(block.row_count(), [0.0; n])
      fill(block.first, edit x[..block.size])
      for link in layout.imports[index].links {
        start = link.start - layout.blocks[link.block].size
        for at, taken in outers[link.block][start..][..link.shared] {
          add(edit x[link.rows[at]], taken)
        }
      }

      sweep.forward(block, values[index], layout.grain, edit x, add)
      outer = x[block.size..].list()
      (outer, keep(block, x))
    })

    for at, (outer, result) in take solved {
      (outers[stage[at]], kept[stage[at]]) = (outer, result)
    }
  }

  var results = List<R>()
  for result in take kept { results.push(result else panic("every block is in a stage")) }
  results
}

// Returns the inverse of L times a vector, in pieces.
pub fn forward_one(
  layout: Layout,
  values: [Values],
  fill: pure fn(Int, edit [[F64; 1]]),
) -> List<List<[F64; 1]>> {
  forward(layout, values, fill, (_, take piece) => piece, add_quickly)
}

pub inline fn add_quickly<n>(edit row: [F64; n], update: [F64; n]) {
  for p in 0..n { row[p] += update[p] }
}

// Returns the inverse of L times the vector that has `given` at each step, in pieces, and loses no
// update. What rounding leaves out goes into a second vector, which is solved for along with it.
pub fn forward_carefully(
  layout: Layout,
  values: [Values],
  given: pure fn(Int) -> F64,
) -> List<List<[F64; 1]>> {
  forward<2, List<[F64; 1]>>(
    layout,
    values,
    (first, edit x) => {
      for at in 0..x.size { x[at][0] = given(first + at) }
    },
    (_, take piece) => piece.map(pair => [pair[0] + pair[1]]),
    (edit row, update) => {
      var sum = Sum { value: row[0], remainder: row[1] + update[1] }
      sum.add(update[0])
      row = [sum.value, sum.remainder]
    },
  )
}

// Returns the inverse of L's transpose times a vector that's in pieces, by step.
pub fn backward(layout: Layout, values: [Values], take pieces: List<List<[F64; 1]>>) -> List<F64> {
  var rest = pieces
  for stage in reverse layout.stages {
    var working = List<List<[F64; 1]>>()
    for index in stage { working.push(rest[index].take()) }
    working.parallel_each((at, edit x) => {
      block = layout.blocks[stage[at]]
      var home = stage[at]
      for k, step in block.outer {
        if step >= layout.blocks[home].first + layout.blocks[home].size {
          home = layout.block_at(step)
        }

        x[block.size + k] = rest[home][step - layout.blocks[home].first]
      }

      sweep.backward(block, values[stage[at]], layout.grain, edit x)
    })

    for at, piece in take working { rest[stage[at]] = piece }
  }

  join(layout, rest)
}

// Returns a vector that's in pieces, by step.
pub fn join(layout: Layout, pieces: [List<[F64; 1]>]) -> List<F64> {
  var bounds: List<Int> = [0]
  for block in layout.blocks { bounds.push(block.first + block.size) }
  var joined = List.filled(bounds[bounds.size - 1], 0.0)
  parallel.parts(edit joined, bounds, (index, edit part) => {
    for at, item in pieces[index][..part.size] { part[at] = item[0] }
  })

  joined
}

// Divides a vector into pieces.
pub fn split(layout: Layout, x: [F64]) -> List<List<[F64; 1]>> {
  parallel.map(layout.blocks, block => {
    var piece = x[block.first..][..block.size].map(value => [value])
    piece.grow_to(block.row_count(), [0.0])
    piece
  })
}
