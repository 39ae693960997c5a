// Copies a factor's values between its own arrangement and a padded one, in either direction.

import parallel
import ./arrangement { Arrangement }
import ./block { Block, Panel }
import ./layout { Layout }
import ./panel { Lanes, Shape, Stored, Values, count_all }

// How many entries are worth giving to another thread.
const batch_size = 1 << 18

// The orders have to have the same tree. A place that `from` lacks gets a 0.
pub fn transfer(values: [Values], from: Arrangement, to: Arrangement) -> List<Values> {
  claim count_all(result) == to.layout.entry_count()

  source = Source {
    values,
    layout: from.layout,
    steps: to.steps_in(from),
    new_steps: from.steps_in(to),
  }

  parallel.map(to.layout.blocks, block => source.copy_block(block))
}

// `steps` has its step for each of the copy's, and `new_steps` is the reverse.
type Source { values: [Values], layout: read Layout, steps: List<i32>, new_steps: List<i32> }

fn Source.copy_block(self, block: Block) -> Values {
  claim result.count() == block.entry_count()

  var values = block.zeros()
  @share_panels(block, block.panels, edit values.strips[..], edit values.loose[..])
  values
}

// The two lists have just these panels' values.
fn Source.share_panels(
  self,
  block: Block,
  panels: [Panel],
  edit strips: [Lanes],
  edit loose: [F64],
) {
  decreases panels.size

  if panels.size < 2 or 8 * strips.size + loose.size < 2 * batch_size {
    return @copy_panels(block, panels, edit strips, edit loose)
  }

  (early, late) = (panels[..panels.size / 2], panels[panels.size / 2..])
  strips.edit_split(
    late[0].strips_start - early[0].strips_start,
    (edit early_strips, edit late_strips) => {
      loose.edit_split(
        late[0].loose_start - early[0].loose_start,
        (edit early_loose, edit late_loose) => {
          _ = parallel.both_complete(
            () => @share_panels(block, early, edit early_strips, edit early_loose),
            () => @share_panels(block, late, edit late_strips, edit late_loose),
          )
        },
      )
    },
  )
}

simd fn Source.copy_panels(
  self,
  block: Block,
  panels: [Panel],
  edit strips: [Lanes],
  edit loose: [F64],
) {
  // These are the copy's steps for the lines of the two panels, and where each of the wanted ones
  // is among those that are given.
  var wanted = List<i32>(), given = List<i32>(), places = List<u32>(), column = List<F64>()
  var given_first = -1
  for panel in panels {
    list_lines(block, panel, edit wanted, step => i32(step))
    edit own_strips = strips[panel.strips_start - panels[0].strips_start..]
    edit own_loose = loose[panel.loose_start - panels[0].loose_start..]
    for k in 0..panel.width {
      step = Int(@steps[wanted[k]])
      index = @layout.block_at(step)
      home = @layout.blocks[index]
      origin = home.panels[home.column_panels[step - home.first]]
      first = home.first + origin.first
      if first != given_first { list_lines(home, origin, edit given, row => @new_steps[row]) }
      if first != given_first or k == 0 { match_lines(wanted, given, edit places) }
      given_first = first

      column.grow_to(given.size + 1, 0.0)
      read_column(origin.stored(@values[index]), step - first, edit column)
      column[given.size] = 0.0
      write_column(panel.shape(), k, edit own_strips, edit own_loose, line => column[places[line]])
    }
  }
}

inline fn list_lines(block: Block, panel: Panel, edit lines: List<i32>, rename: fn(Int) -> i32) {
  lines.clear()
  for k in 0..panel.width { lines.push(rename(block.first + panel.first + k)) }
  for row in block.rows_of(panel) { lines.push(rename(block.step_of(row))) }
}

// Finds each wanted line among the given ones, or else gives it the place after their last. Both
// lists rise, since a panel's lines are all on one path up the tree.
inline fn match_lines(wanted: [i32], given: [i32], edit places: List<u32>) {
  claim terminates

  places.clear()
  var at = 0
  for line in wanted {
    while at < given.size and given[at] < line { at += 1 }
    if at < given.size and given[at] == line {
      places.push(u32(at))
      at += 1
    } else {
      places.push(u32(given.size))
    }
  }
}

// Reads a column's lines, from its diagonal down.
inline fn read_column(stored: Stored, k: Int, edit column: [F64]) {
  shape = stored.shape
  for line in k..shape.width { column[line] = stored.value(line, k) }
  for strip in 0..shape.strips_below() {
    column[shape.width + 8 * strip..][..8].copy_from(
      stored.strips[shape.corner_vectors() + strip * shape.width + k]
    )
  }

  rows = shape.loose_rows()
  column[shape.width + shape.below - rows..][..rows].copy_from(stored.loose[k * rows..][..rows])
}

inline fn write_column(
  shape: Shape,
  k: Int,
  edit strips: [Lanes],
  edit loose: [F64],
  value_at: fn(Int) -> F64,
) {
  for line in k..shape.width {
    match shape.spot(line, k) {
      :in_strip(vector, lane) => strips[vector][lane] = value_at(line)
      :loose(at) => loose[at] = value_at(line)
    }
  }

  for strip in 0..shape.strips_below() {
    edit lanes = strips[shape.corner_vectors() + strip * shape.width + k]
    for i in 0..8 { lanes[i] = value_at(shape.width + 8 * strip + i) }
  }

  rows = shape.loose_rows()
  for i, edit value in loose[k * rows..][..rows] {
    value = value_at(shape.width + shape.below - rows + i)
  }
}
