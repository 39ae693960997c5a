// Why counts.stet's counts are right. `place` is how many steps the postorder has left.

part of counts

// Returns the nearest step at or above this one that the postorder hasn't left, or else its root.
spec fn home(walk: Postorder, place: Int, step: Int) -> Int {
  decreases walk.steps.size - step
  claim if 0 <= step < walk.steps.size {
    step <= result < walk.steps.size and is_under(walk.parents, step, result)
  }

  if not (0 <= step < walk.steps.size) or is_home(walk, place, step) { return step }
  home(walk, place, walk.parents[step])
}

spec fn is_home(walk: Postorder, place: Int, step: Int) -> Bool {
  require 0 <= step < walk.steps.size

  walk.places[step] >= place or walk.parents[step] == no_step
}

// Returns the step that holds a row's marker, if it has one.
spec fn marker(tallies: [Tally], walk: Postorder, place: Int, row: Int) -> Int {
  if not (0 <= row < min(tallies.size, walk.steps.size)) or walk.places[row] < place {
    return no_step
  }

  home(walk, place, tallies[row].latest_start)
}

// Counts the markers that a step holds, of the rows before `end`.
spec fn markers_at(tallies: [Tally], walk: Postorder, place: Int, step: Int, end: Int) -> Int {
  decreases end
  claim 0 <= result <= max(end, 0)

  if end <= 0 { return 0 }
  markers_at(tallies, walk, place, step, end - 1)
    + Int(marker(tallies, walk, place, end - 1) == step)
}

spec fn is_counting(tallies: [Tally], walk: Postorder, links: Links, place: Int) -> Bool {
  has_shortcuts(tallies, walk, place)
    and has_latest_starts(tallies, walk, links, place)
    and every step, tally in tallies {
      tally.count
        == if walk.places[step] < place {
          links.column_entries(step)
        } else {
          markers_at(tallies, walk, place, step, tallies.size)
        }
    }
}

// A shortcut leads toward a step's home.
spec fn has_shortcuts(tallies: [Tally], walk: Postorder, place: Int) -> Bool {
  tallies.size == walk.steps.size and every step, tally in tallies {
    if is_home(walk, place, step) {
      tally.shortcut == step
    } else {
      step < tally.shortcut < tallies.size
        and home(walk, place, tally.shortcut) == home(walk, place, step)
    }
  }
}

// A row's latest start is one of its entries, and none that the postorder has left is later.
spec fn has_latest_starts(tallies: [Tally], walk: Postorder, links: Links, place: Int) -> Bool {
  tallies.size == walk.steps.size
    and (every row, tally in tallies {
      start = tally.latest_start
      start == no_step
        or (0 <= start <= row
          and (start == row or links.has(row, start))
          and walk.places[start] <= place)
    })
    and every row, tally in tallies {
      every column in 0..row {
        if links.has(row, column) and walk.places[column] < place {
          tally.latest_start != no_step and walk.places[column] <= walk.places[tally.latest_start]
        }
      }
    }
}

proof fn home_is_unfinished(walk: Postorder, place: Int, step: Int, top: Int) {
  require 0 <= step <= top < walk.steps.size
    and is_under(walk.parents, step, top)
    and walk.places[top] >= place
  decreases top - step
  claim walk.places[home(walk, place, step)] >= place

  if not is_home(walk, place, step) { home_is_unfinished(walk, place, walk.parents[step], top) }
}

// The current step is the home of all of its subtree.
proof fn home_is_current(walk: Postorder, place: Int, step: Int) {
  require 0 <= place < walk.steps.size and 0 <= step < walk.steps.size
  decreases walk.steps.size - step
  claim (home(walk, place, step) == walk.steps[place])
    == is_under(walk.parents, step, walk.steps[place])

  if not is_home(walk, place, step) { home_is_current(walk, place, walk.parents[step]) }
}

// Returns where a marker at this step is, once the postorder has left the current one.
spec fn moved_up(walk: Postorder, place: Int, step: Int) -> Int {
  require 0 <= place < walk.steps.size

  if step == walk.steps[place] and walk.parents[step] != no_step {
    Int(walk.parents[step])
  } else {
    step
  }
}

proof fn home_moves_up(walk: Postorder, place: Int, step: Int) {
  require 0 <= place < walk.steps.size
  decreases walk.steps.size - step
  claim home(walk, place + 1, step) == moved_up(walk, place, home(walk, place, step))

  if 0 <= step < walk.steps.size and walk.parents[step] != no_step {
    home_moves_up(walk, place, walk.parents[step])
  }
}

// Starting a path moves one row's marker.
proof fn marker_moves(before: [Tally], after: [Tally], walk: Postorder, place: Int, row: Int) {
  require before.size == after.size and 0 <= row < before.size
  require every at, tally in after { at == row or tally.latest_start == before[at].latest_start }

  spec (from, to) = (marker(before, walk, place, row), marker(after, walk, place, row))
  claim every step in 0..after.size {
    markers_at(after, walk, place, step, after.size)
      == markers_at(before, walk, place, step, after.size) - Int(step == from) + Int(step == to)
  }
}

// Leaving a step drops its own marker, and moves the others that it holds to its parent.
proof fn markers_ride_up(before: [Tally], after: [Tally], walk: Postorder, place: Int) {
  require before.size == walk.steps.size and after.size == before.size and 0 <= place < before.size

  spec step = Int(walk.steps[place])

  require before[step].latest_start == step
  require every at, tally in after { tally.latest_start == before[at].latest_start }

  claim every top in 0..after.size {
    if top != step {
      markers_at(after, walk, place + 1, top, after.size)
        == markers_at(before, walk, place, top, after.size)
          + if top == walk.parents[step] {
            markers_at(before, walk, place, step, after.size) - 1
          } else {
            0
          }
    }
  } by {
    prove every end in 0..after.size + 1 {
      markers_at(after, walk, place + 1, top, end)
        == markers_at(before, walk, place, top, end)
          + if top == walk.parents[step] {
            markers_at(before, walk, place, step, end) - Int(end > step)
          } else {
            0
          }
    } by {
      if end > 0 { home_moves_up(walk, place, before[end - 1].latest_start) }
    }
  }
}

// Once all of the current step's paths have started, it holds the markers of just its column's
// rows.
proof fn markers_are_the_column(tallies: [Tally], walk: Postorder, links: Links, place: Int) {
  require is_tree_of(walk.parents, links) and has_latest_starts(tallies, walk, links, place)
  require 0 <= place < tallies.size

  spec step = Int(walk.steps[place])

  require every row in step..tallies.size {
    if row == step or links.has(row, step) { tallies[row].latest_start == step }
  }

  claim markers_at(tallies, walk, place, step, tallies.size) == links.column_entries(step)

  prove every row in 0..tallies.size {
    (marker(tallies, walk, place, row) == step) == (row == step or links.fills(row, step))
  } by {
    marker_is_an_entry(tallies, walk, links, place, row)
  }
}

proof fn marker_is_an_entry(tallies: [Tally], walk: Postorder, links: Links, place: Int, row: Int) {
  require is_tree_of(walk.parents, links) and has_latest_starts(tallies, walk, links, place)
  require 0 <= place < tallies.size and 0 <= row < tallies.size

  spec step = Int(walk.steps[place])
  spec start = Int(tallies[row].latest_start)

  require if row == step or links.has(row, step) { start == step }

  claim (marker(tallies, walk, place, row) == step) == (row == step or links.fills(row, step))

  if start != no_step { home_is_current(walk, place, start) }

  if row > step { forest.subtrees_give_fill(links, walk.parents, row, step) }
}
