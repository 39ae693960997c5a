// The places where a symmetric matrix may have nonzeros.

import parallel
import ./entry
import ./problem { Problem }
import ./route { Route }

// Long lists of unknowns are kept in 32 bits.
pub type Dimension = Int where 0 <= it < 1 << 31

// This many rows are searched at once. The list of rows has as many spare items at its end.
const window = 16

pub type Entry = entry.Entry

// A place and its mirror image share a slot, and the whole diagonal has slots. Slots are numbered
// down the columns of the lower triangle: column c has those from starts[c] to starts[c + 1].
pub type Pattern {
  pub readonly size: Dimension,

  // In a chain, each unknown is linked to just the next, so it doesn't need these lists.
  pub readonly is_chain: Bool = false,
  starts: List<Int> = [],
  rows: List<u32> = [],

  pub readonly planned: Route,  // The route of the entries that made it.
}

pub spec fn is_inside(size: Int, row: Int, column: Int) -> Bool {
  0 <= row < size and 0 <= column < size
}

// Says whether one of the entries is at this place or at its mirror image.
pub spec fn is_given(entries: [Entry], row: Int, column: Int) -> Bool {
  any entry in entries {
    (entry.row == row and entry.column == column) or (entry.row == column and entry.column == row)
  }
}

// Returns the pattern that has the entries' places, whatever their values are.
pub fn Pattern.new(
  size: Int,
  entries: [Entry],
  chunk_size: route.ChunkSize = route.usual_chunk_size,
) -> Pattern {
  tested claim succeeds
    == (0 <= size < 1 << 31 and every given in entries { is_inside(size, given.row, given.column) })
  claim if succeeds { result.size == size }

  dimension = Dimension.of(size) else fail Problem.bad_size(size)
  found = Route.of(size, entries, chunk_size) else {
    outside = entries.first_where(given => not (0 <= given.row < size and 0 <= given.column < size))
      else panic("only an entry outside the matrix prevents a route")
    fail Problem.out_of_range(outside.row, outside.column)
  }

  if size > 0 and found.is_tridiagonal() and count_chain_links(found, entries) == size - 1 {
    return Pattern { size: dimension, is_chain: true, planned: found }
  }

  parts = parallel.filled_by(found.part_count(), part => Columns.of(found, part, entries))
  var starts = List<Int>(), rows = List<u32>()
  starts.reserve_exact(size + 1)
  rows.reserve_exact(parts.sum(part => part.rows.size) + window)
  for part in parts {
    for start in part.starts { starts.push(rows.size + start) }
    rows.extend(part.rows)
  }

  starts.push(rows.size)
  rows.grow_by(window, 0)
  Pattern { size: dimension, starts, rows, planned: found }
}

// Returns how many columns of a tridiagonal matrix have an entry below the diagonal.
fn count_chain_links(found: Route, entries: [Entry]) -> Int {
  counts = parallel.filled_by(found.part_count(), part => {
    first = found.bounds[part]
    var is_linked = List.filled(found.bounds[part + 1] - first, false)
    found.each_entry(part, entries, given => {
      if given.row != given.column { is_linked[given.lower_column() - first] = true }
    })

    is_linked.count(linked => linked)
  })

  counts.sum()
}

// The columns of one part of a route.
type Columns { starts: List<Int>, rows: List<u32> }

fn Columns.of(found: Route, part: Int, entries: [Entry]) -> Columns {
  (first, count) = (found.bounds[part], found.bounds[part + 1] - found.bounds[part])
  var links = List<(u32, u32)>(), ends = List.filled(count, 0)
  found.each_entry(part, entries, given => {
    if given.row != given.column {
      links.push((u32(given.lower_column() - first), u32(given.lower_row())))
      ends[given.lower_column() - first] += 1
    }
  })

  // Each end begins at the start of its column, and moves on as the column is filled.
  var total = 0
  for edit end in ends { total += replace(edit end, total) }
  var given_rows = List.filled(total, u32(0))
  for (column, row) in links {
    given_rows[ends[column]] = row
    ends[column] += 1
  }

  var starts = List<Int>(), rows = List<u32>(), start = 0
  for column, end in ends {
    starts.push(rows.size)
    rows.push(u32(first + column))
    edit listed = given_rows[start..end]
    if not listed.is_sorted() { listed.sort() }
    for row in listed {
      if row != rows[rows.size - 1] { rows.push(row) }
    }

    start = end
  }

  Columns { starts, rows }
}

pub fn Pattern.slot_count(self) -> Int { @diagonal_slot(@size) }

// Returns the slot of a place on either side of the diagonal, or none if it isn't in the pattern.
pub inline fn Pattern.slot(self, row: Int, column: Int) -> Int? {
  claim if result is not none { is_inside(@size, row, column) }

  (low, high) = (min(row, column), max(row, column))
  if low < 0 or high >= @size { return none }

  if @is_chain {
    return if high - low <= 1 { low + high } else { none }
  }

  first = @starts[low]
  if low == high { return first }

  var at = first, count = @starts[low + 1] - first
  while count > window {
    half = count / 2
    at += half * Int(@rows[at + half] <= high)
    count -= half
  }

  var matches: u32 = 0
  candidates = @rows[at..at + window]
  for k in 0..window {
    matches |= if candidates[k] == u32(high) { u32(1) << k } else { 0 }
  }

  if matches.trailing_zeros() < count { at + matches.trailing_zeros() } else { none }
}

// Returns a column's first slot. The column after the last starts at the number of slots.
pub inline fn Pattern.diagonal_slot(self, index: Int) -> Int {
  if @is_chain { min(2 * index, 2 * @size - 1) } else { @starts[index] }
}

// Calls `visit` with the slot, row and column of each place below the diagonal, in the columns from
// start up to end.
pub inline fn Pattern.each_link<E>(self, start: Int, end: Int, visit: fn(Int, Int, Int) fails E)
    fails E {
  if @is_chain {
    for column in start..min(end, @size - 1) { visit(2 * column + 1, column + 1, column) }
    return
  }

  for column in start..end {
    first = @starts[column] + 1
    for at, row in @rows[first..@starts[column + 1]] { visit(first + at, row, column) }
  }
}
