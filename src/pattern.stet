// The places where a symmetric matrix may have nonzeros.

import parallel
import ./buckets { is_listed }
import ./columns { Columns, are_columns, window }
import ./entry { are_a_chain, are_inside, are_tridiagonal, is_given, is_inside }
import ./problem { Problem }
import ./route { Route, Sieve }

// Long lists of unknowns are kept in 32 bits.
pub type Dimension = Int where 0 <= it < 1 << 31

pub type Entry = entry.Entry

// A place and its mirror image share a slot, and the whole diagonal has slots. Slots are numbered
// down the columns of the lower triangle: column c has those from starts[c] to starts[c + 1].
pub type Pattern {
  pub readonly size: Dimension,

  // In a chain, each unknown is linked to just the next, so it doesn't need these lists.
  pub readonly is_chain: Bool = false,
  starts: List<Int> = [],
  rows: List<u32> = [],

  pub readonly planned: Route,  // The route of the entries that made it.
}
  claim @planned.column_count() == @size
  claim if @is_chain {
    @size > 0
  } else {
    @starts.size == @size + 1
      and are_columns(@starts, @rows, 0, @size)
      and @rows.size == @starts[@size] + window
  }

// Says whether a place is in the pattern, by looking at every row of its column.
pub spec fn Pattern.has(self, row: Int, column: Int) -> Bool {
  (low, high) = (min(row, column), max(row, column))
  is_inside(@size, row, column)
    and if @is_chain {
      high - low <= 1
    } else {
      is_listed(@rows, @starts[low], @starts[low + 1], high)
    }
}

// Returns the pattern that has the entries' places, whatever their values are.
pub fn Pattern.new(
  size: Int,
  entries: [Entry],
  chunk_size: route.ChunkSize = route.usual_chunk_size,
) -> Pattern {
  claim succeeds == (0 <= size < 1 << 31 and are_inside(size, entries))
  claim if succeeds {
    result.size == size and result.is_chain == are_a_chain(size, entries)
  }

  claim if succeeds {
    every row in 0..size {
      every column in 0..size {
        result.has(row, column) == (row == column or is_given(entries, row, column))
      }
    }
  }

  claim never panics
  claim terminates

  (dimension, found) = checked_route(size, entries, chunk_size)
  if is_chain(size, found, entries) {
    return Pattern { size: dimension, is_chain: true, planned: found }
  }

  parts = parallel.filled_by(found.part_count(), part => Columns.of(found, part, entries))
  var whole = Columns.join(parts, proof_only(found.bounds), proof_only(entries), size)
  made = Pattern {
    size: dimension,
    starts: take whole.starts,
    rows: take whole.rows,
    planned: found,
  }

  // A place is listed in the lower of its two columns.
  proof columns_give_the_places(made, entries)
  made
}

// Fails just as Pattern.new would, but takes no memory for the unknowns.
pub fn check(size: Int, entries: [Entry]) fails Problem {
  _ = checked_route(size, entries, route.usual_chunk_size)
}

fn checked_route(size: Int, entries: [Entry], chunk_size: route.ChunkSize) -> (Dimension, Route)
    fails Problem {
  dimension = Dimension.of(size) else fail Problem.bad_size(size)
  found = Route.of(size, entries, chunk_size) else {
    outside = entries.first_where(given => not (0 <= given.row < size and 0 <= given.column < size))
      else panic("only an entry outside the matrix prevents a route")
    fail Problem.out_of_range(outside.row, outside.column)
  }

  (dimension, found)
}

proof fn columns_give_the_places(pattern: Pattern, entries: [Entry]) {
  require not pattern.is_chain
  require Columns { starts: pattern.starts, rows: pattern.rows }.are_for(
    entries,
    0,
    pattern.size,
    pattern.size,
  )
  claim every row in 0..pattern.size {
    every column in 0..pattern.size {
      pattern.has(row, column) == (row == column or is_given(entries, row, column))
    }
  } by {
    spec low = min(row, column)
    spec high = max(row, column)
    prove is_listed(pattern.rows, pattern.starts[low], pattern.starts[low + 1], high)
      == (high == low or is_given(entries, high, low))
  }
}

fn is_chain(size: Size, found: Route, entries: [Entry]) -> Bool {
  proved require found.is_for(entries) and found.column_count() == size
  claim result == are_a_chain(size, entries)
  claim if result {
    every row in 0..size {
      every column in 0..row {
        is_given(entries, row, column) == (row == column + 1)
          and is_given(entries, column, row) == (row == column + 1)
      }
    }
  }

  claim never panics
  claim terminates

  size > 0 and found.is_tridiagonal(proof_only(entries)) and has_every_link(found, entries)
}

// Says whether each column of a tridiagonal matrix, but the last, has an entry below the diagonal.
fn has_every_link(found: Route, entries: [Entry]) -> Bool {
  proved require found.is_for(entries)
  proved require are_tridiagonal(entries)
  claim result
    == every column in 0..found.column_count() - 1 { is_given(entries, column + 1, column) }

  verdicts = parallel.filled_by(found.part_count(), part => has_own_links(found, part, entries))
  prove every column in 0..found.column_count() - 1 {
    is_given(entries, column + 1, column) or not verdicts[found.part_of(column)]
  }

  verdicts.all(verdict => verdict)
}

fn has_own_links(found: Route, part: Int, entries: [Entry]) -> Bool {
  proved require found.is_for(entries) and 0 <= part < found.part_count()
  proved require are_tridiagonal(entries)
  claim result
    == every column in found.bounds[part]..min(found.bounds[part + 1], found.column_count() - 1) {
      is_given(entries, column + 1, column)
    }

  (first, end) = (found.bounds[part], found.bounds[part + 1])
  var is_linked = List.filled(end - first, false), sieve = Sieve.new()
  for index in 0..found.chunk_count() {
    invariant every k, linked in is_linked {
      not linked or is_given(entries, first + k + 1, first + k)
    }

    invariant every k in 0..found.chunk_start(index) { is_marked(is_linked, first, entries[k]) }

    sieve.load(found, part, index, entries)
    chunk = sieve.kept(entries)

    for at, given in chunk {
      invariant every k in 0..at { is_marked(is_linked, first, chunk[k]) }

      chunk.prefetch(at + route.lookahead)
      if given.row != given.column { is_linked[given.lower_column() - first] = true }
    }
  }

  prove every k, linked in is_linked { linked == is_given(entries, first + k + 1, first + k) }

  is_last = end == found.bounds[found.part_count()] and first < end
  is_linked[..is_linked.size - Int(is_last)].all(linked => linked)
}

// Says whether an entry has marked its column, if it's a link in one of these columns.
spec fn is_marked(is_linked: [Bool], first: Int, given: Entry) -> Bool {
  given.row == given.column or (is_linked.get(given.lower_column() - first) else true)
}

pub fn Pattern.slot_count(self) -> Int { @diagonal_slot(@size) }

// Returns the slot of a place on either side of the diagonal, or none if it isn't in the pattern.
pub inline fn Pattern.slot(self, row: Int, column: Int) -> Int? {
  claim (result is not none) == @has(row, column)
  claim if row == column and result is some(slot) { slot == @diagonal_slot(row) }
  claim if result is some(slot) {
    0
      <= @diagonal_slot(min(row, column))
      <= slot
      < @diagonal_slot(min(row, column) + 1)
      <= @slot_count()
  }

  claim never panics
  claim terminates

  (low, high) = (min(row, column), max(row, column))
  if low < 0 or high >= @size { return none }

  if @is_chain {
    return if high - low <= 1 { low + high } else { none }
  }

  first = @starts[low]
  if low == high { return first }

  var at = first, count = @starts[low + 1] - first
  while count > window {
    invariant first <= at and count > 0 and at + count <= @starts[low + 1]
    invariant every k in first..@starts[low + 1] { @rows[k] != high or at <= k < at + count }

    half = count / 2
    at += half * Int(@rows[at + half] <= high)
    count -= half
  }

  place = find_in_window(@rows[at..at + window], u32(high))
  if place < count { at + place } else { none }
}

// Returns the first place that has this row, or a number past the window if none has.
inline fn find_in_window(candidates: [u32], row: u32) -> Int {
  proved require candidates.size == window
  claim result >= 0 and (result >= window or candidates[result] == row)
  claim every k in 0..window { k >= result or candidates[k] != row }

  var matches: u32 = 0
  for k in 0..window {
    matches |= if candidates[k] == row { u32(1) << k } else { 0 }
  }

  matches.trailing_zeros()
}

// Returns a column's first slot. The column after the last starts at the number of slots.
pub inline fn Pattern.diagonal_slot(self, index: Int) -> Int {
  proved require 0 <= index <= @size
  claim never panics
  claim terminates

  if @is_chain { min(2 * index, 2 * @size - 1) } else { @starts[index] }
}

// Returns a slot's row in the lower triangle.
pub inline fn Pattern.row_at(self, slot: Int) -> Int {
  proved require 0 <= slot < @slot_count()
  claim never panics
  claim terminates

  if @is_chain { (slot + 1) / 2 } else { Int(@rows[slot]) }
}

// The slots after a column's diagonal one are its places below the diagonal.
pub proof fn column_has_its_links(pattern: Pattern, column: Int) {
  require 0 <= column < pattern.size

  spec (first, end) = (pattern.diagonal_slot(column), pattern.diagonal_slot(column + 1))
  claim 0 <= first < end <= pattern.slot_count()
  claim every slot in first + 1..end {
    pattern.row_at(slot) > column and pattern.has(pattern.row_at(slot), column)
  }

  claim every row in column + 1..pattern.size {
    if pattern.has(row, column) {
      any slot in first + 1..end { pattern.row_at(slot) == row }
    }
  }
}

// Calls `visit` with the slot, row and column of each place below the diagonal, in the columns from
// start up to end.
pub inline fn Pattern.each_link<E>(self, start: Int, end: Int, visit: fn(Int, Int, Int) fails E)
    fails E {
  if @is_chain {
    for column in start..min(end, @size - 1) { visit(2 * column + 1, column + 1, column) }
    return
  }

  for column in start..end {
    first = @starts[column] + 1
    for at, row in @rows[first..@starts[column + 1]] { visit(first + at, row, column) }
  }
}
