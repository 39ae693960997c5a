// Finds the rows of each column of the lower triangle, from a caller's entries.

import ./buckets { Buckets, Sorted, is_listed }
import ./entry { Entry, are_inside, is_given }
import ./route { Route, Sieve, is_within }

// This many rows are searched at once. The list of rows has as many spare items at its end.
pub const window = 16

// Each column, from `first` on, lists its own row and then later ones in rising order.
pub spec fn are_columns(starts: [Int], rows: [u32], first: Int, size: Int) -> Bool {
  starts.size > 0
    and starts[0] == 0
    and (every b in 0..starts.size {
      every a in 0..b { starts[a] < starts[b] }
    })
    and every at in 0..starts.size - 1 {
      is_column(rows, starts[at], starts[at + 1], first + at, size)
    }
}

pub spec fn is_column(rows: [u32], start: Int, end: Int, column: Int, size: Int) -> Bool {
  0 <= start < end <= rows.size and rows[start] == column and every b in start..end {
    rows[b] < size and every a in start..b { rows[a] < rows[b] }
  }
}

// Some adjacent columns, with an extra start at the end.
pub data Columns { starts: List<Int>, rows: List<u32> }

// Says whether these are the columns from first up to end, with just the entries' places and the
// diagonal.
pub spec fn Columns.are_for(self, entries: [Entry], first: Int, end: Int, size: Int) -> Bool {
  @starts.size == end - first + 1
    and are_columns(@starts, @rows, first, size)
    and every at in 0..end - first {
      has_rows(@rows, @starts[at], @starts[at + 1], entries, first + at)
    }
}

spec fn has_rows(rows: [u32], start: Int, end: Int, entries: [Entry], column: Int) -> Bool {
  opaque
  every row: Int {
    is_listed(rows, start, end, row) == (row == column or is_link(entries, row, column))
  }
}

spec fn is_link(entries: [Entry], row: Int, column: Int) -> Bool {
  opaque
  row > column and is_given(entries, row, column)
}

// Returns the columns of one part of a route.
pub fn Columns.of(found: Route, part: Int, entries: [Entry]) -> Columns {
  proved require found.is_for(entries) and 0 <= part < found.part_count()
  proved require are_inside(found.column_count(), entries)
  claim result.are_for(entries, found.bounds[part], found.bounds[part + 1], found.column_count())
  claim result.starts[result.starts.size - 1] == result.rows.size
  proved require found.column_count() < 1 << 31
  claim never panics
  claim terminates

  (first, count) = (found.bounds[part], found.bounds[part + 1] - found.bounds[part])
  var given = by_column(find_links(found, part, entries), count)
  spec unsorted = given.items
  spec size = found.column_count()
  var columns = Columns { starts: [0], rows: [] }
  for at in 0..count {
    invariant every k in given.starts[at]..unsorted.size { given.items[k] == unsorted[k] }
    invariant columns.are_for(entries, first, first + at, size)
      and columns.starts[at] == columns.rows.size

    (start, end) = (given.starts[at], given.starts[at + 1])
    prove every row: Int {
      given.items[start..end].any(r => r == row) == is_listed(unsorted, start, end, row)
    }

    edit listed = given.items[start..end]
    if not listed.is_sorted() { listed.sort() }
    spec before = columns
    add_column(edit columns.rows, first + at, listed, proof_only(entries), proof_only(size))
    columns.starts.push(columns.rows.size)
    prove every k in 0..at {
      is_column(columns.rows, columns.starts[k], columns.starts[k + 1], first + k, size)
        and has_rows(columns.rows, columns.starts[k], columns.starts[k + 1], entries, first + k)
    } by {
      column_moves(
        before.rows,
        before.starts[k],
        before.starts[k + 1],
        columns.rows,
        0,
        entries,
        first + k,
        size,
      )
    }
  }

  columns
}

// A column is the same wherever it's copied to.
proof fn column_moves(
  rows: [u32],
  start: Int,
  end: Int,
  copied: [u32],
  offset: Int,
  entries: [Entry],
  column: Int,
  size: Int,
) {
  require is_column(rows, start, end, column, size) and has_rows(rows, start, end, entries, column)
  require 0 <= offset and offset + end <= copied.size
  require every at in start..end { copied[offset + at] == rows[at] }
  claim is_column(copied, offset + start, offset + end, column, size)
  claim has_rows(copied, offset + start, offset + end, entries, column)
}

// Adds a column's own row, and then each of the listed ones once.
inline fn add_column(
  edit rows: List<u32>,
  column: Int,
  listed: [u32],
  entries: ProofOnly<List<Entry>>,
  size: ProofOnly<Int>,
) {
  proved require listed.is_sorted() and 0 <= column < size and are_inside(size, entries)
  proved require every row: Int { listed.any(r => r == row) == is_link(entries, row, column) }
  claim rows.size > old rows.size and every at in 0..old rows.size { rows[at] == (old rows)[at] }
  claim is_column(rows, old rows.size, rows.size, column, size)
  claim has_rows(rows, old rows.size, rows.size, entries, column)
  proved require size < 1 << 31
  claim never panics
  claim terminates

  spec before = rows
  prove every row in listed { is_link(entries, row, column) and column < row < size } by {
    spec number = Int(row)
    prove is_link(entries, number, column)
  }

  rows.push(u32(column))
  for at, row in listed {
    invariant rows[rows.size - 1] == if at == 0 { column } else { Int(listed[at - 1]) }
    invariant every k in before.size + 1..rows.size { is_link(entries, rows[k], column) }
    invariant every k in 0..at { is_listed(rows, before.size, rows.size, listed[k]) }

    if row != rows[rows.size - 1] { rows.push(row) }
  }
}

// A place below the diagonal. Its column counts from the first of its part.
type Link { column: u32, row: u32 }

spec fn has_link(links: [Link], row: Int, column: Int) -> Bool {
  any link in links { link.row == row and link.column == column }
}

// Lists the places of a part's entries that are off the diagonal, with repeats.
fn find_links(found: Route, part: Int, entries: [Entry]) -> List<Link> {
  proved require found.is_for(entries) and 0 <= part < found.part_count()
  spec count = found.bounds[part + 1] - found.bounds[part]
  claim every link in result { link.column < count }
  claim every at in 0..count {
    every row: Int {
      has_link(result, row, at) == is_link(entries, row, found.bounds[part] + at)
    }
  }

  proved require found.column_count() < 1 << 31 and are_inside(found.column_count(), entries)
  claim never panics
  claim terminates

  first = found.bounds[part]
  var links = List<Link>(), sieve = Sieve.new()
  for index in 0..found.chunk_count() {
    invariant every k in 0..found.chunk_start(index) {
      if is_within(entries[k], first, first + count) { is_kept(links, entries[k], first) }
    }

    sieve.load(found, part, index, entries)
    chunk = sieve.kept(entries)

    for at, given in chunk {
      invariant every link in links {
        link.column < count and is_link(entries, link.row, first + link.column)
      }

      invariant every k in 0..at { is_kept(links, chunk[k], first) }

      chunk.prefetch(at + route.lookahead)
      if given.row != given.column {
        links.push(Link { column: u32(given.lower_column() - first), row: u32(given.lower_row()) })
      }
    }
  }

  links
}

spec fn is_kept(links: [Link], given: Entry, first: Int) -> Bool {
  given.row == given.column or has_link(links, given.lower_row(), given.lower_column() - first)
}

// Returns the rows of each column.
fn by_column(links: [Link], count: Size) -> Sorted {
  proved require every link in links { link.column < count }
  claim buckets.divides(result.starts, count, result.items)
  claim every at in 0..count {
    every row: Int {
      is_listed(result.items, result.starts[at], result.starts[at + 1], row)
        == has_link(links, row, at)
    }
  }

  proved require count < 1 << 31
  claim never panics
  claim terminates

  var counts = List.filled(count + 1, 0)
  for at, link in links {
    invariant every c in 1..count + 1 { counts[c] == links[..at].count(l => l.column == c - 1) }

    counts[Int(link.column) + 1] += 1
  }

  var sorting = Buckets.new(counts)
  for at, link in links {
    invariant every c in 0..count { sorting.room(c) == links[at..].count(l => l.column == c) }
    invariant every c in 0..count {
      every row: Int { sorting.has(c, row) == has_link(links[..at], row, c) }
    }

    sorting.add(link.column, link.row)
  }

  sorting.finish()
}

// Puts the parts' columns together, with a window of spare rows after them.
pub fn Columns.join(
  parts: [Columns],
  bounds: ProofOnly<List<Int>>,
  entries: ProofOnly<List<Entry>>,
  size: Size,
) -> Columns {
  proved require bounds.size == parts.size + 1 and bounds[0] == 0 and bounds[parts.size] == size
  proved require every at, part in parts {
    part.are_for(entries, bounds[at], bounds[at + 1], size)
      and part.starts[part.starts.size - 1] == part.rows.size
  }

  claim result.are_for(entries, 0, size, size) and result.rows.size == result.starts[size] + window
  proved require parts.size <= route.most_parts
  claim never panics
  claim terminates

  var whole = Columns { starts: [0], rows: [] }
  whole.starts.reserve_exact(size)
  whole.rows.reserve_exact(parts.sum(part => part.rows.size) + window)
  for at, part in parts {
    invariant whole.are_for(entries, 0, bounds[at], size)
      and whole.starts[bounds[at]] == whole.rows.size

    whole.append(part, entries, proof_only(bounds[at]), proof_only(bounds[at + 1]), size)
  }

  whole.rows.grow_by(window, 0)
  prove every k in 0..size {
    is_column(whole.rows, whole.starts[k], whole.starts[k + 1], k, size)
      and has_rows(whole.rows, whole.starts[k], whole.starts[k + 1], entries, k)
  }

  whole
}

inline fn Columns.append(
  edit self,
  part: Columns,
  entries: ProofOnly<List<Entry>>,
  first: ProofOnly<Int>,
  end: ProofOnly<Int>,
  size: Size,
) {
  proved require @are_for(entries, 0, first, size) and @starts[first] == @rows.size
  proved require part.are_for(entries, first, end, size)
    and part.starts[end - first] == part.rows.size
  claim @are_for(entries, 0, end, size) and @starts[end] == @rows.size

  spec before = self
  offset = @rows.size
  for at in 1..part.starts.size {
    // The earlier parts' columns stay where they were.
    invariant @starts.size == first + at
      and every k in 0..first + 1 { @starts[k] == before.starts[k] }
    invariant every k in first..first + at { @starts[k] == offset + part.starts[k - first] }

    @starts.push(offset + part.starts[at])
  }

  @rows.extend(part.rows)
  prove every k in 0..end {
    is_column(@rows, @starts[k], @starts[k + 1], k, size)
      and has_rows(@rows, @starts[k], @starts[k + 1], entries, k)
  } by {
    if k >= first {
      column_moves(
        part.rows,
        part.starts[k - first],
        part.starts[k - first + 1],
        @rows,
        offset,
        entries,
        k,
        size,
      )
    }
  }
}
