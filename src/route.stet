// Shares a list of entries among threads. Each takes a range of the lower triangle's columns, and
// reads only the chunks of the list that may have entries there. Models tend to list neighbors
// together, so most chunks are read once.

import ./entry { Entry, are_inside, are_tridiagonal, is_inside }

pub type ChunkSize = Size where it > 0

pub const usual_chunk_size = 512

// How many entries ahead to fetch.
pub const lookahead = 96

// A part has about this many chunks, so that its sums stay in the cache.
const part_chunks = 128
pub const most_parts = 256

// If the entries are in no order, each part reads them all, so there are only this many.
const fewest_parts = 4

// The least and the greatest column of some entries, and how far they go from the diagonal.
type Span { low: Int, high: Int, bandwidth: Int }

spec fn Span.covers(self, chunk: [Entry]) -> Bool {
  (@bandwidth <= 1 or not are_tridiagonal(chunk)) and every entry in chunk {
    @low <= entry.lower_column() <= @high and entry.lower_row() - entry.lower_column() <= @bandwidth
  }
}

// Part i has the columns from bounds[i] up to bounds[i + 1].
pub type Route {
  pub readonly entry_count: Int,
  pub readonly bounds: List<Int>,
  chunk_size: ChunkSize,
  spans: List<Span>,
}
  claim @entry_count >= 0 and @spans.size == @entry_count.ceil_div(@chunk_size)
  claim 2 <= @bounds.size <= most_parts + 1 and @bounds[0] == 0
  claim every b in 0..@bounds.size {
    every a in 0..b { @bounds[a] <= @bounds[b] }
  }

// Returns the number of entries before a chunk.
pub spec fn Route.chunk_start(self, index: Int) -> Int {
  claim 0 <= result <= @entry_count

  min(max(index, 0) * @chunk_size, @entry_count)
}

pub spec fn Route.whole_chunk(self, index: Int, entries: [Entry]) -> [Entry] {
  require entries.size == @entry_count

  entries[@chunk_start(index)..@chunk_start(index + 1)]
}

// Says whether this route was made for these entries.
pub spec fn Route.is_for(self, entries: [Entry]) -> Bool {
  entries.size == @entry_count
    and every index, span in @spans { span.covers(@whole_chunk(index, entries)) }
}

pub spec fn Route.column_count(self) -> Int { @bounds[@bounds.size - 1] }

pub spec fn is_within(entry: Entry, low: Int, high: Int) -> Bool {
  low <= entry.lower_column() < high
}

// Returns none if an entry is outside a matrix of this size.
pub fn Route.of(size: Size, entries: [Entry], chunk_size: ChunkSize = usual_chunk_size) -> Route? {
  claim (result is not none) == are_inside(size, entries)
  claim if result is some(route) { route.is_for(entries) and route.column_count() == size }
  claim never panics
  claim terminates

  spans = find_spans(size, entries, chunk_size)
  if spans.any(span => span.low < 0) { return none }

  prove every at, entry in entries { is_inside(size, entry.row, entry.column) } by {
    spec index = at / chunk_size
    prove spans[index].low >= 0
  }

  bounds = find_bounds(size, entries, spans)
  Route { entry_count: entries.size, bounds, chunk_size, spans }
}

spec fn chunk_of(entries: [Entry], index: Int, size: ChunkSize) -> [Entry] {
  entries[min(max(index, 0) * size, entries.size)..min(max(index + 1, 0) * size, entries.size)]
}

fn find_spans(size: Size, entries: [Entry], chunk_size: ChunkSize) -> List<Span> {
  claim result.size == entries.size.ceil_div(chunk_size)
  claim every index, span in result { span.describes(size, chunk_of(entries, index, chunk_size)) }

  var spans = List.filled(entries.size.ceil_div(chunk_size), Span { low: 0, high: 0, bandwidth: 0 })
  spans.parallel_chunks(part_chunks, (first, edit batch) => {
    for at in 0..batch.size {
      batch[at] = span_of(size, entries.chunk_up_to(first + at, chunk_size))
    }
  })

  spans
}

// Divides the columns into parts that have about as many entries each.
fn find_bounds(size: Size, entries: [Entry], spans: [Span]) -> List<Int> {
  proved require are_inside(size, entries) and spans.size <= entries.size
  claim 2 <= result.size <= most_parts + 1 and result[0] == 0 and result[result.size - 1] == size
  claim every b in 0..result.size {
    every a in 0..b { result[a] <= result[b] }
  }

  claim never panics
  claim terminates

  var parts = (spans.size / part_chunks).clamp(1, most_parts)
  stride = max(1, entries.size / (16 * parts)) | 1
  samples =
    List.filled_by(entries.size / stride, at => entries[at * stride].lower_column()).sorted()
  prove every sample in samples { 0 <= sample < size }
  loop {
    invariant 1 <= parts <= most_parts and (parts == 1 or samples.size > 0)

    bounds = List.filled_by(parts + 1, part => {
      if part == 0 {
        0
      } else if part == parts {
        size
      } else {
        samples[part * samples.size / parts]
      }
    })

    reads = spans.sum(span => {
      bounds.partition_point(at => at <= span.high)
        - bounds.partition_point(at => at <= span.low)
        + 1
    })

    if parts <= fewest_parts or reads <= 2 * spans.size { return bounds }
    parts = max(fewest_parts, parts / 2)
  }
}

spec fn Span.describes(self, size: Int, chunk: [Entry]) -> Bool {
  opaque
  if @low < 0 { not are_inside(size, chunk) } else { are_inside(size, chunk) and @covers(chunk) }
}

// The span's low end is negative if an entry is outside the matrix.
fn span_of(size: Size, chunk: [Entry]) -> Span {
  claim result.describes(size, chunk)

  var span = Span { low: size, high: 0, bandwidth: 0 }
  for at, entry in chunk {
    chunk.prefetch(at + lookahead)
    (row, column) = (entry.lower_row(), entry.lower_column())
    if column < 0 or row >= size { return Span { ..span, low: -1 } }
    span = Span {
      low: min(span.low, column),
      high: max(span.high, column),
      bandwidth: max(span.bandwidth, row - column),
    }
  }

  span
}

pub fn Route.is_tridiagonal(self, entries: ProofOnly<List<Entry>>) -> Bool {
  proved require @is_for(entries)
  claim result == are_tridiagonal(entries)

  prove every at, entry in entries {
    entry.lower_row() - entry.lower_column() <= @spans[at / @chunk_size].bandwidth
  }

  @spans.all(span => span.bandwidth <= 1)
}

// Returns the part that has a column.
pub spec fn Route.part_of(self, column: Int) -> Int {
  require 0 <= column < @column_count()
  claim 0 <= result < @part_count() and @bounds[result] <= column < @bounds[result + 1]

  (@bounds.find_where(bound => bound > column) else 0) - 1
}

pub fn Route.part_count(self) -> Int { @bounds.size - 1 }

pub fn Route.chunk_count(self) -> Size { @spans.size }

// A part's entries in one chunk. They're only copied if the chunk has others too.
pub type Sieve {
  start: Size = 0,
  count: Size = 0,
  is_copied: Bool = false,
  copies: List<Entry> = [],
}

pub fn Sieve.new() -> Sieve { Sieve {} }

pub spec fn Sieve.fits(self, entries: [Entry]) -> Bool {
  if @is_copied { @count <= @copies.size } else { @start + @count <= entries.size }
}

// Returns the entries that were kept, in order.
pub inline fn Sieve.kept(self, entries: [Entry]) -> [Entry] {
  proved require @fits(entries)

  if @is_copied { @copies[..@count] } else { entries[@start..@start + @count] }
}

// If the list isn't the one that the route was made for, it has to be as long, and this may miss
// some of the part's entries or keep others.
pub inline fn Sieve.load(edit self, route: Route, part: Int, index: Int, entries: [Entry]) {
  proved require entries.size == route.entry_count
  proved require 0 <= part < route.part_count() and 0 <= index < route.chunk_count()
  spec whole = route.whole_chunk(index, entries)
  spec own = whole.filter(entry => is_within(entry, route.bounds[part], route.bounds[part + 1]))
  claim @fits(entries)
  claim @kept(entries).is_empty()
    or identical(@kept(entries), own)
    or identical(@kept(entries), whole)
  claim if route.is_for(entries) { identical(@kept(entries), own) }
  claim never panics
  claim terminates

  (low, high, span) = (route.bounds[part], route.bounds[part + 1], route.spans[index])
  (@start, @count, @is_copied) = (index * route.chunk_size, 0, false)
  if span.high < low or span.low >= high { return }

  chunk = entries.chunk_up_to(index, route.chunk_size)
  @is_copied = span.low < low or span.high >= high
  @count = if @is_copied { sift(chunk, low, high, edit @copies) } else { chunk.size }
}

// Copies the entries that are in some columns, without a branch that would be hard to predict, and
// returns how many there are.
fn sift(chunk: [Entry], low: Int, high: Int, edit sifted: List<Entry>) -> Int {
  claim 0 <= result <= sifted.size
  claim identical(sifted[..result], chunk.filter(entry => is_within(entry, low, high)))

  sifted.grow_to(chunk.size, Entry { row: 0, column: 0, value: 0.0 })
  var count = 0
  for at, entry in chunk {
    // Every entry is written, and the next one overwrites it unless it was counted.
    invariant identical(sifted[..count], chunk[..at].filter(e => is_within(e, low, high)))

    chunk.prefetch(at + lookahead)
    sifted[count] = entry
    count += Int((low <= entry.lower_column()) & (entry.lower_column() < high))
  }

  count
}
