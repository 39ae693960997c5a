// Shares a list of entries among threads. Each takes a range of the lower triangle's columns, and
// reads only the chunks of the list that may have entries there. Models tend to list neighbors
// together, so most chunks are read once.

import ./entry { Entry }

pub type ChunkSize = Size where it > 0

pub const usual_chunk_size = 512

// How many entries ahead to fetch.
pub const lookahead = 96

// A part has about this many chunks, so that its sums stay in the cache.
const part_chunks = 128
const most_parts = 256

// If the entries are in no order, each part reads them all, so there are only this many.
const fewest_parts = 4

// The least and the greatest column of some entries, and how far they go from the diagonal.
type Span { low: Int, high: Int, bandwidth: Int }

// Part i has the columns from bounds[i] up to bounds[i + 1].
pub type Route {
  pub readonly entry_count: Int,
  pub readonly bounds: List<Int>,
  chunk_size: Int,
  spans: List<Span>,
}

// Returns none if an entry is outside a matrix of this size.
pub fn Route.of(size: Int, entries: [Entry], chunk_size: ChunkSize = usual_chunk_size) -> Route? {
  var spans = List.filled(entries.size.ceil_div(chunk_size), Span { low: 0, high: 0, bandwidth: 0 })
  spans.parallel_chunks(part_chunks, (first, edit batch) => {
    for at in 0..batch.size {
      batch[at] = span_of(size, entries.chunk_up_to(first + at, chunk_size))
    }
  })

  if spans.any(span => span.low < 0) { return none }

  var parts = (spans.size / part_chunks).clamp(1, most_parts)
  stride = max(1, entries.size / (16 * parts)) | 1
  samples =
    List.filled_by(entries.size / stride, at => entries[at * stride].lower_column()).sorted()
  loop {
    var bounds: List<Int> = [0]
    for part in 1..parts { bounds.push(samples[part * samples.size / parts]) }
    bounds.push(size)

    reads = spans.sum(span => {
      bounds.partition_point(at => at <= span.high)
        - bounds.partition_point(at => at <= span.low)
        + 1
    })

    if parts <= fewest_parts or reads <= 2 * spans.size {
      return Route { entry_count: entries.size, bounds, chunk_size, spans }
    }

    parts = max(fewest_parts, parts / 2)
  }
}

// The span's low end is negative if an entry is outside the matrix.
fn span_of(size: Int, chunk: [Entry]) -> Span {
  var span = Span { low: size, high: 0, bandwidth: 0 }
  for at, entry in chunk {
    chunk.prefetch(at + lookahead)
    (row, column) = (entry.lower_row(), entry.lower_column())
    if column < 0 or row >= size { return Span { ..span, low: -1 } }
    span = Span {
      low: min(span.low, column),
      high: max(span.high, column),
      bandwidth: max(span.bandwidth, row - column),
    }
  }

  span
}

pub fn Route.is_tridiagonal(self) -> Bool { @spans.all(span => span.bandwidth <= 1) }

pub fn Route.part_count(self) -> Int { @bounds.size - 1 }

// Calls `visit` with a part's entries, a chunk at a time. If the list isn't the one that the route
// was made for, it has to be as long, and the chunks may lack some of those or have others.
pub inline fn Route.each_chunk<E>(self, part: Int, entries: [Entry], visit: fn([Entry]) fails E)
    fails E {
  (low, high) = (@bounds[part], @bounds[part + 1])
  var sifted = List<Entry>()
  for index, span in @spans {
    if span.high < low or span.low >= high { continue }
    chunk = entries.chunk_up_to(index, @chunk_size)
    is_all_own = low <= span.low and span.high < high
    count = if is_all_own { 0 } else { sift(chunk, low, high, edit sifted) }
    visit(if is_all_own { chunk } else { sifted[..count] })
  }
}

// Copies the entries that are in some columns, without a branch that would be hard to predict, and
// returns how many there are.
fn sift(chunk: [Entry], low: Int, high: Int, edit sifted: List<Entry>) -> Int {
  sifted.grow_to(chunk.size, Entry { row: 0, column: 0, value: 0.0 })
  var count = 0
  for at, entry in chunk {
    chunk.prefetch(at + lookahead)
    sifted[count] = entry
    count += Int((low <= entry.lower_column()) & (entry.lower_column() < high))
  }

  count
}

// Calls `visit` with each of a part's entries, in order. The route has to be theirs.
pub inline fn Route.each_entry(self, part: Int, entries: [Entry], visit: fn(Entry)) {
  @each_chunk(part, entries, chunk => {
    for at, entry in chunk {
      chunk.prefetch(at + lookahead)
      visit(entry)
    }
  })
}
