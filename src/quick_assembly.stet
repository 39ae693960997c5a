// Adds up a caller's entries on several threads. It gives up on any that may have to be refused,
// and leaves those to assembly.stet, which finds the first problem.

import parallel
import ./assembly { Pair }
import ./pattern { Entry, Pattern }
import ./problem { Problem }
import ./route { Route, Sieve, is_within, lookahead, most_parts }
import ./sum { Sum }

// No list is long enough for numbers below this to overflow a sum.
const safe_value = 1e290

// Does what assembly.assemble does.
pub fn assemble(pattern: Pattern, entries: [Entry], tolerance: F64) -> List<F64> fails Problem {
  claim if succeeds {
    every entry in entries { pattern.has(entry.row, entry.column) }
  }

  claim if succeeds { result.size == pattern.slot_count() }
  claim if fails Problem.outside_pattern(row, column) { not pattern.has(row, column) }
  claim never fails Problem.failed_pivot(_, _)
  claim if assembly.are_well_formed(pattern, entries) { succeeds }
  claim never panics
  claim terminates

  // The entries usually come in the order that they did for the plan.
  planned = pattern.planned
  if planned.entry_count == entries.size
      and try_route(pattern, planned, entries, tolerance) is some(sums) {
    return sums
  }

  if Route.of(pattern.size, entries) is some(own)
      and try_route(pattern, own, entries, tolerance) is some(sums) {
    return sums
  }

  assembly.assemble(pattern, entries, tolerance)
}

fn try_route(pattern: Pattern, route: Route, entries: [Entry], tolerance: F64) -> List<F64>? {
  proved require entries.size == route.entry_count
  proved require route.column_count() == pattern.size
  claim if result is some(sums) { sums.size == pattern.slot_count() }
  claim if result is not none { entries.all(entry => is_usual(pattern, entry)) }
  claim never panics
  claim terminates

  var sums = List.filled(pattern.slot_count(), 0.0)
  bounds = route.bounds.map(column => pattern.diagonal_slot(column))
  reports = parallel.map_parts(edit sums, bounds, (part, edit own) => {
    add_part(pattern, route, part, entries, tolerance, edit own) catch _ {
      Report { count: 0, has_lower: false, has_upper: false }
    }
  })

  prove every report in reports {
    0 <= report.count <= entries.size and report.doubts.all(pair => pair.is_in(pattern))
  }

  // The parts don't share any entries, so this finds any that the route missed, or that a part gave
  // up on.
  if total_count(reports) != entries.size { return none }
  proof parts_are_apart(pattern, entries, route.bounds, reports, reports.size)

  // Each part chose a triangle by itself.
  if reports.any(report => report.has_lower) and reports.any(report => report.has_upper) {
    for report in reports {
      if report.has_lower != report.has_upper { return none }
      if report.doubts.any(pair => pair.disagrees(pattern, sums, tolerance)) { return none }
    }
  }

  sums
}

fn total_count(reports: [Report]) -> Int {
  proved require reports.size <= most_parts
    and every report in reports { 0 <= report.count <= 1 << 48 }
  claim result == reports.sum(report => report.count)
  claim never panics

  reports.sum(report => report.count)
}

type Unusual {}

spec fn is_usual(pattern: Pattern, entry: Entry) -> Bool {
  opaque
  pattern.has(entry.row, entry.column) and entry.value.abs() < safe_value
}

spec fn count_usual(pattern: Pattern, entries: [Entry], start: Int, end: Int) -> Int {
  entries.count(entry => is_within(entry, start, end) and is_usual(pattern, entry))
}

// The first parts can't have counted more entries than are in their columns.
proof fn parts_are_apart(
  pattern: Pattern,
  entries: [Entry],
  bounds: [Int],
  reports: [Report],
  parts: Int,
) {
  require 0 <= parts <= reports.size and bounds.size == reports.size + 1
  require every b in 0..bounds.size {
    every a in 0..b { bounds[a] <= bounds[b] }
  }

  require every part, report in reports {
    report.count <= count_usual(pattern, entries, bounds[part], bounds[part + 1])
  }

  claim reports[..parts].sum(report => report.count)
    <= count_usual(pattern, entries, bounds[0], bounds[parts])

  if parts > 0 {
    parts_are_apart(pattern, entries, bounds, reports, parts - 1)
  }
}

// How many entries a part had, which triangles had nonzeros, and the pairs that only their diagonal
// entries could excuse.
type Report { count: Int, has_lower: Bool, has_upper: Bool, doubts: List<Pair> = [] }

// An entry's value, and the index of its sum.
type Term { at: Int, value: F64 }

// Finds the entries that are in the columns from start up to end, and returns how many there are.
// The adding is left for another loop, since it would have to wait for each search.
simd fn find_terms(
  pattern: Pattern,
  chunk: [Entry],
  start: Int,
  end: Int,
  edit terms: [Term],
) -> Int fails Unusual {
  claim if succeeds { result == count_usual(pattern, chunk, start, end) }
  proved require 0 <= start <= end <= pattern.size and terms.size >= chunk.size
  claim if succeeds {
    0 <= result <= chunk.size and every at in 0..result {
      0 <= terms[at].at < 2 * (pattern.diagonal_slot(end) - pattern.diagonal_slot(start))
    }
  }

  claim never panics
  claim terminates

  first = pattern.diagonal_slot(start)
  slot_count = pattern.diagonal_slot(end) - first
  var found = 0
  for at, entry in chunk {
    chunk.prefetch(at + lookahead)
    if not (start <= entry.lower_column() < end) { continue }
    slot = pattern.slot(entry.row, entry.column) else fail Unusual {}
    if not (entry.value.abs() < safe_value) { fail Unusual {} }
    terms[found] = Term {
      at: slot - first + Int(entry.row < entry.column) * slot_count,
      value: entry.value,
    }

    found += 1
  }

  found
}

simd fn add_part(
  pattern: Pattern,
  route: Route,
  part: Int,
  entries: [Entry],
  tolerance: F64,
  edit own: [F64],
) -> Report fails Unusual {
  proved require entries.size == route.entry_count and 0 <= part < route.part_count()
  claim if succeeds {
    result.count <= count_usual(pattern, entries, route.bounds[part], route.bounds[part + 1])
  }

  proved require route.column_count() == pattern.size
  proved require own.size
    == pattern.diagonal_slot(route.bounds[part + 1]) - pattern.diagonal_slot(route.bounds[part])
  claim if succeeds {
    0 <= result.count <= entries.size and result.doubts.all(pair => pair.is_in(pattern))
  }

  claim never panics
  claim terminates

  (start, end) = (route.bounds[part], route.bounds[part + 1])
  first = pattern.diagonal_slot(start)

  // The upper triangle's sums come after the lower one's, once there are any.
  var sums = List.filled(own.size, Sum {}), count = 0
  var terms = List<Term>(), sieve = Sieve.new()
  for index in 0..route.chunk_count() {
    invariant count <= count_usual(pattern, entries[..route.chunk_start(index)], start, end)
    invariant count >= 0 and (sums.size == own.size or sums.size == 2 * own.size)

    prove identical(
      entries[..route.chunk_start(index + 1)],
      entries[..route.chunk_start(index)] + route.whole_chunk(index, entries),
    )
    sieve.load(route, part, index, entries)
    chunk = sieve.kept(entries)
    if chunk.is_empty() { continue }
    terms.grow_to(chunk.size, Term { at: 0, value: 0.0 })
    found = find_terms(pattern, chunk, start, end, edit terms)
    for Term { at, value } in terms[..found] {
      if at >= sums.size { sums.grow_to(2 * own.size, Sum {}) }
      sums[at].add(value)
    }

    count += found
  }

  (lower, upper) = (sums[..own.size], sums[own.size..])
  var nonzeros = 0
  for at, sum in lower {
    own[at] = sum.total()
    nonzeros += Int(sum.total() != 0.0)
  }

  // The diagonal can't account for more nonzeros than there are columns.
  has_lower = nonzeros > end - start
    or nonzeros
      > List
        .filled_by(end - start, at => own[pattern.diagonal_slot(start + at) - first])
        .count(value => value != 0.0)

  var report = Report { count, has_lower, has_upper: upper.any(sum => sum.total() != 0.0) }
  if report.has_upper and has_lower {
    pattern.each_link(start, end, (slot, row, column) => {
      (below, above) = (own[slot - first], upper[slot - first].total())
      if (below - above).abs() > tolerance * below.abs() {
        report.doubts.push(Pair { row, column, below, above })
      }
    })
  } else if report.has_upper {
    for at, sum in upper { own[at] += sum.total() }
  }

  report
}
