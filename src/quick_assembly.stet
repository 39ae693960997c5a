// Adds up a caller's entries on several threads. It gives up on any that may have to be refused,
// and leaves those to assembly.stet, which finds the first problem.

import parallel
import ./assembly { Pair }
import ./pattern { Entry, Pattern }
import ./problem { Problem }
import ./route { Route, lookahead }

// No list is long enough for numbers below this to overflow a sum.
const safe_value = 1e290

// Does what assembly.assemble does.
pub fn assemble(pattern: Pattern, entries: [Entry], tolerance: F64) -> List<F64> fails Problem {
  tested claim if succeeds {
    every entry in entries { pattern.slot(entry.row, entry.column) is not none }
  }

  claim if fails Problem.outside_pattern(row, column) { pattern.slot(row, column) is none }

  // The entries usually come in the order that they did for the plan.
  planned = pattern.planned
  if planned.entry_count == entries.size
      and try_route(pattern, planned, entries, tolerance) is some(sums) {
    return sums
  }

  if Route.of(pattern.size, entries) is some(own)
      and try_route(pattern, own, entries, tolerance) is some(sums) {
    return sums
  }

  assembly.assemble(pattern, entries, tolerance)
}

fn try_route(pattern: Pattern, route: Route, entries: [Entry], tolerance: F64) -> List<F64>? {
  var sums = List.filled(pattern.slot_count(), 0.0)
  bounds = route.bounds.map(column => pattern.diagonal_slot(column))
  reports = parallel.map_parts(edit sums, bounds, (part, edit own) => {
    add_part(pattern, route, part, entries, tolerance, edit own)
  }) catch _ {
    return none
  }

  // The parts don't share any entries, so this finds any that the route missed.
  if reports.sum(report => report.count) != entries.size { return none }

  // Each part chose a triangle by itself.
  if reports.any(report => report.has_lower) and reports.any(report => report.has_upper) {
    for report in reports {
      if report.has_lower != report.has_upper { return none }
      if report.doubts.any(pair => pair.disagrees(pattern, sums, tolerance)) { return none }
    }
  }

  sums
}

type Unusual {}

// How many entries a part had, which triangles had nonzeros, and the pairs that only their diagonal
// entries could excuse.
type Report { count: Int, has_lower: Bool, has_upper: Bool, doubts: List<Pair> = [] }

// A sum, and what rounding has left out of it.
type Sum { value: F64 = 0.0, remainder: F64 = 0.0 }

inline fn Sum.add(edit self, term: F64) {
  next = @value + term
  taken = next - @value
  @remainder += (@value - (next - taken)) + (term - taken)
  @value = next
}

inline fn Sum.total(self) -> F64 { @value + @remainder }

// An entry's value, and the index of its sum.
type Term { at: Int, value: F64 }

// Finds the entries that are in the columns from start up to end, and returns how many there are.
// The adding is left for another loop, since it would have to wait for each search.
simd fn find_terms(
  pattern: Pattern,
  chunk: [Entry],
  start: Int,
  end: Int,
  edit terms: [Term],
) -> Int fails Unusual {
  first = pattern.diagonal_slot(start)
  slot_count = pattern.diagonal_slot(end) - first
  var found = 0
  for at, entry in chunk {
    chunk.prefetch(at + lookahead)
    if not (start <= entry.lower_column() < end) { continue }
    slot = pattern.slot(entry.row, entry.column) else fail Unusual {}
    if not (entry.value.abs() < safe_value) { fail Unusual {} }
    terms[found] = Term {
      at: slot - first + Int(entry.row < entry.column) * slot_count,
      value: entry.value,
    }

    found += 1
  }

  found
}

simd fn add_part(
  pattern: Pattern,
  route: Route,
  part: Int,
  entries: [Entry],
  tolerance: F64,
  edit own: [F64],
) -> Report fails Unusual {
  (start, end) = (route.bounds[part], route.bounds[part + 1])
  first = pattern.diagonal_slot(start)

  // The upper triangle's sums come after the lower one's, once there are any.
  var sums = List.filled(own.size, Sum {}), count = 0
  var terms = List<Term>()
  route.each_chunk(part, entries, chunk => {
    terms.grow_to(chunk.size, Term { at: 0, value: 0.0 })
    found = find_terms(pattern, chunk, start, end, edit terms)
    for Term { at, value } in terms[..found] {
      if at >= sums.size { sums.grow_to(2 * own.size, Sum {}) }
      sums[at].add(value)
    }

    count += found
  })

  (lower, upper) = (sums[..own.size], sums[own.size..])
  var nonzeros = 0
  for at, sum in lower {
    own[at] = sum.total()
    nonzeros += Int(sum.total() != 0.0)
  }

  // The diagonal can't account for more nonzeros than there are columns.
  has_lower = nonzeros > end - start
    or nonzeros
      > List
        .filled_by(end - start, at => own[pattern.diagonal_slot(start + at) - first])
        .count(value => value != 0.0)

  var report = Report { count, has_lower, has_upper: upper.any(sum => sum.total() != 0.0) }
  if report.has_upper and has_lower {
    pattern.each_link(start, end, (slot, row, column) => {
      (below, above) = (own[slot - first], upper[slot - first].total())
      if (below - above).abs() > tolerance * below.abs() {
        report.doubts.push(Pair { row, column, below, above })
      }
    })
  } else if report.has_upper {
    for at, sum in upper { own[at] += sum.total() }
  }

  report
}
