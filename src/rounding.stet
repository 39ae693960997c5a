// Refuses a matrix that rounding can't tell from a singular one.
//
// The rule is that the matrix has to stay positive definite when each diagonal entry is lowered by
// its margin. No test of a pivot against its own row can settle that, since a pivot inherits the
// rounding of all that was eliminated into it. So the finished factor, L, is probed as a whole.
// Vectors here are indexed by step.

import math
import parallel
import random
import ./dense { BadPivot }
import ./layout { Layout }
import ./order { Order }
import ./panel { Values }
import ./pattern { Pattern }
import ./substitution

// Random probes can miss a singular matrix, by having almost no part in its direction. These limits
// keep the chance of that below about one in a million.
const probe_count = 4
const harmless_noise = 4e-3
const negligible_length = 1e-6

// Noise only grows this large far past the limit, and probing further could then overflow.
const runaway_noise = 1e20

// How many steps a thread takes at a time.
const batch_size = 8192

// A matrix, and the margins that it has to be able to spare.
pub type Audit {
  pattern: read Pattern,
  sums: [F64],
  order: read Order,
  allowances: List<F64>,  // The error that's allowed for one term of each diagonal entry.
  pub readonly margins: List<F64>,
}

// A margin is a fraction of its diagonal entry, so that units don't matter. It grows with the
// nonzeros in the row, as the rounding does when a caller adds those up to get the diagonal.
// `row_places` has the number of places in each row of the pattern.
pub fn Audit.new(
  pattern: Pattern,
  row_places: [u32],
  sums: [F64],
  order: Order,
  tolerance: F64,
) -> Audit {
  recounted = if has_zero(sums) { count_nonzeros(pattern, sums) } else { [] }
  nonzeros = if recounted.is_empty() { row_places } else { recounted[..] }

  var allowances = List.filled(pattern.size, 0.0), margins = List.filled(pattern.size, 0.0)
  parallel.each_index(Int(pattern.size).ceil_div(batch_size), batch => {
    edit own_allowances = allowances.chunk_up_to(batch, batch_size)
    edit own_margins = margins.chunk_up_to(batch, batch_size)
    for at, unknown in order.unknowns.chunk_up_to(batch, batch_size) {
      // Below the smallest normal float, rounding errors stop shrinking with the number.
      allowance = tolerance * max(sums[pattern.diagonal_slot(unknown)], F64.smallest_normal())
      own_allowances[at] = allowance
      own_margins[at] = allowance * F64(nonzeros[unknown])
    }
  })

  Audit { pattern, sums, order, allowances, margins }
}

fn has_zero(sums: [F64]) -> Bool {
  parallel.map(sums.chunks(8 * batch_size).list(), batch => batch.count(sum => sum == 0.0)).sum()
    > 0
}

fn count_nonzeros(pattern: Pattern, sums: [F64]) -> List<u32> {
  var counts = List.filled_by(pattern.size, index => u32(sums[pattern.diagonal_slot(index)] != 0.0))
  pattern.each_link(0, pattern.size, (slot, row, column) => {
    counts[row] += u32(sums[slot] != 0.0)
    counts[column] += u32(sums[slot] != 0.0)
  })

  counts
}

// Fails if the matrix breaks the rule. `values` are its factor's.
pub fn Audit.check(self, layout: Layout, values: [Values], row_lengths: [u32]) fails BadPivot {
  noise = @spread_noise(layout, values, row_lengths)
  squares = parallel.filled_by(noise.size, index => {
    math.sum_of(
      noise[index][..layout.blocks[index].size],
      probes => probes.sum(value => value * value),
    )
  })

  if squares.sum() <= harmless_noise { return }

  // The noise is a generous bound, so a sound matrix may get here too.
  probe = substitution.join(layout, noise)
  weak_step = probe.find_where(value => not (value.abs() < runaway_noise))
    else @find_weak_step(layout, values, probe)

  if weak_step is some(step) {
    fail BadPivot { step, pivot: layout.diagonal(values, step).powi(2) }
  }
}

// Clears most matrices in one pass. It solves with L for random right-hand sides, whose squares
// cover each row's margin and the rounding of each update to its pivot. The squares of a solution
// then estimate what fraction of the pivots those errors could account for, in total.
fn Audit.spread_noise(
  self,
  layout: Layout,
  values: [Values],
  row_lengths: [u32],
) -> List<List<[F64; probe_count]>> {
  substitution.forward<probe_count>(layout, values, (first, edit noise) => {
    // The seed is fixed, so that a matrix always gets the same verdict.
    var rng = random.stream(0, first)
    for at in 0..noise.size {
      step = first + at
      amplitude = (@margins[step] + @allowances[step] * F64(row_lengths[step])).sqrt()
      for edit value in noise[at] { value = amplitude * (2.0 * rng.float() - 1.0) }
    }
  })
}

// Compares the factor with the matrix itself, by power iteration with I - inverse(L) B inverse(L'),
// where B is the matrix less half of its margins. That map is symmetric. If the matrix can spare
// its margins, the map takes every vector to less than half its length. If it's singular, some
// direction doesn't shrink at all, however the factor was rounded.
fn Audit.find_weak_step(self, layout: Layout, values: [Values], take start: List<F64>) -> Int? {
  var probe = start
  loop {
    product =
      @lowered_times(substitution.backward(layout, values, substitution.split(layout, probe)))
    pieces = substitution.forward<1>(layout, values, (first, edit x) => {
      for at in 0..x.size { x[at][0] = product[first + at] }
    })

    var next = substitution.join(layout, pieces)
    for step, value in probe { next[step] = value - next[step] }

    // The step that's furthest from halving is to blame, and not a sound one that has a large part.
    square = math.dot(probe, probe)
    if not (4.0 * math.dot(next, next) <= square) {
      excesses = List.filled_by(next.size, step => 4.0 * next[step].powi(2) - probe[step].powi(2))
      return excesses.find_max_by(excess => excess)
    }

    // Once all of the probe shrinks at one rate, no direction that doesn't shrink is hidden in it.
    rate = math.dot(next, probe) / square
    rest = math.sum_of_pairs(next, probe, (after, before) => (after - rate * before).powi(2))
    if rest.sqrt() < negligible_length { return none }
    probe = next
  }
}

// Multiplies x by the matrix, with half of each margin taken off its diagonal.
fn Audit.lowered_times(self, x: [F64]) -> List<F64> {
  var product = List.filled_by(x.size, step => {
    diagonal = @sums[@pattern.diagonal_slot(@order.unknowns[step])]
    -0.5 * @margins[step] * x[step] + diagonal * x[step]
  })

  @pattern.each_link(0, @pattern.size, (slot, row, column) => {
    (a, b) = (@order.steps[row], @order.steps[column])
    product[a] += @sums[slot] * x[b]
    product[b] += @sums[slot] * x[a]
  })

  product
}
