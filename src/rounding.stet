// Refuses a matrix that rounding can't tell from a singular one.
//
// The rule is that the matrix has to stay positive definite when each diagonal entry is lowered by
// its margin. No test of a pivot against its own row can settle that, since a pivot inherits the
// rounding of all that was eliminated into it. So the finished factor, L, is probed as a whole.
// Vectors here are indexed by step.

import math
import random
import ./dense { BadPivot }
import ./diagonal { Diagonal }
import ./layout { Layout }
import ./order { Order }
import ./panel { Values }
import ./pattern { Pattern }
import ./substitution

// Random probes can miss a singular matrix, by having almost no part in its direction. These limits
// keep the chance of that below about one in a million.
const probe_count = 4
const harmless_noise = 4e-3
const negligible_length = 1e-6

// Noise only grows this large far past the limit, and probing further could then overflow.
const runaway_noise = 1e20

// A probe has fewer than 2^31 numbers, each below runaway_noise, and a round at least halves it. So
// it's negligible after this many.
const most_rounds = 104

// A matrix, and the margins that it has to be able to spare.
pub data Audit { pattern: read Pattern, sums: [F64], order: read Order, diagonal: read Diagonal }

// Says whether the matrix is so far from the limit that it keeps the rule, and that even the quick
// way's rounding does no harm. That takes one pass, and clears most matrices. `values` are its
// factor's.
pub fn Audit.clears(self, layout: Layout, values: [Values], row_lengths: [u32]) -> Bool {
  // The squares of what L makes of the noise estimate what fraction of the pivots the errors could
  // account for, in total.
  squares = substitution.forward<probe_count, F64>(
    layout,
    values,
    (first, edit noise) => @draw_noise(row_lengths, first, edit noise),
    (block, take noise) => math.sum_of(
      noise[..block.size],
      probes => probes.sum(value => value * value),
    ),
    substitution.add_quickly,
  )

  squares.sum() <= harmless_noise
}

// Fails if the matrix breaks the rule.
pub fn Audit.check(self, layout: Layout, values: [Values], row_lengths: [u32]) fails BadPivot {
  if @clears(layout, values, row_lengths) { return }

  // The noise is a generous bound, so a sound matrix may get here too.
  pieces = substitution.forward_one(
    layout,
    values,
    (first, edit noise) => @draw_noise(row_lengths, first, edit noise),
  )
  probe = substitution.join(layout, pieces)
  weak_step = probe.find_where(value => not (value.abs() < runaway_noise))
    else @find_weak_step(layout, values, probe)

  if weak_step is some(step) {
    fail BadPivot { step, pivot: layout.diagonal(values, step).powi(2) }
  }
}

// Draws the first n probes for some steps. Their squares cover each row's margin, and the rounding
// of each update to its pivot.
simd fn Audit.draw_noise<n>(self, row_lengths: [u32], first: Int, edit noise: [[F64; n]]) {
  // The seed is fixed, so that a matrix always gets the same verdict.
  var rng = random.stream(0, first)
  for at in 0..noise.size {
    step = first + at
    amplitude = (@diagonal.margin(step) + @diagonal.allowance(step) * F64(row_lengths[step])).sqrt()
    for p in 0..probe_count {
      draw = amplitude * (2.0 * rng.float() - 1.0)
      if p < n { noise[at][p] = draw }
    }
  }
}

// Compares the factor with the matrix itself, by power iteration with I - inverse(L) B inverse(L'),
// where B is the matrix less half of its margins. That map is symmetric. If the matrix can spare
// its margins, the map takes every vector to less than half its length. If it's singular, some
// direction doesn't shrink at all, however the factor was rounded.
fn Audit.find_weak_step(self, layout: Layout, values: [Values], take start: List<F64>) -> Int? {
  var probe = start
  for _ in 0..most_rounds {
    product =
      @lowered_times(substitution.backward(layout, values, substitution.split(layout, probe)))
    pieces = substitution.forward_one(layout, values, (first, edit x) => {
      for at in 0..x.size { x[at][0] = product[first + at] }
    })

    var next = substitution.join(layout, pieces)
    for step, value in probe { next[step] = value - next[step] }

    // The step that's furthest from halving is to blame, and not a sound one that has a large part.
    square = math.dot(probe, probe)
    if not (4.0 * math.dot(next, next) <= square) {
      excesses = List.filled_by(next.size, step => 4.0 * next[step].powi(2) - probe[step].powi(2))
      return excesses.find_max_by(excess => excess)
    }

    // Once all of the probe shrinks at one rate, no direction that doesn't shrink is hidden in it.
    rate = math.dot(next, probe) / square
    rest = math.sum_of_pairs(next, probe, (after, before) => (after - rate * before).powi(2))
    if rest.sqrt() < negligible_length { return none }
    probe = next
  }

  none
}

// Multiplies x by the matrix, with half of each margin taken off its diagonal.
fn Audit.lowered_times(self, x: [F64]) -> List<F64> {
  var product = List.filled_by(x.size, step => {
    -0.5 * @diagonal.margin(step) * x[step] + @diagonal.entries[step] * x[step]
  })

  @pattern.each_link(0, @pattern.size, (slot, row, column) => {
    (a, b) = (@order.steps[row], @order.steps[column])
    product[a] += @sums[slot] * x[b]
    product[b] += @sums[slot] * x[a]
  })

  product
}
