// Factors and inverts a tridiagonal matrix, in which each unknown is linked only to the next. Each
// step there waits for the last, so it pays to make that wait short. segments.stet solves with it.
//
// A chain's slots alternate between the diagonal and the links. Its factor is stored the same way,
// without square roots: the inverse of each pivot, and then the link divided by that pivot.

import ./sum { shared_total_of }

part proofs/loose_chain

// A shorter chain would gain nothing.
pub const least_size = 64

// Within this range, a product of five diagonal entries or pivots is a normal float.
const least_diagonal = 1e-45
const greatest_diagonal = 1e45

// Covers the rounding here, even if the caller asks for no margin.
const least_tolerance = 1e-15

// How many numbers ahead to fetch.
const lookahead = 512

// Says whether each diagonal entry is from 1e-8 to 1e8, and the square of each link is at most a
// fifth of the product of its two diagonal entries.
pub spec fn is_loose(sums: [F64]) -> Bool {
  opaque
  sums.size < 1 << 32 and every step in 0..(sums.size + 1) / 2 {
    is_loose_link(diagonal_at(sums, step), link_at(sums, step), diagonal_at(sums, step + 1))
  }
}

// A step's diagonal entry, and its link to the next. Past the end, these stand for a lone unknown.
spec fn diagonal_at(sums: [F64], step: Int) -> F64 { sums.get(2 * step) else 1.0 }

spec fn link_at(sums: [F64], step: Int) -> F64 { sums.get(2 * step + 1) else 0.0 }

spec fn is_moderate(diagonal: F64) -> Bool { 1e-8 <= diagonal <= 1e8 }

spec fn is_loose_link(diagonal: F64, link: F64, next: F64) -> Bool {
  is_moderate(diagonal)
    and is_moderate(next)
    and link.abs() <= 1e8
    and link * link <= 0.2 * diagonal * next
}

// Replaces a chain's sums with its factor, and returns true if the matrix is plainly sound. If it's
// near the limit of rounding.stet's rule, or past it, or in extreme units, this leaves nonsense.
pub simd fn try_factor(edit values: [F64], tolerance: F64) -> Bool {
  proved require values.size % 2 == 1
  claim if is_loose(old values) and 0.0 <= tolerance <= 1e-11 { result }
  claim if result { are_positive(values, old values, (values.size + 1) / 2) }
  claim never panics
  claim terminates

  spec sums = values.list()
  var state = Recurrence {}, at = 0
  while at + 8 <= values.size {
    invariant 0 <= at < values.size and at % 8 == 0 and state.is_at(sums, at / 2, 0)
    invariant every k in at..values.size { identical(values[k], sums[k]) }

    values.prefetch(at + lookahead)
    spec was_in_range = state.is_in_range
    edit four = values[at..at + 8]
    for k in 0..4 {
      invariant state.is_at(sums, at / 2 + k, k)
      invariant if state.is_in_range { was_in_range and are_positive(four, sums[at..], k) }
      invariant every j in 2 * k..8 { identical(four[j], sums[at + j]) }
      invariant k == 0
        or not is_loose(sums)
        or state.can_rescale(four[2 * k - 2], diagonal_at(sums, at / 2 + k))

      proof a_step_keeps_it_ready(state, sums, at / 2 + k)
      (four[2 * k], four[2 * k + 1]) = state.step(four[2 * k], four[2 * k + 1])
    }

    state.rescale(four[6])
    at += 8
  }

  while at + 2 <= values.size {
    invariant 0 <= at < values.size and at % 2 == 0 and values.size - at + at % 8 < 8

    // The last rescaling was at a multiple of four steps.
    invariant state.is_at(sums, at / 2, at / 2 % 4)
    invariant if state.is_in_range { are_positive(values, sums, at / 2) }
    invariant every k in at..values.size { identical(values[k], sums[k]) }

    proof a_step_keeps_it_ready(state, sums, at / 2)
    (values[at], values[at + 1]) = state.step(values[at], values[at + 1])
    at += 2
  }

  proof a_step_keeps_it_ready(state, sums, at / 2)
  values[at] = state.step(values[at], 0.0).0
  prove if is_loose(sums) and 0.0 <= tolerance <= 1e-11 {
    state.is_in_range and 4.0 * max(tolerance, least_tolerance) * state.total_variance <= 0.5
  } by {
    the_total_passes(state.total_variance, tolerance, at / 2 + 1)
  }

  // A row has up to three nonzeros and one update. The audit's probes only estimate this total, so
  // they have to find it far smaller.
  state.is_in_range and 4.0 * max(tolerance, least_tolerance) * state.total_variance <= 0.5
}

// Says whether the first steps have positive pivots, and had positive diagonal entries.
spec fn are_positive(values: [F64], sums: [F64], steps: Int) -> Bool {
  every step in 0..steps {
    diagonal_at(values, step) > 0.0 and diagonal_at(sums, step) > 0.0
  }
}

// A pivot is the ratio of two leading determinants, and the next determinant needs no division.
type Recurrence {
  determinant: F64 = 1.0,
  previous: F64 = 1.0,
  link: F64 = 0.0,
  multiplier: F64 = 0.0,

  // The variance of this step, and the total of all, in the inverse of L times a random vector
  // whose own variances are the diagonal entries.
  variance: F64 = 0.0,
  total_variance: F64 = 0.0,
  is_in_range: Bool = true,
}

// Takes a step's diagonal entry and its link to the next, and returns what the factor has for them.
inline fn Recurrence.step(edit self, diagonal: F64, link: F64) -> (F64, F64) {
  next = diagonal.mul_add(@determinant, -(@link * @link * @previous))
  inverse = @determinant / next
  if not (inverse > 0.0 and least_diagonal < diagonal < greatest_diagonal) { @is_in_range = false }
  @variance = (@link * @multiplier * inverse).mul_add(@variance, diagonal * inverse)
  @total_variance += @variance
  (@previous, @determinant) = (@determinant, next)
  (@link, @multiplier) = (link, link * inverse)
  (inverse, @multiplier)
}

// Divides both determinants by the latest, given the inverse of the latest pivot.
inline fn Recurrence.rescale(edit self, inverse: F64) { (@previous, @determinant) = (inverse, 1.0) }

// Calls `visit` with the row, column and value of each entry of L.
pub fn each_entry(values: [F64], visit: fn(Int, Int, F64)) {
  for step in 0..(values.size + 1) / 2 {
    root = (1.0 / values[2 * step]).sqrt()
    visit(step, step, root)
    if values.get(2 * step + 1) is some(multiplier) { visit(step + 1, step, multiplier * root) }
  }
}

pub fn log_determinant(values: [F64]) -> F64 {
  shared_total_of((values.size + 1) / 2, step => -values[2 * step].ln())
}

// Returns the inverse's entry at each slot. No term cancels another, so this needs no special care.
pub simd fn inverse(values: [F64]) -> List<F64> {
  proved require values.size % 2 == 1
  claim result.size == values.size
  claim never panics
  claim terminates

  var entries = List.filled(values.size, 0.0), variance = values[values.size - 1]
  entries[values.size - 1] = variance
  for step in reverse 0..values.size / 2 {
    multiplier = values[2 * step + 1]
    covariance = -multiplier * variance
    variance = (-multiplier).mul_add(covariance, values[2 * step])
    (entries[2 * step], entries[2 * step + 1]) = (variance, covariance)
  }

  entries
}
