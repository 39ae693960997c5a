// Why a chain whose links are loose is always taken: each pivot keeps most of its diagonal entry,
// however the steps are rounded.

part of chain

// The range of a determinant, this many steps after it was rescaled.
spec fn is_in_scale(determinant: F64, depth: Int) -> Bool {
  match depth {
    0 => determinant == 1.0
    1 => 5e-9 <= determinant <= 2e8
    2 => 2e-17 <= determinant <= 3e16
    3 => 1e-25 <= determinant <= 4e24
    else => 5e-34 <= determinant <= 5e32
  }
}

// Says whether a step with this diagonal entry would lose less than a third of it.
spec fn Recurrence.is_ready(self, diagonal: F64, step: Int, depth: Int) -> Bool {
  opaque
  @is_in_range
    and is_in_scale(@determinant, depth)
    and 0.0 <= @previous <= 4e24
    and @link.abs() <= 1e8
    and @link * @link * @previous <= 0.3 * diagonal * @determinant
    and (@link * @multiplier).abs() <= 0.3 * diagonal
    and @variance.abs() <= 3.0
    and @total_variance.abs() <= F64(step) * 4.0
}

// `inverse` is the latest step's. It's about to be the previous determinant, and 1 the current one.
spec fn Recurrence.can_rescale(self, inverse: F64, diagonal: F64) -> Bool {
  0.0 <= inverse <= 2e8 and @link * @link * inverse <= 0.3 * diagonal * 1.0
}

proof fn a_pivot_keeps_most(determinant: F64, previous: F64, link: F64, diagonal: F64) {
  require is_moderate(diagonal), 1e-25 <= determinant <= 4e24, 0.0 <= previous <= 4e24
  require link.abs() <= 1e8, link * link * previous <= 0.3 * diagonal * determinant

  spec next = diagonal.mul_add(determinant, -(link * link * previous))
  claim 0.69 * diagonal * determinant <= next <= 1.01 * diagonal * determinant
}

proof fn the_inverse_is_near(determinant: F64, next: F64, diagonal: F64, depth: Int) {
  require is_moderate(diagonal), 0 <= depth < 4, is_in_scale(determinant, depth)
  require 0.69 * diagonal * determinant <= next <= 1.01 * diagonal * determinant
  claim is_in_scale(next, depth + 1)
  claim 1e-9 <= determinant / next <= 2e8 and diagonal * (determinant / next) <= 1.46

  prove 1e-25 <= determinant <= 4e24
  prove is_in_scale(next, depth + 1) by { cases depth }
  prove 0.98 <= diagonal * (determinant / next) <= 1.46
}

proof fn the_next_pivot_loses_little(
  determinant: F64,
  next: F64,
  diagonal: F64,
  link: F64,
  after: F64,
) {
  require is_loose_link(diagonal, link, after), 1e-25 <= determinant <= 4e24
  require 0.69 * diagonal * determinant <= next <= 1.01 * diagonal * determinant
  claim link * link * determinant <= 0.3 * after * next
}

proof fn a_link_weighs_little(inverse: F64, diagonal: F64, link: F64, after: F64) {
  require is_loose_link(diagonal, link, after), 1e-9 <= inverse <= 2e8, diagonal * inverse <= 1.46
  claim link * link * inverse <= 0.3 * after * 1.0
  claim (link * (link * inverse)).abs() <= 0.3 * after
}

proof fn a_variance_stays_small(weight: F64, inverse: F64, diagonal: F64, variance: F64) {
  require is_moderate(diagonal), 1e-9 <= inverse <= 2e8, diagonal * inverse <= 1.46
  require weight.abs() <= 0.3 * diagonal, variance.abs() <= 3.0
  claim (weight * inverse).mul_add(variance, diagonal * inverse).abs() <= 3.0
}

proof fn the_total_grows_slowly(total: F64, variance: F64, step: Int) {
  require 0 <= step < 1 << 31, total.abs() <= F64(step) * 4.0, variance.abs() <= 3.0
  claim (total + variance).abs() <= F64(step + 1) * 4.0
}

proof fn the_total_passes(total: F64, tolerance: F64, steps: Int) {
  require 0 <= steps <= 1 << 31, total.abs() <= F64(steps) * 4.0, 0.0 <= tolerance <= 1e-11
  claim 4.0 * max(tolerance, least_tolerance) * total <= 0.5
}

// Says whether the recurrence is as it should be before this step, if the chain is loose.
spec fn Recurrence.is_at(self, sums: [F64], step: Int, depth: Int) -> Bool {
  not is_loose(sums) or @is_ready(diagonal_at(sums, step), step, depth)
}

proof fn a_step_keeps_it_ready(state: Recurrence, sums: [F64], step: Int) {
  require 0 <= 2 * step < sums.size, state.is_at(sums, step, step % 4)

  spec diagonal = diagonal_at(sums, step)
  spec link = link_at(sums, step)
  claim state.after(diagonal, link).is_at(sums, step + 1, step % 4 + 1)
  claim if is_loose(sums) {
    state.after(diagonal, link).can_rescale(state.inverse_at(diagonal), diagonal_at(sums, step + 1))
  }

  if not is_loose(sums) { return }
  a_loose_step_keeps_it_ready(state, diagonal, link, diagonal_at(sums, step + 1), step, step % 4)
}

spec fn Recurrence.after(self, diagonal: F64, link: F64) -> Recurrence {
  var state = self
  _ = state.step(diagonal, link)
  state
}

spec fn Recurrence.inverse_at(self, diagonal: F64) -> F64 {
  var state = self
  stored = state.step(diagonal, 0.0)
  stored.0
}

proof fn a_loose_step_keeps_it_ready(
  state: Recurrence,
  diagonal: F64,
  link: F64,
  after: F64,
  step: Int,
  depth: Int,
) {
  require is_loose_link(diagonal, link, after), 0 <= step < 1 << 31, 0 <= depth < 4
  require state.is_ready(diagonal, step, depth)
  claim state.after(diagonal, link).is_ready(after, step + 1, depth + 1)
  claim state.after(diagonal, link).can_rescale(state.inverse_at(diagonal), after)

  next = diagonal.mul_add(state.determinant, -(state.link * state.link * state.previous))
  inverse = state.determinant / next
  weight = state.link * state.multiplier

  // The rest all follows from this.
  a_pivot_keeps_most(state.determinant, state.previous, state.link, diagonal)
  the_inverse_is_near(state.determinant, next, diagonal, depth)
  the_next_pivot_loses_little(state.determinant, next, diagonal, link, after)
  a_link_weighs_little(inverse, diagonal, link, after)
  a_variance_stays_small(weight, inverse, diagonal, state.variance)
  the_total_grows_slowly(
    state.total_variance,
    (weight * inverse).mul_add(state.variance, diagonal * inverse),
    step,
  )
}
