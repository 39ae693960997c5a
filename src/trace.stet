// The trace of the product of two symmetric matrices that share a pattern.

import ./pattern { Pattern }
import ./sum { shared_total_of, total_of }

// Each matrix has a value for each slot. Returns none if the trace is past the range of a float.
pub fn trace_of_product(places: Pattern, left: [F64], right: [F64]) -> F64? {
  claim if result is some(total) { total.is_finite() }

  // Terms can overflow on the way to a trace that doesn't, so they're tried again scaled down.
  for scale in [1.0, (0.5).powi(128)] {
    total = scaled_trace(places, left, right, scale) / scale
    if total.is_finite() { return total }
  }

  none
}

fn scaled_trace(places: Pattern, left: [F64], right: [F64], scale: F64) -> F64 {
  shared_total_of(places.size, column => {
    (first, end) = (places.diagonal_slot(column), places.diagonal_slot(column + 1))
    total_of(end - first, at => {
      // A slot below the diagonal stands for its mirror image too.
      scale * left[first + at] * right[first + at] * if at == 0 { 1.0 } else { 2.0 }
    })
  })
}
