// Numbers that are each the sum of n floats. With 1 that's plain arithmetic, and with 2 it has
// about 32 digits, of which the first float has the leading ones.

import ./dense { multiply }
import ./panel { Lanes }
import ./sum { Sum }

// Adds a term times a weight. The sum has to be settled before it's used as a term.
pub inline fn add_product<n>(edit sum: [F64; n], term: [F64; n], weight: F64) {
  if n == 1 {
    sum[0] = term[0].mul_add(weight, sum[0])
  } else {
    (sum[0], sum[n - 1]) = with_product(sum[0], sum[n - 1], term[0], term[n - 1], weight)
  }
}

// This is Sum.add, except that the remainder also gets what rounding takes from the product.
inline fn with_product(value: F64, remainder: F64, high: F64, low: F64, weight: F64) -> (F64, F64) {
  next = value + high * weight
  taken = next - value
  lost = (value - (next - taken)) + high.mul_add(weight, -taken)
  (next, remainder + low.mul_add(weight, lost))
}

// Returns the same number, with its leading digits in the first float.
pub inline fn settled<n>(number: [F64; n]) -> [F64; n] { plus(number, [0.0; n]) }

// The result is settled.
pub inline fn plus<n>(a: [F64; n], b: [F64; n]) -> [F64; n] {
  var total = a
  if n == 1 {
    total[0] += b[0]
  } else {
    var first = Sum { value: a[0], remainder: a[n - 1] + b[n - 1] }
    first.add(b[0])
    var second = Sum { value: first.value }
    second.add(first.remainder)
    (total[0], total[n - 1]) = (second.value, second.remainder)
  }

  total
}

// Does what dense.multiply does with one strip, but `right` has n vectors for each of left's. Float
// p of the product's row i and column c is at [p][c][i].
pub inline fn multiply_strips<n, most>(
  left: [Lanes],
  right: [[Lanes; most]; n],
) -> [[Lanes; 8]; n] {
  require left.size <= most

  if n == 1 { return multiply<n>(left, 0, right[0][..left.size]) }

  var tile = [[[0.0; 8]; 8]; n]
  for k, weights in left {
    for c in 0..8 {
      (high, low) = (right[0][k][c], right[n - 1][k][c])
      for i in 0..8 {
        (tile[0][c][i], tile[n - 1][c][i]) =
          with_product(tile[0][c][i], tile[n - 1][c][i], high, low, weights[i])
      }
    }
  }

  tile
}
