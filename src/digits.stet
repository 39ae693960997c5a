// Numbers that are each the sum of n floats. With 1 that's plain arithmetic, and with 2 it has
// about 32 digits. A number is settled if its first float has the leading digits, and only a
// settled one may be multiplied.
//
// A vector is eight such numbers, with a Lanes for each of their floats.

import ./panel { Lanes }
import ./sum { Sum }

pub inline fn from_float<n>(value: F64) -> [F64; n] {
  var number = [0.0; n]
  number[0] = value
  number
}

// Returns sum + a * b, which isn't settled.
pub inline fn with_product<n>(sum: [F64; n], a: [F64; n], b: [F64; n]) -> [F64; n] {
  if n == 1 { return [a[0].mul_add(b[0], sum[0]); n] }

  // This is Sum.add, except that the remainder also gets what rounding takes from the product.
  next = sum[0] + a[0] * b[0]
  taken = next - sum[0]
  lost = (sum[0] - (next - taken)) + a[0].mul_add(b[0], -taken)
  pair(next, sum[n - 1] + a[0].mul_add(b[n - 1], a[n - 1].mul_add(b[0], lost)))
}

pub inline fn settled<n>(number: [F64; n]) -> [F64; n] {
  if n == 1 { return number }

  var sum = Sum { value: number[0] }
  sum.add(number[n - 1])
  pair(sum.value, sum.remainder)
}

// The result is settled.
pub inline fn plus<n>(a: [F64; n], b: [F64; n]) -> [F64; n] {
  if n == 1 { return [a[0] + b[0]; n] }

  var sum = Sum { value: a[0], remainder: a[n - 1] + b[n - 1] }
  sum.add(b[0])
  settled(pair<n>(sum.value, sum.remainder))
}

// The result is settled.
pub inline fn times<n>(number: [F64; n], multiplier: F64) -> [F64; n] {
  product = number[0] * multiplier
  if n == 1 { return [product; n] }

  pair(product, number[n - 1].mul_add(multiplier, number[0].mul_add(multiplier, -product)))
}

inline fn pair<n>(first: F64, second: F64) -> [F64; n] {
  var number = [second; n]
  number[0] = first
  number
}

pub inline fn lane<n>(vector: [Lanes; n], i: Int) -> [F64; n] {
  var number = [0.0; n]
  for p in 0..n { number[p] = vector[p][i] }
  number
}

pub inline fn set_lane<n>(edit vector: [Lanes; n], i: Int, number: [F64; n]) {
  for p in 0..n { vector[p][i] = number[p] }
}

pub inline fn add_multiple<n>(edit sum: [Lanes; n], vector: [Lanes; n], multiplier: [F64; n]) {
  for i in 0..8 {
    set_lane(edit sum, i, with_product(lane(sum, i), lane(vector, i), multiplier))
  }
}

// Returns, for each lane of `right`, the sum of left's vectors times their numbers in that lane.
pub inline fn multiply_strips<n>(left: [[Lanes; n]], right: [[Lanes; n]]) -> [[Lanes; n]; 8] {
  require left.size == right.size

  var tile = [[[0.0; 8]; n]; 8]
  for k, vector in left {
    for c in 0..8 { add_multiple(edit tile[c], vector, lane(right[k], c)) }
  }

  tile
}
