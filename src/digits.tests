test "two floats keep what one would lose" {
  (tiny, one) = ((0.5).powi(40), from_float<2>(1.0))
  near_one = from_float<2>(1.0 + tiny)
  square = times(near_one, 1.0 + tiny)
  expect square == [1.0 + 2.0 * tiny, tiny * tiny]
  expect plus(square, from_float<2>(-1.0 - 2.0 * tiny)) == [tiny * tiny, 0.0]
  expect settled(with_product(times(square, -1.0), near_one, near_one)) == [0.0, 0.0]
  expect settled(with_product(from_float<2>(-1.0 - 2.0 * tiny), one, square)) == [tiny * tiny, 0.0]
  expect settled(with_product(from_float<2>(-1.0 - 2.0 * tiny), square, one)) == [tiny * tiny, 0.0]
  expect settled(with_product(from_float<2>(1e-30), one, one)) == [1.0, 1e-30]
}
