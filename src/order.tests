import random
import ./model { Few }

test "a list is an order just when it sorts to each unknown in turn" (size: Few, seed: u64) {
  var rng = random.new(seed), unknowns = model.shuffled(size, seed)
  for edit unknown in unknowns {
    if rng.chance(1.0 / F64(size)) { unknown = rng.below(size + 2) - 1 }
  }

  if unknowns.sorted() == model.counting(size) {
    expect Order.checked(size, unknowns).unknowns == unknowns
  } else {
    expect Order.checked(size, unknowns) fails OrderProblem(_)
  }
}

test "the length is checked first, and then each number in turn" {
  expect Order.checked(3, [7, 7]) fails :wrong_order_length(3, 2)
  expect Order.checked(3, [1, 1, 7]) fails :unknown_repeated(1, 1)
  expect Order.checked(3, [1, 7, 1]) fails :unknown_out_of_range(1, 7)
}

test "a number is refused however far outside the matrix it is" {
  number = each(-1, 2, 1 << 32, Int.min_value(), Int.max_value())
  expect Order.checked(2, [1, number]) fails :unknown_out_of_range(1, number)
}
