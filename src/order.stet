// An order of elimination. An unknown is the caller's index, and a step is its place in the order.

pub type Order { pub readonly unknowns: List<Int>, pub readonly steps: List<Int> }

// Returns the order that the caller numbered the unknowns in.
pub fn Order.original(size: Size) -> Order {
  Order { unknowns: List.filled_by(size, step => step), steps: List.filled_by(size, step => step) }
}

// Panics unless the list has each number below its size exactly once.
pub fn Order.of(take unknowns: List<Int>) -> Order {
  var steps = List.filled(unknowns.size, -1)
  for step, unknown in unknowns {
    if steps[unknown] != -1 { panic("an order has an unknown twice") }
    steps[unknown] = step
  }

  Order { unknowns, steps }
}
