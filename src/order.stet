// An order of elimination. An unknown is the caller's index, and a step is its place in the order.

pub type Order { pub readonly unknowns: List<Int>, pub readonly steps: List<i32> }
  claim @steps.size == @unknowns.size
  claim every step, unknown in @unknowns { 0 <= unknown < @steps.size and @steps[unknown] == step }
  claim every unknown, step in @steps { 0 <= step < @steps.size and @unknowns[step] == unknown }

// Returns the order that the caller numbered the unknowns in.
pub fn Order.original(size: Size) -> Order {
  claim result.unknowns.size == size and every step, unknown in result.unknowns { unknown == step }

  Order {
    unknowns: List.filled_by(size, step => step),
    steps: List.filled_by(size, step => i32(step)),
  }
}

// Panics unless the list has each number below its size exactly once.
pub fn Order.of(take unknowns: List<Int>) -> Order {
  claim result.unknowns == old unknowns

  var steps = List.filled(unknowns.size, i32(-1))
  for step, unknown in unknowns {
    if steps[unknown] != -1 { panic("an order has an unknown twice") }
    steps[unknown] = i32(step)
  }

  proof pigeonhole_in_range(unknowns, unknown => unknown, 0, unknowns.size)
  Order { unknowns, steps }
}
