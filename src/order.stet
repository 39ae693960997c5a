// An order of elimination. An unknown is the caller's index, and a step is its place in the order.

pub type Order { pub readonly unknowns: List<Int>, pub readonly steps: List<i32> }
  claim @steps.size == @unknowns.size
  claim every step, unknown in @unknowns { 0 <= unknown < @steps.size and @steps[unknown] == step }
  claim every unknown, step in @steps { 0 <= step < @steps.size and @unknowns[step] == unknown }

// Returns the order that the caller numbered the unknowns in.
pub fn Order.original(size: Size) -> Order {
  claim result.unknowns.size == size and every step, unknown in result.unknowns { unknown == step }

  Order {
    unknowns: List.filled_by(size, step => step),
    steps: List.filled_by(size, step => i32(step)),
  }
}

// Panics unless the list has each number below its size exactly once.
pub fn Order.of(take unknowns: List<Int>) -> Order {
  claim result.unknowns == old unknowns

  var steps = List.filled(unknowns.size, i32(-1))
  for step, unknown in unknowns {
    if steps[unknown] != -1 { panic("an order has an unknown twice") }
    steps[unknown] = i32(step)
  }

  proof pigeonhole_in_range(unknowns, unknown => unknown, 0, unknowns.size)
  Order { unknowns, steps }
}

// Returns the order that takes these steps of this one in turn. `places` says where each is listed.
pub fn Order.rearranged(self, listed: [i32], places: ProofOnly<List<Int>>) -> Order {
  proved require listed.size == @steps.size and places.size == listed.size and listed.size < 1 << 31
  proved require every place, step in listed { 0 <= step < listed.size and places[step] == place }
  proved require every step, place in places { 0 <= place < listed.size and listed[place] == step }
  claim result.unknowns == listed.map(step => @unknowns[step])
  claim never panics
  claim terminates

  unknowns = listed.map(step => @unknowns[step])
  var steps = List.filled(unknowns.size, i32(0))
  for step, unknown in unknowns {
    invariant steps.size == unknowns.size
      and every done in 0..step { steps[unknowns[done]] == done }

    steps[unknown] = i32(step)
  }

  prove every unknown, step in @steps {
    unknowns[places[step]] == unknown and steps[unknown] == places[step]
  }

  Order { unknowns, steps }
}
