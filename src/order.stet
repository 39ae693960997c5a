// An order of elimination. An unknown is the caller's index, and a step is its place in the order.

import ./problem { OrderProblem }

// Stands for no step, as in the parent of a root.
pub const no_step = -1

pub type Order { pub readonly unknowns: List<Int>, pub readonly steps: List<i32> }
  claim @steps.size == @unknowns.size
  claim every step, unknown in @unknowns { 0 <= unknown < @steps.size and @steps[unknown] == step }
  claim every unknown, step in @steps { 0 <= step < @steps.size and @unknowns[step] == unknown }

// Returns the order that the caller numbered the unknowns in.
pub fn Order.original(size: Size) -> Order {
  claim result.unknowns.size == size and every step, unknown in result.unknowns { unknown == step }

  Order {
    unknowns: List.filled_by(size, step => step),
    steps: List.filled_by(size, step => i32(step)),
  }
}

pub spec fn is_original(unknowns: [Int]) -> Bool {
  every step, unknown in unknowns { unknown == step }
}

pub fn Order.is_original(self) -> Bool {
  claim result == is_original(@unknowns)

  for step, unknown in @unknowns {
    if unknown != step { return false }
  }

  true
}

// Says whether each of the first `count` numbers is below the list's size, and is listed only once.
pub spec fn starts_well(unknowns: [Int], count: Int) -> Bool {
  0 <= count <= unknowns.size and every a in 0..count {
    0 <= unknowns[a] < unknowns.size and every b in 0..a { unknowns[a] != unknowns[b] }
  }
}

// Says whether this is the first thing wrong with a list, as an order of `size` unknowns.
pub spec fn is_first_mistake(problem: OrderProblem, size: Int, unknowns: [Int]) -> Bool {
  match problem {
    :wrong_order_length(needed, given) =>
      needed == size and given == unknowns.size and given != size
    :unknown_out_of_range(position, number) =>
      is_next(size, unknowns, position, number) and not (0 <= number < size)
    :unknown_repeated(position, number) =>
      is_next(size, unknowns, position, number) and unknowns[..position].has(number)
  }
}

// Says whether nothing is wrong before this position, which has this number.
spec fn is_next(size: Int, unknowns: [Int], position: Int, number: Int) -> Bool {
  unknowns.size == size
    and starts_well(unknowns, position)
    and position < size
    and unknowns[position] == number
}

// Panics unless the list has each number below its size exactly once.
pub fn Order.of(take unknowns: List<Int>) -> Order {
  claim result.unknowns == old unknowns

  Order.checked(unknowns.size, unknowns) catch _ {
    panic("an order doesn't have each unknown once")
  }
}

// Fails unless the list has each of `size` unknowns exactly once.
pub fn Order.checked(size: Size, take unknowns: List<Int>) -> Order fails OrderProblem {
  require size < 1 << 31
  claim succeeds == ((old unknowns).size == size and starts_well(old unknowns, size))
  claim if succeeds { result.unknowns == old unknowns }
  claim if fails OrderProblem(problem) { is_first_mistake(problem, size, old unknowns) }
  claim never panics
  claim terminates

  if unknowns.size != size { fail OrderProblem.wrong_order_length(size, unknowns.size) }

  var steps = List.filled(size, i32(-1))
  for step, unknown in unknowns {
    invariant every seen, at in steps { at == -1 or (0 <= at < step and unknowns[at] == seen) }

    if not (0 <= unknown < size) { fail OrderProblem.unknown_out_of_range(step, unknown) }
    if steps[unknown] != -1 { fail OrderProblem.unknown_repeated(step, unknown) }
    steps[unknown] = i32(step)
  }

  proof pigeonhole_in_range(unknowns, unknown => unknown, 0, unknowns.size)
  Order { unknowns, steps }
}

// Returns the order that takes these steps of this one in turn. `places` says where each is listed.
pub fn Order.rearranged(self, listed: [i32], places: ProofOnly<List<Int>>) -> Order {
  proved require listed.size == @steps.size and places.size == listed.size and listed.size < 1 << 31
  proved require every place, step in listed { 0 <= step < listed.size and places[step] == place }
  proved require every step, place in places { 0 <= place < listed.size and listed[place] == step }
  claim result.unknowns == listed.map(step => @unknowns[step])
  claim never panics
  claim terminates

  unknowns = listed.map(step => @unknowns[step])
  var steps = List.filled(unknowns.size, i32(0))
  for step, unknown in unknowns {
    invariant steps.size == unknowns.size
      and every done in 0..step { steps[unknowns[done]] == done }

    steps[unknown] = i32(step)
  }

  prove every unknown, step in @steps {
    unknowns[places[step]] == unknown and steps[unknown] == places[step]
  }

  Order { unknowns, steps }
}
