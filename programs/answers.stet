// Makes calls that are large enough to be shared among threads, and prints their answers to the
// last bit, for test/threads.sh and test/vectors.sh to compare between runs. Given `at-once`, it
// makes each plan's calls at the same time.

import cholesky { Entry, Options, Plan, Problem }
import parallel
import random
import /support/network { Link }

// `links` has both triangles of a network with no ground, and `grounds` has a ground for each node.
type Network { name: Text, size: Int, links: List<Entry>, grounds: List<Entry> }

// Links each node to the earlier ones that `pick` chooses.
fn Network.drawn(name: Text, size: Int, count: Int, pick: fn(Int, Int) -> Int) -> Network {
  var rng = random.new(1), links = List<Link>()
  for node in 0..size {
    for link in 0..min(node, count) { links.push((node, pick(node, link), 0.1 + rng.float())) }
  }

  Network {
    name,
    size,
    links: network.terms(links, :both_triangles),
    grounds: network.grounds(size, 0.01),
  }
}

fn networks() -> List<Network> {
  var rng = random.new(2)
  [
    Network.drawn("chain", 100_000, 1, (node, _) => node - 1),
    Network.drawn("cube", 15_625, 3, (node, link) => max(0, node - 25.pow(link))),
    Network.drawn("band", 30_000, 5, (node, _) => rng.below(min(node, 600))),
    Network.drawn("wide band", 700, 150, (node, link) => node - link - 1),
    Network.drawn("seasons", 20_000, 2, (node, link) => if link == 0 {
      node - 1
    } else {
      (node - 2) % 9
    }),
  ]
}

fn Network.entries(self) -> List<Entry> { copy @grounds + @links }

// Apart from the chain, this is near enough to the limit to be factored and solved the careful way.
fn Network.weakly_grounded(self) -> List<Entry> {
  copy @links + [Entry { row: @size / 3, column: @size / 3, value: 1e-7 }]
}

// Adds two nearly collinear unknowns, which cancel in the variances of the nodes that they're
// linked to. The inverse is then worked out again with more digits.
fn Network.with_twins(self) -> List<Entry> {
  var entries = @entries() + [Entry { row: @size, column: @size, value: 1e-6 }]
  for node in 0..@size by 50 {
    for row in [node, @size, @size + 1] {
      for column in [node, @size, @size + 1] { entries.push(Entry { row, column, value: 0.7 }) }
    }
  }

  entries
}

fn Network.plan(self) -> Plan { Plan.new(@size, @entries()) }

// Takes a plan's steps from both ends if it has no fill. Otherwise it shuffles them a few at a
// time, which interleaves their subtrees.
fn Network.plan_in_supplied_order(self, plan: Plan) -> Plan {
  var order = copy plan.elimination_order(), rng = random.new(4)
  if plan.fill() == 0 {
    order = List.filled_by(
      @size,
      step => order[if step % 2 == 0 { step / 2 } else { @size - 1 - step / 2 }],
    )
  } else {
    for start in 0..@size by 5 { rng.shuffle(edit order[start..start + 5]) }
  }

  made = Plan.with_order(@size, @entries(), order) catch _ { panic("an order was refused") }
  if made.elimination_order() != order { panic("an order wasn't used") }
  made
}

// Changes some entries that are off the diagonal, and are far apart in the list.
fn Network.spoiled(self, spoil: fn(Entry) -> Entry) -> List<Entry> {
  var entries = @entries()
  for fifth in 2..5 {
    start = fifth * entries.size / 5
    at = start + (entries[start..].find_where(entry => entry.row != entry.column) else 0)
    entries[at] = spoil(entries[at])
  }

  entries
}

type Outcome = answer | bad_index | bad_right_side | bad_place | bad_value | asymmetry | bad_pivot

// Each call, and how it has to end.
table Call                 | wanted: Outcome {
  new_plan                 | :answer
  out_of_range             | :bad_index
  solve                    | :answer
  solve_shuffled           | :answer
  solve_weakly_grounded    | :answer
  solve_balanced           | :answer
  bad_right_side           | :bad_right_side
  outside_pattern          | :bad_place
  not_finite               | :bad_value
  not_symmetric            | :asymmetry
  negative_pivots          | :bad_pivot
  no_ground                | :bad_pivot
  find_limit               | :answer
  invert                   | :answer
  invert_strongly_grounded | :answer
  invert_with_twins        | :answer
  invert_in_supplied_order | :answer
}

// Returns none for a problem that no call should have.
fn outcome_of(problem: Problem) -> Outcome? {
  match problem {
    :out_of_range(_, _) => :bad_index
    :right_side_not_finite(_) => :bad_right_side
    :outside_pattern(_, _) => :bad_place
    :entry_not_finite(_, _) => :bad_value
    :not_symmetric(_, _) => :asymmetry
    :failed_pivot(_, _) => :bad_pivot
    else => none
  }
}

// Returns a line that has the whole outcome of the call. It panics at an outcome of the wrong kind,
// so that two runs can't agree just by both refusing everything.
fn Network.answer(self, plan: Plan, call: Call) -> Text {
  answer = @make(plan, call) catch problem {
    if outcome_of(problem) != call.wanted { panic("a call was refused for the wrong reason") }
    return "{@name}, {call}: {problem}"
  }

  if call.wanted != :answer { panic("a bad call wasn't refused") }
  "{@name}, {call}: {answer}"
}

fn Network.make(self, plan: Plan, call: Call) -> Text fails Problem {
  var entries = match call {
    :out_of_range => @spoiled(entry => Entry { ..entry, row: @size + entry.row })
    :outside_pattern => @spoiled(entry => Entry { ..entry, row: (entry.row + @size / 2) % @size })
    :not_finite => @spoiled(entry => Entry { ..entry, value: F64.nan() })
    :not_symmetric => @spoiled(entry => Entry { ..entry, value: 1.001 * entry.value })
    :negative_pivots => @entries()
      + @grounds
        .filter(entry => entry.row % 997 == 500)
        .map(entry => Entry { ..entry, value: -1e4 })
    :no_ground => copy @links
    :solve_weakly_grounded | :solve_balanced => @weakly_grounded()
    :invert_strongly_grounded => @entries() + @grounds.map(entry => Entry { ..entry, value: 1e20 })
    else => @entries()
  }

  var right_side = List.filled_by(@size, node => F64(node % 7)), rng = random.new(3)
  match call {
    :new_plan | :out_of_range => {
      made = Plan.new(@size, entries)
      order = digest(made.elimination_order().map(unknown => F64(unknown)))
      return "{made.factor_entries} of {made.original_order_entries} entries, order {order}"
    }
    :find_limit => return @find_limit(plan)
    :invert | :invert_strongly_grounded => return inverse_answers(plan, entries)
    :invert_with_twins => {
      twinned = @with_twins()
      return inverse_answers(Plan.new(@size + 2, twinned), twinned)
    }
    :invert_in_supplied_order => return inverse_answers(@plan_in_supplied_order(plan), entries)
    :solve_shuffled => rng.shuffle(edit entries)
    :solve_balanced => right_side = with_rough_solution(entries, @size)
    :bad_right_side => for fifth in 2..5 { right_side[fifth * @size / 5] = F64.infinity() }
    else => {}
  }

  factor = plan.factor(entries)
  values = factor.entries().map(entry => entry.value)
  "factor {digest(values)}, solution {digest(factor.solve(right_side))}"
}

// Returns a right-hand side for which a chain's segments don't meet until they're mended.
fn with_rough_solution(entries: [Entry], size: Int) -> List<F64> {
  var right_side = List.filled(size, 0.0)
  for Entry { row, column, value } in entries { right_side[row] += value * F64(column % 5) }
  right_side
}

fn inverse_answers(plan: Plan, entries: [Entry]) -> Text fails Problem {
  factor = plan.factor(entries)
  inverse = factor.inverse()
  values = entries.map(entry => inverse.entry(entry.row, entry.column))
  "log determinant {factor.log_determinant()}, inverse {digest(values)}, trace {inverse.trace(entries)}"
}

// Closes in on the tolerance at which a weak ground's verdict turns. The last verdicts depend on
// the low bits of the check for a singular matrix.
fn Network.find_limit(self, plan: Plan) -> Text fails Problem {
  entries = @weakly_grounded()
  var passed = 1e-15, refused = 1e-9, blamed = List<F64>()
  for _ in 0..20 {
    tolerance = (passed * refused).sqrt()
    options = Options { pivot_tolerance: tolerance }
    _ = plan.factor(entries, options) catch :failed_pivot(index, pivot) {
      refused = tolerance
      blamed.append([F64(index), pivot])
      continue
    }

    passed = tolerance
  }

  if passed == 1e-15 or blamed.is_empty() { panic("the verdict never turned") }
  "between {passed} and {refused}, pivots {digest(blamed)}"
}

// Any change to one number changes this.
fn digest(numbers: [F64]) -> u64 {
  var hash: u64 = 0
  for number in numbers {
    hash = (hash.rotate_left(23) ^ number.bits()) *% 0x9e37_79b9_7f4a_7c15
  }

  hash
}

fn main() {
  for model in networks() {
    plan = model.plan()
    lines = if Env.args().has("at-once") {
      parallel.map(Call.all, call => model.answer(plan, call))
    } else {
      Call.all.map(call => model.answer(plan, call))
    }

    for line in lines { Console.print(line) }
  }
}
