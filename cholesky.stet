// Factors sparse symmetric positive definite matrices, and solves systems of equations with them.
//
// Make a Plan once for a pattern of nonzeros, and then a Factor for each set of values. Every index
// that goes in or comes out is in the caller's own numbering, from 0.

pub module

import ./src/assembly { are_well_formed }
import ./src/chain
import ./src/choice { Choice, choose_order, graph_counts_as_entries }
import ./src/entry { are_a_chain, are_inside, is_given, is_inside }
import ./src/fill { Links }
import ./src/finite { are_finite }
import ./src/graph { Graph }
import ./src/order { Order, is_first_mistake, is_original, starts_well }
import ./src/panel { count_all }
import ./src/pattern { Pattern }
import ./src/problem
import ./src/quick_assembly
import ./src/segments
import ./src/structure { Factored, Structure }
import ./src/trace { trace_of_product }

pub type Entry = pattern.Entry
pub type Problem = problem.Problem
pub type OrderProblem = problem.OrderProblem

pub type Tolerance = F64 where 0.0 <= it < 1.0

pub data Options {
  // How far an entry may be from its mirror image, if both triangles are given. It's a fraction of
  // the entry or of the smaller of its two diagonal entries, whichever is larger.
  symmetry_tolerance: Tolerance = 1e-12,

  // How close to singular a matrix may be. It has to stay positive definite when each diagonal
  // entry is lowered by this fraction of itself for each nonzero in its row. With 0, any positive
  // pivot passes.
  pivot_tolerance: Tolerance = 1e-15,
}

// A long chain that's in its original order needs nothing but that order.
type Method = along_chain(unknowns: List<Int>) | by_panels(Frozen<Structure>)

fn Method.unknowns(self) -> [Int] {
  match self {
    :along_chain(unknowns) => unknowns[..]
    :by_panels(shared) => shared.order().unknowns[..]
  }
}

// All that can be worked out from where a matrix's nonzeros are, without their values.
pub type Plan {
  pattern: Frozen<Pattern>,
  method: Method,
  keeps_order: Bool,

  // How many numbers each factor will store, at 8 bytes each.
  pub readonly factor_entries: Int,

  // How many a factor would store if the unknowns weren't reordered.
  pub readonly original_order_entries: Int,
}
  claim @method.unknowns().size == @pattern.size
  claim match @method {
    :along_chain(_) => @pattern.is_chain and @factor_entries == @pattern.slot_count()
    :by_panels(shared) => @factor_entries == shared.layout().entry_count()
  }
  claim @keeps_order == is_original(@method.unknowns())
  claim (@method is :along_chain(_)) == (is_long_chain(@pattern) and @keeps_order)

  // Reordering never costs fill, whoever chose the order.
  claim @factor_entries <= @original_order_entries
  claim if @keeps_order { @factor_entries == @original_order_entries }

fn is_long_chain(places: Pattern) -> Bool { places.is_chain and places.size >= chain.least_size }

// Plans for matrices of `size` unknowns that have nonzeros only at these entries' places, at their
// mirror images and on the diagonal. The values are ignored, so an entry of 0 reserves its place.
pub fn Plan.new(size: Int, entries: [Entry]) -> Plan fails Problem {
  claim succeeds
    == (0 <= size < 1 << 31 and every entry in entries { is_inside(size, entry.row, entry.column) })
  claim if succeeds { result.is_for(size, entries) }

  // The original order is kept unless reordering saves some fill.
  claim if succeeds {
    result.is_reordered() == (result.factor_entries < result.original_order_entries)
  }

  Plan.of(size, entries, none)
}

// Plans as Plan.new does, but with this order in place of minimum degree's. It lists each unknown
// once, with the first to be eliminated first. It's used just as it is, unless it would create more
// fill than the original order, which is then kept.
pub fn Plan.with_order(size: Int, entries: [Entry], unknowns: [Int]) -> Plan
    fails Problem | OrderProblem {
  spec is_matrix = 0 <= size < 1 << 31 and are_inside(size, entries)
  claim succeeds == (is_matrix and unknowns.size == size and starts_well(unknowns, size))
  claim (fails Problem(_)) == not is_matrix
  claim if fails OrderProblem(mistake) { is_first_mistake(mistake, size, unknowns) }
  claim if succeeds { result.is_for(size, entries) }
  claim if succeeds {
    if Links.of(entries, unknowns).factor_entries() <= result.original_order_entries {
      result.elimination_order() == unknowns
    } else {
      not result.is_reordered()
    }
  }

  // The list is checked before the pattern is made, since a mistaken size may be too large for
  // that.
  pattern.check(size, entries)
  Plan.of(size, entries, Order.checked(size, unknowns))
}

// Says whether the plan has just these entries' places, and predicts truly for them.
spec fn Plan.is_for(self, size: Int, entries: [Entry]) -> Bool {
  @size() == size
    and @pattern.is_chain == are_a_chain(size, entries)
    and (every row in 0..size {
      every column in 0..size {
        @allows(row, column) == (row == column or is_given(entries, row, column))
      }
    })
    // Each prediction is the number of entries that elimination in its order creates.
    and @factor_entries == Links.of(entries, @elimination_order()).factor_entries()
    and @original_order_entries == Links.of(entries, range_list(0, size)).factor_entries()
}

// `earlier` may have been made either way. `entries` are any that have the same places as its own.
pub proof fn a_listed_order_gives_the_same_predictions(
  earlier: Plan,
  planned: [Entry],
  entries: [Entry],
) {
  spec size = earlier.size()

  require earlier.is_for(size, planned) and are_inside(size, entries)
  require every row in 0..size {
    every column in 0..size {
      row == column or is_given(entries, row, column) == is_given(planned, row, column)
    }
  }

  spec order = earlier.elimination_order()

  // So Plan.with_order doesn't refuse it.
  claim order.size == size and starts_well(order, size)
  claim if Plan.with_order(size, entries, order) returns again {
    again.elimination_order() == order
      and again.factor_entries == earlier.factor_entries
      and again.original_order_entries == earlier.original_order_entries
  }

  fill.same_links_give_the_same_count(Links.of(entries, order), Links.of(planned, order))
  fill.same_links_give_the_same_count(
    Links.of(entries, range_list(0, size)),
    Links.of(planned, range_list(0, size)),
  )
}

// The method depends only on the pattern and the order, and not on who chose that. So a plan's own
// order gives the same plan again.
fn Plan.of(size: Int, entries: [Entry], take supplied: Order?) -> Plan fails Problem {
  proved require if supplied is some(given) { given.unknowns.size == size }
  claim succeeds == (0 <= size < 1 << 31 and are_inside(size, entries))
  claim if succeeds { result.is_for(size, entries) }
  claim if succeeds and (old supplied) is none {
    result.is_reordered() == (result.factor_entries < result.original_order_entries)
  }

  claim if succeeds and (old supplied) is some(given) {
    if Links.of(entries, given.unknowns).factor_entries() <= result.original_order_entries {
      result.elimination_order() == given.unknowns
    } else {
      not result.is_reordered()
    }
  }

  places = Frozen.of(Pattern.new(size, entries))
  proof if places.is_chain {
    fill.a_chain_has_no_fill(Links.of(entries, range_list(0, size)))
  }

  // A chain has no fill, so minimum degree couldn't find a better order.
  if supplied is none and is_long_chain(places) { return Plan.along_chain(places) }

  graph = Graph.of(places)
  proof graph_counts_as_entries(graph, entries, Order.original(size))
  proof if supplied is some(given) { graph_counts_as_entries(graph, entries, given) }
  Choice { chosen, original_entries } = choose_order(graph, supplied)
  proof graph_counts_as_entries(graph, entries, chosen.order)

  keeps_order = chosen.order.is_original()
  if keeps_order and is_long_chain(places) { return Plan.along_chain(places) }
  Plan {
    keeps_order,
    factor_entries: chosen.entries,
    original_order_entries: original_entries,
    method: :by_panels(Frozen.of(Structure.of(places, graph, chosen))),
    pattern: places,
  }
}

fn Plan.along_chain(places: Frozen<Pattern>) -> Plan {
  proved require is_long_chain(places)

  slots = places.slot_count()
  method = Method.along_chain(List.filled_by(places.size, step => step))
  Plan {
    pattern: places,
    method,
    keeps_order: true,
    factor_entries: slots,
    original_order_entries: slots,
  }
}

// Returns the number of unknowns.
pub fn Plan.size(self) -> Size { @pattern.size }

// Returns how many of a factor's entries elimination creates, where the matrix has none.
pub fn Plan.fill(self) -> Int { @factor_entries - @pattern.slot_count() }

// Returns false if the unknowns are eliminated in their original order.
pub fn Plan.is_reordered(self) -> Bool {
  claim result == not is_original(@elimination_order())

  not @keeps_order
}

// Returns the unknowns in the order that they're eliminated.
pub fn Plan.elimination_order(self) -> [Int] {
  // It has each unknown exactly once.
  claim result.size == @size() and every unknown in result { 0 <= unknown < @size() }
  claim every a in 0..result.size {
    every b in 0..a { result[a] != result[b] }
  }

  @method.unknowns()
}

// Says whether a matrix may have an entry at this place.
pub fn Plan.allows(self, row: Int, column: Int) -> Bool {
  claim if result { is_inside(@size(), row, column) }
  claim result == @pattern.has(row, column)
  claim never panics
  claim terminates

  @pattern.slot(row, column) is not none
}

// Factors the matrix that has these entries, which may be in any order. They may give the lower
// triangle, the upper or both. Entries at one place are added, and a place that's left out is 0.
pub fn Plan.factor(self, entries: [Entry], options: Options = Options {}) -> Factor fails Problem {
  claim if succeeds {
    result.entry_count() == @factor_entries and result.size() == @size()
  }

  claim if succeeds { identical(result.pattern, @pattern) }

  claim if succeeds {
    every entry in entries { @allows(entry.row, entry.column) }
  }

  claim if fails Problem.outside_pattern(row, column) { not @allows(row, column) }
  claim if are_well_formed(@pattern, entries) { succeeds or fails Problem.failed_pivot(_, _) }
  claim if fails Problem.failed_pivot(index, _) { 0 <= index < @size() }
  claim if @is_loose_chain(entries, options) { succeeds }
  tested claim if options.pivot_tolerance <= 1e-13 and is_dominant(@size(), entries) {
    never fails Problem.failed_pivot(_, _)
  }

  match @method {
    :by_panels(shared) => @factor_by_panels(shared, entries, options)
    :along_chain(_) => @factor_chain(entries, options)
  }
}

// Says whether each diagonal entry outweighs the rest of its row by a thousandth.
spec fn is_dominant(size: Size, entries: [Entry]) -> Bool {
  var spare = List.filled(size, -1e-290)
  for Entry { row, column, value } in entries {
    if not is_inside(size, row, column) { return false }
    if row == column {
      spare[row] += value - 1e-3 * value.abs()
    } else {
      spare[row] -= value.abs()
      spare[column] -= value.abs()
    }
  }

  spare.all(amount => amount > 0.0)
}

// Says whether the entries add up to a long chain, in its original order, whose diagonal plainly
// outweighs its links.
spec fn Plan.is_loose_chain(self, entries: [Entry], options: Options) -> Bool {
  sums = quick_assembly.assemble(@pattern, entries, options.symmetry_tolerance) catch _ {
    return false
  }

  @pattern.is_chain
    and @size() >= chain.least_size
    and not @is_reordered()
    and chain.is_loose(sums)
    and options.pivot_tolerance <= 1e-11
}

fn Plan.factor_by_panels(
  self,
  shared: Frozen<Structure>,
  entries: [Entry],
  options: Options,
) -> Factor fails Problem {
  claim if succeeds {
    every entry in entries { @pattern.has(entry.row, entry.column) }
  }

  claim if succeeds {
    result.entry_count() == shared.layout().entry_count() and result.size() == @size()
  }

  claim if succeeds { identical(result.pattern, @pattern) }
  claim if fails Problem.outside_pattern(row, column) { not @pattern.has(row, column) }
  claim if are_well_formed(@pattern, entries) { succeeds or fails Problem.failed_pivot(_, _) }
  claim if fails Problem.failed_pivot(index, _) { 0 <= index < @size() }
  proved require shared.order().unknowns.size == @size()

  sums = quick_assembly.assemble(@pattern, entries, options.symmetry_tolerance)
  factored = shared.factor(@pattern, sums, options.pivot_tolerance) catch bad {
    fail Problem.failed_pivot(@elimination_order()[bad.step], bad.pivot)
  }

  Factor { pattern: @pattern, form: :in_panels(shared, factored) }
}

fn Plan.factor_chain(self, entries: [Entry], options: Options) -> Factor fails Problem {
  proved require @method is :along_chain(_)
  claim if succeeds {
    every entry in entries { @pattern.has(entry.row, entry.column) }
  }

  claim if succeeds {
    result.entry_count() == @factor_entries and result.size() == @size()
  }

  claim if succeeds { identical(result.pattern, @pattern) }
  claim if fails Problem.outside_pattern(row, column) { not @pattern.has(row, column) }
  claim if are_well_formed(@pattern, entries) { succeeds or fails Problem.failed_pivot(_, _) }
  claim if fails Problem.failed_pivot(index, _) { 0 <= index < @size() }
  claim if @is_loose_chain(entries, options) { succeeds }

  {
    var values = quick_assembly.assemble(@pattern, entries, options.symmetry_tolerance)
    if chain.try_factor(edit values, options.pivot_tolerance) {
      return Factor { pattern: @pattern, form: :in_chain(values) }
    }
  }

  // Any doubt is settled the way that it is for other matrices.
  @factor_by_panels(Frozen.of(Structure.of_chain(@pattern)), entries, options)
}

type Form = in_chain(List<F64>) | in_panels(Frozen<Structure>, Factored)

// A matrix L such that L times its transpose is the matrix that was factored. It stays usable
// after its plan is dropped.
pub type Factor { pattern: Frozen<Pattern>, form: Form }
  claim match @form {
    :in_chain(values) => values.size % 2 == 1 and values.size == @pattern.slot_count()
    :in_panels(shared, _) => shared.order().unknowns.size == @pattern.size
  }

fn Factor.size(self) -> Int {
  match @form {
    :in_chain(values) => (values.size + 1) / 2
    :in_panels(shared, _) => shared.order().unknowns.size
  }
}

// Returns the x for which the matrix times x is the right-hand side.
pub fn Factor.solve(self, right_side: [F64]) -> List<F64> fails Problem {
  claim if succeeds { result.size == right_side.size }
  claim if succeeds { result.all(value => value.is_finite()) }
  claim (fails Problem.wrong_length(_, _)) == (right_side.size != @size())
  claim if fails Problem.right_side_not_finite(index) {
    0 <= index < right_side.size and not right_side[index].is_finite()
  }

  if right_side.size != @size() { fail Problem.wrong_length(@size(), right_side.size) }

  solution = match @form {
    :in_chain(values) => segments.solve(values, right_side)
    :in_panels(shared, factored) => shared.solve(factored, right_side)
  }

  if are_finite(solution) { return solution }

  // A number that isn't finite always leaves its own unknown so.
  if right_side.find_where(value => not value.is_finite()) is some(index) {
    fail Problem.right_side_not_finite(index)
  }

  fail Problem.solution_overflow
}

// Returns the natural logarithm of the matrix's determinant. It's finite, even where the
// determinant is far outside a float's range.
pub fn Factor.log_determinant(self) -> F64 {
  match @form {
    :in_chain(values) => chain.log_determinant(values)
    :in_panels(shared, factored) => shared.log_determinant(factored)
  }
}

// The sizes of all of the factor's lists of numbers, added up.
spec fn Factor.entry_count(self) -> Int {
  match @form {
    :in_chain(values) => values.size
    :in_panels(_, factored) => count_all(factored.values)
  }
}

// Returns how many numbers the factor stores.
pub fn Factor.stored_entries(self) -> Size {
  claim result == @entry_count()

  match @form {
    :in_chain(values) => values.size
    :in_panels(_, factored) => factored.values.sum(block => block.count())
  }
}

// Lists the stored entries of L, in the caller's numbering. L is lower triangular once its rows and
// columns are put in the plan's elimination order.
pub fn Factor.entries(self) -> List<Entry> {
  var entries = List<Entry>()
  match @form {
    :in_chain(values) => chain.each_entry(values, (row, column, value) => {
      entries.push(Entry { row, column, value })
    })
    :in_panels(shared, factored) => {
      unknowns = shared.order().unknowns
      shared.layout().each_entry(factored.values, (row, column, value) => {
        entries.push(Entry { row: unknowns[row], column: unknowns[column], value })
      })
    }
  }

  entries
}

// Works out the entries of the matrix's inverse at all of the planned places.
pub fn Factor.inverse(self) -> Inverse fails Problem {
  claim if succeeds { identical(result.pattern, @pattern) } else { fails Problem.inverse_overflow }

  values = match @form {
    :in_chain(stored) => chain.inverse(stored)
    :in_panels(shared, factored) => shared.inverse(@pattern, factored)
  }

  if not are_finite(values) { fail Problem.inverse_overflow }
  for index in 0..@pattern.size {
    if values[@pattern.diagonal_slot(index)] <= 0.0 { fail Problem.inverse_overflow }
  }

  Inverse { pattern: @pattern, values }
}

// The entries of a matrix's inverse at its planned places. It stays usable after its factor and its
// plan are dropped.
pub type Inverse { pattern: Frozen<Pattern>, values: List<F64> }
  claim @values.size == @pattern.slot_count() and @values.all(value => value.is_finite())
  claim every index in 0..@pattern.size { @values[@pattern.diagonal_slot(index)] > 0.0 }

// Returns the diagonal.
pub fn Inverse.variances(self) -> List<F64> {
  claim result.size == @pattern.size
  claim every index, variance in result {
    variance.is_finite() and variance > 0.0 and variance == @entry(index, index)
  }

  claim never panics
  claim terminates

  List.filled_by(@pattern.size, index => @values[@pattern.diagonal_slot(index)])
}

// Returns the entry at a planned place, on either side of the diagonal.
pub fn Inverse.entry(self, row: Int, column: Int) -> F64 fails Problem {
  claim if @pattern.has(row, column) {
    succeeds and result.is_finite()
  } else {
    fails Problem.outside_pattern(row, column)
  }

  claim never panics
  claim terminates

  slot =
    @pattern.slot(max(row, column), min(row, column)) else fail Problem.outside_pattern(row, column)
  @values[slot]
}

// Whatever order the plan chose, and whatever was factored, just the planned places have entries.
pub proof fn planned_places_have_entries(
  plan: Plan,
  entries: [Entry],
  options: Options,
  row: Int,
  column: Int,
) {
  require plan.factor(entries, options).inverse() succeeds

  claim (plan.factor(entries, options).inverse().entry(row, column) succeeds)
    == plan.allows(row, column)
}

pub proof fn mirror_images_are_the_same(inverse: Inverse, row: Int, column: Int) {
  require inverse.pattern.has(row, column)
  claim identical(inverse.entry(row, column), inverse.entry(column, row))
}

// Returns the trace of the inverse times the symmetric matrix that has these entries. They follow
// Plan.factor's rules, but the matrix needn't be positive definite, so `pivot_tolerance` isn't
// used.
pub fn Inverse.trace(self, entries: [Entry], options: Options = Options {}) -> F64 fails Problem {
  claim if succeeds {
    result.is_finite() and every entry in entries { @pattern.has(entry.row, entry.column) }
  }

  claim if fails Problem.outside_pattern(row, column) { not @pattern.has(row, column) }
  claim if are_well_formed(@pattern, entries) { succeeds or fails Problem.trace_overflow }

  sums = quick_assembly.assemble(@pattern, entries, options.symmetry_tolerance)
  trace_of_product(@pattern, sums, @values) else fail Problem.trace_overflow
}
