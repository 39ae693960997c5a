// Factors sparse symmetric positive definite matrices, and solves systems of equations with them.
//
// Make a Plan once for a pattern of nonzeros, and then a Factor for each set of values. Every index
// that goes in or comes out is in the caller's own numbering, from 0.

pub module

import ./src/assembly { are_well_formed }
import ./src/chain
import ./src/choice { Choice, choose_order, graph_counts_as_entries }
import ./src/entry { are_a_chain, are_inside, is_given, is_inside }
import ./src/fill { Links }
import ./src/finite { are_finite }
import ./src/graph { Graph }
import ./src/order { Order, is_first_mistake, is_original, starts_well }
import ./src/panel { count_all }
import ./src/pattern { Pattern }
import ./src/problem
import ./src/quick_assembly
import ./src/segments
import ./src/structure { Factored, Structure }
import ./src/trace { trace_of_product }

part src/methods, src/proofs/promises

pub type Entry = pattern.Entry
pub type Problem = problem.Problem
pub type OrderProblem = problem.OrderProblem

pub type Tolerance = F64 where 0.0 <= it < 1.0

pub data Options {
  // How far an entry may be from its mirror image, if both triangles are given. It's a fraction of
  // the entry or of the smaller of its two diagonal entries, whichever is larger.
  symmetry_tolerance: Tolerance = 1e-12,

  // How close to singular a matrix may be. It has to stay positive definite when each diagonal
  // entry is lowered by this fraction of itself for each nonzero in its row. With 0, any positive
  // pivot passes.
  pivot_tolerance: Tolerance = 1e-15,
}

// All that can be worked out from where a matrix's nonzeros are, without their values.
pub type Plan {
  pattern: Frozen<Pattern>,
  method: Method,
  keeps_order: Bool,

  // How many numbers each factor will store, at 8 bytes each.
  pub readonly factor_entries: Int,

  // How many a factor would store if the unknowns weren't reordered.
  pub readonly original_order_entries: Int,
}
  claim @method.unknowns().size == @pattern.size
  claim match @method {
    :along_chain(_) => @pattern.is_chain and @factor_entries == @pattern.slot_count()
    :by_panels(shared) => @factor_entries == shared.layout().entry_count()
  }
  claim @keeps_order == is_original(@method.unknowns())
  claim (@method is :along_chain(_)) == (is_long_chain(@pattern) and @keeps_order)

  // Reordering never costs fill, whoever chose the order.
  claim @factor_entries <= @original_order_entries
  claim if @keeps_order { @factor_entries == @original_order_entries }

// Plans for matrices of `size` unknowns that have nonzeros only at these entries' places, at their
// mirror images and on the diagonal. The values are ignored, so an entry of 0 reserves its place.
pub fn Plan.new(size: Int, entries: [Entry]) -> Plan fails Problem {
  claim succeeds
    == (0 <= size < 1 << 31 and every entry in entries { is_inside(size, entry.row, entry.column) })
  claim if succeeds { result.is_for(size, entries) }

  // The original order is kept unless reordering saves some fill.
  claim if succeeds {
    result.is_reordered() == (result.factor_entries < result.original_order_entries)
  }

  Plan.of(size, entries, none)
}

// Plans as Plan.new does, but with this order in place of minimum degree's. It lists each unknown
// once, with the first to be eliminated first. It's used just as it is, unless it would create more
// fill than the original order, which is then kept.
pub fn Plan.with_order(size: Int, entries: [Entry], unknowns: [Int]) -> Plan
    fails Problem | OrderProblem {
  spec is_matrix = 0 <= size < 1 << 31 and are_inside(size, entries)
  claim succeeds == (is_matrix and unknowns.size == size and starts_well(unknowns, size))
  claim (fails Problem(_)) == not is_matrix
  claim if fails OrderProblem(mistake) { is_first_mistake(mistake, size, unknowns) }
  claim if succeeds { result.is_for(size, entries) }
  claim if succeeds {
    if Links.of(entries, unknowns).factor_entries() <= result.original_order_entries {
      result.elimination_order() == unknowns
    } else {
      not result.is_reordered()
    }
  }

  // The list is checked before the pattern is made, since a mistaken size may be too large for
  // that.
  pattern.check(size, entries)
  Plan.of(size, entries, Order.checked(size, unknowns))
}

// Returns the number of unknowns.
pub fn Plan.size(self) -> Size { @pattern.size }

// Returns how many of a factor's entries elimination creates, where the matrix has none.
pub fn Plan.fill(self) -> Int { @factor_entries - @pattern.slot_count() }

// Returns false if the unknowns are eliminated in their original order.
pub fn Plan.is_reordered(self) -> Bool {
  claim result == not is_original(@elimination_order())

  not @keeps_order
}

// Returns the unknowns in the order that they're eliminated.
pub fn Plan.elimination_order(self) -> [Int] {
  // It has each unknown exactly once.
  claim result.size == @size() and every unknown in result { 0 <= unknown < @size() }
  claim every a in 0..result.size {
    every b in 0..a { result[a] != result[b] }
  }

  @method.unknowns()
}

// Says whether a matrix may have an entry at this place.
pub fn Plan.allows(self, row: Int, column: Int) -> Bool {
  claim if result { is_inside(@size(), row, column) }
  claim result == @pattern.has(row, column)
  claim never panics
  claim terminates

  @pattern.slot(row, column) is not none
}

// Factors the matrix that has these entries, which may be in any order. They may give the lower
// triangle, the upper or both. Entries at one place are added, and a place that's left out is 0.
pub fn Plan.factor(self, entries: [Entry], options: Options = Options {}) -> Factor fails Problem {
  claim if succeeds {
    result.entry_count() == @factor_entries and result.size() == @size()
  }

  claim if succeeds { identical(result.pattern, @pattern) }

  claim if succeeds {
    every entry in entries { @allows(entry.row, entry.column) }
  }

  claim if fails Problem.outside_pattern(row, column) { not @allows(row, column) }
  claim if are_well_formed(@pattern, entries) { succeeds or fails Problem.failed_pivot(_, _) }
  claim if fails Problem.failed_pivot(index, _) { 0 <= index < @size() }
  claim if @is_loose_chain(entries, options) { succeeds }
  tested claim if options.pivot_tolerance <= 1e-13 and is_dominant(@size(), entries) {
    never fails Problem.failed_pivot(_, _)
  }

  match @method {
    :by_panels(shared) => @factor_by_panels(shared, entries, options)
    :along_chain(_) => @factor_chain(entries, options)
  }
}

// A matrix L such that L times its transpose is the matrix that was factored. It stays usable
// after its plan is dropped.
pub type Factor { pattern: Frozen<Pattern>, form: Form }
  claim match @form {
    :in_chain(values) => values.size % 2 == 1 and values.size == @pattern.slot_count()
    :in_panels(shared, _) => shared.order().unknowns.size == @pattern.size
  }

// Returns the x for which the matrix times x is the right-hand side.
pub fn Factor.solve(self, right_side: [F64]) -> List<F64> fails Problem {
  claim if succeeds { result.size == right_side.size }
  claim if succeeds { result.all(value => value.is_finite()) }
  claim (fails Problem.wrong_length(_, _)) == (right_side.size != @size())
  claim if fails Problem.right_side_not_finite(index) {
    0 <= index < right_side.size and not right_side[index].is_finite()
  }

  if right_side.size != @size() { fail Problem.wrong_length(@size(), right_side.size) }

  solution = match @form {
    :in_chain(values) => segments.solve(values, right_side)
    :in_panels(shared, factored) => shared.solve(factored, right_side)
  }

  if are_finite(solution) { return solution }

  // A number that isn't finite always leaves its own unknown so.
  if right_side.find_where(value => not value.is_finite()) is some(index) {
    fail Problem.right_side_not_finite(index)
  }

  fail Problem.solution_overflow
}

// Returns the natural logarithm of the matrix's determinant. It's finite, even where the
// determinant is far outside a float's range.
pub fn Factor.log_determinant(self) -> F64 {
  match @form {
    :in_chain(values) => chain.log_determinant(values)
    :in_panels(shared, factored) => shared.log_determinant(factored)
  }
}

// Returns how many numbers the factor stores.
pub fn Factor.stored_entries(self) -> Size {
  claim result == @entry_count()

  match @form {
    :in_chain(values) => values.size
    :in_panels(_, factored) => factored.values.sum(block => block.count())
  }
}

// Lists the stored entries of L, in the caller's numbering. L is lower triangular once its rows and
// columns are put in the plan's elimination order.
pub fn Factor.entries(self) -> List<Entry> {
  var entries = List<Entry>()
  match @form {
    :in_chain(values) => chain.each_entry(values, (row, column, value) => {
      entries.push(Entry { row, column, value })
    })
    :in_panels(shared, factored) => {
      unknowns = shared.order().unknowns
      shared.layout().each_entry(factored.values, (row, column, value) => {
        entries.push(Entry { row: unknowns[row], column: unknowns[column], value })
      })
    }
  }

  entries
}

// Works out the entries of the matrix's inverse at all of the planned places.
pub fn Factor.inverse(self) -> Inverse fails Problem {
  claim if succeeds { identical(result.pattern, @pattern) } else { fails Problem.inverse_overflow }

  values = match @form {
    :in_chain(stored) => chain.inverse(stored)
    :in_panels(shared, factored) => shared.inverse(@pattern, factored)
  }

  if not are_finite(values) { fail Problem.inverse_overflow }
  for index in 0..@pattern.size {
    if values[@pattern.diagonal_slot(index)] <= 0.0 { fail Problem.inverse_overflow }
  }

  Inverse { pattern: @pattern, values }
}

// The entries of a matrix's inverse at its planned places. It stays usable after its factor and its
// plan are dropped.
pub type Inverse { pattern: Frozen<Pattern>, values: List<F64> }
  claim @values.size == @pattern.slot_count() and @values.all(value => value.is_finite())
  claim every index in 0..@pattern.size { @values[@pattern.diagonal_slot(index)] > 0.0 }

// Returns the diagonal.
pub fn Inverse.variances(self) -> List<F64> {
  claim result.size == @pattern.size
  claim every index, variance in result {
    variance.is_finite() and variance > 0.0 and variance == @entry(index, index)
  }

  claim never panics
  claim terminates

  List.filled_by(@pattern.size, index => @values[@pattern.diagonal_slot(index)])
}

// Returns the entry at a planned place, on either side of the diagonal.
pub fn Inverse.entry(self, row: Int, column: Int) -> F64 fails Problem {
  claim if @pattern.has(row, column) {
    succeeds and result.is_finite()
  } else {
    fails Problem.outside_pattern(row, column)
  }

  claim never panics
  claim terminates

  slot =
    @pattern.slot(max(row, column), min(row, column)) else fail Problem.outside_pattern(row, column)
  @values[slot]
}

// Returns the trace of the inverse times the symmetric matrix that has these entries. They follow
// Plan.factor's rules, but the matrix needn't be positive definite, so `pivot_tolerance` isn't
// used.
pub fn Inverse.trace(self, entries: [Entry], options: Options = Options {}) -> F64 fails Problem {
  claim if succeeds {
    result.is_finite() and every entry in entries { @pattern.has(entry.row, entry.column) }
  }

  claim if fails Problem.outside_pattern(row, column) { not @pattern.has(row, column) }
  claim if are_well_formed(@pattern, entries) { succeeds or fails Problem.trace_overflow }

  sums = quick_assembly.assemble(@pattern, entries, options.symmetry_tolerance)
  trace_of_product(@pattern, sums, @values) else fail Problem.trace_overflow
}
