// The terms that the public calls' claims use, and the rules that are about several calls.

part of cholesky

// Says whether the plan has just these entries' places, and predicts truly for them.
spec fn Plan.is_for(self, size: Int, entries: [Entry]) -> Bool {
  @size() == size
    and @pattern.is_chain == are_a_chain(size, entries)
    and (every row in 0..size {
      every column in 0..size {
        @allows(row, column) == (row == column or is_given(entries, row, column))
      }
    })
    // Each prediction is the number of entries that elimination in its order creates.
    and @factor_entries == Links.of(entries, @elimination_order()).factor_entries()
    and @original_order_entries == Links.of(entries, range_list(0, size)).factor_entries()
}

// Says whether each diagonal entry outweighs the rest of its row by a thousandth.
spec fn is_dominant(size: Size, entries: [Entry]) -> Bool {
  var spare = List.filled(size, -1e-290)
  for Entry { row, column, value } in entries {
    if not is_inside(size, row, column) { return false }
    if row == column {
      spare[row] += value - 1e-3 * value.abs()
    } else {
      spare[row] -= value.abs()
      spare[column] -= value.abs()
    }
  }

  spare.all(amount => amount > 0.0)
}

// Says whether the entries add up to a long chain, in its original order, whose diagonal plainly
// outweighs its links.
spec fn Plan.is_loose_chain(self, entries: [Entry], options: Options) -> Bool {
  sums = quick_assembly.assemble(@pattern, entries, options.symmetry_tolerance) catch _ {
    return false
  }

  @pattern.is_chain
    and @size() >= chain.least_size
    and not @is_reordered()
    and chain.is_loose(sums)
    and options.pivot_tolerance <= 1e-11
}

// The sizes of all of the factor's lists of numbers, added up.
spec fn Factor.entry_count(self) -> Int {
  match @form {
    :in_chain(values) => values.size
    :in_panels(_, factored) => count_all(factored.values)
  }
}

// `earlier` may have been made either way. `entries` are any that have the same places as its own.
pub proof fn a_listed_order_gives_the_same_predictions(
  earlier: Plan,
  planned: [Entry],
  entries: [Entry],
) {
  spec size = earlier.size()

  require earlier.is_for(size, planned) and are_inside(size, entries)
  require every row in 0..size {
    every column in 0..size {
      row == column or is_given(entries, row, column) == is_given(planned, row, column)
    }
  }

  spec order = earlier.elimination_order()

  // So Plan.with_order doesn't refuse it.
  claim order.size == size and starts_well(order, size)
  claim if Plan.with_order(size, entries, order) returns again {
    again.elimination_order() == order
      and again.factor_entries == earlier.factor_entries
      and again.original_order_entries == earlier.original_order_entries
  }

  fill.same_links_give_the_same_count(Links.of(entries, order), Links.of(planned, order))
  fill.same_links_give_the_same_count(
    Links.of(entries, range_list(0, size)),
    Links.of(planned, range_list(0, size)),
  )
}

// Whatever order the plan chose, and whatever was factored, just the planned places have entries.
pub proof fn planned_places_have_entries(
  plan: Plan,
  entries: [Entry],
  options: Options,
  row: Int,
  column: Int,
) {
  require plan.factor(entries, options).inverse() succeeds

  claim (plan.factor(entries, options).inverse().entry(row, column) succeeds)
    == plan.allows(row, column)
}

pub proof fn mirror_images_are_the_same(inverse: Inverse, row: Int, column: Int) {
  require inverse.pattern.has(row, column)
  claim identical(inverse.entry(row, column), inverse.entry(column, row))
}
