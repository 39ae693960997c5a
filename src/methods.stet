// Plans and factors by one of two methods. A long chain has its own, and any other matrix goes by
// panels.

part of cholesky

// A long chain that's in its original order needs nothing but that order.
type Method = along_chain(unknowns: List<Int>) | by_panels(Frozen<Structure>)

fn Method.unknowns(self) -> [Int] {
  match self {
    :along_chain(unknowns) => unknowns[..]
    :by_panels(shared) => shared.order().unknowns[..]
  }
}

fn is_long_chain(places: Pattern) -> Bool { places.is_chain and places.size >= chain.least_size }

// The method depends only on the pattern and the order, and not on who chose that. So a plan's own
// order gives the same plan again.
fn Plan.of(size: Int, entries: [Entry], take supplied: Order?) -> Plan fails Problem {
  proved require if supplied is some(given) { given.unknowns.size == size }
  claim succeeds == (0 <= size < 1 << 31 and are_inside(size, entries))
  claim if succeeds { result.is_for(size, entries) }
  claim if succeeds and (old supplied) is none {
    result.is_reordered() == (result.factor_entries < result.original_order_entries)
  }

  claim if succeeds and (old supplied) is some(given) {
    if Links.of(entries, given.unknowns).factor_entries() <= result.original_order_entries {
      result.elimination_order() == given.unknowns
    } else {
      not result.is_reordered()
    }
  }

  places = Frozen.of(Pattern.new(size, entries))
  proof if places.is_chain {
    fill.a_chain_has_no_fill(Links.of(entries, range_list(0, size)))
  }

  // A chain has no fill, so minimum degree couldn't find a better order.
  if supplied is none and is_long_chain(places) { return Plan.along_chain(places) }

  graph = Graph.of(places)
  proof graph_counts_as_entries(graph, entries, Order.original(size))
  proof if supplied is some(given) { graph_counts_as_entries(graph, entries, given) }
  Choice { chosen, original_entries } = choose_order(graph, supplied)
  proof graph_counts_as_entries(graph, entries, chosen.order)

  keeps_order = chosen.order.is_original()
  if keeps_order and is_long_chain(places) { return Plan.along_chain(places) }
  Plan {
    keeps_order,
    factor_entries: chosen.entries,
    original_order_entries: original_entries,
    method: :by_panels(Frozen.of(Structure.of(places, graph, chosen))),
    pattern: places,
  }
}

fn Plan.along_chain(places: Frozen<Pattern>) -> Plan {
  proved require is_long_chain(places)

  slots = places.slot_count()
  method = Method.along_chain(List.filled_by(places.size, step => step))
  Plan {
    pattern: places,
    method,
    keeps_order: true,
    factor_entries: slots,
    original_order_entries: slots,
  }
}

// A factor's numbers, as its method stores them.
type Form = in_chain(List<F64>) | in_panels(Frozen<Structure>, Factored)

fn Factor.size(self) -> Int {
  match @form {
    :in_chain(values) => (values.size + 1) / 2
    :in_panels(shared, _) => shared.order().unknowns.size
  }
}

fn Plan.factor_by_panels(
  self,
  shared: Frozen<Structure>,
  entries: [Entry],
  options: Options,
) -> Factor fails Problem {
  claim if succeeds {
    every entry in entries { @pattern.has(entry.row, entry.column) }
  }

  claim if succeeds {
    result.entry_count() == shared.layout().entry_count() and result.size() == @size()
  }

  claim if succeeds { identical(result.pattern, @pattern) }
  claim if fails Problem.outside_pattern(row, column) { not @pattern.has(row, column) }
  claim if are_well_formed(@pattern, entries) { succeeds or fails Problem.failed_pivot(_, _) }
  claim if fails Problem.failed_pivot(index, _) { 0 <= index < @size() }
  proved require shared.order().unknowns.size == @size()

  sums = quick_assembly.assemble(@pattern, entries, options.symmetry_tolerance)
  factored = shared.factor(@pattern, sums, options.pivot_tolerance) catch bad {
    fail Problem.failed_pivot(@elimination_order()[bad.step], bad.pivot)
  }

  Factor { pattern: @pattern, form: :in_panels(shared, factored) }
}

fn Plan.factor_chain(self, entries: [Entry], options: Options) -> Factor fails Problem {
  proved require @method is :along_chain(_)
  claim if succeeds {
    every entry in entries { @pattern.has(entry.row, entry.column) }
  }

  claim if succeeds {
    result.entry_count() == @factor_entries and result.size() == @size()
  }

  claim if succeeds { identical(result.pattern, @pattern) }
  claim if fails Problem.outside_pattern(row, column) { not @pattern.has(row, column) }
  claim if are_well_formed(@pattern, entries) { succeeds or fails Problem.failed_pivot(_, _) }
  claim if fails Problem.failed_pivot(index, _) { 0 <= index < @size() }
  claim if @is_loose_chain(entries, options) { succeeds }

  {
    var values = quick_assembly.assemble(@pattern, entries, options.symmetry_tolerance)
    if chain.try_factor(edit values, options.pivot_tolerance) {
      return Factor { pattern: @pattern, form: :in_chain(values) }
    }
  }

  // Any doubt is settled the way that it is for other matrices.
  @factor_by_panels(Frozen.of(Structure.of_chain(@pattern)), entries, options)
}
