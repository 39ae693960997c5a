// Lists a forest's steps so that each comes just after all of its descendants.

import ./fill { Links }
import ./forest { is_forest, is_tree_of, is_under, reaches }
import ./order { no_step }

// A step's subtree is at the places from firsts[step] up to places[step], where the step itself is.
pub type Postorder {
  pub readonly steps: List<i32>,
  pub readonly parents: ProofOnly<List<i32>>,
  pub readonly places: ProofOnly<List<Int>>,
  pub readonly firsts: ProofOnly<List<Int>>,
}
  claim is_forest(@parents)
  claim @parents.size == @steps.size and @places.size == @steps.size and @firsts.size == @steps.size
  claim every step, place in @places { 0 <= place < @steps.size and @steps[place] == step }
  claim every place, step in @steps { 0 <= step < @steps.size and @places[step] == place }
  claim every top in 0..@steps.size {
    every step in 0..@steps.size {
      is_under(@parents, step, top) == (@firsts[top] <= @places[step] <= @places[top])
    }
  }

// Siblings keep their order.
pub fn Postorder.of(parents: [i32]) -> Postorder {
  proved require is_forest(parents)
  claim result.parents == parents
  proved require parents.size < 1 << 31
  claim never panics
  claim terminates

  // Each subtree takes the end of the room that its parent has left. A step's item in `sizes`
  // becomes the end of its own room once it's listed.
  var listed = List.filled(parents.size, i32(0)), sizes = count_descendants(parents)
  var roots_end = i32(parents.size)
  spec var places = range_list(0, parents.size)
  spec var firsts = range_list(0, parents.size)
  proof roots_have_every_step(parents)
  for step in reverse 0..parents.size {
    invariant places.size == parents.size and firsts.size == parents.size
    invariant roots_end == steps_below(parents, no_step, step)
    invariant every later in step..parents.size {
      roots_end <= firsts[later]
        and sizes[later] == firsts[later] + steps_below(parents, later, step)
        and sizes[later] <= places[later] < parents.size
        and listed[places[later]] == later
    }

    invariant every earlier in 0..step { sizes[earlier] == steps_below(parents, earlier, earlier) }
    invariant every top in step..parents.size {
      every low in step..top {
        if is_under(parents, low, top) {
          sizes[top] <= firsts[low] and places[low] < places[top]
        } else {
          places[low] < firsts[top] or places[top] < firsts[low]
        }
      }
    }

    (parent, descendants) = (parents[step], sizes[step])

    edit room_end = if parent == no_step { roots_end } else { sizes[parent] }
    at = room_end - 1
    room_end = at - descendants
    listed[at] = i32(step)
    sizes[step] = at
    spec places = places.with_item_at(step, at)
    spec firsts = firsts.with_item_at(step, at - descendants)
  }

  proof pigeonhole_in_range(places, place => place, 0, parents.size)
  Postorder {
    steps: listed,
    parents: proof_only(parents),
    places: proof_only(places),
    firsts: proof_only(firsts),
  }
}

// Says whether `parents` is the same forest, with each step numbered by its place.
pub spec fn Postorder.renumbers(self, parents: [i32]) -> Bool {
  parents.size == @steps.size and every step, parent in @parents {
    parents[@places[step]] == if parent == no_step { no_step } else { @places[parent] }
  }
}

// Returns the postorder of that forest, which is 0, 1, 2 and so on.
pub fn Postorder.renumbered(self, parents: ProofOnly<List<i32>>) -> Postorder {
  proved require @renumbers(parents)
  claim result.parents == parents

  proof renumbering_keeps_subtrees(self, parents)
  Postorder {
    steps: List.filled_by(@steps.size, step => i32(step)),
    parents,
    places: proof_only(range_list(0, @steps.size)),
    firsts: proof_only(@steps.map(step => @firsts[step])),
  }
}

// Eliminating in postorder gives the same tree.
pub proof fn renumbering_keeps_the_tree(
  walk: Postorder,
  before: Links,
  parents: [i32],
  after: Links,
) {
  require is_tree_of(walk.parents, before)
    and walk.renumbers(parents)
    and after.size() == parents.size
  require every row in 0..parents.size {
    every column in 0..row {
      after.has(row, column)
        == (before.has(walk.steps[row], walk.steps[column])
          or before.has(walk.steps[column], walk.steps[row]))
    }
  }

  claim is_tree_of(parents, after)

  renumbering_keeps_subtrees(walk, parents)
}

proof fn renumbering_keeps_subtrees(walk: Postorder, parents: [i32]) {
  require walk.renumbers(parents)
  claim is_forest(parents)
  claim every top in 0..parents.size {
    every place in 0..parents.size {
      is_under(parents, place, top) == is_under(walk.parents, walk.steps[place], walk.steps[top])
    }
  } by {
    renumbering_keeps_a_path(walk, parents, walk.steps[place], walk.steps[top])
  }
}

proof fn renumbering_keeps_a_path(walk: Postorder, parents: [i32], step: Int, top: Int) {
  require walk.renumbers(parents) and 0 <= step < parents.size and 0 <= top < parents.size
  decreases parents.size - step
  claim is_under(parents, walk.places[step], walk.places[top]) == is_under(walk.parents, step, top)

  if walk.parents[step] != no_step {
    renumbering_keeps_a_path(walk, parents, walk.parents[step], top)
  }
}

// Returns the number of steps below each one.
fn count_descendants(parents: [i32]) -> List<i32> {
  proved require is_forest(parents)
  claim result.size == parents.size
  claim every step, count in result { count == steps_below(parents, step, step) }
  proved require parents.size < 1 << 31
  claim never panics
  claim terminates

  var descendants = List.filled(parents.size, i32(0))
  for step, parent in parents {
    invariant every top, count in descendants { count == steps_below(parents, top, min(step, top)) }

    proof if parent != no_step { subtrees_fit(parents, parent, step + 1) }
    if parent != no_step { descendants[parent] += descendants[step] + 1 }
  }

  descendants
}

// Returns the size of the subtrees of a step's children, counting just the children before `end`.
// The roots count as children of no_step.
spec fn steps_below(parents: [i32], top: Int, end: Int) -> Int {
  decreases end
  claim result >= 0

  if not (0 < end <= parents.size) { return 0 }
  child = end - 1
  steps_below(parents, top, child)
    + if parents[child] == top { steps_below(parents, child, child) + 1 } else { 0 }
}

// The same for the steps before `end` whose parent, if they have one, isn't before `cut`.
spec fn steps_cut_off(parents: [i32], cut: Int, end: Int) -> Int {
  decreases end

  if not (0 < end <= parents.size) { return 0 }
  child = end - 1
  steps_cut_off(parents, cut, child)
    + if 0 <= parents[child] < cut { 0 } else { steps_below(parents, child, child) + 1 }
}

// The subtrees that are cut off before a step have all of the earlier ones.
proof fn cut_off_steps_add_up(parents: [i32], cut: Int) {
  require is_forest(parents) and 0 <= cut <= parents.size
  claim steps_cut_off(parents, cut, cut) == cut

  if cut > 0 {
    cut_off_steps_add_up(parents, cut - 1)
    moving_the_cut(parents, cut - 1, cut - 1)
  }
}

proof fn subtrees_fit(parents: [i32], top: Int, end: Int) {
  require is_forest(parents) and 0 <= end <= top < parents.size
  claim steps_below(parents, top, end) <= end

  cut_off_steps_add_up(parents, end)
}

proof fn roots_have_every_step(parents: [i32]) {
  require is_forest(parents)
  claim steps_below(parents, no_step, parents.size) == parents.size

  cut_off_steps_add_up(parents, parents.size)
  prove every end in 0..parents.size + 1 {
    steps_cut_off(parents, parents.size, end) == steps_below(parents, no_step, end)
  }
}

proof fn moving_the_cut(parents: [i32], cut: Int, end: Int) {
  require cut >= 0
  claim steps_cut_off(parents, cut, end)
    == steps_cut_off(parents, cut + 1, end) + steps_below(parents, cut, end)

  if end > 0 { moving_the_cut(parents, cut, end - 1) }
}
