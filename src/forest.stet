// What an elimination tree is, and why it gives a factor's entries. This is only for proofs.

import ./fill { Links }
import ./order { no_step }

pub spec fn is_forest(parents: [i32]) -> Bool {
  every step, parent in parents { parent == no_step or step < parent < parents.size }
}

// Says whether a step is `top` or one of its descendants.
pub spec fn is_under(parents: [i32], step: Int, top: Int) -> Bool {
  decreases top - step
  claim if result { step <= top }

  step == top
    or (0 <= step < parents.size
      and step < parents[step] <= top
      and is_under(parents, parents[step], top))
}

// Says whether the matrix has an entry in this row, in a column of the subtree.
pub spec fn reaches(links: Links, parents: [i32], row: Int, top: Int) -> Bool {
  any column in 0..links.size() { is_under(parents, column, top) and links.has(row, column) }
}

// Each link goes from a step to one of its ancestors, and each subtree is linked to its parent.
pub spec fn is_tree_of(parents: [i32], links: Links) -> Bool {
  parents.size == links.size()
    and is_forest(parents)
    and (every row in 0..parents.size {
      every column in 0..row {
        if links.has(row, column) { is_under(parents, column, row) }
      }
    })
    and every step, parent in parents { parent == no_step or reaches(links, parents, parent, step) }
}

pub proof fn under_is_transitive(parents: [i32], low: Int, middle: Int, top: Int) {
  require is_under(parents, low, middle) and is_under(parents, middle, top)
  decreases middle - low
  claim is_under(parents, low, top)

  if low != middle { under_is_transitive(parents, parents[low], middle, top) }
}

// A step's ancestors are all on one path.
pub proof fn ancestors_line_up(parents: [i32], low: Int, middle: Int, top: Int) {
  require is_under(parents, low, middle) and is_under(parents, low, top) and middle <= top
  decreases middle - low
  claim is_under(parents, middle, top)

  if low != middle { ancestors_line_up(parents, parents[low], middle, top) }
}

// Giving roots a parent takes no step out of a subtree.
pub proof fn growing_keeps_ancestors(before: [i32], after: [i32], step: Int, top: Int) {
  require before.size == after.size and is_under(before, step, top)
  require every at, parent in before { parent == no_step or after[at] == parent }
  decreases top - step
  claim is_under(after, step, top)

  if step != top { growing_keeps_ancestors(before, after, before[step], top) }
}

// Returns the child of `top` whose subtree has this step.
spec fn child_toward(parents: [i32], step: Int, top: Int) -> Int {
  require is_under(parents, step, top) and step != top
  decreases top - step
  claim step <= result < top
    and result < parents.size
    and parents[result] == top
    and is_under(parents, step, result)

  if parents[step] == top { step } else { child_toward(parents, parents[step], top) }
}

// The factor has an entry just where the matrix has one in the same row, in that column's subtree.
pub proof fn subtrees_give_fill(links: Links, parents: [i32], row: Int, column: Int) {
  require is_tree_of(parents, links) and 0 <= column < row < parents.size
  claim links.fills(row, column) == reaches(links, parents, row, column)

  if links.fills(row, column) { fill_is_reached(links, parents, row, column) }
  if reaches(links, parents, row, column) { reached_is_filled(links, parents, row, column) }
}

proof fn fill_is_reached(links: Links, parents: [i32], row: Int, column: Int) {
  require is_tree_of(parents, links) and links.fills(row, column)
  decreases column
  claim reaches(links, parents, row, column)

  prove every step in 0..column {
    if links.fills(row, step) and links.fills(column, step) { reaches(links, parents, row, column) }
  } by {
    fill_is_reached(links, parents, row, step)
    fill_is_reached(links, parents, column, step)
    reached_is_ancestor(links, parents, column, step)
    reach_passes_up(links, parents, row, step, column)
  }
}

proof fn reached_is_ancestor(links: Links, parents: [i32], row: Int, top: Int) {
  require is_tree_of(parents, links) and reaches(links, parents, row, top) and top <= row
  claim is_under(parents, top, row)

  prove every low in 0..links.size() {
    if is_under(parents, low, top) and links.has(row, low) { is_under(parents, top, row) }
  } by {
    ancestors_line_up(parents, low, top, row)
  }
}

proof fn reach_passes_up(links: Links, parents: [i32], row: Int, middle: Int, top: Int) {
  require reaches(links, parents, row, middle) and is_under(parents, middle, top)
  claim reaches(links, parents, row, top)

  prove every low in 0..links.size() {
    if is_under(parents, low, middle) { is_under(parents, low, top) }
  } by {
    under_is_transitive(parents, low, middle, top)
  }
}

proof fn reached_is_filled(links: Links, parents: [i32], row: Int, column: Int) {
  require is_tree_of(parents, links) and 0 <= column < row < parents.size
  require reaches(links, parents, row, column)
  decreases column
  claim links.fills(row, column)

  prove every low in 0..column {
    if is_under(parents, low, column) and links.has(row, low) { links.fills(row, column) }
  } by {
    spec child = child_toward(parents, low, column)
    reached_is_filled(links, parents, row, child)
    reached_is_filled(links, parents, column, child)
  }
}
