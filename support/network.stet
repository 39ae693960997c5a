// Turns links into a network's matrix. A link adds its conductance to the diagonal entries of both
// of its ends, and takes it off the entry between them.

import cholesky { Entry }

// Two nodes, and the conductance between them.
pub type Link = (Int, Int, F64)

// Which entries each link gets, and in what order.
pub type Listing = ends_first | link_first | both_triangles

// Lists each link's terms as entries of their own, for the package to add up.
pub fn terms(links: [Link], listing: Listing) -> List<Entry> {
  var entries = List<Entry>()
  for (a, b, conductance) in links {
    at_a = Entry { row: a, column: a, value: conductance }
    at_b = Entry { row: b, column: b, value: conductance }
    below = Entry { row: max(a, b), column: min(a, b), value: -conductance }
    above = Entry { ..below, row: below.column, column: below.row }
    match listing {
      :ends_first => entries.extend([at_a, at_b, below])
      :link_first => entries.extend([below, at_a, at_b])
      :both_triangles => entries.extend([at_a, at_b, below, above])
    }
  }

  entries
}

// Gives every node the same ground.
pub fn grounds(size: Int, ground: F64) -> List<Entry> {
  List.filled_by(size, node => Entry { row: node, column: node, value: ground })
}

// Returns the lower triangle, with the diagonal added up here, as a caller might.
pub fn summed(size: Int, links: [Link], ground: F64) -> List<Entry> {
  var entries = grounds(size, ground)
  for term in terms(links, :ends_first) {
    if term.row == term.column { entries[term.row].value += term.value } else { entries.push(term) }
  }

  entries
}
