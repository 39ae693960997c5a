// What elimination creates, in its plainest terms. The claims on a plan's predictions are stated
// with this, and none of it is run. Rows and columns here are steps.

import ./entry { Entry, is_given }

// Which steps the matrix itself links. Only the cells below the diagonal are read.
pub spec data Links { cells: List<List<Bool>> }

pub spec fn Links.size(self) -> Int { @cells.size }

pub spec fn Links.has(self, row: Int, column: Int) -> Bool {
  0 <= column < row < @cells.size and column < @cells[row].size and @cells[row][column]
}

// Returns the links of a caller's entries, if the unknowns are eliminated in this order.
pub spec fn Links.of(entries: [Entry], order: [Int]) -> Links {
  Links { cells: order.map(row => order.map(column => is_given(entries, row, column))) }
}

// Says whether the factor has an entry at a place below the diagonal. Eliminating a step links all
// of its later neighbors to each other.
pub spec fn Links.fills(self, row: Int, column: Int) -> Bool {
  decreases column

  0 <= column < row < @size()
    and (@has(row, column) or any step in 0..column { @fills(row, step) and @fills(column, step) })
}

// Returns the number of entries in a column of the factor, with the diagonal.
pub spec fn Links.column_entries(self, column: Int) -> Int {
  claim 0 <= result <= @size()

  range_list(0, @size()).count(row => row == column or @fills(row, column))
}

pub spec fn Links.factor_entries(self) -> Int {
  range_list(0, @size()).sum(column => @column_entries(column))
}

pub proof fn same_links_give_the_same_count(a: Links, b: Links) {
  require a.size() == b.size()
  require every row in 0..a.size() {
    every column in 0..row { a.has(row, column) == b.has(row, column) }
  }

  claim a.factor_entries() == b.factor_entries()

  prove every column in 0..a.size() {
    every row in 0..a.size() { a.fills(row, column) == b.fills(row, column) }
  }
}

pub proof fn a_chain_has_no_fill(links: Links) {
  require links.size() > 0
  require every row in 0..links.size() {
    every column in 0..row { links.has(row, column) == (row == column + 1) }
  }

  claim links.factor_entries() == 2 * links.size() - 1

  spec size = links.size()
  prove every column in 0..size {
    every row in 0..size { links.fills(row, column) == (row == column + 1) }
  }

  prove every column in 0..size { links.column_entries(column) == 1 + Int(column + 1 < size) } by {
    prove every end in 0..size + 1 {
      range_list(0, end).count(row => row == column or links.fills(row, column))
        == Int(column < end) + Int(column + 1 < end)
    }
  }
}
