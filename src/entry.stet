// One number of a matrix. Rows and columns count from 0.
pub data Entry { row: Int, column: Int, value: F64 }

// Returns the entry's column in the lower triangle.
internal inline fn Entry.lower_column(self) -> Int { min(@row, @column) }

internal inline fn Entry.lower_row(self) -> Int { max(@row, @column) }

pub spec fn is_inside(size: Int, row: Int, column: Int) -> Bool {
  0 <= row < size and 0 <= column < size
}

pub spec fn are_inside(size: Int, entries: [Entry]) -> Bool {
  every entry in entries { is_inside(size, entry.row, entry.column) }
}

pub spec fn are_tridiagonal(entries: [Entry]) -> Bool {
  every entry in entries { entry.lower_row() - entry.lower_column() <= 1 }
}

// Says whether the entries link each unknown to the next, and to no other.
pub spec fn are_a_chain(size: Int, entries: [Entry]) -> Bool {
  opaque
  size > 0
    and are_tridiagonal(entries)
    and every column in 0..size - 1 { is_given(entries, column + 1, column) }
}

// Says whether one of the entries is at this place or at its mirror image.
pub spec fn is_given(entries: [Entry], row: Int, column: Int) -> Bool {
  any entry in entries {
    (entry.row == row and entry.column == column) or (entry.row == column and entry.column == row)
  }
}
