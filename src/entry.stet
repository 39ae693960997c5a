// One number of a matrix. Rows and columns count from 0.
pub data Entry { row: Int, column: Int, value: F64 }

// Returns the entry's column in the lower triangle.
internal inline fn Entry.lower_column(self) -> Int { min(@row, @column) }

internal inline fn Entry.lower_row(self) -> Int { max(@row, @column) }

pub spec fn is_inside(size: Int, row: Int, column: Int) -> Bool {
  0 <= row < size and 0 <= column < size
}

pub spec fn are_inside(size: Int, entries: [Entry]) -> Bool {
  every entry in entries { is_inside(size, entry.row, entry.column) }
}

// Says whether one of the entries is at this place or at its mirror image.
pub spec fn is_given(entries: [Entry], row: Int, column: Int) -> Bool {
  any entry in entries {
    (entry.row == row and entry.column == column) or (entry.row == column and entry.column == row)
  }
}
