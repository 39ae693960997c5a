// One number of a matrix. Rows and columns count from 0.
pub data Entry { row: Int, column: Int, value: F64 }

// Returns the entry's column in the lower triangle.
internal inline fn Entry.lower_column(self) -> Int { min(@row, @column) }

internal inline fn Entry.lower_row(self) -> Int { max(@row, @column) }
