// The places where a symmetric matrix may have nonzeros.

import ./problem { Problem }

// Long lists of unknowns are kept in 32 bits, and a row and a column share one Int.
const key_base = 1 << 31

pub type Dimension = Int where 0 <= it < key_base

// One number of a matrix. Rows and columns count from 0.
pub data Entry { row: Int, column: Int, value: F64 }

// A place and its mirror image share a slot, and the whole diagonal has slots. Slots are numbered
// down the columns of the lower triangle: column c has those from starts[c] to starts[c + 1].
pub type Pattern { pub readonly size: Dimension, keys: List<Int>, starts: List<Int> }
  claim @keys.is_sorted() and divides_columns(@starts, @size, @keys)

// Each column's start comes just after the keys of the columns before it.
spec fn divides_columns(starts: [Int], size: Int, keys: [Int]) -> Bool {
  starts.size == size + 1 and every column, start in starts {
    0 <= start <= keys.size
      and every slot, key in keys { (slot < start) == (key < column * key_base) }
  }
}

fn key_of(row: Dimension, column: Dimension) -> Int {
  min(row, column) * key_base + max(row, column)
}

pub spec fn is_inside(size: Int, row: Int, column: Int) -> Bool {
  0 <= row < size and 0 <= column < size
}

// Says whether one of the entries is at this place or at its mirror image.
pub spec fn is_given(entries: [Entry], row: Int, column: Int) -> Bool {
  any entry in entries {
    (entry.row == row and entry.column == column) or (entry.row == column and entry.column == row)
  }
}

pub spec fn Pattern.has(self, row: Int, column: Int) -> Bool {
  is_inside(@size, row, column) and @keys.has(min(row, column) * key_base + max(row, column))
}

// Returns the pattern that has the entries' places, whatever their values are.
pub fn Pattern.new(size: Int, entries: [Entry]) -> Pattern {
  claim succeeds
    == (0 <= size < 1 << 31 and every entry in entries { is_inside(size, entry.row, entry.column) })
  claim if succeeds { result.size == size }
  claim if succeeds {
    every row in 0..size {
      every column in 0..size {
        result.has(row, column) == (row == column or is_given(entries, row, column))
      }
    }
  }

  dimension = Dimension.of(size) else fail Problem.bad_size(size)

  if entries.first_where(entry => not (0 <= entry.row < size and 0 <= entry.column < size))
      is some(entry) {
    fail Problem.out_of_range(entry.row, entry.column)
  }

  var keys = list_keys(dimension, entries)
  keys.sort_by_int(key => key)
  keys.dedup()
  keys.shrink_to_fit()

  starts = column_starts(dimension, keys)
  Pattern { size: dimension, keys, starts }
}

// Returns the keys of the diagonal and of the entries, with repeats.
fn list_keys(size: Dimension, entries: [Entry]) -> List<Int> {
  proved require every entry in entries { is_inside(size, entry.row, entry.column) }
  claim every row in 0..size {
    every column in 0..size {
      result.has(key_of(row, column)) == (row == column or is_given(entries, row, column))
    }
  }

  var keys = List.filled_by(size + entries.size, at => if at < size {
    key_of(at, at)
  } else {
    key_of(entries[at - size].row, entries[at - size].column)
  })

  prove every index in 0..size { keys[index] == key_of(index, index) }
  prove every at, entry in entries { keys[size + at] == key_of(entry.row, entry.column) }
  keys
}

fn column_starts(size: Dimension, keys: [Int]) -> List<Int> {
  proved require keys.is_sorted()
  claim divides_columns(result, size, keys)

  var starts = List<Int>(), slot = 0
  for column in 0..size + 1 {
    while slot < keys.size and keys[slot] < column * key_base { slot += 1 }
    starts.push(slot)
  }

  starts
}

pub fn Pattern.slot_count(self) -> Size { @keys.size }

// Returns the slot of a place on either side of the diagonal, or none if it isn't in the pattern.
pub fn Pattern.slot(self, row: Int, column: Int) -> Int? {
  claim (result is not none) == @has(row, column)

  if not (0 <= row < @size and 0 <= column < @size) { return none }

  key = key_of(row, column)
  first = @starts[min(row, column)]
  candidates = @keys[first..@starts[min(row, column) + 1]]
  at = candidates.partition_point(other => other < key)
  if at < candidates.size and candidates[at] == key { first + at } else { none }
}

pub fn Pattern.diagonal_slot(self, index: Int) -> Int { @starts[index] }

// Returns a slot's row and column in the lower triangle.
pub fn Pattern.place(self, slot: Int) -> (Int, Int) {
  (@keys[slot] % key_base, @keys[slot] / key_base)
}
