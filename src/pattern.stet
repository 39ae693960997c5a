// The places where a symmetric matrix may have nonzeros.

import ./problem { Problem }

// Long lists of unknowns are kept in 32 bits, and a row and a column share one Int.
const key_base = 1 << 31

pub type Dimension = Int where 0 <= it < key_base

// One number of a matrix. Rows and columns count from 0.
pub data Entry { row: Int, column: Int, value: F64 }

// A place and its mirror image share a slot, and the whole diagonal has slots. Slots are numbered
// down the columns of the lower triangle: column c has those from starts[c] to starts[c + 1].
pub type Pattern { pub readonly size: Dimension, keys: List<Int>, starts: List<Int> }

fn key_of(row: Dimension, column: Dimension) -> Int {
  min(row, column) * key_base + max(row, column)
}

// Returns the pattern that has the entries' places, whatever their values are.
pub fn Pattern.new(size: Int, entries: [Entry]) -> Pattern {
  dimension = Dimension.of(size) else fail Problem.bad_size(size)

  var keys = List<Int>()
  for entry in entries {
    if not (0 <= entry.row < dimension and 0 <= entry.column < dimension) {
      fail Problem.out_of_range(entry.row, entry.column)
    }

    if entry.row != entry.column { keys.push(key_of(entry.row, entry.column)) }
  }

  for index in 0..dimension { keys.push(key_of(index, index)) }
  keys.sort_by_int(key => key)
  keys.dedup()
  keys.shrink_to_fit()

  starts = column_starts(dimension, keys)
  Pattern { size: dimension, keys, starts }
}

fn column_starts(size: Dimension, keys: [Int]) -> List<Int> {
  var starts = List<Int>(), slot = 0
  for column in 0..size + 1 {
    while slot < keys.size and keys[slot] < column * key_base { slot += 1 }
    starts.push(slot)
  }

  starts
}

pub fn Pattern.slot_count(self) -> Size { @keys.size }

// Returns the slot of a place on either side of the diagonal, or none if it isn't in the pattern.
pub fn Pattern.slot(self, row: Int, column: Int) -> Int? {
  if not (0 <= row < @size and 0 <= column < @size) { return none }

  key = key_of(row, column)
  first = @starts[min(row, column)]
  candidates = @keys[first..@starts[min(row, column) + 1]]
  at = candidates.partition_point(other => other < key)
  if at < candidates.size and candidates[at] == key { first + at } else { none }
}

pub fn Pattern.diagonal_slot(self, index: Int) -> Int { @starts[index] }

// Returns a slot's row and column in the lower triangle.
pub fn Pattern.place(self, slot: Int) -> (Int, Int) {
  (@keys[slot] % key_base, @keys[slot] / key_base)
}
