// A matrix's diagonal entries, and the margins that they have to be able to spare, by step.

import parallel
import ./order { Order }
import ./pattern { Pattern }

// How many steps a thread takes at a time.
const batch_size = 8192

pub type Diagonal { pub readonly entries: List<F64>, nonzeros: List<u32>, tolerance: F64 }

// `row_places` has the number of places in each row of the pattern.
pub fn Diagonal.of(
  pattern: Pattern,
  row_places: [u32],
  sums: [F64],
  order: Order,
  tolerance: F64,
) -> Diagonal {
  proved require order.unknowns.size == pattern.size

  recounted = if has_zero(sums) { count_nonzeros(pattern, sums) } else { [] }
  by_unknown = if recounted.is_empty() { row_places } else { recounted[..] }

  var entries = List.filled(pattern.size, 0.0), nonzeros = List.filled(pattern.size, u32(0))
  parallel.each_index(Int(pattern.size).ceil_div(batch_size), batch => {
    edit own_entries = entries.chunk_up_to(batch, batch_size)
    edit own_nonzeros = nonzeros.chunk_up_to(batch, batch_size)
    for at, unknown in order.unknowns.chunk_up_to(batch, batch_size) {
      own_entries[at] = sums[pattern.diagonal_slot(unknown)]
      own_nonzeros[at] = by_unknown[unknown]
    }
  })

  Diagonal { entries, nonzeros, tolerance }
}

// Returns the diagonal for an order that takes these steps in turn.
pub fn Diagonal.rearranged(self, steps: [i32]) -> Diagonal {
  Diagonal {
    entries: steps.map(step => @entries[step]),
    nonzeros: steps.map(step => @nonzeros[step]),
    tolerance: @tolerance,
  }
}

// Returns the error that's allowed for one term of an entry. It's a fraction of the entry, so that
// units don't matter. Below the smallest normal float, rounding errors stop shrinking with the
// number.
pub inline fn Diagonal.allowance(self, step: Int) -> F64 {
  @tolerance * max(@entries[step], F64.smallest_normal())
}

// A margin grows with the nonzeros in the row, as the rounding does when a caller adds those up to
// get the diagonal.
pub inline fn Diagonal.margin(self, step: Int) -> F64 { @allowance(step) * F64(@nonzeros[step]) }

fn has_zero(sums: [F64]) -> Bool {
  parallel.map(sums.chunks(8 * batch_size).list(), batch => batch.count(sum => sum == 0.0)).sum()
    > 0
}

fn count_nonzeros(pattern: Pattern, sums: [F64]) -> List<u32> {
  var counts = List.filled_by(pattern.size, index => u32(sums[pattern.diagonal_slot(index)] != 0.0))
  pattern.each_link(0, pattern.size, (slot, row, column) => {
    counts[row] += u32(sums[slot] != 0.0)
    counts[column] += u32(sums[slot] != 0.0)
  })

  counts
}
