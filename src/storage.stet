// Where a factor's values are kept, and where they're worked on. Those differ if padding.stet finds
// that worthwhile. Either way, the values and steps that go in or come out here are those of the
// factor's own arrangement.

import ./arrangement { Arrangement }
import ./dense { BadPivot }
import ./diagonal { Diagonal }
import ./inversion
import ./numeric
import ./panel { Values, count_all }
import ./pattern { Pattern }
import ./sum { Care }
import ./transfer { transfer }

pub type Storage { pub readonly own: Arrangement, padded: Arrangement? }
  claim if @padded is some(other) { other.order.unknowns.size == @own.order.unknowns.size }

pub fn Storage.new(take own: Arrangement, take padded: Arrangement?) -> Storage {
  proved require if padded is some(other) { other.order.unknowns.size == own.order.unknowns.size }

  Storage { own, padded }
}

// Returns the factor's values. If it's careful, it fails at the first bad pivot.
pub fn Storage.factor(self, sums: [F64], diagonal: Diagonal, care: Care) -> List<Values>
    fails BadPivot {
  claim if succeeds { count_all(result) == @own.layout.entry_count() }

  @try_padded(sums, diagonal, care) else numeric.factor(@own.layout, sums, diagonal, care)
}

// Returns none if there's no padding, or if a careful factoring can't tell that the bad pivot it
// met is the first.
fn Storage.try_padded(self, sums: [F64], diagonal: Diagonal, care: Care) -> List<Values>?
    fails BadPivot {
  claim if succeeds and result is some(values) { count_all(values) == @own.layout.entry_count() }

  padded = try @padded
  own_steps = padded.steps_in(@own)
  values = numeric.factor(padded.layout, sums, diagonal.rearranged(own_steps), care) catch bad {
    // A step that the padded order hadn't reached may be bad too, and come first in the plan's.
    (step, unreached) = (own_steps[bad.step], own_steps[bad.step + 1..])
    is_surely_first = unreached.all(other => other > step)
    if care is :careful and not is_surely_first { return none }
    fail BadPivot { ..bad, step }
  }

  transfer(values, padded, @own)
}

// Returns the inverse's entry at each slot of the pattern that the storage was made for.
pub fn Storage.inverse(self, values: [Values], places: Pattern) -> List<F64> {
  proved require @own.order.unknowns.size == places.size
  claim result.size == places.slot_count()

  padded = @padded else return inversion.inverse(@own, values, places)
  inversion.inverse(padded, transfer(values, @own, padded), places)
}
