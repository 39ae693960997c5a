// An order of elimination, and the layout of a factor in that order. Together they say which
// unknowns each of a factor's values belongs to.

import ./layout { Layout }
import ./order { Order }

pub data Arrangement { order: Order, layout: Layout }

// Returns the other arrangement's step for each of this one's.
pub fn Arrangement.steps_in(self, other: Arrangement) -> List<i32> {
  @order.unknowns.map(unknown => other.order.steps[unknown])
}
