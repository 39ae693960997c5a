// Factors a solid mesh in a nested dissection order, and again in the order that a plan listed.
// test/dissection.sh runs it.

import cholesky { Entry, Plan }

const side = 31
const size = side * side * side

// Each point is linked to the up to 26 around it.
fn cube() -> List<Entry> {
  var entries = List<Entry>()
  for row in 0..size {
    point = [row % side, row / side % side, row / side / side]
    around = Region {
      low: point.map(at => max(at - 1, 0)),
      high: point.map(at => min(at + 2, side)),
    }

    for column in around.points() {
      if column <= row {
        entries.push(Entry { row, column, value: if column == row { 27.0 } else { -1.0 } })
      }
    }
  }

  entries
}

// The points from `low` up to `high`, along x, y and z.
type Region { low: List<Int>, high: List<Int> }

// Lists the unknowns by rising number.
fn Region.points(self) -> List<Int> {
  var points = List<Int>()
  for z in @low[2]..@high[2] {
    for y in @low[1]..@high[1] {
      for x in @low[0]..@high[0] { points.push(x + side * (y + side * z)) }
    }
  }

  points
}

// Lists the two halves, and then the plane between them.
// allow(may-not-terminate): each call halves a side.
fn Region.dissected(self) -> List<Int> {
  lengths = List.filled_by(3, axis => @high[axis] - @low[axis])
  if lengths.has(0) { return [] }

  axis = [0, 1, 2].max_by(axis => (lengths[axis], axis)) else panic("there are three axes")
  middle = @low[axis] + lengths[axis] / 2
  @slice(axis, @low[axis], middle).dissected()
    + @slice(axis, middle + 1, @high[axis]).dissected()
    + @slice(axis, middle, middle + 1).points()
}

fn Region.slice(self, axis: Int, start: Int, end: Int) -> Region {
  var part = copy self
  (part.low[axis], part.high[axis]) = (start, end)
  part
}

fn check(holds: Bool, what: Str) {
  if not holds { panic("it isn't so that {what}") }
}

fn check_dissection(entries: [Entry]) {
  order = Region { low: [0, 0, 0], high: [side, side, side] }.dissected()
  check(
    order[..6] == [0, 2, 1, 62, 64, 63] and order[size - 1] == 15_375,
    "the order is the known one",
  )

  plan = Plan.with_order(size, entries, order)
  factor = plan.factor(entries)
  check(plan.elimination_order() == order, "the plan lists the order back")
  check(plan.factor_entries == 8_376_197, "the prediction is right")
  check(factor.stored_entries() == 8_376_197, "the factor stores what was predicted")
  check(factor.log_determinant().is_near(97_380.339178017, 9.7e-8), "the log determinant is right")
}

fn answers(plan: Plan, entries: [Entry]) -> List<u64> {
  check(plan.factor_entries == 15_144_090, "the prediction is minimum degree's")
  factor = plan.factor(entries)
  numbers =
    factor.solve(List.filled(size, 1.0)) + factor.inverse().variances() + [factor.log_determinant()]
  numbers.map(number => number.bits())
}

fn main() {
  entries = cube()
  check_dissection(entries)

  first = Plan.new(size, entries)
  again = Plan.with_order(size, entries, first.elimination_order())
  check(answers(again, entries) == answers(first, entries), "the same order gives the same bits")
  Console.print("the supplied orders are right")
}
