// Solid meshes and their orders.

import cholesky { Entry }
import random

// Point (x, y, z) of a box of a by b by c points is unknown x + ay + abz.
pub data Mesh { sides: [Int; 3] }

pub fn Mesh.size(self) -> Int { @sides[0] * @sides[1] * @sides[2] }

// Links each point by 1 to the 6 beside it. If `far_link` is given, that joins it to the other 20
// around it.
pub fn Mesh.entries(self, diagonal: F64, far_link: F64? = none) -> List<Entry> {
  var entries = List<Entry>()
  for row in 0..@size() {
    point = @point(row)
    around = Region {
      low: List.filled_by(3, axis => max(point[axis] - 1, 0)),
      high: List.filled_by(3, axis => min(point[axis] + 2, @sides[axis])),
    }

    for column in @points(around).filter(other => other <= row) {
      value = match [0, 1, 2].count(axis => @point(column)[axis] != point[axis]) {
        0 => diagonal
        1 => -1.0
        else => -(far_link else continue)
      }

      entries.push(Entry { row, column, value })
    }
  }

  entries
}

fn Mesh.point(self, unknown: Int) -> [Int; 3] {
  [unknown % @sides[0], unknown / @sides[0] % @sides[1], unknown / @sides[0] / @sides[1]]
}

// The points from `low` up to `high`, along x, y and z.
type Region { low: List<Int>, high: List<Int> }

fn Region.slice(self, axis: Int, start: Int, end: Int) -> Region {
  var part = copy self
  (part.low[axis], part.high[axis]) = (start, end)
  part
}

// Lists the unknowns by rising number.
fn Mesh.points(self, region: Region) -> List<Int> {
  var points = List<Int>()
  for z in region.low[2]..region.high[2] {
    for y in region.low[1]..region.high[1] {
      for x in region.low[0]..region.high[0] { points.push(x + @sides[0] * (y + @sides[1] * z)) }
    }
  }

  points
}

// Returns a nested dissection order.
pub fn Mesh.dissected(self) -> List<Int> {
  @dissect(Region { low: [0, 0, 0], high: @sides.list() })
}

// Lists the two halves, and then the plane between them.
// allow(may-not-terminate): each call halves a side.
fn Mesh.dissect(self, region: Region) -> List<Int> {
  lengths = List.filled_by(3, axis => region.high[axis] - region.low[axis])
  if lengths.has(0) { return [] }

  axis = [0, 1, 2].max_by(axis => (lengths[axis], axis)) else panic("there are three axes")
  middle = region.low[axis] + lengths[axis] / 2
  @dissect(region.slice(axis, region.low[axis], middle))
    + @dissect(region.slice(axis, middle + 1, region.high[axis]))
    + @points(region.slice(axis, middle, middle + 1))
}

pub fn Mesh.in_turn(self) -> List<Int> { List.filled_by(@size(), unknown => unknown) }

pub fn Mesh.shuffled(self) -> List<Int> {
  var rng = random.new(1), order = @in_turn()
  rng.shuffle(edit order)
  order
}
