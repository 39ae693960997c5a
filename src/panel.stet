// How the values of a panel are stored. A panel is some adjacent columns of a factor that have the
// same rows below them, so it can be worked on as a dense block.
//
// Its rows are taken eight at a time. Such a strip is stored column by column, so that each column
// is one vector, and the arithmetic reads it where it is. No vector has a spare lane, so the values
// that don't fill one are kept loose, in a second list.
//
//     T            The corner has the panel's own rows. Its head has up to 8, and the rest are in
//     S T          groups of 8. Each has a triangle T, which is stored loose, row by row.
//     S S T
//     S S S        Then come the strips below the corner,
//     L L L        and fewer than 8 loose rows, which are stored column by column.
//
// A panel that has one column is thin, and all of its rows are loose.

pub type Lanes = [F64; 8]

// The values of some panels.
pub data Values { strips: List<Lanes>, loose: List<F64> }

pub fn Values.count(self) -> Int { 8 * @strips.size + @loose.size }

pub spec fn count_all(values: [Values]) -> Int {
  values.sum(block => 8 * block.strips.size + block.loose.size)
}

// The most columns that a panel can have. A wider run is split, so that a tile stays in the cache.
pub const max_width = 192

pub type Width = Int where 1 <= it <= max_width
pub type Count = Int where 0 <= it < 1 << 32

pub data Shape { width: Width, below: Count }

// Returns the number of columns before the first group.
pub inline fn Shape.head(self) -> Int { (@width - 1) % 8 + 1 }

pub inline fn Shape.groups(self) -> Int { (@width - 1) / 8 }

pub inline fn Shape.loose_rows(self) -> Int {
  if @width == 1 { @below } else { @below % 8 }
}

pub inline fn Shape.strips_below(self) -> Int { (@below - @loose_rows()) / 8 }

// Returns how many columns are left of a group's triangle.
pub inline fn Shape.depth(self, group: Int) -> Int { @head() + 8 * group }

// Returns where a group's strip starts, among the panel's vectors.
pub inline fn Shape.strip_start(self, group: Int) -> Int { group * (@head() + 4 * (group - 1)) }

pub inline fn Shape.corner_vectors(self) -> Int { @strip_start(@groups()) }

pub inline fn Shape.vectors(self) -> Int { @corner_vectors() + @strips_below() * @width }

// Returns where a group's triangle starts, counting from the head's.
pub inline fn Shape.triangle_start(self, group: Int) -> Int { triangle_size(@head()) + 36 * group }

// The triangles come after the loose rows.
pub inline fn Shape.loose_count(self) -> Int { @loose_rows() * @width + @triangle_start(@groups()) }

pub inline fn triangle_size(rows: Int) -> Int { rows * (rows + 1) / 2 }

// Returns the number of entries on or below the diagonal, in a panel of this shape.
pub spec fn entries_in(width: Int, below: Int) -> Int { width * (width + 1) / 2 + width * below }

pub proof fn no_lane_is_spare(shape: Shape) {
  claim 8 * shape.vectors() + shape.loose_count() == entries_in(shape.width, shape.below)
}

// Where a value is among its panel's.
pub type Spot = in_strip(vector: Int, lane: Int) | loose(Int)

// Finds a value on or below the diagonal. Rows and columns count from the panel's first.
pub fn Shape.spot(self, row: Int, column: Int) -> Spot {
  triangles = @loose_rows() * @width
  if row < @head() { return :loose(triangles + triangle_size(row) + column) }

  if row < @width {
    (group, lane) = ((row - @head()) / 8, (row - @head()) % 8)
    if column < @depth(group) { return :in_strip(@strip_start(group) + column, lane) }
    return :loose(triangles + @triangle_start(group) + triangle_size(lane) + column - @depth(group))
  }

  (strip, lane) = ((row - @width) / 8, (row - @width) % 8)
  if strip < @strips_below() {
    return :in_strip(@corner_vectors() + strip * @width + column, lane)
  }

  :loose(column * @loose_rows() + row - @width - 8 * @strips_below())
}

// A panel's values. Either slice may go on past them.
pub data Stored { shape: Shape, strips: [Lanes], loose: [F64] }

pub fn Stored.value(self, row: Int, column: Int) -> F64 {
  match @shape.spot(row, column) {
    :in_strip(vector, lane) => @strips[vector][lane]
    :loose(at) => @loose[at]
  }
}

// Returns the eight numbers from this index on, with zeros for any that are past the end.
pub inline fn lanes_at(numbers: [F64], at: Int) -> Lanes {
  var lanes = [0.0; 8]
  if at + 8 <= numbers.size {
    run = numbers[at..at + 8]
    for i in 0..8 { lanes[i] = run[i] }
    lanes
  } else {
    last_lanes(numbers[at..])
  }
}

fn last_lanes(numbers: [F64]) -> Lanes {
  var lanes = [0.0; 8]
  for i, number in numbers { lanes[i] = number }
  lanes
}
