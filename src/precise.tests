// README.md's rule on singular matrices, by plain elimination with about 32 digits. At the default
// tolerance the rule is as fine as a float's rounding, so a model in floats couldn't judge it.

import ./pattern { Entry }

// The sum of two floats, of which the second is far smaller.
data Wide { high: F64 = 0.0, low: F64 = 0.0 }

fn Wide.sum(a: F64, b: F64) -> Wide {
  high = a + b
  from_b = high - a
  Wide { high, low: (a - (high - from_b)) + (b - from_b) }
}

fn Wide.plus(self, other: Wide) -> Wide {
  first = Wide.sum(@high, other.high)
  Wide.sum(first.high, first.low + (@low + other.low))
}

fn Wide.minus(self, other: Wide) -> Wide { @plus(Wide { high: -other.high, low: -other.low }) }

fn Wide.times(self, other: Wide) -> Wide {
  high = @high * other.high
  Wide.sum(high, @high.mul_add(other.high, -high) + (@high * other.low + @low * other.high))
}

fn Wide.over(self, other: Wide) -> Wide {
  first = @high / other.high
  Wide.sum(first, @minus(other.times(Wide { high: first })).high / other.high)
}

// The lower triangle by columns. Each unknown's row and column are multiplied by a power of two,
// which brings its diagonal entry near 1.
type Scaled { units: List<F64>, diagonal: List<Wide>, links: List<Map<Int, Wide>> }

fn Scaled.of(size: Int, triangle: [Entry]) -> Scaled {
  var largest = List.filled(size, 0.0)
  for Entry { row, column, value } in triangle {
    if row == column { largest[row] = max(largest[row], value.abs()) }
  }

  units =
    largest.map(value => if value > 0.0 { (2.0).pow(-(value.log2() / 2.0).round()) } else { 1.0 })
  var diagonal = List.filled(size, Wide {}), links = List.filled_by(size, _ => Map<Int, Wide>())
  for Entry { row, column, value } in triangle {
    edit sum = if row == column {
      diagonal[row]
    } else {
      links[min(row, column)].get_or_insert(max(row, column), Wide {})
    }

    sum = sum.plus(Wide { high: value * units[row] * units[column] })
  }

  Scaled { units, diagonal, links }
}

// Leaves the pivots on the diagonal. Returns false at one that isn't positive.
fn Scaled.eliminate(edit self) -> Bool {
  for step in 0..@units.size {
    (pivot, column) = (@diagonal[step], copy @links[step])
    if not (pivot.high > 0.0) { return false }
    for a, link in column {
      multiplier = link.over(pivot)
      @diagonal[a] = @diagonal[a].minus(multiplier.times(link))
      for b, other in column {
        if b <= a { continue }
        edit sum = @links[a].get_or_insert(b, Wide {})
        sum = sum.minus(multiplier.times(other))
      }
    }
  }

  true
}

// Says whether the matrix stays positive definite when each diagonal entry is lowered by this
// fraction of itself for each nonzero in its row.
pub fn can_spare(size: Int, triangle: [Entry], tolerance: F64) -> Bool {
  var matrix = Scaled.of(size, triangle), nonzeros = List.filled(size, 1.0)
  for column, links in matrix.links {
    for row, link in links {
      if link.high == 0.0 { continue }
      nonzeros[row] += 1.0
      nonzeros[column] += 1.0
    }
  }

  for index, count in nonzeros {
    matrix.diagonal[index] = matrix.diagonal[index].times(Wide.sum(1.0, -tolerance * count))
  }

  matrix.eliminate()
}

// Returns the largest tolerance that the matrix can spare, to within a factor of 2, or 0 if that's
// under about 1e-19.
pub fn limit(size: Int, triangle: [Entry]) -> F64 {
  tolerances = List.filled_by(63, power => (0.5).powi(power + 1))
  tolerances.get(tolerances.partition_point(tried => not can_spare(size, triangle, tried))) else 0.0
}

// Returns the largest error of x, as a fraction of the largest number in the true solution. Both
// are measured in units that bring the diagonal near 1.
pub fn error_of(x: [F64], triangle: [Entry], right_side: [F64]) -> F64 {
  var matrix = Scaled.of(x.size, triangle)
  if not matrix.eliminate() { panic("the matrix isn't positive definite") }

  var y = List.filled_by(x.size, step => Wide { high: right_side[step] * matrix.units[step] })
  for step in 0..x.size {
    y[step] = y[step].over(matrix.diagonal[step])
    for row, link in matrix.links[step] { y[row] = y[row].minus(link.times(y[step])) }
  }

  var error = 0.0, largest = 0.0
  for step in reverse 0..x.size {
    for row, link in matrix.links[step] {
      y[step] = y[step].minus(link.over(matrix.diagonal[step]).times(y[row]))
    }

    error = max(error, (x[step] / matrix.units[step] - y[step].high).abs())
    largest = max(largest, y[step].high.abs())
  }

  error / largest
}

test "the model puts the limit of a stiff link where README.md does" {
  (link, wanted) = each((2.4e14, true), (2.6e14, false))
  entries = [(0, 0, 1.0), (0, 0, link), (1, 0, -link), (1, 1, link)].map(
    ((row, column, value)) => Entry { row, column, value }
  )
  expect can_spare(2, entries, 1e-15) == wanted
}

test "the model sees a ground that a float's sum would lose" {
  (ground, wanted) = each((1e-25, true), (-1e-25, false))
  entries = [
    (0, 0, 3.0),
    (1, 0, -3.0),
    (1, 1, 3.0),
    (1, 1, 0.1),
    (2, 1, -0.1),
    (2, 2, 0.1),
    (0, 0, ground),
  ].map(((row, column, value)) => Entry { row, column, value })
  expect can_spare(3, entries, 0.0) == wanted
}
