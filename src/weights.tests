import random
import ./rescaling { no_cutoff }

// One Weights takes panels of many shapes in turn, so nothing may be left over from the last.
test "a panel's weights times its corner are [I; -B]" {
  var rng = random.new(1), weights = Weights<1>.new(no_cutoff)
  for (width, below) in [(9, 104), (2, 0), (1, 19), (103, 7), (8, 8), (17, 97), (3, 5)] {
    shape = Shape { width, below }
    var strips = List.filled(shape.vectors(), [0.0; 8])
    var loose = List.filled(shape.loose_count(), 0.0)
    for row in 0..width + below {
      for column in 0..min(row + 1, width) {
        value = rng.float() + if row == column { F64(width) } else { -0.5 }
        match shape.spot(row, column) {
          :in_strip(vector, lane) => strips[vector][lane] = value
          :loose(at) => loose[at] = value
        }
      }
    }

    stored = Stored { shape, strips, loose }
    weights.load(stored, width > 8)
    var row = 0
    for band in weights.bands() {
      expect band.rows.start == row
      for at in 0..band.rows.size() {
        for column in 0..width {
          var product = 0.0
          for k in column..width {
            product += band.group(k / 8)[at][0][k % 8] * stored.value(k, column)
          }

          wanted = if row < width { F64(Int(row == column)) } else { -stored.value(row, column) }
          expect product.is_near(wanted, 1e-14)
        }

        row += 1
      }
    }

    expect row == width + below
  }
}
