// Finds whether plain floats were enough for an inverse.
//
// Each variance is made from later ones, and inherits their rounding. That's harmless unless large
// terms cancel, as when an effect is well determined but is linked to two that are nearly
// collinear. Its variance can then lose all of its digits, though a solve would get it right. The
// loss can build up over many steps, so the factor is probed as a whole.

import parallel
import random
import ./block { Block }
import ./front { variance_cell }
import ./layout { Layout }
import ./panel { Values }
import ./rescaling { Units }
import ./substitution

// Returns how many times its own rounding a variance may inherit. That leaves about 13 digits in a
// small matrix, and 11 in a large one, whose solves round more too, and which is slow to redo.
fn most_growth(size: Size) -> Int { size.clamp(1_000, 100_000) }

// The chance that these all miss a growth 100 times past the limit is a few in a million.
const probe_count = 6

// `cells` has the inverse of the factor that has these values, in these units.
pub fn is_harmless(
  layout: Layout,
  values: [Values],
  cells: [List<[F64; 1]>],
  units: Units,
) -> Bool {
  count = layout.blocks.size
  deviations = substitution.join(
    layout,
    parallel.filled_by(count, index => deviations_of(layout.blocks[index], cells[index], units)),
  )

  sizes =
    parallel.filled_by(count, index => term_sizes(layout.blocks[index], values[index], deviations))

  // Each unknown is disturbed by about the size of its terms, and a backward solve passes that on
  // to the earlier ones by the weights that pass on its rounding.
  probes = parallel.filled_by(probe_count, probe => {
    pieces =
      parallel.filled_by(count, index => draw_noise(layout.blocks[index], sizes[index], probe))
    substitution.backward(layout, values, pieces)
  })

  // A variance that isn't finite and positive fails this too.
  limit = F64(probe_count * most_growth(deviations.size))
  verdicts = parallel.map(layout.blocks, block => {
    for step in block.first..block.first + block.size {
      growth = probes.sum(probe => (probe[step] / deviations[step]).powi(2))
      if not (growth <= limit) { return false }
    }

    true
  })

  verdicts.all(verdict => verdict)
}

// Returns the square root of the variance of each of a block's own steps, in the caller's units.
fn deviations_of(block: Block, cells: [[F64; 1]], units: Units) -> List<[F64; 1]> {
  var deviations = List<[F64; 1]>()
  deviations.reserve_exact(block.size)
  for panel in block.panels {
    for k in 0..panel.width {
      deviation = cells[variance_cell(panel, k)][0].sqrt()
      deviations.push([units.restore_deviation(deviation, block.first + panel.first + k)])
    }
  }

  deviations
}

// Returns the length of each of a block's columns, once each row is multiplied by its deviation.
simd fn term_sizes(block: Block, values: Values, deviations: [F64]) -> List<F64> {
  var squares = List.filled(block.size, 0.0)
  for panel in block.panels {
    (stored, rows) = (panel.stored(values), block.rows_of(panel))
    shape = stored.shape
    edit own = squares[panel.first..][..shape.width]
    for row, deviation in deviations[block.first + panel.first..][..shape.width] {
      for k in 0..=row { own[k] += (stored.value(row, k) * deviation).powi(2) }
    }

    for at, row in rows {
      deviation = deviations[block.step_of(row)]
      if at < 8 * shape.strips_below() {
        strip = stored.strips[shape.corner_vectors() + at / 8 * shape.width..][..own.size]
        for k, lanes in strip { own[k] += (lanes[at % 8] * deviation).powi(2) }
      } else {
        for k in 0..own.size {
          own[k] += (stored.value(shape.width + at, k) * deviation).powi(2)
        }
      }
    }
  }

  squares.map(square => square.sqrt())
}

fn draw_noise(block: Block, sizes: [F64], probe: Int) -> List<[F64; 1]> {
  // The seed is fixed, so that a factor always gets the same inverse.
  var rng = random.stream(probe, block.first), noise = List.filled(block.row_count(), [0.0])
  for at, size in sizes {
    // A draw is never near 0, so one unknown that does all of the harm can't be missed.
    draw = 2.0 * rng.float() - 1.0
    noise[at][0] = size * (draw + (0.5).copysign(draw))
  }

  noise
}
