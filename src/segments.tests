import random
import ./chain { entries_of, random_chain, try_factor }
import ./model { Few }
import ./precise

test "the solution is right, wherever the segments end" (extra: Few, seed: u64) {
  size = 1 + 3 * extra
  var values = random_chain(size, seed)
  wanted = List.filled_by(size, index => F64(index + 1) / F64(size))
  right_side = model.multiply(entries_of(values), wanted)
  expect try_factor(edit values, 1e-15)
  for step, value in solve(values, right_side, each(1, 2, 7, 20, usual_segment_size)) {
    expect (value - wanted[step]).abs() < 1e-12
  }
}

test "segments lose no accuracy on a chain that's badly conditioned" (seed: u64) {
  var rng = random.new(seed), right_side = List<F64>()
  size = 1 + rng.below(200)
  entries = model.any_chain(size, rng.next())
  var values = entries.map(entry => entry.value)
  if not try_factor(edit values, 1e-15) { return }

  for step in 0..size {
    right_side.push((rng.float() - 0.5) * entries[2 * step].value.sqrt())
  }

  most_error = 1e-15 / precise.limit(size, entries)
  for segment_size in [1, 7, 20, usual_segment_size] {
    expect precise.error_of(solve(values, right_side, segment_size), entries, right_side)
      <= most_error
  }
}

test "any chain's solution meets every equation, wherever the segments end" (seed: u64) {
  var rng = random.new(seed)
  entries = model.any_chain(1 + rng.below(400), rng.next())
  var values = entries.map(entry => entry.value)
  if not try_factor(edit values, 1e-15) { return }

  right_side = model.any_right_side(entries, rng.next())
  for segment_size in [1, 2, 7, 20, 100, usual_segment_size] {
    x = solve(values, right_side, segment_size)
    expect model.meets_equations(entries, x, right_side, 1e-14)
  }
}
