// Checks a long answer for overflow, on several threads.

import parallel

// How many numbers a thread checks at a time.
const batch_size = 1 << 15

pub fn are_finite(values: [F64]) -> Bool {
  claim result == values.all(value => value.is_finite())
  claim never panics
  claim terminates

  if values.size <= batch_size { return is_finite_batch(values) }
  verdicts = parallel.filled_by(values.size.ceil_div(batch_size), batch => {
    is_finite_batch(values.chunk_up_to(batch, batch_size))
  })

  prove every at, value in values { value.is_finite() or not verdicts[at / batch_size] }
  verdicts.all(verdict => verdict)
}

simd fn is_finite_batch(values: [F64]) -> Bool {
  claim result == values.all(value => value.is_finite())

  var count = 0
  for value in values { count += Int(value.abs() <= F64.max_value()) }
  count == values.size
}
