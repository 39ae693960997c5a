// Adds up many numbers without their rounding piling up.

import parallel

// A sum, and what rounding has left out of it.
pub data Sum { value: F64 = 0.0, remainder: F64 = 0.0 }

pub inline fn Sum.add(edit self, term: F64) {
  next = @value + term
  taken = next - @value
  @remainder += (@value - (next - taken)) + (term - taken)
  @value = next
}

pub inline fn Sum.total(self) -> F64 { @value + @remainder }

pub inline fn total_of(count: Int, term_at: fn(Int) -> F64) -> F64 {
  var sum = Sum {}
  for at in 0..count { sum.add(term_at(at)) }
  sum.total()
}

// How many terms a thread adds up at a time.
const batch_size = 1 << 14

// Shares a long sum among threads. Their number doesn't change the result.
pub fn shared_total_of(count: Size, term_at: pure fn(Int) -> F64) -> F64 {
  totals = parallel.filled_by(count.ceil_div(batch_size), batch => {
    first = batch * batch_size
    total_of(min(batch_size, count - first), at => term_at(first + at))
  })

  total_of(totals.size, batch => totals[batch])
}

// How a factoring or a solve adds up the updates to one number. The quick way loses any that's too
// small to change it, and a great many of those can decide a badly conditioned matrix's answer.
pub type Care = quick | careful
