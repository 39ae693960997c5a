// Adds up many numbers without their rounding piling up.

// A sum, and what rounding has left out of it.
pub data Sum { value: F64 = 0.0, remainder: F64 = 0.0 }

pub inline fn Sum.add(edit self, term: F64) {
  next = @value + term
  taken = next - @value
  @remainder += (@value - (next - taken)) + (term - taken)
  @value = next
}

pub inline fn Sum.total(self) -> F64 { @value + @remainder }

// How a factoring or a solve adds up the updates to one number. The quick way loses any that's too
// small to change it, and a great many of those can decide a badly conditioned matrix's answer.
pub type Care = quick | careful
