// Judges answers.

// Does for a program what `expect` does for a test.
pub fn check(holds: Bool, what: Str) {
  if holds { return }
  Log.line("it isn't so that {what}")
  panic("a check failed")
}
