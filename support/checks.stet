// Judges answers.

// Does for a program what `expect` does for a test.
pub fn check(holds: Bool, what: Str) {
  if holds { return }
  Log.line("it isn't so that {what}")
  panic("a check failed")
}

// Says whether each number is within this fraction of the one that's wanted.
pub fn are_near(found: [F64], wanted: [F64], fraction: F64) -> Bool {
  if found.size != wanted.size { return false }
  for at, value in wanted {
    if not found[at].is_near(value, fraction * value.abs()) { return false }
  }

  true
}
