import system { FakeLog, FakeStdout }

test "one plan solves two networks, and refuses the one with no ground" {
  var stdout = FakeStdout.new()
  code = with Console = edit stdout, Log = FakeLog.new() { main() }
  expect code == 0
  expect stdout.out.utf8_lossy().lines() == [
    "a factor takes 9 numbers, down from 15",
    "grounding 1: 3.00 1.00 3.00 3.00 5.00",
    "grounding 0.25: 6.00 4.00 6.00 6.00 8.00",
    "grounding 0: nothing fixes the voltage of the north node",
  ]
}
