import system { FakeLog, FakeStdout }

// Integrating on a grid gives log evidences of -6.49 and -8.77, and a speed of 2.02 ± 0.05.
test "the steady speed wins" {
  var stdout = FakeStdout.new()
  code = with Console = edit stdout, Log = FakeLog.new() { main() }
  expect code == 0
  expect stdout.out.utf8_lossy().lines() == [
    "Steady:      log evidence -6.50 ± 0.06, 2 of 2 converged",
    "Speeding up: log evidence -8.92 ± 0.07, 2 of 2 converged",
    "The odds on a steady speed are 11 to 1.",
    "That speed is 2.02 ± 0.05 m/s.",
  ]
}
