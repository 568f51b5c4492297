import system { FakeLog, FakeStdout }

test "the demo separates the lines, and reports a noise level that's too low" {
  var stdout = FakeStdout.new()
  code = with Console = edit stdout, Log = FakeLog.new() { main() }
  printed = stdout.out.utf8_lossy()
  expect code == 0
  expect printed.contains("Point 26 is 0.47") and printed.contains("Point 30 is 0.68")
  expect printed.contains("Noise unknown:  damping 0.0099")
  expect printed.contains("Noise too low:  unexplained")
}
