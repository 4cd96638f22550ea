import system { FakeLog, FakeStdout }

test "the demo shows a locked pedal, two good seams and a fault" {
  var stdout = FakeStdout.new()
  code = with Console = edit stdout, Log = FakeLog.new() { main() }
  text = stdout.out.utf8_lossy()
  expect code == 0 and text.contains("0 stitches, and the driver is locked")
  expect text.contains("  >>><<<{">".repeat(28)}<<<>>>\n  40 stitches")
  expect text.count("ms, trimmed, finished") == 2 and text.count("not trimmed, fault") == 1
}
