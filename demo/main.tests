import system { FakeLog, FakeStdout }

test "the demo shows a locked pedal, three good seams and a fault" {
  var stdout = FakeStdout.new()
  code = with Console = edit stdout, Log = FakeLog.new() { main() }
  text = stdout.out.utf8_lossy()
  expect code == 0 and text.contains("0 stitches, and the driver is locked")
  expect text.contains("  >>><<<{">".repeat(28)}<<<>>>\n  40 stitches")
  expect text.count("with the foot up") == 3
  expect text.contains("corner after side 3, with the foot up\n  >><<{">".repeat(32)}<<>>\n")
  expect text.count("ms, trimmed, finished") == 3 and text.count("not trimmed, fault") == 1
}
