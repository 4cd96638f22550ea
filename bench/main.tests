import system { FakeStdout }

test "a minute's seams all come out right" {
  var stdout = FakeStdout.new()
  wrong = with Console = edit stdout { sew_shift(1m) }
  expect wrong == 0 and stdout.out.utf8_lossy().starts_with("19 seams and 3800 stitches")
}
