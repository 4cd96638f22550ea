// A law about records would hold if none ever came, so these check that one does.

const hem = Seam { stitches: 8, start_lock: 1, end_lock: 2, trim: true }

// One more tick with the pedal pressed starts its seam.
fn about_to_start() -> Driver {
  power_on(Settings {}, hem, 240, List.filled(50, Call.tick(260)) + List.filled(4, Call.tick(320)))
}

// The calls of a shaft that turns a degree each millisecond, and then stands still.
fn turning(from: Int, to: Int) -> List<Call> {
  var calls = List<Call>()
  for degree in from + 1..=to {
    calls.push(:tick(320))
    calls.push(:shaft(u16(degree % 360), u32(degree * 1000)))
  }

  calls + List.filled(10, Call.tick(320))
}

test "the law of the count covers a finished seam" {
  calls = turning(240, 8 * 360 + 240)
  (record, made) = sew_one(about_to_start(), 320, calls) else panic("the seam should end")
  expect record.outcome == :finished and record.stitches == 8 and made == calls.size - 1
}
