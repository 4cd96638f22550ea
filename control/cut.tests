// A cut, without the times of its commands.
type Phase = waiting | cutting | done | missed

fn next_phase(phase: Phase, angle: Angle, speed: Speed) -> Phase {
  cut: Cut = match phase {
    :waiting => :waiting
    :cutting => :cutting(none)
    :done => :done(none, none)
    :missed => :missed(none)
  }

  match cut.next(Trimmer {}, angle, speed, speed, now_ms: 0, now_us: 0) {
    :waiting => :waiting
    :cutting(_) => :cutting
    :done(..) => :done
    :missed(_) => :missed
  }
}

// The delay is 14 degrees at 200 stitches a minute, and 28 at 390. With jitter, a step that's
// measured as any faster could be at the safe speed.
test next_phase {
  :waiting, 29, 900  => :waiting
  :waiting, 30, 900  => :waiting
  :waiting, 31, 900  => :missed
  :waiting, 55, 200  => :waiting
  :waiting, 56, 200  => :cutting
  :waiting, 41, 390  => :waiting
  :waiting, 42, 390  => :cutting
  :waiting, 42, 391  => :missed
  :waiting, 41, 399  => :missed
  :waiting, 41, 400  => :missed
  :waiting, 70, 0    => :waiting
  :waiting, 73, 0    => :waiting
  :waiting, 74, 0    => :missed
  :waiting, 74, 200  => :cutting
  :waiting, 75, 200  => :missed
  :waiting, 176, 200 => :missed
  :cutting, 175, 200 => :cutting
  :cutting, 176, 200 => :done
  :cutting, 100, 400 => :missed
  :cutting, 100, 0   => :missed
  :cutting, 29, 200  => :missed
  :cutting, 30, 200  => :missed
  :cutting, 31, 200  => :cutting
  :done, 100, 200    => :done
  :missed, 100, 200  => :missed
}

test "a shaft is expected to speed up as far as the creep speed, and at once after a snag" {
  (speed, command, ahead) =
    each((50, 54, 102), (150, 154, 188), (50, 200, 200), (200, 200, 200), (300, 200, 300))
  slow = Settings { acceleration: 1000, trimmer: Trimmer { delay_us: 100_000 } }
  expect speed_ahead(slow, speed, command) == ahead
}
