// What it takes to start the motor.
part of proved

// How many ticks in a row, up to the last one, have read the pedal as released.
spec fn released_ms(calls: [Call]) -> Int {
  claim result >= 0

  last = calls.last() else return 0
  before = released_ms(calls[..calls.size - 1])
  :tick(pedal) = last else return before
  if 200 <= pedal <= 319 { before + 1 } else { 0 }
}

// Whether there were ever 50 of those.
spec fn has_rested(calls: [Call]) -> Bool {
  calls.size > 0 and (released_ms(calls) >= 50 or has_rested(calls[..calls.size - 1]))
}

// The calls may end anywhere, so this covers each moment on the way.
pub fn power_on(settings: Settings, seam: Seam, angle: Angle, calls: [Call]) -> Driver {
  // Until the pedal has been released for 50 ms, nothing moves.
  claim if succeeds and not has_rested(calls) {
    result.outputs() == Outputs { motor: 0, reverse: false, trimmer: false, foot: false }
  }

  // Driver's own claims ask for a pedal at rest before every later seam too.
  claim if succeeds { result.pedal.is_at_rest() == (released_ms(calls) >= 50) }

  var driver = Driver(settings, seam, angle)
  for at, call in calls {
    invariant min(released_ms(calls[..at]), 50)
      == if 200 <= driver.pedal.reading <= 319 { driver.pedal.held_ms } else { 0 }
    invariant driver.status() == :locked or has_rested(calls[..at])

    _ = make_call(edit driver, call)
  }

  driver
}

// A driver that never started would keep that law. But 50 ms released and 6 ms pressed start it.
pub fn release_and_press(
  settings: Settings,
  seam: Seam,
  angle: Angle,
  released: u16,
  pressed: u16,
) -> Outputs {
  require 200 <= released <= 319 and 320 <= pressed <= 991
  claim if succeeds { result.motor > 0 }

  var driver = Driver(settings, seam, angle)
  for ms in 0..50 {
    invariant driver.pedal.held_ms == ms and (ms == 0 or driver.pedal.reading == released)

    // The fiftieth released reading is the one that unlocks the driver.
    invariant driver.status() == if ms < 50 { :locked } else { :ready }

    _ = driver.on_tick(released)
  }

  for ms in 0..6 {
    invariant driver.pedal.reading == if ms == 0 { released } else { pressed }
    invariant ms == 0 or driver.pedal.held_ms == ms
    invariant not driver.wheel.bars_motor()
    invariant ms >= 5 or driver.status() == :ready
    invariant ms != 5 or (driver.mode is :running(run) and run == Run(run.plan, driver.angle()))
    invariant ms < 6 or driver.outputs().motor > 0

    _ = driver.on_tick(pressed)
  }

  driver.outputs()
}
