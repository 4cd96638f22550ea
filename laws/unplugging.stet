// The motor, and a pedal whose wire has broken.
part of proved

// How many ticks in a row, up to the last one, have read the pedal as off its scale.
spec fn broken_ms(calls: [Call]) -> Int {
  claim result >= 0

  last = calls.last() else return 0
  before = broken_ms(calls[..calls.size - 1])
  :tick(pedal) = last else return before
  if 32 <= pedal <= 991 { 0 } else { before + 1 }
}

// The motor's speed after these calls, which may end anywhere.
pub fn motor_after(settings: Settings, seam: Seam, angle: Angle, calls: [Call]) -> Speed {
  // The motor is never on if the pedal has read as broken for the last 5 ms.
  claim if succeeds and broken_ms(calls) >= 5 { result == 0 }

  var driver = Driver(settings, seam, angle)
  for at, call in calls {
    invariant min(broken_ms(calls[..at]), 50)
      == if 32 <= driver.pedal.reading <= 991 { 0 } else { driver.pedal.held_ms }

    _ = make_call(edit driver, call)
  }

  driver.outputs().motor
}
