// The motor, and the presser foot.
part of proved

// What an onlooker can tell of the foot from its solenoid and the ticks.
pub data FootWatch {
  // The ticks to come before the foot is surely down.
  to_fall_ms: Size = 0,
}

spec fn FootWatch.agrees_with(self, driver: Driver) -> Bool {
  :running(run) = driver.mode else return @to_fall_ms <= 1
  if run.foot.is_lifted {
    return run.foot.to_fall_ms == driver.tuning.settings.foot_fall_ms
  }

  @to_fall_ms <= run.foot.to_fall_ms + if run.fault() is none { 0 } else { 1 }
}

fn FootWatch.watch(edit self, edit driver: Driver, call: Call) {
  claim if (old self).agrees_with(old driver) { @agrees_with(driver) }

  (was_lifted, fall_ms) = (driver.outputs().foot, driver.tuning.settings.foot_fall_ms)
  _ = make_call(edit driver, call)
  if was_lifted {
    // The first tick after a reading may come at once, so it doesn't count.
    @to_fall_ms = if call is :tick(_) { fall_ms } else { fall_ms + 1 }
  } else if call is :tick(_) and @to_fall_ms > 0 {
    @to_fall_ms -= 1
  }
}

// Returns what the onlooker has seen, and the outputs. The calls may end anywhere.
pub fn watch_foot(
  settings: Settings,
  seam: Seam,
  angle: Angle,
  calls: [Call],
) -> (FootWatch, Outputs) {
  // The motor is never on while the foot is up or still falling, even in the seam after a fault.
  claim if succeeds and result.1.motor > 0 { not result.1.foot and result.0.to_fall_ms == 0 }

  var driver = Driver(settings, seam, angle), foot = FootWatch {}
  for call in calls {
    invariant foot.agrees_with(driver)

    foot.watch(edit driver, call)
  }

  (foot, driver.outputs())
}
