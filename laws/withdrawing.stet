// The trimmer's limits, from when it's switched off until its blade is out.
part of proved

// What an onlooker can tell of the blade from the trimmer's output and the calls.
pub data BladeWatch {
  // The call that switched the trimmer off, until its delay has passed or there's been a fault.
  command: Call? = none,
  ticks: Size = 0,
}

// The driver is still following that command.
spec fn BladeWatch.agrees_with(self, driver: Driver) -> Bool {
  command = @command else return true
  :running(run) = driver.mode else return false
  sent = run.blade.coming_out else return false

  is_timed = match command {
    :shaft(_, sent_us) => sent.us == sent_us
    :tick(_) => sent.us is none
    else => false
  }

  is_timed and run.duration_ms - sent.ms == @ticks and run.fault() is none
}

fn BladeWatch.watch(edit self, edit driver: Driver, call: Call) {
  claim if (old self).agrees_with(old driver) { @agrees_with(driver) }

  (was_on, delay_us) = (driver.outputs().trimmer, driver.tuning.settings.trimmer.delay_us)
  _ = make_call(edit driver, call)

  if @command is some(command) {
    if call is :tick(_) { @ticks += 1 }
    if is_past_delay(command, delay_us, @ticks, call) { @command = none }
  }

  if was_on and not driver.outputs().trimmer { self = BladeWatch { command: call } }
  if driver.status() is :faulted(_) { @command = none }
}

// Whether the blade is on its way out after these calls, and there's been no fault since the
// trimmer was on. The calls may end anywhere.
pub fn is_withdrawing(settings: Settings, seam: Seam, angle: Angle, calls: [Call]) -> Bool {
  claim if succeeds and result {
    settings.trimmer.permitted_from <= last_angle(angle, calls) <= settings.trimmer.permitted_to
  }

  // The shaft may have stopped by now.
  claim if succeeds and result {
    movement = last_movement(angle, calls)
    not movement.is_turning() or movement.is_below(settings.trimmer.safe_speed)
  }

  var driver = Driver(settings, seam, angle), blade = BladeWatch {}
  for at, call in calls {
    invariant blade.agrees_with(driver)
    invariant -1 <= degrees_to(driver.angle(), last_angle(angle, calls[..at])) <= 0
    invariant 0 <= last_angle(angle, calls[..at]) < 360
    invariant has_measured(driver.shaft, last_movement(angle, calls[..at]))

    blade.watch(edit driver, call)
  }

  proof below_despite_jitter(
    last_movement(angle, calls),
    driver.shaft.speed,
    settings.trimmer.safe_speed,
  )
  blade.command is not none
}
