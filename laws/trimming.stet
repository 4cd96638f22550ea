// The trimmer's limits, from when it's switched on until its blade is out.
part of proved

// What an onlooker can tell of the blade from the trimmer's output and the calls.
pub data BladeWatch {
  // The call that switched the trimmer off, until its delay has passed or there's been a fault.
  command: Call? = none,
  ticks: Size = 0,
}

pub fn BladeWatch.is_withdrawing(self) -> Bool { @command is not none }

spec fn BladeWatch.agrees_with(self, driver: Driver) -> Bool {
  command = @command else return true
  follows_blade(driver, command, @ticks)
}

// Whether the driver has no fault, and still keeps this command, which came `ticks` ago.
spec fn follows_blade(driver: Driver, command: Call, ticks: Int) -> Bool {
  :running(run) = driver.mode else return false
  :shaft(_, sent_us) = command else return false
  sent = run.cut.coming_out() else return false
  sent.us == sent_us and run.duration_ms - sent.ms == ticks and run.fault() is none
}

fn BladeWatch.watch(edit self, edit driver: Driver, call: Call) {
  claim if (old self).agrees_with(old driver) { @agrees_with(driver) }

  (was_on, delay_us) = (driver.outputs().trimmer, driver.tuning.settings.trimmer.delay_us)
  call_following_blade(edit driver, call)

  if @command is some(command) {
    if call is :tick(_) { @ticks += 1 }
    if is_past_delay(command, delay_us, @ticks, call) { @command = none }
  }

  if was_on and not driver.outputs().trimmer { self = BladeWatch { command: call } }
  if driver.status() is :faulted(_) { @command = none }
}

// Returns what the onlooker has seen, and the outputs. The calls may end anywhere.
pub fn watch_blade(
  settings: Settings,
  seam: Seam,
  angle: Angle,
  calls: [Call],
) -> (BladeWatch, Outputs) {
  spec movement = last_movement(angle, calls)

  // While the trimmer is on, or its blade is on the way out, the shaft is in the permitted angles.
  claim if succeeds and (result.1.trimmer or result.0.is_withdrawing()) {
    settings.trimmer.permitted_from <= last_angle(angle, calls) <= settings.trimmer.permitted_to
  }

  // While it's on, the shaft is turning forward below the safe speed.
  claim if succeeds and result.1.trimmer {
    movement.is_recent() and movement.is_below(settings.trimmer.safe_speed)
  }

  // While the blade is on the way out, the shaft may also have stopped.
  claim if succeeds and result.0.is_withdrawing() {
    not movement.is_turning() or movement.is_below(settings.trimmer.safe_speed)
  }

  var driver = Driver(settings, seam, angle), blade = BladeWatch {}
  for at, call in calls {
    invariant blade.agrees_with(driver) and driver.tuning.settings == settings
    invariant -1 <= degrees_to(driver.angle(), last_angle(angle, calls[..at])) <= 0
    invariant 0 <= last_angle(angle, calls[..at]) < 360
    invariant has_measured(driver.shaft, last_movement(angle, calls[..at]))

    blade.watch(edit driver, call)
  }

  proof below_despite_jitter(movement, driver.shaft.speed, settings.trimmer.safe_speed)
  (blade, driver.outputs())
}

// Short of a fault, the driver keeps the command that switches the trimmer off until it's due.
fn call_following_blade(edit driver: Driver, call: Call) {
  claim driver.tuning == old driver.tuning
  claim if (old driver).outputs().trimmer and not driver.outputs().trimmer {
    driver.status() is :faulted(_) or follows_blade(driver, call, 0)
  } by {
    cases call
  }

  claim every command: Call, ticks: Size {
    if follows_blade(old driver, command, if call is :tick(_) { ticks - 1 } else { ticks }) {
      driver.status() is :faulted(_)
        or is_past_delay(command, driver.tuning.settings.trimmer.delay_us, ticks, call)
        or follows_blade(driver, command, ticks)
    }
  } by {
    cases call
  }

  call_measuring_movement(edit driver, call)
}
