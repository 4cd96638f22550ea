// The trimmer's limits, from when it's switched off until its blade is out.
part of proved

// What an onlooker can tell of the blade from the trimmer's output and the calls.
pub data BladeWatch {
  // The call that switched the trimmer off, until its delay has passed or there's been a fault.
  command: Call? = none,
  ticks: Size = 0,
}

fn BladeWatch.watch(edit self, edit driver: Driver, call: Call) {
  (was_on, delay_us) = (driver.outputs().trimmer, driver.tuning.settings.trimmer.delay_us)
  _ = make_call(edit driver, call)

  if @command is some(command) {
    if call is :tick(_) { @ticks += 1 }
    if is_past_delay(command, delay_us, @ticks, call) { @command = none }
  }

  if was_on and not driver.outputs().trimmer { self = BladeWatch { command: call } }
  if driver.status() is :faulted(_) { @command = none }
}

// Whether the blade is on its way out after these calls, and there's been no fault since the
// trimmer was on. The calls may end anywhere.
pub fn is_withdrawing(settings: Settings, seam: Seam, angle: Angle, calls: [Call]) -> Bool {
  claim if succeeds and result {
    settings.trimmer.permitted_from <= last_angle(angle, calls) <= settings.trimmer.permitted_to
  }

  // The shaft may have stopped by now.
  claim if succeeds and result {
    movement = last_movement(angle, calls)
    is_turning = movement.is_recent() and movement.degrees() > 0
    not is_turning or movement.is_below(settings.trimmer.safe_speed)
  }

  var driver = Driver(settings, seam, angle), blade = BladeWatch {}
  for call in calls { blade.watch(edit driver, call) }

  blade.command is not none
}
