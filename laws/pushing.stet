// What one push of the stitch button does, with the pedal left released.
part of proved

// What an onlooker has seen since the push. Each stitch here is a count from the seam's start.
pub data Stitching {
  fastest: Speed = 0,

  // The highest count at which the motor was on.
  driven_on: Int = 0,

  // The stitch that the shaft was on when a tick paused the seam, or ended it with no fault.
  stopped_on: Int? = none,
}

// Takes any driver and pushes its button. Returns what was seen in the calls, which may end
// anywhere, unless the push isn't taken, the pedal is worked or another push is taken.
pub fn push_once(before: Driver, calls: [Call]) -> Stitching? {
  claim if result is some(seen) { seen.fastest <= before.tuning.settings.creep_speed }

  // The motor is never on past the next stitch, and the seam stops on that one, if it has another.
  claim if result is some(seen) and before.mode is :running(run) {
    seen.driven_on <= run.stitches() + 1
      and (seen.stopped_on is none or seen.stopped_on == min(run.stitches() + 1, run.plan.last))
  }

  :running(first) = before.mode else return none
  spec stitch = min(first.stitches() + 1, first.plan.last)

  var driver = copy before, seen = Stitching {}
  if not driver.on_button() { return none }

  for call in calls {
    invariant driver.tuning == before.tuning and stops_on(driver, stitch)
    invariant seen.fastest <= before.tuning.settings.creep_speed and seen.driven_on <= stitch
    invariant seen.stopped_on is none or seen.stopped_on == stitch

    if call is :tick(pedal) and not (200 <= pedal <= 319) { return none }
    if call is :button {
      if driver.on_button() { return none }
      continue
    }

    if call_keeping_pushed_stop(edit driver, call) is some(stopped_on) {
      seen.stopped_on = stopped_on
    }

    seen.fastest = max(seen.fastest, driver.outputs().motor)
    if driver.mode is :running(run) and driver.outputs().motor > 0 {
      seen.driven_on = max(seen.driven_on, run.stitches())
    }
  }

  seen
}

spec fn stops_on(driver: Driver, stitch: Int) -> Bool {
  :running(run) = driver.mode else return true
  run.creeps_to(driver.tuning, stitch)
}

// With the pedal released, no call changes the stitch that a push is to stop on. Returns the stitch
// that the shaft is on, if this call stops the seam.
fn call_keeping_pushed_stop(edit driver: Driver, call: Call) -> Int? {
  require call is :tick(200..=319) | :shaft(_, _) | :select(_) | :clear_fault
  claim driver.tuning == old driver.tuning
  claim every stitch: Int {
    if stops_on(old driver, stitch) {
      stops_on(driver, stitch) and (result is none or result == stitch)
    }
  }

  was_sewing = driver.status() == :sewing
  if make_call(edit driver, call) is some(record) {
    return if record.outcome is :faulted(_) { none } else { record.stitches }
  }

  :running(run) = driver.mode else return none
  if was_sewing and run.is_paused() and call is :tick(_) { run.position / 360 } else { none }
}

// A button that did nothing would keep that law. But the next tick does start the motor.
pub fn push_and_tick(edit driver: Driver, released: u16) -> Bool {
  require 200 <= released <= 319
  claim if result and old driver.mode is :running(run) and run.stitches() < run.plan.last {
    driver.status() is :faulted(_) or (driver.status() == :sewing and driver.outputs().motor > 0)
  }

  is_taken = driver.on_button()
  _ = driver.on_tick(released)
  is_taken
}
