// Works out the motor's command from its pace, its rates, the seam's limits and the next stop.
import ./seam { Plan }
import ./settings { Settings, Tuning }
import ./shaft { Shaft }
import ./units { Delay, Forecast, Position, Speed, tick_us, travel, turn }

pub type Motor {
  // The speed that it's asked for. At 0 it's off, and brakes.
  pub readonly command: Speed = 0,

  // The speed to sew at where the plan allows it.
  pub readonly pace: Speed = 0,

  // It stays off for this long, for a reverse solenoid that was switched at a standstill.
  pub readonly wait_ms: Int = 0,

  // The seam's time when it last came on.
  pub readonly started_ms: Size = 0,
}

pub fn Motor.new() -> Motor { Motor {} }

pub fn Motor.is_on(self) -> Bool { @command > 0 }

pub fn Motor.set_pace(edit self, pace: Speed) { @pace = pace }

// Keeps the present speed as the pace, unless that's under `slowest`.
pub fn Motor.hold_pace(edit self, slowest: Speed) { @pace = max(@command, slowest) }

pub fn Motor.wait_for(edit self, delay_us: Delay) { @wait_ms = delay_us.ceil_div(1000) }

pub fn Motor.stop_waiting(edit self) { @wait_ms = 0 }

pub fn Motor.switch_off(edit self) { @command = 0 }

// Notes that a millisecond has passed.
pub fn Motor.tick(edit self) {
  if @wait_ms > 0 { @wait_ms -= 1 }
}

// Sets this millisecond's command, so that the shaft is down to the creep speed by `creep_from`.
pub fn Motor.drive(
  edit self,
  tuning: Tuning,
  plan: Plan,
  shaft: Shaft,
  position: Position,
  creep_from: Forecast,
  now_ms: Size,
) {
  if @wait_ms > 0 { return @switch_off() }

  obeyed_at = position + degrees_to_obey(tuning.settings, shaft)
  for_side = limit_for_side(tuning.settings, plan, @ramp(tuning.settings))
  for_locks = limit_for_locks(tuning, plan, for_side, position, obeyed_at)
  command = tuning.curve.limit(for_locks, tuning.settings.creep_speed, creep_from - obeyed_at)

  if command > 0 and not @is_on() { @started_ms = now_ms }
  @command = command
}

// How far the shaft would turn before it was down to `goal`, if the motor braked now.
pub fn Motor.degrees_to_slow(self, tuning: Tuning, shaft: Shaft, goal: Speed) -> Int {
  degrees_to_obey(tuning.settings, shaft) + tuning.curve.distance(@command, goal)
}

// How far the shaft turns before the motor has obeyed a command that's given in this tick.
fn degrees_to_obey(settings: Settings, shaft: Shaft) -> Int {
  travel(shaft.mean_speed, settings.motor_delay_us + tick_us)
}

// One millisecond's change of the command toward the pace.
fn Motor.ramp(self, settings: Settings) -> Speed {
  @pace.clamp(@command - settings.braking / 1000, @command + settings.gain_per_ms())
}

fn limit_for_side(settings: Settings, plan: Plan, wanted: Speed) -> Speed {
  limit = plan.seam.side(plan.side).speed_limit else return wanted
  min(wanted, max(limit, settings.creep_speed))
}

// Keeps to the lock speed in the start lock, and from the command that begins the end lock. A heel
// may begin that at a corner.
fn limit_for_locks(
  tuning: Tuning,
  plan: Plan,
  wanted: Speed,
  position: Position,
  obeyed_at: Forecast,
) -> Speed {
  lock_speed = tuning.settings.lock_speed
  start_lock = plan.seam.start_lock
  if start_lock > 0 and position < 2 * start_lock * turn { return min(wanted, lock_speed) }
  if plan.seam.end_lock == 0 { return wanted }

  turns_from = plan.corner else plan.turning_stitch()
  command_at = turns_from * turn - travel(lock_speed, tuning.settings.reverse_delay_us)
  tuning.curve.limit(wanted, lock_speed, command_at - obeyed_at)
}
