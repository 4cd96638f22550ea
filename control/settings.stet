// Describes one machine. The defaults suit a single-needle lockstitch head.
import ./braking { Curve }
import ./foot { FallMs }
import ./shaft { highest_reading, is_surely_below }
import ./trimmer { Trimmer }
import ./units { Angle, Delay, Rate, Speed, travel, turn }

// At the slowest speed, the sensor still reports several times before the shaft counts as still.
pub type SewingSpeed = Int where 100 <= it <= 9000

// A slower motor couldn't be told from a stalled one.
pub type MotorDelay = Int where 0 <= it <= 20_000

pub type Tolerance = Int where 1 <= it <= 45

// The reverse solenoid is aimed at 0 degrees, and the needle is in the cloth for about 70 on each
// side. This much of that may be lost to errors in the solenoid's advance, and the rest is for
// lost readings.
pub const most_reverse_drift = 65

pub type Needle = up | down

// Speeds are in stitches a minute, and angles in degrees after the needle's lowest point.
pub data Settings {
  // The speed with the pedal all the way down.
  top_speed: SewingSpeed = 5000,

  // The speed with the pedal barely pressed, and on the approach to a stop.
  creep_speed: SewingSpeed = 200,

  // The highest speed in a lock.
  lock_speed: SewingSpeed = 1800,

  // In stitches a minute each second. Leave the real brake something in hand.
  acceleration: Rate = 25_000,
  braking: Rate = 30_000,

  // The time constant with which the motor follows a change of speed.
  motor_delay_us: MotorDelay = 4000,

  // The time from switching a solenoid on or off until it has moved.
  reverse_delay_us: Delay = 15_000,

  // The motor stays off for this long after the presser foot's solenoid is switched off.
  foot_fall_ms: FallMs = 60,

  // Where the shaft stops.
  needle_down: Angle = 20,
  needle_up: Angle = 240,

  // How far from those angles the shaft may come to rest.
  stop_tolerance: Tolerance = 8,
  trimmer: Trimmer = Trimmer {},
}

pub table BadSettings | reason: Str {
  speeds_out_of_order | "the creep speed is above the lock speed or the top speed"
  stops_out_of_order  | "needle down must come before needle up, and neither may straddle 0 degrees"
  creep_too_fast      | "from the creep speed, the shaft coasts further than the stop tolerance"
  reverse_too_slow    | "the reverse solenoid is too slow for the speeds, the rates or the stops"
  trimmer_too_slow    | "the trimmer's safe speed must be a quarter above the creep speed"
  no_room_to_trim     | "the trimmer's angles must allow for its delay, and lie between the stops"
  no_room_for_jitter  | "with jitter, the creep speed could read as too fast for the trimmer"
}

BadSettings is Shown {
  fn text(self) -> Text { @reason }
}

// Says why the driver couldn't keep its rules with these settings, if it couldn't.
fn Settings.problem(self) -> BadSettings? {
  if @creep_speed > min(@lock_speed, @top_speed) { return :speeds_out_of_order }

  // A stop that straddled 0 would leave it to chance whether its stitch was made.
  stops_fit = @stop_tolerance <= @needle_down < @needle_up < 360 - @stop_tolerance
  if not stops_fit { return :stops_out_of_order }
  if @coast() > @stop_tolerance { return :creep_too_fast }
  if @reverse_drift() > most_reverse_drift { return :reverse_too_slow }
  if @reverses_in_pause(:down) or @reverses_in_pause(:up) { return :reverse_too_slow }
  if @creep_speed * 5 > @trimmer.safe_speed * 4 { return :trimmer_too_slow }
  if not is_surely_below(highest_reading(@creep_speed), @trimmer.safe_speed) {
    return :no_room_for_jitter
  }

  cuts_between_stops = @needle_down + @stop_tolerance < @trimmer.permitted_from
    and @trimmer.release_at <= @needle_up - @stop_tolerance
  if cuts_between_stops and @trimmer.has_room() { none } else { :no_room_to_trim }
}

// The degrees by which the reverse solenoid lands early or late, if the speed changes as fast as it
// may during the delay, and the load and the timer put the measured speed out by a sixteenth.
fn Settings.reverse_drift(self) -> Int {
  mean_change = max(@acceleration, @braking) * @reverse_delay_us / 2_000_000

  // A shaft that's braking hard toward the end lock gets its command above the lock speed.
  braking_speed = 2 * @braking * @reverse_delay_us / 1_000_000 - @lock_speed
  fastest = min(max(@lock_speed, braking_speed), @top_speed)
  travel(mean_change + fastest / 16, @reverse_delay_us)
}

// Whether the reverse solenoid could be fired for a stitch that a pause then stops short of, with
// the needle out of the cloth. A good brake stops the shaft where the motor is switched off.
fn Settings.reverses_in_pause(self, needle: Needle) -> Bool {
  degrees_short = turn - (@stop_angle(needle) - @coast())
  advance = travel(@creep_speed + @creep_speed / 16, @reverse_delay_us)
  most_reverse_drift < degrees_short <= advance
}

pub fn Settings.stop_angle(self, needle: Needle) -> Angle {
  match needle {
    :up => @needle_up
    :down => @needle_down
  }
}

// The most that the motor's command rises in a tick.
pub fn Settings.gain_per_ms(self) -> Int { @acceleration / 1000 }

// The degrees that the shaft turns after the motor is switched off at the creep speed.
fn Settings.coast(self) -> Int {
  max(travel(@creep_speed, @motor_delay_us), Curve.new(@braking).distance(@creep_speed, 0))
}

// The degrees before a stop that are covered at the creep speed, so that the motor has caught up
// with its command by the time that it's switched off.
fn Settings.approach(self) -> Int {
  2 * @stop_tolerance + travel(@creep_speed, 4 * @motor_delay_us)
}

// Settings that have been accepted, with what the interrupts would otherwise work out each time.
pub type Tuning {
  pub readonly settings: Settings,
  pub readonly curve: Curve,
  pub readonly coast: Size,
  pub readonly approach: Size,
} where settings.problem() is none
  claim @coast <= @settings.stop_tolerance

pub fn Tuning.new(settings: Settings) -> Tuning fails BadSettings {
  if settings.problem() is some(problem) { fail problem }

  curve = Curve.new(settings.braking)
  Tuning { settings, curve, coast: settings.coast(), approach: settings.approach() }
}
