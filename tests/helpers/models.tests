// Generated machines.
import ../../needle { Angle, Seam, Settings, Trimmer }
import ../../simulator { Machine, Mechanics }
import ./rig { most_jitter_us, ready }

// Each grade picks one value from a range, so that both ends come up often.
pub type Grade = Int where 0 <= it <= 4

// How long a snag jams the shaft for.
pub type SnagMs = Int where 1 <= it <= 12

pub data Model {
  top: Grade,
  lock: Grade,
  creep: Grade,
  speedup: Grade,
  brake: Grade,
  delay: Grade,
  jitter: Grade,
  jitter_seed: u64,
  starts_at: Angle,

  // With none, the machine has the default angles.
  head: Head?,
}

// Each angle is graded by its distance from the one before, where 0 is about the least accepted.
pub data Head { tolerance: Grade, down: Grade, safe: Grade, lead: Grade, cut: Grade, up: Grade }

fn Head.fitted_to(self, settings: Settings) -> Settings {
  creep = settings.creep_speed
  coast = max(degrees_in(settings.motor_delay_us, creep), 3 * creep * creep / settings.braking + 1)
  stop_tolerance = coast + 4 * @tolerance
  needle_down = stop_tolerance + 20 * @down
  safe_speed = (creep * 5).ceil_div(4) + 50 * @safe
  delay_us = settings.trimmer.delay_us

  permitted_from = needle_down + stop_tolerance + 1 + 3 * @lead
  engage_at = permitted_from + degrees_in(delay_us, safe_speed) + 3 * @lead
  release_at = engage_at + 7 + 20 * @cut
  permitted_to = release_at + degrees_in(11_000, safe_speed)
  trimmer = Trimmer { safe_speed, permitted_from, permitted_to, engage_at, release_at, delay_us }

  (earliest_up, latest_up) = (release_at + stop_tolerance, 359 - stop_tolerance)
  needle_up = earliest_up + (latest_up - earliest_up) * @up / 4
  Settings { ..settings, stop_tolerance, needle_down, needle_up, trimmer }
}

pub fn degrees_in(time_us: Int, speed: Int) -> Int { (speed * 6 * time_us).ceil_div(1_000_000) }

pub fn Model.settings(self) -> Settings {
  settings = Settings {
    top_speed: 1000 + 2000 * @top,
    lock_speed: 500 + 600 * @lock,
    creep_speed: 100 + 35 * @creep,
    acceleration: 5000 + 9000 * @speedup,
    braking: 22_000 + 5000 * @brake,
    motor_delay_us: 1000 + 1000 * @delay,
    reverse_delay_us: 2000 + 4000 * @delay,
    foot_fall_ms: 50 * @delay,
    trimmer: Trimmer { delay_us: 4000 * @delay },
  }

  if @head is some(head) { head.fitted_to(settings) } else { settings }
}

pub fn Model.ready(self, seam: Seam) -> Machine {
  settings = @settings()
  jitter_us = most_jitter_us * u16(@jitter) / 4
  mechanics = Mechanics { ..mechanics_for(settings), jitter_us, jitter_seed: @jitter_seed }
  ready(seam, settings, mechanics, @starts_at)
}

// Those of a machine that's as its settings describe it, with a tenth of its torque in hand.
pub fn mechanics_for(settings: Settings) -> Mechanics {
  Mechanics {
    acceleration: F64(settings.acceleration) * 1.1,
    braking: F64(settings.braking) * 1.1,
    motor_delay_us: F64(settings.motor_delay_us),
    reverse_delay_us: settings.reverse_delay_us,
    trimmer_delay_us: settings.trimmer.delay_us,
    foot_delay_us: settings.foot_fall_ms * 1000,
  }
}
