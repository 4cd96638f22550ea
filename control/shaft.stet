// Turns the shaft sensor's readings into an angle and a speed.
import ./units { Angle, Speed, speed_limit, turn }

// A shaft that hasn't moved for this long is standing still, or its sensor has died.
pub const still_ms = 10

// The microseconds that a degree takes at one stitch a minute, rounded up.
const degree_us = 166_667

// The degrees between two readings, by the shorter way round. Forward is positive.
pub type Step = Int where -180 <= it < 180

type QuietMs = Int where 0 <= it <= still_ms

pub type Shaft {
  pub readonly angle: Angle,

  // The forward speed. It's 0 if the shaft is still or turning backward, and on the first step
  // after a standstill, when there's nothing to time.
  pub readonly speed: Speed,
  moved_at_us: u32,
  quiet_ms: QuietMs,
}

pub fn Shaft.new(angle: Angle) -> Shaft {
  Shaft { angle, speed: 0, moved_at_us: 0, quiet_ms: still_ms }
}

pub fn Shaft.is_still(self) -> Bool { @quiet_ms == still_ms }

// Takes a reading, and returns how far the shaft has moved.
pub fn Shaft.read(edit self, angle: Angle, now_us: u32) -> Step {
  claim (old @angle + result - @angle) % turn == 0
  claim @angle == angle or (result == 0 and (angle + 1) % turn == @angle)

  step = step_between(@angle, angle)

  // A shaft that vibrates on the line between two degrees would otherwise look very fast.
  if step == 0 or step == -1 { return 0 }

  @speed = if step < 0 or @is_still() { 0 } else { speed_of(step, now_us -% @moved_at_us) }
  @angle = angle
  @moved_at_us = now_us
  @quiet_ms = 0
  step
}

// Notes that a millisecond has passed.
pub fn Shaft.tick(edit self) {
  if not @is_still() { @quiet_ms += 1 }
  if @is_still() { @speed = 0 }
}

fn step_between(from: Angle, to: Angle) -> Step {
  difference = to - from
  if difference >= 180 { return difference - turn }
  if difference < -180 { difference + turn } else { difference }
}

// Rounds up, to err on the trimmer's safe side. Anything too fast to measure reads as the limit.
fn speed_of(step: Step, elapsed_us: u32) -> Speed {
  require step > 0
  claim result == speed_limit or result * elapsed_us * turn >= step * 60_000_000

  scaled = u32(step * degree_us)
  if scaled >= Int(elapsed_us) * speed_limit { speed_limit } else { (scaled - 1) / elapsed_us + 1 }
}
