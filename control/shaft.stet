// Turns the shaft sensor's readings into an angle and a speed.
import ./units { Angle, Speed, speed_limit, turn }

// A shaft that hasn't moved for this long is standing still, or its sensor has died.
pub const still_ms = 10

// A shaft that seems still may creep on by this many degrees, for this long, if its motor is the
// slowest and its sensor loses readings.
const creep_degrees = 12
const creep_ms = 100

// A few lost interrupts do no harm, since each reading is a whole angle.
pub const longest_step = 4

// The microseconds that a degree takes at one stitch a minute, rounded up.
pub const degree_us = 166_667

// The sensor's times may be out by this much, from the earliest to the latest.
pub const most_jitter_us = 10

// The mean speed is taken over at least this long, or over the degrees that the fastest shaft turns
// in that time. A longer span would hide more jitter, but lag further behind the motor.
const span_us = 250
const longest_span = 18

// The degrees between two readings, by the shorter way round. Forward is positive.
pub type Step = Int where -180 <= it < 180

type QuietMs = Int where 0 <= it <= creep_ms

// The steps since the mean speed was last taken.
type Span { from_us: u32, degrees: Int = 0 } where 0 <= degrees < longest_span

pub type Shaft {
  pub readonly angle: Angle,

  // The forward speed of the last step. It's 0 if the shaft is still or turning backward, and on
  // the first reading after a standstill, when there's nothing to time.
  pub readonly speed: Speed = 0,

  // The same over several steps. A fast shaft takes only some 20 microseconds over a step, so a
  // little jitter puts `speed` far out.
  pub readonly mean_speed: Speed = 0,
  span: Span = Span { from_us: 0 },
  pub readonly moved_at_us: u32,
  pub readonly quiet_ms: QuietMs,

  // When a reading last came back to the driver's angle from a degree behind, and the ticks since.
  pub readonly returned_at_us: u32 = 0,
  pub readonly returned_ms: QuietMs = still_ms,
}

pub fn Shaft.new(angle: Angle) -> Shaft { Shaft { angle, moved_at_us: 0, quiet_ms: creep_ms } }

pub fn Shaft.is_still(self) -> Bool { @quiet_ms >= still_ms }

// Whether the shaft is still, and won't creep on into another stitch.
pub fn Shaft.has_stopped_sewing(self) -> Bool { @quiet_ms >= @quiet_needed_ms() }

// How long the sensor has to be quiet at this angle, to show that no other stitch is coming.
pub fn Shaft.quiet_needed_ms(self) -> Int {
  if @angle < turn - creep_degrees { still_ms } else { creep_ms }
}

// Takes a reading, and returns how far the shaft has moved.
pub fn Shaft.read(edit self, angle: Angle, now_us: u32) -> Step {
  claim (old @angle + result - @angle) % turn == 0
  claim @angle == angle or (result == 0 and (angle + 1) % turn == @angle)

  step = step_between(@angle, angle)

  // A shaft that vibrates on the line between two degrees would otherwise look very fast.
  if step == -1 { return 0 }
  if step == 0 {
    @returned_at_us = now_us
    @returned_ms = 0
    return 0
  }

  if step < 0 or @is_still() {
    @forget_speed()
    @span = Span { from_us: now_us }

    // A shaft that rested a degree behind has made one step already, so this one can be timed.
    if step > 0 and @returned_ms < still_ms {
      @speed = speed_of(step, time_between(@returned_at_us, now_us))
    }
  } else {
    @measure(step, now_us)
  }

  @angle = angle
  @moved_at_us = now_us
  @quiet_ms = 0
  step
}

// Notes that a millisecond has passed.
pub fn Shaft.tick(edit self) {
  if @quiet_ms < creep_ms { @quiet_ms += 1 }
  if @returned_ms < still_ms { @returned_ms += 1 }
  if @is_still() { @forget_speed() }
}

fn Shaft.measure(edit self, step: Step, now_us: u32) {
  require step > 0

  @speed = speed_of(step, time_between(@moved_at_us, now_us))

  degrees = @span.degrees + step
  elapsed_us = time_between(@span.from_us, now_us)
  if elapsed_us < span_us and degrees < longest_span {
    @span = Span { ..@span, degrees }
  } else {
    @mean_speed = speed_of(degrees, elapsed_us)
    @span = Span { from_us: now_us }
  }
}

fn Shaft.forget_speed(edit self) {
  @speed = 0
  @mean_speed = 0
}

// This is negative if jitter has swapped two times, which mustn't look like a very slow step.
pub fn time_between(from_us: u32, to_us: u32) -> i32 { i32.wrap(to_us -% from_us) }

// Whether a step that was measured at `speed` was below `limit`, even if jitter lengthened its
// time.
pub fn is_surely_below(speed: Speed, limit: Speed) -> Bool {
  speed * degree_us < limit * (degree_us - most_jitter_us * speed)
}

// The highest that jitter can make a step at this speed read.
pub fn highest_reading(speed: Speed) -> Speed {
  require speed > 0

  speed_of(1, i32(degree_us / speed - most_jitter_us))
}

pub fn step_between(from: Angle, to: Angle) -> Step {
  difference = to - from
  if difference >= 180 { return difference - turn }
  if difference < -180 { difference + turn } else { difference }
}

// Rounds up, to err on the trimmer's safe side. Anything too fast to measure reads as the limit.
fn speed_of(degrees: Int, elapsed_us: i32) -> Speed {
  require 0 < degrees < turn
  claim result == speed_limit or result * elapsed_us * turn >= degrees * 60_000_000
  claim result == speed_limit or result * elapsed_us >= degrees * degree_us

  scaled = u32(degrees * degree_us)
  if scaled >= Int(elapsed_us) * speed_limit { return speed_limit }
  (scaled - 1) / u32(elapsed_us) + 1
}
