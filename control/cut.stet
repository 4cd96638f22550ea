// Cuts the thread, in the turn after a seam's last stitch. This module alone switches the trimmer,
// and keeps it below its safe speed and inside its permitted angles until the blade is out again.
import ./settings { Settings }
import ./shaft { Shaft, degree_us, longest_step, most_jitter_us }
import ./timing { Now, Stamp }
import ./trimmer { Trimmer }
import ./units { Angle, Speed, travel }

// The milliseconds that a degree takes at one stitch a minute, rounded up.
const degree_ms = degree_us.ceil_div(1000)

// The trimmer is on while the cut is `cutting`. The blade moves a delay later, so the commands for
// its `going_in` and `coming_out` are kept until they're due. A slow blade may have both.
pub type Cut =
  | waiting
  | cutting(going_in: Stamp?)
  | done(going_in: Stamp?, coming_out: Stamp?)
  | missed(coming_out: Stamp?)

pub fn Cut.coming_out(self) -> Stamp? {
  match self {
    :waiting | :cutting(_) => none
    :done(_, coming_out) | :missed(coming_out) => coming_out
  }
}

// Whether the blade has no command on its way.
pub fn Cut.is_idle(self) -> Bool {
  self is :waiting | :cutting(none) | :done(none, none) | :missed(none)
}

// Follows a reading of the shaft. `command` is the motor's.
pub fn Cut.advance(
  edit self,
  settings: Settings,
  shaft: Shaft,
  command: Speed,
  now_ms: Size,
  now_us: u32,
) {
  proved require settings.trimmer.has_room()

  ahead = speed_ahead(settings, shaft.speed, command)
  self = @next(settings.trimmer, shaft.angle, shaft.speed, ahead, now_ms, now_us)
}

// Notes that a millisecond has passed. A shaft that has stopped gives no reading to end its cut.
pub fn Cut.tick(edit self, shaft: Shaft, now_ms: Size) {
  if shaft.speed == 0 { @break_off(now_ms) }
}

// Switches the trimmer off, if it's on.
pub fn Cut.break_off(edit self, now_ms: Size) {
  if self is :cutting(_) { self = broken_off(now_ms) }
}

// Forgets the commands that are due. The cut is missed if the blade went in after its end, or came
// out before its start. The shaft has been at `angle` until now.
pub fn Cut.judge_blade(edit self, trimmer: Trimmer, angle: Angle, now: Now) {
  // Jitter can time a reading on the wrong side of a stroke, and that mustn't hide a miss.
  (soonest_us, latest_us) = (trimmer.delay_us - most_jitter_us, trimmer.delay_us + most_jitter_us)

  self = match self {
    :waiting => return

    // The trimmer is never on at the cut's end, so this blade is in time.
    :cutting(going_in) => :cutting(unless_due(going_in, now, latest_us))
    :done(going_in, coming_out) => {
      is_late = is_due(going_in, now, latest_us) and angle >= trimmer.release_at
      is_early = is_due(coming_out, now, soonest_us) and angle < trimmer.engage_at
      still_coming = unless_due(coming_out, now, trimmer.delay_us)
      if is_late or is_early {
        :missed(still_coming)
      } else {
        :done(unless_due(going_in, now, latest_us), still_coming)
      }
    }
    :missed(coming_out) => :missed(unless_due(coming_out, now, trimmer.delay_us))
  }
}

// What becomes of a cut when the shaft is at this angle and speed, and may average `ahead` during
// the trimmer's delay.
fn Cut.next(
  self,
  trimmer: Trimmer,
  angle: Angle,
  speed: Speed,
  ahead: Speed,
  now_ms: Size,
  now_us: u32,
) -> Cut {
  proved require speed <= ahead and trimmer.has_room()
  claim if result is :cutting(_) {
    0 < speed < trimmer.safe_speed
      and trimmer.permitted_from <= angle <= trimmer.permitted_to
      and angle < trimmer.release_at
  }

  claim if self is :waiting and result is not :missed(_) {
    result is :waiting or (result is :cutting(_) and angle <= trimmer.engage_at + longest_step)
  }

  claim if self is :cutting(_) and result is :done(..) and ahead <= trimmer.safe_speed {
    angle + travel(trimmer.safe_speed, trimmer.delay_us) >= trimmer.release_at
  }

  // The blade is aimed by the present speed, unless speeding up could then land it too late.
  lands_by = angle + travel(ahead, trimmer.delay_us)
  lands_at = max(angle + travel(speed, trimmer.delay_us), lands_by - trimmer.spare_degrees())

  // A speed of 0 may only mean that none has been measured, so it isn't taken as safe.
  is_safe = speed > 0 and trimmer.permits(angle, speed)
  sent = Stamp { ms: now_ms, us: now_us }

  match self {
    // Before the permitted angles, the shaft may still be braking hard, and `lands_at` is too far.
    :waiting if angle <= trimmer.permitted_from or lands_at < trimmer.engage_at => self

    // A shaft's first step from rest has no speed, so the cut waits for the next if that's in time.
    :waiting if speed == 0 and angle < trimmer.engage_at + longest_step => self
    :waiting => {
      // Only the handwheel can take the shaft further into the cut than one reading does.
      is_in_time = angle <= trimmer.engage_at + longest_step and lands_by < trimmer.release_at
      if is_safe and is_in_time { :cutting(sent) } else { :missed(none) }
    }
    :cutting(_) if not is_safe => broken_off(now_ms)
    :cutting(going_in) => if lands_at < trimmer.release_at { self } else { :done(going_in, sent) }

    // The limits hold until the blade is out, but by then the shaft may stop.
    :done(_, some(coming_out)) if not trimmer.permits(angle, speed) => :missed(coming_out)
    :done(..) | :missed(_) => self
  }
}

// The most that a shaft in the permitted angles will average during the trimmer's delay. One that's
// below the creep speed there is still speeding up to it. `command` is the motor's.
fn speed_ahead(settings: Settings, speed: Speed, command: Speed) -> Speed {
  claim speed <= result <= max(speed, settings.creep_speed)

  if speed == 0 or speed >= settings.creep_speed { return speed }

  // `speed` is from halfway through the last degree, which took `degree_ms / speed`.
  gain_per_ms = settings.gain_per_ms()
  ramped = speed + (gain_per_ms * degree_ms).ceil_div(2 * speed)

  // After a snag, the shaft may catch up with its command much faster than that rises.
  caught_up = command - gain_per_ms * settings.motor_delay_us / 1000

  present = min(max(ramped, caught_up), settings.creep_speed)
  shortfall = settings.creep_speed - present
  gain = gain_per_ms * settings.trimmer.delay_us / 1000
  if gain <= shortfall { return present + gain / 2 }

  // It's short of the creep speed for `shortfall / gain` of the time, and by `shortfall / 2`.
  settings.creep_speed - shortfall * shortfall / (2 * gain)
}

// A cut may be broken off between two ticks, so its blade is timed from the next.
fn broken_off(now_ms: Size) -> Cut { :missed(Stamp { ms: now_ms + 1, us: none }) }

fn is_due(command: Stamp?, now: Now, delay_us: Int) -> Bool {
  command is some(sent) and sent.is_due(now, delay_us)
}

fn unless_due(command: Stamp?, now: Now, delay_us: Int) -> Stamp? {
  if is_due(command, now, delay_us) { none } else { command }
}
