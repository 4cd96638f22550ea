// Follows the trimmer's commands until their delay has passed, and judges where the blade moved.
import ./shaft { most_jitter_us }
import ./timing { Now, Stamp }
import ./trimmer { Trimmer }
import ./units { Angle }

// A slow trimmer can be switched off before its blade has gone in.
pub type Blade { going_in: Stamp? = none, pub readonly coming_out: Stamp? = none }

pub fn Blade.new() -> Blade { Blade {} }

pub fn Blade.is_coming_out(self) -> Bool { @coming_out is not none }

pub fn Blade.send_in(edit self, sent: Stamp) { @going_in = sent }

pub fn Blade.send_out(edit self, sent: Stamp) { @coming_out = sent }

// Forgets the commands that are due, and returns whether one of them shows that the blade missed
// the whole cut. The shaft has been at `angle` until now.
pub fn Blade.judge(edit self, trimmer: Trimmer, angle: Angle, now: Now) -> Bool {
  // Jitter can time a reading on the wrong side of a stroke, and that mustn't hide a miss.
  is_in = has_passed(trimmer.delay_us + most_jitter_us, @going_in, now)
  may_be_out = has_passed(trimmer.delay_us - most_jitter_us, @coming_out, now)

  if is_in { @going_in = none }
  if has_passed(trimmer.delay_us, @coming_out, now) { @coming_out = none }
  (is_in and angle >= trimmer.release_at) or (may_be_out and angle < trimmer.engage_at)
}

fn has_passed(delay_us: Int, command: Stamp?, now: Now) -> Bool {
  command is some(sent) and sent.is_due(now, delay_us)
}
