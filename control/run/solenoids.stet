// Switches the reverse solenoid and the trimmer as the shaft turns, and makes their misses faults.
part of run

// Moves the horizon on, which switches the reverse solenoid if it's now in or out of a lock.
fn Run.look_ahead(edit self, tuning: Tuning, shaft: Shaft, now_us: u32) {
  stitch = @horizon / turn + 1
  @horizon = max(@horizon, @position + travel(shaft.mean_speed, tuning.settings.reverse_delay_us))
  if @horizon < stitch * turn or @fault() is not none { return }
  if @reverse() != @plan.is_reversed(stitch) { @follow_reverse(now_us) }
}

// Call this when the reverse solenoid has just been switched.
fn Run.follow_reverse(edit self, sent_us: u32?) {
  stitch = @horizon / turn
  command = Command { aim: stitch * turn, sent: Stamp { ms: @duration_ms, us: sent_us } }
  switch = @plan.switch_for(stitch + 1)

  // A heel that's called off lets a switch be made twice, and the first is long overdue by then.
  if @reverser.pending[switch] is not none { @abort(:missed_reverse) }
  @reverser.follow(switch, command)
}

// Most readings come before the cut, so this is inline to spare them a call.
inline fn Run.trim(edit self, tuning: Tuning, shaft: Shaft, now_us: u32) {
  // A cut only starts under power, and not while the operator's hands are turning the wheel.
  may_start = @plan.seam.trim and @motor.is_on() and @position >= @plan.last * turn
  if @cut is :waiting and not may_start { return }

  @cut.advance(tuning.settings, shaft, @motor.command, @duration_ms, now_us)
  @abort_if_cut_missed()
}

// Judges the commands whose delay has passed, by where the shaft has been until now. Most
// interrupts find none, so this is inline to spare them a call.
inline fn Run.judge_solenoids(edit self, tuning: Tuning, now: Now) {
  if not @reverser.is_idle {
    has_missed = @reverser.judge(@position, now, tuning.settings.reverse_delay_us)
    if has_missed { @abort(:missed_reverse) }
  }

  if not @cut.is_idle() {
    @cut.judge_blade(tuning.settings.trimmer, @position.floor_mod(turn), now)
    @abort_if_cut_missed()
  }
}

fn Run.abort_if_cut_missed(edit self) {
  if @cut is :missed(_) { @abort(:missed_trim) }
}
