// What the pedal does to a seam: a press sews, a release picks a pause, and a heel picks an end.
part of run

fn Run.obey(edit self, tuning: Tuning, pedal: Pedal, shaft: Shaft, wheel: Wheel) {
  band = pedal.band()

  // A broken wire counts even under a hand, until the motor has gone off at the seam's end.
  if band == :broken and @stage is not :landing { return @abort(:broken_pedal) }
  if wheel.bars_motor() { return }

  match @stage {
    :following | :pausing(_) | :paused => if band == :heeled or @is_heel_waiting {
      @obey_heel(tuning, pedal, shaft)
    } else if band == :pressed {
      @obey_press(tuning, pedal)
    } else if @stage is :following {
      @pause(tuning, shaft)
    }
    :settling(_) => if band == :heeled { @is_heel_waiting = true }
    :ending(_) | :landing | :aborted(_) => {}
  }
}

fn Run.obey_press(edit self, tuning: Tuning, pedal: Pedal) {
  if @is_at_corner() and not @may_leave_corner { return }

  @foot.lower()
  if not @foot.is_down() { return }

  if @is_at_corner() { @leave_corner() }
  @motor.set_pace(pedal.speed(tuning.settings.creep_speed, tuning.settings.top_speed))
  @stage = :following
}

fn Run.leave_corner(edit self) {
  @plan.turn_corner()
  @may_leave_corner = false
}

// Picks the first stop that the brake can make.
fn Run.pause(edit self, tuning: Tuning, shaft: Shaft) {
  creep_speed = tuning.settings.creep_speed
  angle = tuning.settings.stop_angle(@plan.seam.needle)
  var stitch = (@slowed_at(tuning, shaft, creep_speed) + tuning.approach - angle).ceil_div(turn)

  // The corner that has just been left isn't stopped at again, with the needle up.
  if @plan.side > 1 { stitch = max(stitch, @plan.side_start + 1) }
  @pause_after(tuning, stitch)
}

// Heads for the stop after this stitch. If that's the side's last, the seam stops at the corner, or
// just ends.
fn Run.pause_after(edit self, tuning: Tuning, stitch: Int) {
  proved require stitch > 0
    or stitch * turn + tuning.settings.stop_angle(@plan.seam.needle) >= @position

  @stage = if @corner_stop(tuning) is some(stop) and stitch >= stop / turn {
    :pausing(stop)
  } else if stitch < @plan.last {
    :pausing(stitch * turn + tuning.settings.stop_angle(@plan.seam.needle))
  } else {
    :ending(:last_stitch)
  }

  @motor.hold_pace(tuning.settings.creep_speed)
}

fn Run.obey_heel(edit self, tuning: Tuning, pedal: Pedal, shaft: Shaft) {
  @is_heel_waiting = true

  // A breaking wire's reading falls through the heel's band, and that mustn't start the motor.
  if @is_paused() and pedal.is_falling_off() { return }

  @foot.lower()
  if @foot.is_down() { @end_soon(tuning, shaft) }
}

fn Run.end_soon(edit self, tuning: Tuning, shaft: Shaft) {
  settings = tuning.settings
  was_reversing = @reverse()

  var last = max(@stitches(), @earliest_end(tuning, shaft))
  if @plan.seam.end_lock > 0 {
    last = max(last, @earliest_turn(tuning, shaft) + 2 * @plan.seam.end_lock)
  }

  if @plan.corner is some(corner) and not @is_at_corner() {
    // If it's too late to turn the feed on the corner's stitch, the heel waits for the stop there.
    if @plan.seam.end_lock > 0 and @horizon >= corner * turn { return @pause_after(tuning, corner) }
    last = min(last, corner + 2 * @plan.seam.end_lock)
  }

  @plan.shorten(last)
  @stage = :ending(:heel)
  @is_heel_waiting = false
  @motor.hold_pace(min(settings.lock_speed, settings.top_speed))
  if @reverse() != was_reversing {
    @motor.wait_for(settings.reverse_delay_us)
    @follow_reverse(none)
  }
}

// Undoes `end_soon`, while the motor is still waiting for the reverse solenoid.
fn Run.take_back_heel(edit self, now_us: u32) {
  // A shaft that was flung toward its next stitch can't have its feed turned back in time.
  if @horizon / turn > @plan.turning_stitch() { return @abort(:missed_reverse) }

  was_reversing = @reverse()
  @plan.restore()
  @motor.stop_waiting()
  @stage = :paused
  if @reverse() != was_reversing { @follow_reverse(now_us) }
}

// The first stitch that the end lock can turn back from.
fn Run.earliest_turn(self, tuning: Tuning, shaft: Shaft) -> Int {
  settings = tuning.settings

  // A needle that rests in the cloth can turn back from the hole that it's in.
  stitch = @horizon / turn
  latest_angle = min(settings.needle_down + settings.stop_tolerance, most_reverse_drift)
  if @is_paused() and 0 <= @position - stitch * turn <= latest_angle { return stitch }

  speed = min(@motor.command, settings.lock_speed)
  lands_at = @slowed_at(tuning, shaft, speed) + travel(speed, settings.reverse_delay_us)
  max(stitch + 1, lands_at.ceil_div(turn))
}

// The first stitch that the brake can end the seam on.
fn Run.earliest_end(self, tuning: Tuning, shaft: Shaft) -> Int {
  settings = tuning.settings

  // A shaft at rest needs no approach, so a paused seam can end without another stitch.
  if @is_paused() {
    rest_angle = if @plan.seam.trim { settings.needle_down } else { @end_angle(tuning) }
    return (@position - rest_angle - settings.stop_tolerance).ceil_div(turn)
  }

  var creep_from = @slowed_at(tuning, shaft, settings.creep_speed)

  // On the way to a pause, that estimate can be a little past the point that's being braked for.
  if @stage is :pausing(stop) { creep_from = min(creep_from, stop - tuning.approach) }
  (creep_from - @creep_angle(tuning)).ceil_div(turn)
}

// The first position at which the shaft could be down to `goal`, if it braked now.
fn Run.slowed_at(self, tuning: Tuning, shaft: Shaft, goal: Speed) -> Int {
  @position + @motor.degrees_to_slow(tuning, shaft, goal)
}
