// The terms that the claims about a run are stated in.
part of run

// What holds between any two interrupts.
pub spec fn Run.is_sound(self, tuning: Tuning, shaft: Shaft) -> Bool {
  limits = tuning.settings.trimmer
  is_safe = shaft.speed < limits.safe_speed
    and is_surely_below(shaft.speed, limits.safe_speed)
    and limits.permitted_from < shaft.angle <= limits.permitted_to
  pause_angle = tuning.settings.stop_angle(@plan.seam.needle)
  is_aimed = match @stage {
    :pausing(stop) | :settling(stop) => {
      (stop - pause_angle) % turn == 0 or @corner_stop(tuning) == stop
    }
    else => true
  }

  keeps_corner = match @stage {
    :following | :pausing(_) | :settling(_) | :paused => if @plan.corner is some(corner) {
      @stitches() <= corner
    } else {
      @plan.side == @plan.seam.last_side()
    }
    :ending(_) | :landing => @plan.corner is none
    :aborted(_) => true
  }

  (@position - shaft.angle) % turn == 0
    and is_aimed
    and keeps_corner
    and (@motor.wait_ms <= 0 or @stage is :ending(:heel) | :landing | :aborted(_))
    and max(@position, 0) <= @furthest <= @horizon
    and max(@motor.command, @motor.pace) <= tuning.settings.top_speed
    and ((is_safe and shaft.speed > 0) or not @trimmer())
    and (is_safe or @cut.coming_out() is none or @stage is :aborted(_))
    and (@motor.command == 0 or not @is_paused())
    and (@cut is :waiting or @plan.seam.trim)
    and if @stage is :aborted(_) {
      @motor.command == 0 and not @trimmer() and not @foot.is_lifted
    } else {
      @stitches() <= @plan.last
        and @reversed == @plan.reversed_in(@stitches())
        and (@foot.is_down() or @is_paused())
    }
}

// Whether a press, a heel or a push that counted is behind any wish of the seam's to run the motor.
pub spec fn Run.is_asked_for(self, by_press: Bool, by_heel: Bool, by_push: Bool) -> Bool {
  (by_heel or not @is_heel_waiting or @stage is :aborted(_)) and match @stage {
    :following => by_press or @is_heel_waiting
    :pausing(_) => by_press or by_push or @is_heel_waiting
    :ending(:last_stitch) => by_press or by_push
    :ending(:heel) => by_heel
    else => @motor.command == 0
  }
}

// A heel that hasn't started the motor is waiting to begin an end lock, inside its own side. A push
// for the seam's last stitch starts it at the next tick.
pub spec fn Run.can_be_called_off(self) -> Bool {
  is_inside = @plan.side == @plan.seam.last_side()
    or @plan.turning_stitch() <= @plan.seam.stitches_in(@plan.side)
  match @stage {
    :ending(:heel) => @plan.seam.end_lock > 0 and is_inside
    :ending(:last_stitch) => @motor.pace > 0
    else => true
  }
}

// Whether the motor is headed no further than the side's corner, unless it's to end a heeled seam.
pub spec fn Run.keeps_to_side(self, tuning: Tuning) -> Bool {
  corner = @plan.seam.stitches_in(@plan.side) * 360 + tuning.settings.needle_down
  @plan.side == @plan.seam.last_side() or match @stage {
    :following => @motor.command == 0 or @position < corner
    :pausing(stop) => @position < stop <= corner
    :ending(cause) => cause == :heel
    else => @motor.command == 0
  }
}

// Whether the motor is off for good, or else only creeping to the stop after this stitch.
pub spec fn Run.creeps_to(self, tuning: Tuning, stitch: Int) -> Bool {
  is_creeping =
    max(@motor.command, @motor.pace) <= tuning.settings.creep_speed and @stitches() <= stitch
  not @is_heel_waiting and match @stage {
    :following | :ending(:heel) => false
    :pausing(stop) => is_creeping and stop / turn == stitch and stitch > 0
    :ending(:last_stitch) => is_creeping and @plan.last == stitch
    :settling(stop) => @motor.command == 0 and stop / turn == stitch and stitch > 0
    :landing => @motor.command == 0 and @plan.last == stitch
    :paused | :aborted(_) => true
  }
}

// No call changes the seam, or undoes a fault.
pub spec fn Run.continues(self, before: Run) -> Bool {
  identical(@plan.seam, before.plan.seam) and (before.fault() is none or @fault() == before.fault())
}

pub spec fn Run.stays_on_side(self, before: Run) -> Bool {
  @plan.side == before.plan.side and @may_leave_corner == before.may_leave_corner
}

pub spec fn Run.has_left_corner(self, before: Run) -> Bool {
  before.is_at_corner() and @plan.side == before.plan.side + 1 and not @may_leave_corner
}

// Whether the cut has got no further, unless it has been missed.
pub spec fn Run.leaves_cut(self, before: Run) -> Bool {
  match @cut {
    :waiting => before.cut is :waiting
    :cutting(_) => before.cut is :cutting(_)
    :done(..) => before.cut is :done(..)
    :missed(_) => true
  }
}

// A reading only starts a cut in time for its beginning, and only ends it when it's whole.
spec fn Run.cuts_in_order(self, before: Run, trimmer: Trimmer, angle: Angle) -> Bool {
  match (before.cut, @cut) {
    (:waiting, :cutting(_)) => angle <= trimmer.engage_at + longest_step
    (:cutting(_), :done(..)) => {
      angle + travel(trimmer.safe_speed, trimmer.delay_us) >= trimmer.release_at
    }
    else => @leaves_cut(before)
  }
}

// Whether the foot is as it was, unless a fault has let it go.
pub spec fn Run.leaves_foot(self, before: Run) -> Bool {
  @foot.to_fall_ms == before.foot.to_fall_ms
    and (@foot.is_lifted == before.foot.is_lifted or (@fault() is not none and not @foot.is_lifted))
}

// If the reverse solenoid has been switched without a fault, that command is waiting to be judged.
pub spec fn Run.follows_switch(self, before: Run, sent_us: u32?) -> Bool {
  stitch = @horizon / turn
  is_followed = @reverser.pending[@plan.switch_for(stitch + 1)] is some(command)
    and command.aim == stitch * turn
    and command.sent.ms == @duration_ms
    and command.sent.us == sent_us
  @reverse() == before.reverse() or @fault() is not none or is_followed
}

// Short of a fault, a reversal is kept until it's due, and hasn't then missed.
spec fn Run.keeps_reversals(self, before: Run, tuning: Tuning, now: Now) -> Bool {
  @fault() is not none or every switch in 0..4 {
    match before.reverser.pending[switch] {
      some(command) if command.sent.is_due(now, tuning.settings.reverse_delay_us) => {
        (before.position - command.aim).abs() <= 70
      }
      some(command) => @reverser.pending[switch] == command
      none => true
    }
  }
}

// Short of a fault, the blade is followed from the reading that ends the cut until it's due out.
spec fn Run.follows_blade(self, before: Run, tuning: Tuning, now: Now) -> Bool {
  if @fault() is not none { return true }
  if before.trimmer() and not @trimmer() {
    :reading(now_us) = now else return false
    return @cut.coming_out() is some(sent) and sent.ms == @duration_ms and sent.us == now_us
  }

  sent = before.cut.coming_out() else return true
  @cut.coming_out() == sent or sent.is_due(now, tuning.settings.trimmer.delay_us)
}

// The end lock turns back beyond the horizon, or else from the hole that the needle is paused in.
pub spec fn Run.is_shortened_in_time(self, before: Run) -> Bool {
  end_lock = before.plan.seam.end_lock
  (turns_from, reached) = (@plan.last - 2 * end_lock, before.horizon / 360)
  is_in_hole = before.is_paused() and 0 <= before.position - 360 * reached < 70

  @plan.last < before.plan.last
    and (end_lock == 0 or turns_from > reached or (turns_from == reached and is_in_hole))
}

// A heel is only taken back before its end lock has made a stitch, or is forecast to.
pub spec fn Run.is_restored_in_time(self, before: Run) -> Bool {
  @plan.last > before.plan.last
    and before.stage is :ending(:heel)
    and @stage is :paused | :aborted(_)
    and @horizon / 360 <= before.plan.last - 2 * before.plan.seam.end_lock
}
