// Where a seam's stops are, and how the shaft is brought to rest at them.
part of run

// Drives the motor toward the next stop, if the seam is on its way to one.
inline fn Run.drive(edit self, tuning: Tuning, shaft: Shaft) {
  creep_from = match @stage {
    :following if @corner_stop(tuning) is some(stop) => stop - tuning.approach
    :following | :ending(_) => @plan.last * turn + @creep_angle(tuning)
    :pausing(stop) => stop - tuning.approach
    :settling(_) | :paused | :landing | :aborted(_) => return @motor.switch_off()
  }

  @motor.drive(tuning, @plan, shaft, @position, creep_from, @duration_ms)
}

// Switches the motor off when the shaft is near enough to a stop to coast the rest of the way.
fn Run.stop_if_there(edit self, tuning: Tuning, shaft: Shaft) {
  coasts_to = @position + tuning.coast
  @stage = match @stage {
    :pausing(stop) if coasts_to >= stop => :settling(stop)
    :following if @corner_stop(tuning) is some(stop) and coasts_to >= stop => :settling(stop)
    :following | :ending(_) if coasts_to >= @end(tuning) => :landing
    else => return
  }

  @motor.switch_off()

  // A shaft that's too fast to stop is a fault now, so that a sensor that dies can't hide the miss.
  needs = tuning.curve.distance(shaft.mean_speed, 0)
  if needs > tuning.approach + longest_step { @abort(:missed_stop) }
}

fn Run.come_to_rest(edit self, tuning: Tuning, shaft: Shaft, stop: Position, edit wheel: Wheel) {
  // An earlier pause can only have made the corner's stitch by overrunning, and rocking back.
  has_overrun = @plan.corner == @stitches() and @corner_stop(tuning) != stop
  if has_overrun or not @rests_at(tuning, stop) { return @abort(:missed_stop) }

  @stage = :paused
  if @is_at_corner() and @plan.seam.lift_foot and wheel.state == :driven and not @is_heel_waiting {
    @foot.lift(tuning.settings.foot_fall_ms)
  }

  wheel.rest_at(shaft.angle)
}

fn Run.rests_at(self, tuning: Tuning, stop: Position) -> Bool {
  (@position - stop).abs() <= tuning.settings.stop_tolerance
}

fn Run.corner_stop(self, tuning: Tuning) -> Position? {
  (try @plan.corner) * turn + tuning.settings.needle_down
}

fn Run.end(self, tuning: Tuning) -> Int { @plan.last * turn + @end_angle(tuning) }

fn Run.end_angle(self, tuning: Tuning) -> Angle {
  tuning.settings.stop_angle(if @plan.seam.trim { :up } else { @plan.seam.needle })
}

// The angle of the last stitch at which the shaft has to be down to the creep speed. It's negative
// if that's before the stitch is made.
fn Run.creep_angle(self, tuning: Tuning) -> Int {
  trims_from = tuning.settings.trimmer.permitted_from
  (if @plan.seam.trim { trims_from } else { @end_angle(tuning) }) - tuning.approach
}
