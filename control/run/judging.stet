// Looks for faults, and makes the record when the seam is over.
part of run

// Enough for the operator to lift the needle out of the cloth by hand.
const most_backward = 90

// Looks for the faults that the passing of time can show.
fn Run.watch_for_faults(edit self, tuning: Tuning, shaft: Shaft) {
  @judge_solenoids(tuning, :tick(@duration_ms))

  has_stalled = @stall.tick(@motor.command, @position, shaft)
  if has_stalled { @abort(:stalled) }

  @cut.tick(shaft, @duration_ms)
  @abort_if_cut_missed()
}

fn Run.shaft_fault(self, tuning: Tuning, shaft: Shaft, step: Step) -> Fault? {
  if step.abs() > longest_step { return :broken_sensor }
  if shaft.mean_speed * 4 > tuning.settings.top_speed * 5 { return :too_fast }
  if @furthest - @position > most_backward { return :ran_backward }

  // Only the handwheel may take the shaft past a corner.
  latest_stop = if @corner_stop(tuning) is some(stop) and not @is_paused() {
    stop
  } else {
    @end(tuning)
  }

  if @position > latest_stop + tuning.settings.stop_tolerance { :missed_stop } else { none }
}

// Whether the record can be returned. It waits for the shaft's last stitch, and for the solenoids,
// since the next seam knows nothing of this one's.
fn Run.is_over(self, shaft: Shaft) -> Bool {
  may_end = match @stage {
    :landing => @reverser.is_idle

    // A shaft that the motor had only just started is quiet on its way to its first degree.
    :aborted(_) => @foot.is_down() and @duration_ms - @motor.started_ms >= shaft.quiet_needed_ms()
    :following | :pausing(_) | :settling(_) | :paused | :ending(_) => false
  }

  may_end and shaft.has_stopped_sewing() and @cut.coming_out() is none
}

// The outcome of a seam that's over.
fn Run.outcome(self, tuning: Tuning) -> Outcome {
  if @fault() is some(fault) { return :faulted(fault) }
  if not @rests_at(tuning, @end(tuning)) { return :faulted(:missed_stop) }
  if @plan.seam.trim and @cut is not :done(..) { return :faulted(:missed_trim) }
  if @plan.is_abandoned() { :abandoned } else { :finished }
}

fn Run.record(self, tuning: Tuning, shaft: Shaft) -> StitchRecord {
  StitchRecord {
    seam: @plan.seam,
    outcome: @outcome(tuning),
    stitches: @stitches(),
    stitches_by_side: @plan.stitches_by_side(@stitches()),
    reversed: @reversed,
    peak_speed: @peak_speed,
    duration_ms: @duration_ms,
    stop_angle: shaft.angle,
    is_trimmed: @cut is :done(..),
  }
}
