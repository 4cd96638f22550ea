// One seam, from the press of the pedal that starts it until the shaft stands still at its end.
// This file has its state and the driver's calls. The steps that those take are in run/.
import ./cut { Cut }
import ./foot { Foot }
import ./motor { Motor }
import ./pedal { Pedal }
import ./record { Fault, Outcome, Progress, StitchRecord }
import ./reverser { Command, Reverser }
import ./seam { Plan }
import ./settings { Tuning, most_reverse_drift }
import ./shaft { Shaft, Step, is_surely_below, longest_step }
import ./stall { StallTimer }
import ./timing { Now, Stamp }
import ./trimmer { Trimmer }
import ./units { Angle, Forecast, Position, Speed, travel, turn }
import ./wheel { Wheel }

part run/obeying, run/stopping, run/solenoids, run/judging, run/rules

// What the motor is doing. A position here is that of a pause, and a corner is a kind of pause.
type Stage =
  | following  // The motor follows a pressed pedal.
  | pausing(Position)
  | settling(Position)  // The motor is off, and the shaft may still be coasting to the pause.
  | paused
  | ending(Cause)   // The seam runs to its end, whatever a sound pedal does.
  | landing         // The motor is off, and the shaft may still be coasting to the end.
  | aborted(Fault)  // Everything is off, and the record waits for the shaft to stand still.

// A seam is ending because a heel was obeyed, or because a pause fell in its last stitch.
type Cause = heel | last_stitch

pub type Run {
  pub readonly plan: Plan,
  stage: Stage = :following,

  // A heel has counted, but can't be obeyed yet. It's waiting for the shaft to settle, the foot to
  // fall, the stop at a corner, or the pedal's reading to stop falling.
  pub readonly is_heel_waiting: Bool = false,

  // The seam is at a corner, and the pedal has been at rest since it stopped there.
  pub readonly may_leave_corner: Bool = false,

  // Where the shaft is. Stitches are counted from the furthest that it has been, so one that rocks
  // across 0 makes just one.
  pub readonly position: Position,
  furthest: Position,

  // The furthest that the shaft has been, plus the reverse solenoid's delay at the speed of that
  // time. The solenoid is set for this position. It never falls, so slowing can't undo a command.
  pub readonly horizon: Forecast,

  // The machine's parts, each of which has a module of its own.
  pub readonly motor: Motor = Motor(),
  stall: StallTimer = StallTimer(),
  pub readonly reverser: Reverser,
  pub readonly cut: Cut = :waiting,
  pub readonly foot: Foot = Foot(),

  // These go in the record. The duration also times the solenoids' commands.
  reversed: Int = 0,
  peak_speed: Speed = 0,
  pub readonly duration_ms: Size = 0,
} where furthest >= 0

pub fn Run.new(plan: Plan, angle: Angle) -> Run {
  Run { plan, position: angle, furthest: angle, horizon: angle, reverser: Reverser() }
}

pub fn Run.is_paused(self) -> Bool { @stage is :paused }

pub fn Run.is_at_corner(self) -> Bool { @is_paused() and @plan.corner == @stitches() }

pub fn Run.fault(self) -> Fault? {
  if @stage is :aborted(fault) { fault } else { none }
}

pub fn Run.stitches(self) -> Int { @furthest / turn }

pub fn Run.reverse(self) -> Bool { @fault() is none and @plan.is_reversed(@horizon / turn + 1) }

pub fn Run.trimmer(self) -> Bool { @cut is :cutting(_) }

pub fn Run.progress(self) -> Progress {
  Progress {
    side: @plan.side,
    stitches_left: @plan.side_end().map(end => max(end - @stitches(), 0)),
  }
}

// Runs once a millisecond, and returns the record when the seam is over.
pub fn Run.tick(
  edit self,
  tuning: Tuning,
  pedal: Pedal,
  shaft: Shaft,
  edit wheel: Wheel,
) -> StitchRecord? {
  claim @continues(old self) and @follows_switch(old self, none)
  claim @leaves_cut(old self) and @duration_ms == old @duration_ms + 1
  claim @keeps_reversals(old self, tuning, :tick(@duration_ms))
  claim @follows_blade(old self, tuning, :tick(@duration_ms))
  claim if old @foot.is_lifted and (old self).is_paused() {
    @foot.to_fall_ms == old @foot.to_fall_ms
  }

  claim if not old @foot.is_lifted {
    @foot.to_fall_ms
      == if @foot.is_lifted {
        tuning.settings.foot_fall_ms
      } else {
        max(old @foot.to_fall_ms - 1, 0)
      }
  }

  claim @position == old @position and @furthest == old @furthest and @horizon == old @horizon
  claim if @horizon >= 0 and @plan.last != old @plan.last { @is_shortened_in_time(old self) }
  claim if result is some(record) {
    identical(record.seam, old @plan.seam)
      and record.stitches == (old self).stitches()
      and record.is_trimmed == (@cut is :done(..))
      and @cut.coming_out() is none
  }

  claim if result is some(record) and record.outcome is not :faulted(_) {
    (old self).fault() is none and @position / turn == old @plan.last
  }

  // It takes a press to leave a corner, once the pedal has been at rest there.
  claim if @plan.side != old @plan.side {
    @has_left_corner(old self) and old @may_leave_corner and pedal.band() == :pressed
  }

  claim if @may_leave_corner and not old @may_leave_corner {
    @is_at_corner() and pedal.is_at_rest()
  }

  // Only a press or a heel that counts can give the seam a new wish to run the motor.
  spec is_barred = old wheel.bars_motor()
  spec wish = if is_barred { :released } else { pedal.band() }
  claim every press: Bool, heel: Bool, push: Bool {
    if (old self).is_asked_for(press, heel, push) and not (is_barred and (press or heel or push)) {
      @is_asked_for(press or wish == :pressed, heel or wish == :heeled, push)
    }
  }

  @duration_ms += 1
  @motor.tick()
  @foot.tick()
  @watch_for_faults(tuning, shaft)
  if @is_over(shaft) { return @record(tuning, shaft) }

  @obey(tuning, pedal, shaft, wheel)
  if @stage is :settling(stop) and shaft.is_still() {
    @come_to_rest(tuning, shaft, stop, edit wheel)
  }

  @may_leave_corner = @is_at_corner() and (@may_leave_corner or pedal.is_at_rest())
  @stop_if_there(tuning, shaft)
  @drive(tuning, shaft)
  if @motor.is_on() { wheel.drive() }
  none
}

// Runs each time that the shaft moves.
pub fn Run.advance(edit self, tuning: Tuning, shaft: Shaft, step: Step, now_us: u32) {
  claim @continues(old self)
    and @leaves_foot(old self)
    and @cuts_in_order(old self, tuning.settings.trimmer, shaft.angle)
  claim @position == old @position + step and @furthest == max(old @furthest, @position)
  claim @horizon >= old @horizon and @plan.last == old @plan.last
  claim if @stage is :ending(_) { @stage == old @stage }
  claim @keeps_reversals(old self, tuning, :reading(now_us))
  claim @follows_blade(old self, tuning, :reading(now_us))
  claim @stays_on_side(old self) or @has_left_corner(old self)
  claim step.abs() <= longest_step or @fault() is not none
  claim every press: Bool, heel: Bool, push: Bool {
    if (old self).is_asked_for(press, heel, push) { @is_asked_for(press, heel, push) }
  }

  // A solenoid that's due by now moved before this step did.
  @judge_solenoids(tuning, :reading(now_us))

  @position = Position.of(@position + step) else panic("no seam lasts a million years")
  if @position > @furthest {
    is_new_stitch = @position / turn > @stitches()
    if is_new_stitch and @is_at_corner() { @leave_corner() }
    @furthest = @position
    if is_new_stitch and @fault() is none and @plan.is_reversed(@stitches()) { @reversed += 1 }
  }

  @look_ahead(tuning, shaft, now_us)
  @peak_speed = max(@peak_speed, shaft.mean_speed)

  if @shaft_fault(tuning, shaft, step) is some(fault) { @abort(fault) }
  @trim(tuning, shaft, now_us)
  @stop_if_there(tuning, shaft)
}

// Runs when the stitch button is pushed, and returns whether the push is taken.
pub fn Run.push(edit self, tuning: Tuning, wheel: Wheel) -> Bool {
  if not @is_paused() or @is_at_corner() { return false }

  // The motor mustn't start, or else a waiting heel is about to sew more than the one stitch.
  if wheel.bars_motor() or not @foot.is_down() or @is_heel_waiting { return false }

  @pause_after(tuning, @stitches() + 1)
  true
}

// A hand on the wheel calls off any press, heel or push that hasn't started the motor.
pub fn Run.call_off(edit self, now_us: u32) {
  claim @continues(old self) and @leaves_foot(old self) and (@cut == old @cut or @cut is :missed(_))
  claim @position == old @position and @furthest == old @furthest and @horizon == old @horizon
  claim @cut.coming_out() == (old @cut).coming_out() or @fault() is not none
  claim @plan.last == old @plan.last or @is_restored_in_time(old self)
  claim @stays_on_side(old self)

  match @stage {
    :ending(:heel) => @take_back_heel(now_us)
    :following | :pausing(_) | :ending(:last_stitch) => @stage = :paused
    :settling(_) | :paused | :landing | :aborted(_) => {}
  }

  @is_heel_waiting = false
}

// Switches everything off. The first fault is the one that's reported.
pub fn Run.abort(edit self, fault: Fault) {
  if @stage is not :aborted(_) { @stage = :aborted(fault) }
  @cut.break_off(@duration_ms)
  @foot.lower()
  @motor.switch_off()
}
