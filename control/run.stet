// One seam, from the press of the pedal that starts it until the shaft stands still at its end.
import ./cut { Cut }
import ./foot { Foot }
import ./motor { Motor }
import ./pedal { Pedal }
import ./record { Fault, Outcome, Progress, StitchRecord }
import ./reverser { Command, Reverser }
import ./seam { Plan }
import ./settings { Tuning, most_reverse_drift }
import ./shaft { Shaft, Step, is_surely_below, longest_step }
import ./stall { StallTimer }
import ./timing { Now, Stamp }
import ./trimmer { Trimmer }
import ./units { Angle, Forecast, Position, Speed, travel, turn }
import ./wheel { Wheel }

part run_rules

// Enough for the operator to lift the needle out of the cloth by hand.
const most_backward = 90

// What the motor is doing. A position here is that of a pause, and a corner is a kind of pause.
type Stage =
  | following
  | pausing(Position)
  | settling(Position)  // The motor is off, and the shaft may still be coasting to the pause.
  | paused
  | ending(Cause)   // The seam runs to its end, whatever a sound pedal does.
  | landing         // The motor is off, and the shaft may still be coasting to the end.
  | aborted(Fault)  // Everything is off, and the record waits for the shaft to stand still.

// A seam is ending because a heel was obeyed, or because a pause fell in its last stitch.
type Cause = heel | last_stitch

pub type Run {
  pub readonly plan: Plan,
  stage: Stage = :following,
  pub readonly motor: Motor = Motor(),
  stall: StallTimer = StallTimer(),
  pub readonly cut: Cut = :waiting,
  pub readonly foot: Foot = Foot(),
  pub readonly position: Position,

  // Stitches are counted from this, so a shaft that rocks across 0 makes just one.
  furthest: Position,

  // The furthest that the shaft has been, plus the reverse solenoid's delay at the speed of that
  // time. The solenoid is set for this position. It never falls, so slowing can't undo a command.
  pub readonly horizon: Forecast,
  pub readonly reverser: Reverser,

  // A heel has counted, but can't be obeyed yet. It's waiting for the shaft to settle, the foot to
  // fall, the stop at a corner, or the pedal's reading to stop falling.
  pub readonly is_heel_waiting: Bool = false,

  // The seam is at a corner, and the pedal has been at rest since it stopped there.
  pub readonly may_leave_corner: Bool = false,
  reversed: Int = 0,
  peak_speed: Speed = 0,
  pub readonly duration_ms: Size = 0,
} where furthest >= 0

pub fn Run.new(plan: Plan, angle: Angle) -> Run {
  Run { plan, position: angle, furthest: angle, horizon: angle, reverser: Reverser() }
}

pub fn Run.is_paused(self) -> Bool { @stage is :paused }

pub fn Run.is_at_corner(self) -> Bool { @is_paused() and @plan.corner == @stitches() }

pub fn Run.fault(self) -> Fault? {
  if @stage is :aborted(fault) { fault } else { none }
}

pub fn Run.stitches(self) -> Int { @furthest / turn }

pub fn Run.reverse(self) -> Bool { @fault() is none and @plan.is_reversed(@horizon / turn + 1) }

pub fn Run.trimmer(self) -> Bool { @cut is :cutting(_) }

pub fn Run.progress(self) -> Progress {
  Progress {
    side: @plan.side,
    stitches_left: @plan.side_end().map(end => max(end - @stitches(), 0)),
  }
}

// Runs once a millisecond, and returns the record when the seam is over.
pub fn Run.tick(
  edit self,
  tuning: Tuning,
  pedal: Pedal,
  shaft: Shaft,
  edit wheel: Wheel,
) -> StitchRecord? {
  claim @continues(old self) and @follows_switch(old self, none)
  claim @leaves_cut(old self) and @duration_ms == old @duration_ms + 1
  claim @keeps_reversals(old self, tuning, :tick(@duration_ms))
  claim @follows_blade(old self, tuning, :tick(@duration_ms))
  claim if old @foot.is_lifted and (old self).is_paused() {
    @foot.to_fall_ms == old @foot.to_fall_ms
  }

  claim if not old @foot.is_lifted {
    @foot.to_fall_ms
      == if @foot.is_lifted {
        tuning.settings.foot_fall_ms
      } else {
        max(old @foot.to_fall_ms - 1, 0)
      }
  }

  claim @position == old @position and @furthest == old @furthest and @horizon == old @horizon
  claim if @horizon >= 0 and @plan.last != old @plan.last { @is_shortened_in_time(old self) }
  claim if result is some(record) {
    identical(record.seam, old @plan.seam)
      and record.stitches == (old self).stitches()
      and record.is_trimmed == (@cut is :done(..))
      and @cut.coming_out() is none
  }

  claim if result is some(record) and record.outcome is not :faulted(_) {
    (old self).fault() is none and @position / turn == old @plan.last
  }

  // Only a press or a heel that counts can give the seam a new wish to run the motor.
  spec is_barred = old wheel.bars_motor()
  spec wish = if is_barred { :released } else { pedal.band() }
  claim every press: Bool, heel: Bool, push: Bool {
    if (old self).is_asked_for(press, heel, push) and not (is_barred and (press or heel or push)) {
      @is_asked_for(press or wish == :pressed, heel or wish == :heeled, push)
    }
  }

  @duration_ms += 1
  @motor.tick()
  @foot.tick()
  @watch_for_faults(tuning, shaft)
  if @is_over(shaft) { return @record(tuning, shaft) }

  @obey(tuning, pedal, shaft, wheel)
  if @stage is :settling(stop) and shaft.is_still() {
    @come_to_rest(tuning, shaft, stop, edit wheel)
  }

  @may_leave_corner = @is_at_corner() and (@may_leave_corner or pedal.is_at_rest())
  @stop_if_there(tuning, shaft)
  @drive(tuning, shaft)
  if @motor.is_on() { wheel.drive() }
  none
}

// Runs each time that the shaft moves.
pub fn Run.advance(edit self, tuning: Tuning, shaft: Shaft, step: Step, now_us: u32) {
  claim @continues(old self)
    and @leaves_foot(old self)
    and @cuts_in_order(old self, tuning.settings.trimmer, shaft.angle)
  claim @position == old @position + step and @furthest == max(old @furthest, @position)
  claim @horizon >= old @horizon and @plan.last == old @plan.last
  claim if @stage is :ending(_) { @stage == old @stage }
  claim @keeps_reversals(old self, tuning, :reading(now_us))
  claim @follows_blade(old self, tuning, :reading(now_us))
  claim step.abs() <= longest_step or @fault() is not none
  claim every press: Bool, heel: Bool, push: Bool {
    if (old self).is_asked_for(press, heel, push) { @is_asked_for(press, heel, push) }
  }

  // A solenoid that's due by now moved before this step did.
  @judge_solenoids(tuning, :reading(now_us))

  @position = Position.of(@position + step) else panic("no seam lasts a million years")
  if @position > @furthest {
    is_new_stitch = @position / turn > @stitches()
    if is_new_stitch and @is_at_corner() { @leave_corner() }
    @furthest = @position
    if is_new_stitch and @fault() is none and @plan.is_reversed(@stitches()) { @reversed += 1 }
  }

  @look_ahead(tuning, shaft, now_us)
  @peak_speed = max(@peak_speed, shaft.mean_speed)

  if @shaft_fault(tuning, shaft, step) is some(fault) { @abort(fault) }
  @trim(tuning, shaft, now_us)
  @stop_if_there(tuning, shaft)
}

// Runs when the stitch button is pushed, and returns whether the push is taken.
pub fn Run.push(edit self, tuning: Tuning, wheel: Wheel) -> Bool {
  if not @is_paused() or @is_at_corner() { return false }

  // The motor mustn't start, or else a waiting heel is about to sew more than the one stitch.
  if wheel.bars_motor() or not @foot.is_down() or @is_heel_waiting { return false }

  @pause_after(tuning, @stitches() + 1)
  true
}

// A hand on the wheel calls off any press, heel or push that hasn't started the motor.
pub fn Run.call_off(edit self, now_us: u32) {
  claim @continues(old self) and @leaves_foot(old self) and (@cut == old @cut or @cut is :missed(_))
  claim @position == old @position and @furthest == old @furthest and @horizon == old @horizon
  claim @cut.coming_out() == (old @cut).coming_out() or @fault() is not none
  claim @plan.last == old @plan.last or @is_restored_in_time(old self)

  match @stage {
    :ending(:heel) => @take_back_heel(now_us)
    :following | :pausing(_) | :ending(:last_stitch) => @stage = :paused
    :settling(_) | :paused | :landing | :aborted(_) => {}
  }

  @is_heel_waiting = false
}

// Switches everything off. The first fault is the one that's reported.
pub fn Run.abort(edit self, fault: Fault) {
  if @stage is not :aborted(_) { @stage = :aborted(fault) }
  @cut.break_off(@duration_ms)
  @foot.lower()
  @motor.switch_off()
}

// Moves the horizon on, which switches the reverse solenoid if it's now in or out of a lock.
fn Run.look_ahead(edit self, tuning: Tuning, shaft: Shaft, now_us: u32) {
  stitch = @horizon / turn + 1
  @horizon = max(@horizon, @position + travel(shaft.mean_speed, tuning.settings.reverse_delay_us))
  if @horizon < stitch * turn or @fault() is not none { return }
  if @reverse() != @plan.is_reversed(stitch) { @follow_reverse(now_us) }
}

fn Run.trim(edit self, tuning: Tuning, shaft: Shaft, now_us: u32) {
  // A cut only starts under power, and not while the operator's hands are turning the wheel.
  may_start = @plan.seam.trim and @motor.is_on() and @position >= @plan.last * turn
  if @cut is :waiting and not may_start { return }

  @cut.advance(tuning.settings, shaft, @motor.command, Stamp { ms: @duration_ms, us: now_us })
  @abort_if_cut_missed()
}

fn Run.abort_if_cut_missed(edit self) {
  if @cut is :missed(_) { @abort(:missed_trim) }
}

// Judging the seam.

// Looks for the faults that the passing of time can show.
fn Run.watch_for_faults(edit self, tuning: Tuning, shaft: Shaft) {
  @judge_solenoids(tuning, :tick(@duration_ms))

  has_stalled = @stall.tick(@motor.command, @position, shaft)
  if has_stalled { @abort(:stalled) }

  @cut.tick(shaft, @duration_ms)
  @abort_if_cut_missed()
}

// Call this when the reverse solenoid has just been switched.
fn Run.follow_reverse(edit self, sent_us: u32?) {
  stitch = @horizon / turn
  command = Command { aim: stitch * turn, sent: Stamp { ms: @duration_ms, us: sent_us } }
  switch = @plan.switch_for(stitch + 1)

  // A heel that's called off lets a switch be made twice, and the first is long overdue by then.
  if @reverser.pending[switch] is not none { @abort(:missed_reverse) }
  @reverser.follow(switch, command)
}

// Judges the commands whose delay has passed, by where the shaft has been until now. Most
// interrupts find none, so this is inline to spare them a call.
inline fn Run.judge_solenoids(edit self, tuning: Tuning, now: Now) {
  if not @reverser.is_idle {
    has_missed = @reverser.judge(@position, now, tuning.settings.reverse_delay_us)
    if has_missed { @abort(:missed_reverse) }
  }

  if @cut is not :waiting {
    @cut.judge_blade(tuning.settings.trimmer, @position.floor_mod(turn), now)
    @abort_if_cut_missed()
  }
}

fn Run.shaft_fault(self, tuning: Tuning, shaft: Shaft, step: Step) -> Fault? {
  if step.abs() > longest_step { return :broken_sensor }
  if shaft.mean_speed * 4 > tuning.settings.top_speed * 5 { return :too_fast }
  if @furthest - @position > most_backward { return :ran_backward }

  // Only the handwheel may take the shaft past a corner.
  latest_stop = if @corner_stop(tuning) is some(stop) and not @is_paused() {
    stop
  } else {
    @end(tuning)
  }

  if @position > latest_stop + tuning.settings.stop_tolerance { :missed_stop } else { none }
}

fn Run.come_to_rest(edit self, tuning: Tuning, shaft: Shaft, stop: Position, edit wheel: Wheel) {
  // An earlier pause can only have made the corner's stitch by overrunning, and rocking back.
  has_overrun = @plan.corner == @stitches() and @corner_stop(tuning) != stop
  if has_overrun or not @rests_at(tuning, stop) { return @abort(:missed_stop) }

  @stage = :paused
  if @is_at_corner() and @plan.seam.lift_foot and wheel.state == :driven and not @is_heel_waiting {
    @foot.lift(tuning.settings.foot_fall_ms)
  }

  wheel.rest_at(shaft.angle)
}

fn Run.rests_at(self, tuning: Tuning, stop: Position) -> Bool {
  (@position - stop).abs() <= tuning.settings.stop_tolerance
}

// Whether the record can be returned. It waits for the shaft's last stitch, and for the solenoids,
// since the next seam knows nothing of this one's.
fn Run.is_over(self, shaft: Shaft) -> Bool {
  may_end = match @stage {
    :landing => @reverser.is_idle

    // A shaft that the motor had only just started is quiet on its way to its first degree.
    :aborted(_) => @foot.is_down() and @motor.since_start_ms >= shaft.quiet_needed_ms()
    :following | :pausing(_) | :settling(_) | :paused | :ending(_) => false
  }

  may_end and shaft.has_stopped_sewing() and @cut.coming_out() is none
}

// The outcome of a seam that's over.
fn Run.outcome(self, tuning: Tuning) -> Outcome {
  if @fault() is some(fault) { return :faulted(fault) }
  if not @rests_at(tuning, @end(tuning)) { return :faulted(:missed_stop) }
  if @plan.seam.trim and @cut is not :done(..) { return :faulted(:missed_trim) }
  if @plan.is_abandoned() { :abandoned } else { :finished }
}

fn Run.record(self, tuning: Tuning, shaft: Shaft) -> StitchRecord {
  StitchRecord {
    seam: @plan.seam,
    outcome: @outcome(tuning),
    stitches: @stitches(),
    stitches_by_side: @plan.stitches_by_side(@stitches()),
    reversed: @reversed,
    peak_speed: @peak_speed,
    duration_ms: @duration_ms,
    stop_angle: shaft.angle,
    is_trimmed: @cut is :done(..),
  }
}

// Choosing where to stop.

fn Run.obey(edit self, tuning: Tuning, pedal: Pedal, shaft: Shaft, wheel: Wheel) {
  band = pedal.band()

  // A broken wire counts even under a hand, until the motor has gone off at the seam's end.
  if band == :broken and @stage is not :landing { return @abort(:broken_pedal) }
  if wheel.bars_motor() { return }

  match @stage {
    :following | :pausing(_) | :paused => if band == :heeled or @is_heel_waiting {
      @obey_heel(tuning, pedal, shaft)
    } else if band == :pressed {
      @obey_press(tuning, pedal)
    } else if @stage is :following {
      @pause(tuning, shaft)
    }
    :settling(_) => if band == :heeled { @is_heel_waiting = true }
    :ending(_) | :landing | :aborted(_) => {}
  }
}

fn Run.obey_heel(edit self, tuning: Tuning, pedal: Pedal, shaft: Shaft) {
  @is_heel_waiting = true

  // A breaking wire's reading falls through the heel's band, and that mustn't start the motor.
  if @is_paused() and pedal.is_falling_off() { return }

  @foot.lower()
  if @foot.is_down() { @end_soon(tuning, shaft) }
}

fn Run.obey_press(edit self, tuning: Tuning, pedal: Pedal) {
  if @is_at_corner() and not @may_leave_corner { return }

  @foot.lower()
  if not @foot.is_down() { return }

  if @is_at_corner() { @leave_corner() }
  @motor.set_pace(pedal.speed(tuning.settings.creep_speed, tuning.settings.top_speed))
  @stage = :following
}

fn Run.leave_corner(edit self) {
  @plan.turn_corner()
  @may_leave_corner = false
}

// Picks the first stop that the brake can make.
fn Run.pause(edit self, tuning: Tuning, shaft: Shaft) {
  creep_speed = tuning.settings.creep_speed
  angle = tuning.settings.stop_angle(@plan.seam.needle)
  var stitch = (@slowed_at(tuning, shaft, creep_speed) + tuning.approach - angle).ceil_div(turn)

  // The corner that has just been left isn't stopped at again, with the needle up.
  if @plan.side > 1 { stitch = max(stitch, @plan.side_start + 1) }
  @pause_after(tuning, stitch)
}

// Heads for the stop after this stitch. If that's the side's last, the seam stops at the corner, or
// just ends.
fn Run.pause_after(edit self, tuning: Tuning, stitch: Int) {
  proved require stitch > 0
    or stitch * turn + tuning.settings.stop_angle(@plan.seam.needle) >= @position

  @stage = if @corner_stop(tuning) is some(stop) and stitch >= stop / turn {
    :pausing(stop)
  } else if stitch < @plan.last {
    :pausing(stitch * turn + tuning.settings.stop_angle(@plan.seam.needle))
  } else {
    :ending(:last_stitch)
  }

  @motor.hold_pace(tuning.settings.creep_speed)
}

fn Run.end_soon(edit self, tuning: Tuning, shaft: Shaft) {
  settings = tuning.settings
  was_reversing = @reverse()

  var last = max(@stitches(), @earliest_end(tuning, shaft))
  if @plan.seam.end_lock > 0 {
    last = max(last, @earliest_turn(tuning, shaft) + 2 * @plan.seam.end_lock)
  }

  if @plan.corner is some(corner) and not @is_at_corner() {
    // If it's too late to turn the feed on the corner's stitch, the heel waits for the stop there.
    if @plan.seam.end_lock > 0 and @horizon >= corner * turn { return @pause_after(tuning, corner) }
    last = min(last, corner + 2 * @plan.seam.end_lock)
  }

  @plan.shorten(last)
  @stage = :ending(:heel)
  @is_heel_waiting = false
  @motor.hold_pace(min(settings.lock_speed, settings.top_speed))
  if @reverse() != was_reversing {
    @motor.wait_for(settings.reverse_delay_us)
    @follow_reverse(none)
  }
}

// Undoes `end_soon`, while the motor is still waiting for the reverse solenoid.
fn Run.take_back_heel(edit self, now_us: u32) {
  // A shaft that was flung toward its next stitch can't have its feed turned back in time.
  if @horizon / turn > @plan.turning_stitch() { return @abort(:missed_reverse) }

  was_reversing = @reverse()
  @plan.restore()
  @motor.stop_waiting()
  @stage = :paused
  if @reverse() != was_reversing { @follow_reverse(now_us) }
}

// The first stitch that the end lock can turn back from.
fn Run.earliest_turn(self, tuning: Tuning, shaft: Shaft) -> Int {
  settings = tuning.settings

  // A needle that rests in the cloth can turn back from the hole that it's in.
  stitch = @horizon / turn
  latest_angle = min(settings.needle_down + settings.stop_tolerance, most_reverse_drift)
  if @is_paused() and 0 <= @position - stitch * turn <= latest_angle { return stitch }

  speed = min(@motor.command, settings.lock_speed)
  lands_at = @slowed_at(tuning, shaft, speed) + travel(speed, settings.reverse_delay_us)
  max(stitch + 1, lands_at.ceil_div(turn))
}

// The first stitch that the brake can end the seam on.
fn Run.earliest_end(self, tuning: Tuning, shaft: Shaft) -> Int {
  settings = tuning.settings

  // A shaft at rest needs no approach, so a paused seam can end without another stitch.
  if @is_paused() {
    rest_angle = if @plan.seam.trim { settings.needle_down } else { @end_angle(tuning) }
    return (@position - rest_angle - settings.stop_tolerance).ceil_div(turn)
  }

  var creep_from = @slowed_at(tuning, shaft, settings.creep_speed)

  // On the way to a pause, that estimate can be a little past the point that's being braked for.
  if @stage is :pausing(stop) { creep_from = min(creep_from, stop - tuning.approach) }
  (creep_from - @creep_angle(tuning)).ceil_div(turn)
}

fn Run.end_angle(self, tuning: Tuning) -> Angle {
  tuning.settings.stop_angle(if @plan.seam.trim { :up } else { @plan.seam.needle })
}

fn Run.end(self, tuning: Tuning) -> Int { @plan.last * turn + @end_angle(tuning) }

fn Run.corner_stop(self, tuning: Tuning) -> Position? {
  (try @plan.corner) * turn + tuning.settings.needle_down
}

// The angle of the last stitch at which the shaft has to be down to the creep speed. It's negative
// if that's before the stitch is made.
fn Run.creep_angle(self, tuning: Tuning) -> Int {
  trims_from = tuning.settings.trimmer.permitted_from
  (if @plan.seam.trim { trims_from } else { @end_angle(tuning) }) - tuning.approach
}

// Driving the motor.

// Switches the motor off when the shaft is near enough to a stop to coast the rest of the way.
fn Run.stop_if_there(edit self, tuning: Tuning, shaft: Shaft) {
  coasts_to = @position + tuning.coast
  @stage = match @stage {
    :pausing(stop) if coasts_to >= stop => :settling(stop)
    :following if @corner_stop(tuning) is some(stop) and coasts_to >= stop => :settling(stop)
    :following | :ending(_) if coasts_to >= @end(tuning) => :landing
    else => return
  }

  @motor.switch_off()

  // A shaft that's too fast to stop is a fault now, so that a sensor that dies can't hide the miss.
  needs = tuning.curve.distance(shaft.mean_speed, 0)
  if needs > tuning.approach + longest_step { @abort(:missed_stop) }
}

// Drives the motor toward the next stop, if the seam is on its way to one.
fn Run.drive(edit self, tuning: Tuning, shaft: Shaft) {
  creep_from = match @stage {
    :following if @corner_stop(tuning) is some(stop) => stop - tuning.approach
    :following | :ending(_) => @plan.last * turn + @creep_angle(tuning)
    :pausing(stop) => stop - tuning.approach
    :settling(_) | :paused | :landing | :aborted(_) => return @motor.switch_off()
  }

  @motor.drive(tuning, @plan, shaft, @position, creep_from)
}

// The first position at which the shaft could be down to `goal`, if it braked now.
fn Run.slowed_at(self, tuning: Tuning, shaft: Shaft, goal: Speed) -> Int {
  @position + @motor.degrees_to_slow(tuning, shaft, goal)
}
