// Needle control for an industrial sewing machine.
//
// A Driver touches no hardware. Call `on_tick` from a 1 kHz timer and `on_shaft` from the shaft
// sensor's interrupt, and write `outputs()` to the motor and the solenoids after each call. The two
// interrupts, and any call of `on_button`, must not preempt each other.

pub module

must only panic explicitly

import ./control/foot
import ./control/pedal { Pedal }
import ./control/record as records
import ./control/run { Run }
import ./control/seam as seams { Plan }
import ./control/settings { Tuning }
import ./control/shaft { Shaft }
import ./control/sides
import ./control/trimmer
import ./control/units
import ./control/wheel { Wheel }

pub type Settings = settings.Settings
pub type Trimmer = trimmer.Trimmer
pub type BadSettings = settings.BadSettings
pub type Seam = seams.Seam
pub type SeamTooShort = seams.SeamTooShort
pub type Side = sides.Side
pub type Sides = sides.Sides
pub type BadSides = sides.BadSides
pub type Needle = settings.Needle
pub type StitchRecord = records.StitchRecord
pub type Progress = records.Progress
pub type Outcome = records.Outcome
pub type Fault = records.Fault

// The ranges of the numbers in those.
pub type Angle = units.Angle
pub type Speed = units.Speed
pub type Rate = units.Rate
pub type Delay = units.Delay
pub type SewingSpeed = settings.SewingSpeed
pub type MotorDelay = settings.MotorDelay
pub type FallMs = foot.FallMs
pub type Tolerance = settings.Tolerance
pub type StitchCount = sides.StitchCount
pub type SideNumber = sides.SideNumber
pub type LockLength = seams.LockLength

// `motor` is the speed to turn at, and 0 means to brake. A solenoid is true when it's on, and
// `foot` then lifts the presser foot.
pub data Outputs {
  motor: Speed = 0,
  reverse: Bool = false,
  trimmer: Bool = false,
  foot: Bool = false,
}

// A driver is `locked` until the pedal has been released, and only a `ready` one starts a seam. A
// hand on the wheel keeps the motor off, and has no status of its own.
pub type Status = locked | ready | sewing | paused | corner | faulted(Fault)

internal type Mode = locked | ready | running(Run) | faulted(Fault)

// The laws, which are in laws/, read the fields that are `internal`.
pub type Driver {
  internal readonly tuning: Tuning,
  internal readonly next: Plan,
  internal readonly pedal: Pedal,
  internal readonly shaft: Shaft,
  internal readonly wheel: Wheel,
  internal readonly mode: Mode,
}
  // The trimmer is only ever on below its safe speed and inside its permitted angles.
  claim if @outputs().trimmer {
    limits = @tuning.settings.trimmer
    0 < @shaft.speed < limits.safe_speed
      and limits.permitted_from <= @angle() <= limits.permitted_to
  }

  // Nothing moves outside a seam, or after a fault.
  claim if @status() is :locked | :ready | :faulted(_) { @outputs() == Outputs {} }
  claim if @status() is :paused | :corner { @outputs().motor == 0 }
  claim if @outputs().motor > 0 { @wheel.state == :driven and not @wheel.bars_motor() }
  claim if @pedal.band() == :broken { @outputs().motor == 0 }
  claim @outputs().motor <= @tuning.settings.top_speed
  claim if @mode is :running(run) { run.is_sound(@tuning, @shaft) }
  claim @next.side == 1 and (@next.corner is not none or @next.seam.last_side() == 1)

  // The motor is off by the side's corner, unless a heel is ending the seam on that side.
  claim if @mode is :running(run) { run.keeps_to_side(@tuning) }
  claim if @mode is :running(run) and @status() == :corner {
    run.stitches() == run.plan.seam.stitches_in(run.plan.side)
  }

  // A side's speed limit always holds, down to the creep speed.
  claim if @mode is :running(run) and run.plan.seam.side(run.plan.side).speed_limit is some(limit) {
    @outputs().motor <= max(limit, @tuning.settings.creep_speed)
  }

  // No press, heel or push outlasts a hand.
  claim if @mode is :running(run) and @wheel.state != :driven { run.can_be_called_off() }
  claim if @mode is :running(run) and @wheel.bars_motor() {
    run.is_asked_for(by_press: false, by_heel: false, by_push: false)
  }

  // Only a tick starts or ends a seam, so no other call can lose a record.
  claim every method except [on_tick] { (@mode is :running(_)) == (old @mode is :running(_)) }

  // The only way to a seam is through `ready`, and the only way there is a pedal at rest.
  claim every method {
    if @mode is :running(_) { old @mode is :ready | :running(_) }
  }

  claim every method {
    if @mode is :ready {
      old @mode is :ready or (old @mode is :locked and @pedal.is_at_rest())
    }
  }

  // A cut only starts after the last stitch of a trimmed seam, and with the motor on.
  claim every method {
    if @outputs().trimmer and not (old self).outputs().trimmer {
      (old self).outputs().motor > 0
        and @mode is :running(run)
        and run.plan.seam.trim
        and run.stitches() == run.plan.last
    }
  }

  // A selected seam stays selected.
  claim every method except [select] { @next == old @next }

  // A fault stands until it's cleared.
  claim every method except [clear_fault] {
    if (old self).status() is :faulted(_) { @status() == (old self).status() }
  }

// Powers on, with the shaft standing at `angle`.
pub fn Driver.new(machine: Settings, seam: Seam, angle: Angle) -> Driver
    fails BadSettings | SeamTooShort {
  claim if succeeds {
    result.status() == :locked and result.tuning.settings == machine and result.next.seam == seam
  }

  Driver {
    tuning: Tuning(machine),
    next: Plan(seam),
    pedal: Pedal(),
    shaft: Shaft(angle),
    wheel: Wheel(angle),
    mode: :locked,
  }
}

// Chooses what the next seams are. One that's being sewn isn't changed.
pub fn Driver.select(edit self, seam: Seam) fails SeamTooShort {
  claim @next.seam == if succeeds { seam } else { old @next.seam }

  @next = Plan(seam)
}

pub fn Driver.outputs(self) -> Outputs {
  :running(run) = @mode else return Outputs {}
  Outputs {
    motor: run.motor.command,
    reverse: run.reverse(),
    trimmer: run.trimmer(),
    foot: run.foot.is_lifted,
  }
}

pub fn Driver.status(self) -> Status {
  match @mode {
    :locked => :locked
    :ready => :ready
    :running(run) if run.fault() is some(fault) => :faulted(fault)
    :running(run) if run.is_at_corner() => :corner
    :running(run) => if run.is_paused() { :paused } else { :sewing }
    :faulted(fault) => :faulted(fault)
  }
}

// Where a seam has got to, for a display. At a corner, it's on the side just sewn.
pub fn Driver.progress(self) -> Progress? {
  if @mode is :running(run) { run.progress() } else { none }
}

pub fn Driver.angle(self) -> Angle { @shaft.angle }

// Lets the machine sew again after a fault, once the pedal has been released. It returns false, and
// does nothing, if there's no fault or the faulted seam's record hasn't been returned yet.
pub fn Driver.clear_fault(edit self) -> Bool {
  if @mode is not :faulted(_) { return false }
  @mode = :locked
  true
}

// Call this once a millisecond, with the pedal's reading. It returns each seam's record once, when
// that seam is over and the shaft stands still.
pub fn Driver.on_tick(edit self, pedal_reading: u16) -> StitchRecord? {
  // A seam that finishes has exactly the stitches that were asked for.
  claim if result is some(record) and record.outcome == :finished {
    record.seam.stitches is none or record.seam.stitches == record.stitches
  }

  // So has each of its sides.
  claim if result is some(record) and record.outcome == :finished {
    every at in 0..record.seam.last_side() {
      asked = record.seam.side(at + 1).stitches
      asked is none or asked == record.sides()[at]
    }
  }

  claim if result is some(record) { record.sides().sum() == record.stitches }

  // A seam with no fault stops where it should, and is locked and trimmed if that was asked for.
  claim if result is some(record) and record.outcome is not :faulted(_) {
    machine = @tuning.settings
    is_up = record.seam.trim or record.seam.needle == :up
    wanted = if is_up { machine.needle_up } else { machine.needle_down }
    (record.stop_angle - wanted).abs() <= machine.stop_tolerance
      and record.stop_angle == @angle()
      and record.is_trimmed == record.seam.trim
      and record.reversed == record.seam.start_lock + record.seam.end_lock
      and record.stitches >= 2 * record.seam.start_lock + 3 * record.seam.end_lock
  }

  // A pause begins with the needle where it was asked to stop, and a corner with it down.
  claim if @mode is :running(run)
      and run.is_paused()
      and (old self).status() is not :paused | :corner {
    machine = @tuning.settings
    is_up = @status() == :paused and run.plan.seam.needle == :up
    wanted = if is_up { machine.needle_up } else { machine.needle_down }
    (@angle() - wanted).abs() <= machine.stop_tolerance
  }

  // No seam ends without a record, and there's no record unless one ends.
  claim (result is not none) == (old @mode is :running(_) and @mode is not :running(_))

  // It loops over the reverse solenoid's four commands. It then takes at most two square roots of
  // 14 steps each, or else makes one pass over the 16 sides for a record.
  claim terminates
  claim never allocates
  claim never frees

  @pedal.read(pedal_reading)
  @shaft.tick()
  @wheel.tick(@pedal, @shaft.angle)

  match edit @mode {
    :locked => if @pedal.is_at_rest() { @mode = :ready }
    :ready => match @pedal.band() {
      :pressed => if @shaft.is_still() and not @wheel.bars_motor() {
        @mode = :running(Run(@next, @shaft.angle))
      }
      :broken => @mode = :locked
      :released | :heeled => {}
    }
    :running(run) => {
      record = try run.tick(@tuning, @pedal, @shaft, edit @wheel)
      @wheel.rest_at(@shaft.angle)
      @mode = if record.outcome is :faulted(fault) { :faulted(fault) } else { :locked }
      return record
    }
    :faulted(_) => {}
  }

  none
}

// Call this whenever the shaft sensor's reading changes. `now_us` is the time of the change, from a
// microsecond timer that may wrap.
pub fn Driver.on_shaft(edit self, reading: u16, now_us: u32) {
  // A reading never moves the foot, short of a fault, and any reversal that it makes is judged.
  claim if old @mode is :running(before) and @mode is :running(run) {
    run.leaves_foot(before) and run.follows_switch(before, now_us)
  }

  // Its only loop is over the reverse solenoid's four commands.
  claim terminates
  claim never allocates
  claim never frees

  angle = Angle.of(reading) else {
    if edit @mode is :running(run) { run.abort(:broken_sensor) }
    return
  }

  step = @shaft.read(angle, now_us)
  @wheel.read(angle, step)
  if edit @mode is :running(run) {
    run.advance(@tuning, @shaft, step, now_us)
    if @wheel.bars_motor() { run.call_off(now_us) }
  }
}

// Call this once for each push of the stitch button, after debouncing it. In a pause, the next tick
// starts the motor for one more stitch. A push that isn't taken returns false, and does nothing.
pub fn Driver.on_button(edit self) -> Bool {
  // Each push in a pause is taken, unless a hand or the foot bars the motor, or a heel is waiting.
  claim result
    == ((old self).status() == :paused
      and not old @wheel.bars_motor()
      and old @mode is :running(run)
      and run.foot.is_down()
      and not run.is_heel_waiting)

  claim if result { @status() == :sewing } else { identical(self, old self) }
  claim @outputs() == (old self).outputs()
  claim terminates
  claim never allocates
  claim never frees

  if edit @mode is :running(run) { run.push(@tuning, @wheel) } else { false }
}
