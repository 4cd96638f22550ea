// One seam, from the press of the pedal that starts it.
import ./pedal { Pedal }
import ./seam { Seam }
import ./settings { Tuning }
import ./shaft { Shaft, Step }
import ./units { Angle, Speed, travel, turn }

const tick_us = 1000

// A position is the shaft's angle, plus 360 for each turn of this seam. So stitch n is made at
// position 360 * n. The range would take a million years to use up.
type Position = Int where -(1 << 60) <= it <= 1 << 60

// What the motor is doing. Each position here is that of a stop.
type Stage =
  | following
  | pausing(Position)
  | settling(Position)  // The motor is off, and the shaft may still be coasting.
  | paused

pub type Run {
  seam: Seam,
  stage: Stage,
  position: Position,

  // The speed to sew at where the plan allows it.
  pace: Speed,
  pub readonly motor: Speed,
}

pub fn Run.new(seam: Seam, angle: Angle) -> Run {
  Run { seam, stage: :following, position: angle, pace: 0, motor: 0 }
}

pub fn Run.is_paused(self) -> Bool { @stage is :paused }

// Runs once a millisecond.
pub fn Run.tick(edit self, tuning: Tuning, pedal: Pedal, shaft: Shaft) {
  match @stage {
    :following | :pausing(_) | :paused => @obey(tuning, pedal, shaft)
    :settling(_) => if shaft.is_still() { @stage = :paused }
  }

  @motor = match @stage {
    :following => @ramp(tuning)
    :pausing(stop) => {
      distance = stop - tuning.approach - @motor_position(tuning, shaft)
      tuning.curve.limit(@ramp(tuning), tuning.settings.creep_speed, distance)
    }
    :settling(_) | :paused => 0
  }
}

// Runs each time that the shaft moves.
pub fn Run.advance(edit self, tuning: Tuning, step: Step) {
  @position = Position.of(@position + step) else panic("no seam lasts a million years")

  if @stage is :pausing(stop) and @position + tuning.coast >= stop {
    @stage = :settling(stop)
    @motor = 0
  }
}

fn Run.obey(edit self, tuning: Tuning, pedal: Pedal, shaft: Shaft) {
  if pedal.position() == :pressed {
    @pace = pedal.speed(tuning.settings.creep_speed, tuning.settings.top_speed)
    @stage = :following
  } else if @stage is :following {
    @pause(tuning, shaft)
  }
}

// Picks the first stop that the brake can make.
fn Run.pause(edit self, tuning: Tuning, shaft: Shaft) {
  creep_speed = tuning.settings.creep_speed
  angle = tuning.settings.stop_angle(@seam.needle)
  earliest = @slowed_at(tuning, shaft, creep_speed) + tuning.approach
  @stage = :pausing((earliest - angle).ceil_div(turn) * turn + angle)
  @pace = max(@motor, creep_speed)
}

// The first position at which the shaft could be down to `goal`, if it braked now.
fn Run.slowed_at(self, tuning: Tuning, shaft: Shaft, goal: Speed) -> Int {
  @motor_position(tuning, shaft) + tuning.curve.distance(@motor, goal)
}

// Where the shaft will be when the motor has obeyed a command that's given in this tick.
fn Run.motor_position(self, tuning: Tuning, shaft: Shaft) -> Int {
  @position + travel(shaft.speed, tuning.settings.motor_delay_us + tick_us)
}

// One millisecond's change of the motor's speed toward the pace.
fn Run.ramp(self, tuning: Tuning) -> Speed {
  settings = tuning.settings
  @pace.clamp(@motor - settings.braking / 1000, @motor + settings.acceleration / 1000)
}
