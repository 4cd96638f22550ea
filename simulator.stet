// A simulated sewing machine to run a Driver on: a pedal, a motor, a shaft with its sensor and
// the solenoids.
//
// It shares no arithmetic with the driver, and works in floating point, so what it reports is a
// second opinion on what the driver did.

pub module

import random
import ./needle { Driver, StitchRecord }

// Readings of the pedal.
pub const heeled: u16 = 100
pub const released: u16 = 260
pub const barely_pressed: u16 = 320
pub const floored: u16 = 980

const steps_per_ms = 4
const step_us = 250
const runaway_speed = 15_000.0

// The sensor's timer wraps a second after power-on, so that most runs cross it.
const timer_start_us = 0xffff_ffff - 1_000_000

// The needle is in the cloth for this many degrees on each side of its lowest point.
pub const cloth_degrees = 70

// What the machine can really do, in the units of the driver's Settings.
pub data Mechanics {
  acceleration: F64 = 40_000.0,
  braking: F64 = 45_000.0,
  motor_delay_us: F64 = 4000.0,
  reverse_delay_us: Int = 15_000,
  trimmer_delay_us: Int = 12_000,
  foot_delay_us: Int = 60_000,

  // The share of its speed that the motor gives up while the needle is in the cloth.
  cloth_drag: F64 = 0.05,

  // Each of the shaft sensor's times is late by up to this much. The same seed repeats a run.
  jitter_us: u16 = 0,
  jitter_seed: u64 = 0,
}

pub type Trouble =
  | jammed
  | runaway  // The motor speeds up, whatever it's told.
  | dead_sensor
  | lost_readings(Gap)  // The sensor only reports every so many degrees.

pub type Gap = Int where 1 <= it <= 360

// A solenoid has moved, with the shaft at this angle and speed.
pub data Stroke { is_on: Bool, angle: Int, speed: F64 }

// A solenoid does what it was told, a delay later.
pub type Solenoid {
  pub readonly is_on: Bool = false,
  pub strokes: List<Stroke> = [],
  is_powered: Bool = false,

  // When it will move for each command that it hasn't obeyed yet.
  due_us: Deque<Int> = Deque(),
}

fn Solenoid.power(edit self, is_powered: Bool, due_us: Int) {
  if is_powered != @is_powered { @due_us.push_back(due_us) }
  @is_powered = is_powered
}

fn Solenoid.catch_up(edit self, now_us: Int, angle: Int, speed: F64) {
  while @due_us.first() is some(due) and due <= now_us {
    _ = @due_us.pop_front()
    @is_on = not @is_on
    @strokes.push(Stroke { is_on: @is_on, angle, speed })
  }
}

pub type Machine {
  pub driver: Driver,
  pub mechanics: Mechanics,
  pub trouble: Trouble? = none,

  // What the driver has returned, oldest first.
  pub records: List<StitchRecord> = [],

  // A mark for each stitch: > if the cloth was fed forward on the way to it, and < if backward.
  pub cloth: Text = "",
  pub reverse: Solenoid = Solenoid {},
  pub trimmer: Solenoid = Solenoid {},
  pub foot: Solenoid = Solenoid {},

  // Since power-on.
  pub readonly now_us: Int = 0,
  pub readonly stitches: Int = 0,
  pub readonly motor_on_ms: Int = 0,

  // The part of that time in which the presser foot was up or on its way, which should be none.
  pub readonly unheld_ms: Int = 0,

  // In stitches a minute.
  pub readonly speed: F64 = 0.0,

  // The shaft's position in degrees, which doesn't wrap, and the part of a degree beyond it.
  degrees: Int,
  fraction: F64 = 0.5,
  furthest: Int,
  is_feeding_backward: Bool = false,
  jitter: random.Rng,
}

// The shaft starts where the driver believes that it is.
pub fn Machine.new(take driver: Driver, mechanics: Mechanics = Mechanics {}) -> Machine {
  degrees = driver.angle()
  Machine {
    driver,
    mechanics,
    degrees,
    furthest: degrees,
    jitter: random.new(mechanics.jitter_seed),
  }
}

pub fn Machine.angle(self) -> Int { @degrees.floor_mod(360) }

// The degrees that the handwheel has taken the shaft back from the furthest that it has been.
pub fn Machine.degrees_back(self) -> Int { @furthest - @degrees }

// Puts fresh cloth under the needle, and forgets the records and the solenoids' strokes.
pub fn Machine.change_cloth(edit self) {
  @cloth.clear()
  @records.clear()
  @reverse.strokes.clear()
  @trimmer.strokes.clear()
  @foot.strokes.clear()
  @is_feeding_backward = false

  // A degree back from 0 can't be told from chatter, so that needle has made its stitch already.
  is_on_the_line = @angle() == 359 and @driver.angle() == 0
  @furthest = if is_on_the_line { @degrees + 1 } else { @degrees }
}

// Keeps the pedal at one reading for a time.
pub fn Machine.hold(edit self, pedal: u16, time: Duration) {
  for _ in 0..time.ms() {
    if @driver.on_tick(pedal) is some(record) { @records.push(record) }
    @power_solenoids()
    if @driver.outputs().motor > 0 {
      @motor_on_ms += 1
      @foot.catch_up(@now_us, @angle(), @speed)
      if @foot.is_on or not @foot.due_us.is_empty() { @unheld_ms += 1 }
    }

    for _ in 0..steps_per_ms { @step() }
  }
}

// Turns the shaft by hand, and holds the pedal for a time after each degree. Backward is negative.
pub fn Machine.turn_handwheel(
  edit self,
  degrees: Int,
  pedal: u16 = released,
  per_degree: Duration = 2ms,
) {
  for _ in 0..degrees.abs() {
    @move(degrees.sign())
    @hold(pedal, per_degree)
  }
}

fn Machine.step(edit self) {
  before = @speed
  @speed = @next_speed()

  // A stitch a minute is 6 degrees a second.
  distance = (before + @speed) / 2.0 * 6.0 * F64(step_us) / 1e6
  start_us = @now_us
  reached = @fraction + distance
  for line in 1..=whole(reached) {
    @now_us = start_us + whole((F64(line) - @fraction) / distance * F64(step_us))
    @move(1)
  }

  @fraction = reached - reached.floor()
  @now_us = start_us + step_us
  @move_solenoids()
}

// The motor closes on its command as a first-order lag, within the limits of its torque.
fn Machine.next_speed(self) -> F64 {
  seconds = F64(step_us) / 1e6
  if @trouble is :jammed { return 0.0 }
  if @trouble is :runaway {
    return min(@speed + @mechanics.acceleration * seconds, runaway_speed)
  }

  is_in_cloth = @angle() < cloth_degrees or @angle() >= 360 - cloth_degrees
  drag = if is_in_cloth { @mechanics.cloth_drag } else { 0.0 }
  target = F64(@driver.outputs().motor) * (1.0 - drag)

  change = (target - @speed) * (1.0 - (-F64(step_us) / @mechanics.motor_delay_us).exp())
  speed = @speed + change.clamp(-@mechanics.braking * seconds, @mechanics.acceleration * seconds)

  // Friction ends what would be an endless decay.
  if target == 0.0 and speed < 5.0 { 0.0 } else { speed }
}

// Turns the shaft by one degree, forward or back.
fn Machine.move(edit self, direction: Int) {
  @move_solenoids()
  @degrees += direction
  if @degrees > @furthest {
    @furthest = @degrees
    if @angle() == 180 { @is_feeding_backward = @reverse.is_on }
    if @angle() == 0 {
      @stitches += 1
      @cloth.push(if @is_feeding_backward { '<' } else { '>' })
    }
  }

  if @trouble is :dead_sensor { return }
  if @trouble is :lost_readings(gap) and @degrees % gap != 0 { return }

  late_us = @jitter.below(Int(@mechanics.jitter_us) + 1)
  @driver.on_shaft(u16(@angle()), u32.wrap(timer_start_us + @now_us + late_us))
  @power_solenoids()
}

fn Machine.power_solenoids(edit self) {
  outputs = @driver.outputs()
  @reverse.power(outputs.reverse, @now_us + @mechanics.reverse_delay_us)
  @trimmer.power(outputs.trimmer, @now_us + @mechanics.trimmer_delay_us)
  @foot.power(outputs.foot, @now_us + @mechanics.foot_delay_us)
}

fn Machine.move_solenoids(edit self) {
  @reverse.catch_up(@now_us, @angle(), @speed)
  @trimmer.catch_up(@now_us, @angle(), @speed)
  @foot.catch_up(@now_us, @angle(), @speed)
}

fn whole(number: F64) -> Int {
  number.floor().to_int() else panic("the mechanics aren't finite")
}
