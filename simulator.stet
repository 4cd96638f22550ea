// A simulated sewing machine to run a Driver on: a pedal, a motor and a shaft with its sensor.
//
// It shares no arithmetic with the driver, and works in floating point, so what it reports is a
// second opinion on what the driver did.

pub module

import ./needle { Driver, StitchRecord }

// Readings of the pedal.
pub const heeled: u16 = 100
pub const released: u16 = 260
pub const barely_pressed: u16 = 320
pub const floored: u16 = 980

const steps_per_ms = 4
const step_us = 250
const runaway_speed = 15_000.0

// The sensor's timer wraps a second after power-on, so that most runs cross it.
const timer_start_us = 0xffff_ffff - 1_000_000

// The needle is in the cloth for this many degrees on each side of its lowest point.
pub const cloth_degrees = 70

// What the machine can really do, in the units of the driver's Settings.
pub data Mechanics {
  acceleration: F64 = 40_000.0,
  braking: F64 = 45_000.0,
  motor_delay_us: F64 = 4000.0,

  // The share of its speed that the motor gives up while the needle is in the cloth.
  cloth_drag: F64 = 0.05,
}

pub type Trouble =
  | jammed
  | runaway  // The motor speeds up, whatever it's told.
  | dead_sensor
  | lost_readings(Gap)  // The sensor only reports every so many degrees.

pub type Gap = Int where 1 <= it <= 360

pub type Machine {
  pub driver: Driver,
  pub mechanics: Mechanics,
  pub trouble: Trouble? = none,

  // What the driver has returned, oldest first.
  pub records: List<StitchRecord> = [],

  // Since power-on.
  pub readonly now_us: Int = 0,
  pub readonly stitches: Int = 0,

  // In stitches a minute.
  pub readonly speed: F64 = 0.0,

  // The shaft's position in degrees, which doesn't wrap, and the part of a degree beyond it.
  degrees: Int,
  fraction: F64 = 0.5,
  furthest: Int,
}

// The shaft starts where the driver believes that it is.
pub fn Machine.new(take driver: Driver, mechanics: Mechanics = Mechanics {}) -> Machine {
  degrees = driver.angle()
  Machine { driver, mechanics, degrees, furthest: degrees }
}

pub fn Machine.angle(self) -> Int { @degrees.floor_mod(360) }

// Keeps the pedal at one reading for a time.
pub fn Machine.hold(edit self, pedal: u16, time: Duration) {
  for _ in 0..time.ms() {
    if @driver.on_tick(pedal) is some(record) { @records.push(record) }
    for _ in 0..steps_per_ms { @step() }
  }
}

// Turns the shaft by hand with the pedal released, a degree every 2 ms. Backward is negative.
pub fn Machine.turn_handwheel(edit self, degrees: Int) {
  for _ in 0..degrees.abs() {
    @move(degrees.sign())
    @hold(released, 2ms)
  }
}

fn Machine.step(edit self) {
  before = @speed
  @speed = @next_speed()

  // A stitch a minute is 6 degrees a second.
  distance = (before + @speed) / 2.0 * 6.0 * F64(step_us) / 1e6
  start_us = @now_us
  reached = @fraction + distance
  for line in 1..=whole(reached) {
    @now_us = start_us + whole((F64(line) - @fraction) / distance * F64(step_us))
    @move(1)
  }

  @fraction = reached - reached.floor()
  @now_us = start_us + step_us
}

// The motor closes on its command as a first-order lag, within the limits of its torque.
fn Machine.next_speed(self) -> F64 {
  seconds = F64(step_us) / 1e6
  if @trouble is :jammed { return 0.0 }
  if @trouble is :runaway {
    return min(@speed + @mechanics.acceleration * seconds, runaway_speed)
  }

  is_in_cloth = @angle() < cloth_degrees or @angle() >= 360 - cloth_degrees
  drag = if is_in_cloth { @mechanics.cloth_drag } else { 0.0 }
  target = F64(@driver.outputs().motor) * (1.0 - drag)

  change = (target - @speed) * (1.0 - (-F64(step_us) / @mechanics.motor_delay_us).exp())
  speed = @speed + change.clamp(-@mechanics.braking * seconds, @mechanics.acceleration * seconds)

  // Friction ends what would be an endless decay.
  if target == 0.0 and speed < 5.0 { 0.0 } else { speed }
}

// Turns the shaft by one degree, forward or back.
fn Machine.move(edit self, direction: Int) {
  @degrees += direction
  if @degrees > @furthest {
    @furthest = @degrees
    if @angle() == 0 { @stitches += 1 }
  }

  if @trouble is :dead_sensor { return }
  if @trouble is :lost_readings(gap) and @degrees % gap != 0 { return }
  @driver.on_shaft(u16(@angle()), u32.wrap(timer_start_us + @now_us))
}

fn whole(number: F64) -> Int {
  number.floor().to_int() else panic("the mechanics aren't finite")
}
