// The units that the driver works in. They're all integers, since it never uses floating point.

// The shaft sensor reports whole degrees, and one turn of the shaft makes one stitch.
pub const turn = 360

// The time from one call of `on_tick` to the next.
pub const tick_us = 1000

// The needle is at its lowest at 0, which is where a stitch is counted, and at its highest at 180.
pub type Angle = Int where 0 <= it < turn

// A position is the shaft's angle, plus 360 for each turn of a seam. So stitch n is made at
// position 360 * n. The range would take a million years to use up.
pub type Position = Int where -(1 << 60) <= it <= 1 << 60

// A position that the shaft is expected to reach.
pub type Forecast = Int where -(1 << 61) <= it <= 1 << 61

// Speeds are in stitches a minute. The fastest industrial machines sew about 9,000, and the limit
// leaves room to measure one that runs away.
pub const speed_limit = 12_000
pub type Speed = Int where 0 <= it <= speed_limit

// How quickly a speed changes, in stitches a minute each second.
pub type Rate = Int where 1000 <= it <= 200_000

// The time that a solenoid or the motor takes to obey, in microseconds.
pub type Delay = Int where 0 <= it <= 100_000

// The degrees that the shaft turns during a delay, to the nearest one. A command that's given this
// far ahead of an angle takes effect at that angle.
pub fn travel(speed: Speed, delay_us: Delay) -> Int {
  claim 0 <= result <= 7200
  claim (result * 60_000_000 - speed * turn * delay_us).abs() <= 30_000_000

  (speed * delay_us * 6 + 500_000) / 1_000_000
}

test travel {
  0, 15_000     => 0
  200, 12_000   => 14
  1800, 15_000  => 162
  5000, 100_000 => 3000
}
