// Helpers for the tests that run the driver on the simulated machine.
import ../../needle {
  Angle, Driver, Fault, Outputs, Seam, Settings, Side, Sides, Speed, StitchRecord, Trimmer,
}
import ../../simulator { Machine, Mechanics, floored, heeled, released }

// The limit that README.md gives.
pub const most_jitter_us: u16 = 10

// A machine that's ready to sew. It stands with its needle up, unless it's given an angle.
pub fn ready(
  seam: Seam = Seam {},
  settings: Settings = Settings {},
  mechanics: Mechanics = Mechanics {},
  angle: Angle? = none,
) -> Machine {
  var machine = Machine(Driver(settings, seam, angle else settings.needle_up), mechanics)
  machine.hold(released, 50ms)
  machine
}

// A machine at its top speed, in a seam of 100.
pub fn at_speed() -> Machine {
  var machine = ready(Seam { stitches: 100 })
  machine.hold(floored, 400ms)
  machine
}

// Starts a seam, and pauses it on its first stitch.
pub fn pause(edit machine: Machine) {
  machine.hold(floored, 30ms)
  machine.hold(released, 500ms)
  expect machine.stitches == 1 and machine.driver.status() == :paused
}

// A machine that's paused on the seam's first stitch.
pub fn paused(
  seam: Seam = Seam {},
  settings: Settings = Settings {},
  mechanics: Mechanics = Mechanics {},
) -> Machine {
  var machine = ready(seam, settings, mechanics)
  pause(edit machine)
  machine
}

// A heel in that pause has switched the reverse solenoid on, and the motor is waiting for it.
pub fn just_heeled(seam: Seam) -> Machine {
  var machine = paused(seam)
  machine.hold(heeled, 5ms)
  expect machine.driver.outputs().reverse and machine.driver.outputs().motor == 0
  machine
}

// Releases the pedal until the seam has paused or ended. The motor mustn't pass `limit` on the way.
pub fn come_to_rest(edit machine: Machine, limit: Speed? = none) {
  while machine.driver.status() == :sewing {
    machine.hold(released, 1ms)
    if limit is some(speed) { expect machine.driver.outputs().motor <= speed }
  }
}

// Holds the pedal until the motor goes off, when the shaft is still coasting to its stop.
pub fn hold_until_coasting(edit machine: Machine, pedal: u16) {
  while machine.driver.outputs().motor > 0 { machine.hold(pedal, 1ms) }
}

pub fn counted(counts: [Int]) -> Sides { Sides(counts.map(stitches => Side { stitches })) }

pub const label = Seam {
  sides: counted([14, 6, 10, 10]),
  start_lock: 2,
  end_lock: 2,
  trim: true,
  lift_foot: true,
}

pub fn press_anew(edit machine: Machine, time: Duration = 2s) {
  machine.hold(released, 50ms)
  machine.hold(floored, time)
}

// A machine at the seam's first corner, with the pedal still floored.
pub fn at_corner(seam: Seam = label, settings: Settings = Settings {}) -> Machine {
  var machine = ready(seam, settings)
  press_anew(edit machine)
  machine
}

pub fn rests_near(machine: Machine, angle: Int, tolerance: Int = 3) -> Bool {
  machine.speed == 0.0 and (machine.angle() - angle).abs() <= tolerance
}

pub fn lifts(machine: Machine) -> Int { machine.foot.strokes.count(stroke => stroke.is_on) }

pub fn only_record(machine: Machine) -> StitchRecord {
  expect machine.records.size == 1
  machine.records[0]
}

pub fn expect_fault(machine: Machine, fault: Fault) {
  expect machine.driver.status() == :faulted(fault) and machine.driver.outputs() == Outputs {}
}

// The plain version of a seam's plan, in the marks of the simulator's cloth.
pub fn pattern(seam: Seam, stitches: Int) -> Text {
  start = ">".repeat(seam.start_lock) + "<".repeat(seam.start_lock)
  end = "<".repeat(seam.end_lock) + ">".repeat(seam.end_lock)
  start + ">".repeat(stitches - start.size - end.size) + end
}

// The furthest from the needle's lowest point that the reverse solenoid has moved.
pub fn worst_reversal(machine: Machine) -> Int {
  machine.reverse.strokes.map(stroke => min(stroke.angle, 360 - stroke.angle)).max() else 0
}

// Whether the blade itself, and not just its command, kept to the permitted speed and angles.
pub fn trimmed_safely(machine: Machine, trimmer: Trimmer = Trimmer {}) -> Bool {
  machine.trimmer.strokes.all(stroke => {
    stroke.speed < F64(trimmer.safe_speed)
      and trimmer.permitted_from <= stroke.angle <= trimmer.permitted_to
  })
}

// Whether the blade was in for any part of the cut.
pub fn has_cut(machine: Machine, trimmer: Trimmer) -> Bool {
  [went_in, came_out] = machine.trimmer.strokes else return false
  went_in.angle < trimmer.release_at and came_out.angle >= trimmer.engage_at
}
