// Helpers for the tests that run the driver on the simulated machine.
import ../needle { Driver, Seam, Settings, StitchRecord }
import ../simulator { Machine, Mechanics, released }

// A machine that stands with its needle up, ready to sew.
pub fn ready(
  seam: Seam = Seam {},
  settings: Settings = Settings {},
  mechanics: Mechanics = Mechanics {},
) -> Machine {
  var machine = Machine(Driver(settings, seam, settings.needle_up), mechanics)
  machine.hold(released, 50ms)
  machine
}

pub fn rests_near(machine: Machine, angle: Int, tolerance: Int = 3) -> Bool {
  machine.speed == 0.0 and (machine.angle() - angle).abs() <= tolerance
}

pub fn only_record(machine: Machine) -> StitchRecord {
  expect machine.records.size == 1
  machine.records[0]
}
