// Laws about a driver's whole life, whatever its sensors say and in whatever order. This file is
// only here for its proofs.
import ./needle { Angle, Driver, Outputs, Seam, Settings }

pub type Call = tick(u16) | shaft(u16, u32) | select(Seam) | clear_fault

// Until the pedal has been seen released, nothing moves. The calls may end anywhere, so this covers
// each moment on the way.
pub fn power_on_unreleased(settings: Settings, seam: Seam, angle: Angle, calls: [Call]) -> Outputs {
  require calls.all(call => not (call is :tick(pedal) and 200 <= pedal <= 319))
  claim if succeeds {
    result == Outputs { motor: 0, reverse: false, trimmer: false }
  }

  var driver = Driver(settings, seam, angle)
  for call in calls {
    invariant driver.status() == :locked

    match call {
      :tick(pedal) => _ = driver.on_tick(pedal)
      :shaft(reading, now_us) => driver.on_shaft(reading, now_us)
      :select(next) => driver.select(next) catch _ {}
      :clear_fault => _ = driver.clear_fault()
    }
  }

  driver.outputs()
}

// Each seam that finishes has the count that the driver was given. This returns their stitches.
pub fn sew_counted(settings: Settings, seam: Seam, angle: Angle, calls: [Call]) -> List<Int> {
  require seam.stitches is not none
  claim if succeeds { result.all(stitches => seam.stitches == stitches) }

  var driver = Driver(settings, seam, angle), counts = List<Int>()
  for call in calls {
    invariant driver.is_set_for(seam)

    match call {
      :tick(pedal) => if driver.on_tick(pedal) is some(record) and record.outcome == :finished {
        counts.push(record.stitches)
      }
      :shaft(reading, now_us) => driver.on_shaft(reading, now_us)
      :select(_) => driver.select(seam)
      :clear_fault => _ = driver.clear_fault()
    }
  }

  counts
}
