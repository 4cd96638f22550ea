// A seam's count.
part of proved

// Each seam that finishes has the count that the driver was given. This returns their stitches.
pub fn sew_counted(settings: Settings, seam: Seam, angle: Angle, calls: [Call]) -> List<Int> {
  require seam.stitches is not none
  claim if succeeds { result.all(stitches => seam.stitches == stitches) }

  var driver = Driver(settings, seam, angle), counts = List<Int>()
  for call in calls {
    invariant driver.is_set_for(seam)

    match call {
      :tick(pedal) => if driver.on_tick(pedal) is some(record) and record.outcome == :finished {
        counts.push(record.stitches)
      }
      :shaft(reading, now_us) => driver.on_shaft(reading, now_us)
      :select(_) => driver.select(seam)
      :clear_fault => _ = driver.clear_fault()
    }
  }

  counts
}
