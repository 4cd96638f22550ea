// A shaft sensor that loses readings, drops out or reads nonsense.
import ../needle { Seam }
import ../simulator { Mechanics, barely_pressed, floored, released }
import ./helpers/models { Model }
import ./helpers/operators { Job, SewnMs, finish }
import ./helpers/rig { at_speed, expect_fault, only_record, ready, trimmed_safely }

test "a reading that's no angle is a fault in a seam" {
  var machine = at_speed()
  machine.driver.on_shaft(each(u16(360), 0xffff), 0)
  expect_fault(machine, :broken_sensor)
}

test "a reading that's no angle is ignored between seams" {
  var machine = ready(Seam { stitches: 5 })
  machine.hold(released, 50ms)
  machine.driver.on_shaft(999, 0)
  machine.hold(released, 10ms)
  expect machine.driver.status() == :ready and machine.records.is_empty()

  machine.hold(floored, 1s)
  expect only_record(machine).outcome == :finished and only_record(machine).stitches == 5
}

test "a few lost readings cost no stitch" {
  var machine = ready(Seam { stitches: 40 })
  machine.trouble = :lost_readings(each(2, 3, 4))
  machine.hold(floored, 2s)
  expect only_record(machine).outcome == :finished and machine.stitches == 40
}

test "a sensor that drops out for whole turns is a fault, though it comes back at its old angle" {
  (sewn, silence) = each((16ms, 63ms), (97ms, 24ms), (295ms, 49ms), (331ms, 98ms))
  var machine = ready(Seam { stitches: 40 })
  machine.hold(floored, sewn)
  machine.trouble = :dead_sensor
  machine.hold(floored, silence)
  machine.trouble = none
  machine.hold(floored, 2s)
  expect only_record(machine).outcome == :faulted(:stalled)
}

test "a dropout is timed at the shaft's own speed, where that's above the motor's command" {
  var machine = ready(mechanics: Mechanics { braking: 5000.0 })
  machine.hold(floored, 400ms)
  while machine.driver.outputs().motor > 3000 { machine.hold(barely_pressed, 1ms) }
  expect machine.speed > 4500.0

  // Half a turn takes under 7 ms at that speed, and over 10 at the command's.
  machine.trouble = :dead_sensor
  machine.hold(barely_pressed, 8ms)
  expect_fault(machine, :stalled)
}

test "no dropout of the sensor, of any length, gives a wrong count without a fault" (
  model: Model,
  job: Job,
  sewn_ms: SewnMs,
) {
  (settings, seam) = (model.settings(), job.seam())
  var silent = model.ready(seam)
  silent.hold(floored, 6ms + Duration.from_ms(sewn_ms))
  silent.trouble = :dead_sensor

  // Each millisecond, a copy gets its sensor back, until the driver has noticed or the seam is
  // over.
  while silent.driver.status() == :sewing {
    silent.hold(floored, 1ms)
    var machine = copy silent
    machine.trouble = none
    machine.hold(floored, 2ms)
    if machine.driver.status() is :faulted(_) { continue }

    record = finish(edit machine, seam)
    expect record.outcome is :faulted(_) or record.stitches == machine.stitches
    expect trimmed_safely(machine, settings.trimmer)
  }
}
