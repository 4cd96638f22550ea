// What any fault does to a seam, and the faults of a stalled motor or a misused wheel.
import ../needle { Fault, Seam, Settings }
import ../simulator { Mechanics, Trouble, barely_pressed, floored, released }
import ./helpers/rig { at_speed, expect_fault, hold_until_coasting, only_record, paused, ready }

test "trouble switches everything off, and the seam still has its record" {
  (trouble, fault) = each(
    (Trouble.jammed, Fault.stalled),
    (Trouble.dead_sensor, Fault.stalled),
    (Trouble.lost_readings(5), Fault.broken_sensor),
    (Trouble.runaway, Fault.too_fast),
  )

  var machine = at_speed()
  machine.trouble = trouble
  machine.hold(floored, 102ms)
  expect_fault(machine, fault)

  machine.trouble = none
  machine.hold(floored, 1s)
  expect only_record(machine).outcome == :faulted(fault) and machine.speed == 0.0
}

test "a faulted record counts the stitches that were made while the shaft coasted" {
  var machine = at_speed()
  machine.hold(0, 5ms)
  expect_fault(machine, :broken_pedal)
  expect not machine.driver.clear_fault()

  at_fault = machine.stitches
  machine.hold(0, 500ms)
  expect only_record(machine).stitches == machine.stitches > at_fault
}

test "a fault just as the motor starts doesn't hide the stitch that the shaft then coasts into" {
  settings = Settings { creep_speed: 100, acceleration: 14_000, motor_delay_us: 5000 }
  var machine = ready(Seam {}, settings, Mechanics { motor_delay_us: 5000.0 }, angle: 359)
  machine.hold(floored, 6ms)
  machine.hold(0, 1s)

  record = only_record(machine)
  expect record.outcome == :faulted(:broken_pedal) and record.stitches == machine.stitches == 1
}

test "a fault stays until it's cleared and the pedal is released" {
  var machine = at_speed()
  machine.hold(0, 500ms)
  machine.hold(released, 100ms)
  machine.hold(floored, 100ms)
  expect_fault(machine, :broken_pedal)

  expect machine.driver.clear_fault()
  machine.hold(floored, 100ms)
  expect machine.driver.status() == :locked and machine.speed == 0.0

  machine.hold(released, 50ms)
  machine.hold(floored, 2s)
  expect machine.records[1].outcome == :finished and machine.records[1].stitches == 100
}

test "turning the wheel past the end, or far backward, is a fault" {
  (degrees, fault) = each((400, Fault.missed_stop), (-100, Fault.ran_backward))
  var machine = paused(Seam { stitches: 2 })
  machine.turn_handwheel(degrees)
  expect_fault(machine, fault)
}

test "a shaft that's pulled back from its stop is a fault" {
  var machine = ready(Seam { stitches: 3 })
  machine.hold(floored, 10ms)
  hold_until_coasting(edit machine, floored)
  machine.turn_handwheel(-30)
  machine.hold(released, 100ms)
  expect only_record(machine).outcome == :faulted(:missed_stop)
}

test "a fault in a cut lets go of the trimmer at once" {
  var machine = ready(Seam { stitches: 3, trim: true })
  while not machine.driver.outputs().trimmer { machine.hold(floored, 1ms) }
  machine.driver.on_shaft(999, 0)
  expect_fault(machine, :broken_sensor)

  machine.hold(floored, 100ms)
  expect not only_record(machine).is_trimmed and machine.trimmer.strokes.size == 2
}

test "the wheel may go back by 90 degrees, and no further" {
  var machine = paused(Seam { stitches: 6 })
  machine.turn_handwheel(-90)
  expect machine.driver.status() == :paused
  machine.turn_handwheel(-2)
  expect_fault(machine, :ran_backward)
}

test "a stall is 100 ms under power with no progress, or the time for half a turn" {
  // After 35 ms floored, the motor is asked for 875 stitches a minute, or 184 degrees in that time.
  (pedal, time) = each((barely_pressed, 100ms), (floored, 35ms))
  var machine = ready()
  machine.trouble = :jammed
  while machine.driver.outputs().motor == 0 { machine.hold(pedal, 1ms) }
  machine.hold(pedal, time - 1ms)
  expect machine.driver.status() == :sewing
  machine.hold(pedal, 1ms)
  expect_fault(machine, :stalled)
}
