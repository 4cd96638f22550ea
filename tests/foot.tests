// The presser foot.
import ../needle { Outputs, Seam, Settings }
import ../simulator { Machine, floored, heeled, released }
import ./helpers/rig { at_corner, counted, label, lifts, only_record, press_anew, ready }

// Holds the pedal until the motor is on, and returns how long the foot had been switched off.
fn wait_for_motor(edit machine: Machine, pedal: u16) -> Duration {
  expect machine.driver.outputs().foot
  var waited = 0ms
  loop {
    machine.hold(pedal, 1ms)
    if machine.driver.outputs().motor > 0 { return waited }
    if not machine.driver.outputs().foot { waited += 1ms }
    expect machine.driver.status()
      == if machine.driver.outputs().reverse { :sewing } else { :corner }
  }
}

test "the foot lifts at each corner, and the motor waits for it to fall" {
  (settings, fall) = each(
    (Settings {}, 60ms),
    (Settings { foot_fall_ms: 0 }, 0ms),
    (Settings { foot_fall_ms: 200 }, 200ms),
  )
  var machine = at_corner(label, settings)
  for _ in 0..3 {
    machine.hold(released, 50ms)
    expect machine.foot.is_on and wait_for_motor(edit machine, floored) == fall
    machine.hold(floored, 2s)
  }

  expect only_record(machine).outcome == :finished
    and lifts(machine) == 3
    and not machine.foot.is_on
}

test "a press that's released while the foot falls leaves it down, and sews nothing" {
  var machine = at_corner()
  before = machine.motor_on_ms
  machine.hold(released, 49ms)
  machine.hold(floored, 1s)
  expect machine.motor_on_ms == before and machine.foot.is_on and machine.foot.strokes.size == 1

  press_anew(edit machine, 30ms)
  machine.hold(released, 500ms)
  expect machine.motor_on_ms == before and not machine.foot.is_on
  expect machine.driver.status() == :corner

  machine.hold(floored, 2s)
  expect machine.driver.status() == :corner and machine.stitches == 20 and machine.foot.is_on
}

test "a second press at a corner needs no long release, but still waits for the foot" {
  var machine = at_corner()
  press_anew(edit machine, 10ms)
  machine.hold(released, 1ms)
  machine.hold(floored, 2s)
  expect machine.stitches == 20 and machine.unheld_ms == 0
}

test "a heel drops the foot, and is kept while it falls" {
  var machine = at_corner()
  machine.hold(heeled, 4ms)

  var brief = copy machine
  brief.hold(heeled, 1ms)
  brief.hold(released, 2s)
  expect only_record(brief).sides() == [18, 0, 0, 0] and brief.unheld_ms == 0

  // The reverse solenoid takes 15 of these.
  expect wait_for_motor(edit machine, heeled) == 75ms
}

test "a hand calls off a press or a heel that's waiting for the foot" {
  pedal = each(floored, heeled)
  var machine = at_corner()
  before = machine.motor_on_ms
  machine.hold(released, 50ms)
  machine.hold(pedal, 20ms)

  later = each(pedal, released)
  machine.turn_handwheel(10, later)
  machine.hold(later, 1s)
  machine.hold(released, 1s)
  expect machine.motor_on_ms == before and machine.driver.status() == :corner
  expect not machine.foot.is_on

  machine.hold(floored, 2s)
  expect machine.driver.status() == :corner and machine.stitches == 20
}

test "the wheel leaves the foot up, and a press on the next side waits for it too" {
  var machine = at_corner()
  machine.turn_handwheel(720)
  machine.hold(released, 300ms)
  expect machine.driver.status() == :paused and machine.foot.is_on
  machine.hold(floored, 2s)
  expect machine.stitches == 20 and lifts(machine) == 2 and machine.unheld_ms == 0
}

test "a fault drops the foot, and the next seam waits for it however soon that's cleared" {
  var machine = at_corner(label, Settings { foot_fall_ms: 200 })
  machine.mechanics.foot_delay_us = 200_000
  machine.hold(released, 50ms)
  machine.driver.on_shaft(360, 0)
  expect machine.driver.outputs() == Outputs {}

  while not machine.driver.clear_fault() { machine.hold(released, 1ms) }
  machine.hold(released, 1ms)
  machine.hold(floored, 2s)
  expect machine.stitches == 28 and machine.unheld_ms == 0
}

test "the foot stays down if the seam doesn't ask for it, or the corner is missed" {
  (lift_foot, braking) = each((false, 45_000.0), (true, 12_000.0))
  var machine = ready(Seam { sides: counted([30, 30]), lift_foot })
  machine.mechanics.braking = braking
  machine.hold(floored, 2s)
  expect machine.stitches >= 30 and lifts(machine) == 0
}

test "the simulator shows a foot that's slower than its setting" {
  (foot_fall_ms, real_ms) = each((50, 60), (0, 1), (0, 0))
  var machine = at_corner(label, Settings { foot_fall_ms })
  machine.mechanics.foot_delay_us = real_ms * 1000
  press_anew(edit machine)
  expect machine.unheld_ms == real_ms - foot_fall_ms
}
