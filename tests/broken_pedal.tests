// A pedal whose wire breaks, so that its reading leaves the scale.
import ../needle { Outputs, Seam, Settings }
import ../simulator { Machine, floored, heeled, released }
import ./helpers/models { Model }
import ./helpers/operators { Job, Moves, duration, reading, sew }
import ./helpers/rig {
  at_corner, counted, expect_fault, hold_until_coasting, only_record, paused, ready, trimmed_safely,
}

test "a pedal that breaks in a pause is a fault" {
  var machine = paused(Seam { stitches: 6 })
  machine.hold(each(u16(0), 1023), 5ms)
  expect_fault(machine, :broken_pedal)
}

test "a reading that falls off the scale through the heel's band neither sews nor cuts" {
  var machine = paused(Seam { end_lock: 2, trim: true })
  before = machine.motor_on_ms
  for reading in [186, 133, 95, 68, 49, 35, 25] { machine.hold(u16(reading), 1ms) }
  machine.hold(0, 2s)

  record = only_record(machine)
  expect record.outcome == :faulted(:broken_pedal) and record.stitches == 1
  expect machine.motor_on_ms == before and not record.is_trimmed
}

test "a reading that falls off the scale at a corner drops the foot, and doesn't start the motor" {
  var machine = at_corner(Seam { sides: counted([5, 5]), end_lock: 1, trim: true, lift_foot: true })
  expect machine.driver.status() == :corner and machine.foot.is_on

  before = machine.motor_on_ms
  for reading in [186, 133, 95, 68, 49, 35, 25] { machine.hold(u16(reading), 1ms) }
  machine.hold(0, 1s)
  expect machine.motor_on_ms == before and not machine.foot.is_on

  record = only_record(machine)
  expect record.outcome == :faulted(:broken_pedal) and not record.is_trimmed
  expect record.sides() == [5, 0]
}

test "a heel whose reading falls fast, but stays on the scale, is obeyed a millisecond later" {
  var machine = paused(Seam { end_lock: 2, trim: true })
  for reading in [186, 133, 95, 68, 49] { machine.hold(u16(reading), 1ms) }
  machine.hold(each(u16(49), released), 1ms)
  expect machine.driver.outputs().motor > 0

  machine.hold(released, 2s)
  expect only_record(machine).outcome == :finished and machine.stitches == 6
}

test "a broken pedal stops a heeled seam, though a released one doesn't" {
  var machine = paused(Seam { start_lock: 4, end_lock: 4, trim: true })
  machine.hold(heeled, 100ms)

  var sound = copy machine
  sound.hold(released, 3s)
  whole = only_record(sound)
  expect whole.outcome == :finished and whole.is_trimmed and whole.stitches == 20

  machine.hold(0, 5ms)
  for _ in 5..3000 {
    expect_fault(machine, :broken_pedal)
    machine.hold(0, 1ms)
  }

  record = only_record(machine)
  expect record.outcome == :faulted(:broken_pedal) and not record.is_trimmed
  expect record.stitches == machine.cloth.size
}

test "a pedal that's broken for 5 ms in a cut takes the blade out early, and for 4 ms doesn't" {
  (broken_for, is_fault, out_at) = each((5ms, true, 101), (4ms, false, 190))
  var machine = ready(Seam { stitches: 5, trim: true })
  machine.hold(released, 50ms)
  while not machine.driver.outputs().trimmer { machine.hold(floored, 1ms) }
  machine.hold(floored, 30ms)
  machine.hold(1023, broken_for)
  expect (machine.driver.outputs() == Outputs {}) == is_fault

  machine.hold(floored, 1s)
  record = only_record(machine)
  expect record.outcome == if is_fault { :faulted(:broken_pedal) } else { :finished }
  expect record.is_trimmed != is_fault and record.stitches == 5
  expect machine.trimmer.strokes.map(stroke => stroke.angle) == [69, out_at]
}

test "a pedal that breaks after the motor's last stop is no fault, and only locks the driver" {
  var machine = ready(Seam { stitches: 5, trim: true })
  machine.hold(released, 50ms)
  while machine.driver.outputs().motor == 0 { machine.hold(floored, 1ms) }
  hold_until_coasting(edit machine, floored)
  machine.hold(0, 1s)

  record = only_record(machine)
  expect record.outcome == :finished and record.is_trimmed and record.stitches == 5
  expect machine.driver.status() == :locked

  before = machine.motor_on_ms
  machine.hold(floored, 1s)
  expect machine.driver.status() == :locked and machine.motor_on_ms == before
  machine.hold(released, 50ms)
  expect machine.driver.status() == :ready
}

// Holds the pedal, and breaks the wire of a copy at every seventh millisecond of the seam.
fn expect_breaks_noticed(edit sound: Machine, settings: Settings, pedal: u16, time: Duration) {
  for ms in 0..time.ms() {
    if sew(edit sound, pedal, 1ms) { return }
    if ms % 7 != 0 { continue }

    var machine = copy sound
    broken: u16 = if ms % 2 == 0 { 0 } else { 1023 }
    machine.hold(broken, 4ms)
    var mended = copy machine
    machine.hold(broken, 1ms)

    if machine.driver.status() == :faulted(:broken_pedal) {
      expect machine.driver.outputs() == Outputs {} and sew(edit machine, broken, 2s)
      record = only_record(machine)
      expect record.outcome == :faulted(:broken_pedal) and record.stitches == machine.stitches
      expect trimmed_safely(machine, settings.trimmer)
    } else {
      // That's only right if the motor had already gone off at the seam's end.
      motor_on_ms = mended.motor_on_ms
      expect sew(edit mended, released, 1s) and mended.motor_on_ms == motor_on_ms
    }
  }
}

test "a pedal that breaks at any time before the motor's last stop is a fault in 5 ms" (
  model: Model,
  job: Job,
  moves: Moves,
) {
  settings = model.settings()
  var machine = model.ready(job.seam())
  machine.hold(floored, 5ms)
  for (pedal, time) in moves {
    expect_breaks_noticed(edit machine, settings, reading(pedal), duration(time))
  }

  expect_breaks_noticed(edit machine, settings, heeled, 20s)
}
