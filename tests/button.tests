// The button for one more stitch.
import ../needle { Needle, Progress, Seam }
import ../simulator { Machine, floored, heeled, released }
import ./helpers/models { Model }
import ./helpers/operators { Job, Moves, duration, expect_good_seam, finish, reading, sew }
import ./helpers/rig {
  at_corner, come_to_rest, counted, hold_until_coasting, only_record, pattern, pause, paused, ready,
  rests_near,
}

fn is_paused_on(machine: Machine, stitch: Int) -> Bool {
  machine.driver.status() == :paused and machine.stitches == stitch
}

// Makes a push that starts the motor, and leaves the pedal released for a time.
fn push(edit machine: Machine, time: Duration = 1s) {
  expect machine.driver.on_button() and machine.driver.status() == :sewing
  for ms in 0..time.ms() {
    machine.hold(released, 1ms)
    motor = machine.driver.outputs().motor
    expect motor <= 200 and (ms > 0 or motor > 0)
  }
}

fn expect_push_refused(edit machine: Machine) {
  before = copy machine
  expect not machine.driver.on_button()
  machine.hold(released, 1s)
  expect machine.motor_on_ms == before.motor_on_ms and machine.angle() == before.angle()
}

test "each push sews one stitch at the creep speed, and stops with the needle as the seam asks" {
  (needle, angle) = each((Needle.down, 20), (Needle.up, 240))
  var machine = paused(Seam { needle })
  for stitch in 2..=4 {
    push(edit machine)
    expect is_paused_on(machine, stitch) and rests_near(machine, angle, 8)
  }
}

test "pushes sew the locks, and the last one ends the seam with its trim and its record" {
  var machine = paused(Seam { stitches: 10, start_lock: 2, end_lock: 2, trim: true })
  for _ in 0..8 { push(edit machine) }
  expect is_paused_on(machine, 9) and machine.records.is_empty()
  expect machine.driver.progress() == Progress { side: 1, stitches_left: 1 }

  push(edit machine)
  record = only_record(machine)
  expect record.outcome == :finished and record.is_trimmed
  expect record.stitches == 10 and record.reversed == 4 and machine.cloth == ">><<>><<>>"
}

test "a push stops at a corner as usual, and none is taken there" {
  var machine = paused(Seam { sides: counted([3, 4]), needle: :up, lift_foot: true })
  push(edit machine)
  expect is_paused_on(machine, 2) and rests_near(machine, 240, 8)

  push(edit machine)
  expect machine.driver.status() == :corner and machine.stitches == 3
  expect rests_near(machine, 20, 8) and machine.foot.is_on

  expect_push_refused(edit machine)
  expect machine.foot.is_on and machine.foot.strokes.size == 1

  machine.hold(floored, 2s)
  record = only_record(machine)
  expect record.outcome == :finished and record.stitches == 7 and record.sides() == [3, 4]
}

test "a push isn't taken before a seam, nor during another push's stitch" {
  var machine = ready()
  machine.hold(released, 50ms)
  expect machine.driver.status() == :ready
  expect_push_refused(edit machine)

  pause(edit machine)
  push(edit machine, each(0ms, 100ms))
  expect not machine.driver.on_button()
  machine.hold(released, 1s)
  expect is_paused_on(machine, 2)
}

test "a push isn't kept from the way to a pause" {
  var machine = ready()
  machine.hold(floored, 30ms)
  while machine.driver.status() == :sewing {
    expect not machine.driver.on_button()
    machine.hold(released, 1ms)
  }

  machine.hold(released, 1s)
  expect is_paused_on(machine, 1)
}

test "a push isn't taken after a fault, nor while the driver is locked" {
  var machine = paused()
  machine.hold(0, 5ms)
  expect machine.driver.status() == :faulted(:broken_pedal) and machine.records.is_empty()
  expect not machine.driver.on_button()

  machine.hold(0, 20ms)
  expect machine.records.size == 1 and not machine.driver.on_button()
  expect machine.driver.clear_fault() and machine.driver.status() == :locked
  expect_push_refused(edit machine)
}

test "a press during a push's stitch sews on" {
  var machine = paused(Seam { stitches: 40 })
  push(edit machine, 100ms)
  machine.hold(floored, 2s)
  expect only_record(machine).outcome == :finished and only_record(machine).stitches == 40
}

test "a heel during a push's stitch ends the seam" {
  var machine = paused(Seam { end_lock: 2, trim: true })
  push(edit machine, 100ms)
  machine.hold(heeled, 2s)
  record = only_record(machine)
  expect record.outcome == :finished and record.is_trimmed
  expect record.stitches == 6 and machine.cloth == ">><<>>"
}

test "a jam or a broken pedal during a push's stitch is a fault" {
  var machine = paused()
  push(edit machine, 100ms)

  var unplugged = copy machine
  unplugged.hold(0, 200ms)
  expect only_record(unplugged).outcome == :faulted(:broken_pedal)

  machine.trouble = :jammed
  machine.hold(released, 200ms)
  expect only_record(machine).outcome == :faulted(:stalled)
}

test "a push makes the count's next stitch, wherever the wheel has left the shaft" {
  (needle, angle) = each((Needle.down, 20), (Needle.up, 240))
  var machine = paused(Seam { needle })
  machine.turn_handwheel(each(-80, 10, 359 - machine.angle(), 360 - machine.angle(), 500))
  machine.hold(released, 250ms)

  before = machine.stitches
  push(edit machine)
  expect is_paused_on(machine, before + 1) and rests_near(machine, angle, 8)
}

test "once the wheel has made a seam's last stitch, a push only ends the seam" {
  var machine = paused(Seam { stitches: 2, trim: each(false, true) })
  machine.turn_handwheel(each(360, 380) - machine.angle())
  machine.hold(released, 250ms)
  expect is_paused_on(machine, 2) and machine.driver.on_button()

  machine.hold(released, 1s)
  expect only_record(machine).outcome == :finished and machine.stitches == 2
}

type Nudge = Int where -80 <= it <= 359

test "the button sews a seam a stitch at a time, from wherever the wheel leaves the shaft" (
  model: Model,
  job: Job,
  nudges: [Nudge?; 4],
) {
  (settings, seam) = (model.settings(), Job { ..job, extra: min(job.extra else 0, 5) }.seam())
  count = seam.stitches else panic("the seam is counted")
  var machine = model.ready(seam)
  machine.hold(floored, 6ms)
  come_to_rest(edit machine)

  while machine.records.is_empty() {
    if nudges[machine.stitches % 4] is some(degrees) and machine.stitches + 1 < count {
      machine.turn_handwheel(degrees)
      machine.hold(released, 250ms)
    }

    (before, motor_on_ms) = (machine.stitches, machine.motor_on_ms)
    expect machine.driver.on_button()
    come_to_rest(edit machine, limit: settings.creep_speed)
    expect machine.motor_on_ms > motor_on_ms
    expect machine.stitches == before + 1
    if machine.stitches < count {
      off_by = machine.angle() - settings.stop_angle(seam.needle)
      expect machine.driver.status() == :paused and off_by.abs() <= settings.stop_tolerance
    }
  }

  machine.hold(released, 100ms)
  expect_good_seam(machine, settings, seam, was_heeled: false)
}

test "a push at any time leaves the seam right, whatever the pedal does next" (
  model: Model,
  job: Job,
  moves: Moves,
) {
  (settings, seam) = (model.settings(), job.seam())
  var machine = model.ready(seam)
  machine.hold(floored, 6ms)
  for (pedal, time) in moves {
    if pedal == :release { come_to_rest(edit machine) }
    _ = machine.driver.on_button()
    _ = sew(edit machine, reading(pedal), duration(time))
  }

  _ = finish(edit machine, seam)
  expect_good_seam(machine, settings, seam, moves.any(((pedal, _)) => pedal == :heel))
}

// A push, where another rule keeps the motor off.

test "a push isn't taken, or kept, until a hand has been gone from the wheel for 250 ms" {
  (wait, is_taken) = each((1ms, false), (249ms, false), (250ms, true))
  var machine = paused()
  machine.turn_handwheel(29)
  machine.turn_handwheel(1, released, wait)
  if is_taken { push(edit machine) } else { expect_push_refused(edit machine) }
  expect is_paused_on(machine, if is_taken { 2 } else { 1 })
}

test "a push doesn't hand the motor to a pedal that went down under a hand" {
  pedal = each(floored, heeled)
  var machine = paused()
  before = machine.motor_on_ms
  machine.turn_handwheel(10)
  machine.turn_handwheel(20, pedal)
  machine.hold(pedal, 1s)
  expect not machine.driver.on_button()

  machine.hold(pedal, 1s)
  machine.hold(released, 50ms)
  expect machine.motor_on_ms == before
  push(edit machine)
  expect is_paused_on(machine, 2)
}

test "a hand calls off a push that hasn't started the motor, even for a seam's last stitch" {
  seam = Seam { stitches: 6, end_lock: each(0, 1, 2) }
  stitch = each(1..=5)
  var machine = paused(seam)
  for _ in 1..stitch { push(edit machine) }
  before = machine.motor_on_ms
  expect machine.driver.on_button()

  machine.turn_handwheel(each(-6, 5), per_degree: 0ms)
  machine.hold(released, 1s)
  expect is_paused_on(machine, stitch) and machine.motor_on_ms == before

  for _ in stitch..6 { push(edit machine) }
  expect only_record(machine).outcome == :finished and machine.cloth == pattern(seam, 6)
}

test "past a corner, a push isn't taken while the foot is up or still falling" {
  var machine = at_corner(Seam { sides: counted([3, 4]), lift_foot: true })
  machine.turn_handwheel(360)
  machine.hold(released, 250ms)
  expect is_paused_on(machine, 4)
  expect_push_refused(edit machine)
  expect machine.foot.is_on

  machine.hold(floored, 5ms)
  machine.hold(released, 59ms)
  expect not machine.driver.on_button()

  machine.hold(released, 1ms)
  push(edit machine)
  expect is_paused_on(machine, 5) and machine.unheld_ms == 0
  expect machine.driver.progress() == Progress { side: 2, stitches_left: 2 }
}

test "a push isn't taken while a kept heel is about to end the seam" {
  var machine = ready(Seam { end_lock: 1 })
  machine.hold(floored, 30ms)
  hold_until_coasting(edit machine, released)
  machine.hold(heeled, 5ms)
  come_to_rest(edit machine)
  expect machine.driver.status() == :paused and not machine.driver.on_button()

  machine.hold(released, 1s)
  expect only_record(machine).outcome == :finished and machine.cloth == "><>"
}
