// Seams with several sides.
import ../needle { Needle, Progress, Seam, Side, Sides }
import ../simulator { floored, released }
import ./helpers/rig {
  at_corner, counted, label, lifts, only_record, press_anew, ready, rests_near,
}

test "a label stops at each corner, and is one seam" {
  var machine = at_corner(Seam { ..label, needle: each(Needle.all) })
  for corner in [14, 20, 30] {
    expect machine.driver.status() == :corner and machine.stitches == corner
    expect rests_near(machine, 20, 8) and machine.foot.is_on and machine.records.is_empty()
    press_anew(edit machine)
  }

  record = only_record(machine)
  expect record.outcome == :finished and record.is_trimmed and record.stitches == 40
  expect record.sides() == [14, 6, 10, 10] and machine.cloth == ">><<{">".repeat(32)}<<>>"
  expect lifts(machine) == 3 and machine.unheld_ms == 0
}

test "a seam with no sides is reported as one" {
  var machine = ready(Seam { stitches: 9 })
  expect machine.driver.progress() is none
  machine.hold(floored, 6ms)
  expect machine.driver.progress() == Progress { side: 1, stitches_left: 9 }
  machine.hold(floored, 1s)
  expect only_record(machine).sides() == [9] and machine.driver.progress() is none
}

test "a corner is on the side just sewn, until the motor starts" {
  var machine = at_corner(Seam { sides: Sides([Side { stitches: 3 }, Side {}]) })
  expect machine.driver.progress() == Progress { side: 1, stitches_left: 0 }
  press_anew(edit machine, 5ms)
  expect machine.driver.progress() == Progress { side: 2, stitches_left: none }
}

test "the pedal has to be released for 50 ms at a corner" {
  (release, stitches) = each((49ms, 14), (50ms, 20))
  var machine = at_corner()
  machine.hold(released, release)
  machine.hold(floored, 1s)
  expect machine.driver.status() == :corner and machine.stitches == stitches
}

test "a corner's 50 ms of release may begin before the stop, but the press may not" {
  var machine = ready(label)
  while machine.stitches < 11 { machine.hold(floored, 1ms) }

  var early = copy machine
  while machine.driver.status() == :sewing {
    early = copy machine
    machine.hold(released, 1ms)
  }

  expect machine.driver.status() == :corner
  machine.hold(floored, 1s)
  early.hold(floored, 1s)
  expect machine.stitches == 20 and early.stitches == 14
}

test "a pause that would fall in a corner's stitch, or beyond, is the corner" {
  (needle, angle) = each((Needle.down, 20), (Needle.up, 240))
  for ms in 10..450 by 7 {
    var machine = ready(Seam { ..label, needle })
    machine.hold(floored, Duration.from_ms(ms))
    machine.hold(released, 400ms)
    if machine.driver.status() == :paused {
      expect machine.stitches < 14 and rests_near(machine, angle)
      machine.hold(floored, 1s)
    }

    expect machine.driver.status() == :corner and machine.stitches == 14 and rests_near(machine, 20)
  }
}

test "a tap at a corner sews a stitch" {
  (needle, angle) = each((Needle.down, 20), (Needle.up, 240))
  var machine = at_corner(Seam { sides: counted([2, 5]), needle })
  press_anew(edit machine, 6ms)
  machine.hold(released, 1s)
  expect machine.driver.status() == :paused and machine.stitches == 3 and rests_near(machine, angle)
}

test "sixteen sides of one stitch take sixteen presses" {
  counts = List.filled(16, 1)
  var machine = ready(Seam { sides: counted(counts), needle: each(Needle.all) })
  for presses in 1..=16 {
    press_anew(edit machine, 500ms)
    expect machine.stitches == presses
  }

  expect only_record(machine).outcome == :finished and only_record(machine).sides() == counts
}

test "a worn brake that overruns a corner is a missed stop, on that side" {
  var machine = ready(Seam { sides: counted([30, 30]) })
  machine.mechanics.braking = 12_000.0
  machine.hold(floored, 2s)
  expect only_record(machine).outcome == :faulted(:missed_stop) and machine.stitches > 30
  expect only_record(machine).sides() == [machine.stitches, 0]
}

test "the wheel's stitches carry on into the next side" {
  var machine = ready(Seam { sides: counted([2, 5]), lift_foot: true })
  press_anew(edit machine, 30ms)
  machine.hold(released, 500ms)
  expect machine.driver.status() == :paused and machine.stitches == 1

  machine.turn_handwheel(360)
  expect machine.driver.status() == :corner
  machine.turn_handwheel(360)
  expect machine.driver.status() == :paused
  expect machine.driver.progress() == Progress { side: 2, stitches_left: 4 }

  machine.hold(released, 300ms)
  machine.hold(floored, 2s)
  record = only_record(machine)
  expect record.outcome == :finished and record.stitches == 7 and record.sides() == [2, 5]
  expect lifts(machine) == 0
}

test "a seam that's selected at a corner waits for the one that's being sewn" {
  var machine = at_corner(Seam { sides: counted([5, 5]) })
  expect machine.driver.status() == :corner
  machine.driver.select(Seam { stitches: 3, trim: true })
  for _ in 0..2 { press_anew(edit machine) }

  [first, second] = machine.records else panic("both seams should end")
  expect first.outcome == :finished and not first.is_trimmed and first.sides() == [5, 5]
  expect second.outcome == :finished and second.is_trimmed and second.stitches == 3
}
