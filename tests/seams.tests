// A seam's count and its record, and how the next seam starts.
import ../needle { Needle, Outputs, Seam, Settings }
import ../simulator { barely_pressed, floored, released }
import ./helpers/models { Model }
import ./helpers/operators { Job, Moves, expect_good_seam, operate }
import ./helpers/rig { only_record, paused, press_anew, ready, rests_near }

test "a counted seam has exactly its stitches, with the pedal held down" {
  (needle, angle) = each((Needle.down, 20), (Needle.up, 240))
  count = each(1, 2, 3, 7, 14, 15, 60)
  var machine = ready(Seam { stitches: count, needle })
  machine.hold(each(u16(500), floored), 3s)

  record = only_record(machine)
  expect record.outcome == :finished and record.stitches == count and machine.stitches == count
  expect rests_near(machine, angle) and record.stop_angle == machine.angle()
}

test "a counted seam keeps its count, wherever it's paused" {
  seam = Seam { stitches: 12, needle: each(Needle.all) }
  for ms in 10..400 by 7 {
    var machine = ready(seam)
    machine.hold(floored, Duration.from_ms(ms))
    machine.hold(released, 400ms)
    if machine.records.is_empty() { machine.hold(floored, 600ms) }
    expect only_record(machine).outcome == :finished and machine.stitches == 12
  }
}

test "stitches that are made by hand count, and rocking the wheel makes no more" {
  var machine = paused(Seam { stitches: 6 })
  for degrees in [-60, 60, -60, 60, 720] { machine.turn_handwheel(degrees) }
  expect machine.stitches == 3 and machine.driver.outputs() == Outputs {}

  machine.hold(released, 250ms)
  machine.hold(floored, 1s)
  expect only_record(machine).outcome == :finished and machine.stitches == 6
  expect rests_near(machine, 20)
}

test "the record has the seam's time and peak speed" {
  var machine = ready(Seam { stitches: 100 })
  machine.hold(floored, 2s)
  record = only_record(machine)
  expect 1400 <= record.duration_ms <= 1500 and 4900 <= record.peak_speed <= 5100
}

test "the record's time runs from the seam's first tick to its last, with any pause" {
  var machine = ready(Seam { stitches: 20, needle: :up }, Settings { needle_up: each(240, 350) })
  while machine.driver.status() == :ready { machine.hold(floored, 1ms) }
  started_us = machine.now_us

  machine.hold(released, each(0ms, 500ms))
  while machine.records.is_empty() { machine.hold(floored, 1ms) }
  expect only_record(machine).duration_ms * 1000 == machine.now_us - started_us
}

test "the next seam needs a new press, and a selection waits for it" {
  var machine = ready(Seam { stitches: 5 })
  machine.hold(barely_pressed, 100ms)
  machine.driver.select(Seam { stitches: 8 })
  machine.hold(floored, 1s)
  expect machine.stitches == 5 and machine.driver.status() == :locked

  machine.hold(released, 50ms)
  machine.hold(floored, 1s)
  expect machine.records.map(record => record.stitches) == [5, 8]
}

test "a needle that's wheeled back from its lowest point makes a new stitch there from 2 degrees" {
  (degrees, turns) = each((0, 3), (-1, 3), (-2, 2))
  var machine = ready(Seam { stitches: 3 })
  machine.turn_handwheel(120)
  machine.turn_handwheel(degrees)
  machine.hold(released, 250ms)

  // With the cloth left in place, the simulator counts just the whole turns.
  machine.hold(floored, 1s)
  expect only_record(machine).outcome == :finished and machine.stitches == 1 + turns
}

test "only whole thousands of the acceleration count" {
  (acceleration, speed) = each((1000, 999), (1999, 999), (2000, 1998))
  var machine = ready(Seam {}, Settings { acceleration })
  press_anew(edit machine, 1004ms)
  expect machine.driver.outputs().motor == speed
}

test "a sound machine sews what was asked, whatever the pedal does" (
  model: Model,
  job: Job,
  moves: Moves,
) {
  (settings, seam) = (model.settings(), job.seam())
  var machine = model.ready(seam)
  _ = operate(edit machine, seam, moves)
  expect_good_seam(machine, settings, seam, moves.any(((pedal, _)) => pedal == :heel))
}
