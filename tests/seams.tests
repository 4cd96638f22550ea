import ../needle { Needle, Outcome, Outputs, Seam, Settings }
import ../simulator { barely_pressed, floored, heeled, released }
import ./rig { hold_until_coasting, only_record, pause, press_anew, ready, rests_near }

test "a counted seam has exactly its stitches, with the pedal held down" {
  (needle, angle) = each((Needle.down, 20), (Needle.up, 240))
  count = each(1, 2, 3, 7, 14, 15, 60)
  var machine = ready(Seam { stitches: count, needle })
  machine.hold(each(u16(500), floored), 3s)

  record = only_record(machine)
  expect record.outcome == :finished and record.stitches == count and machine.stitches == count
  expect rests_near(machine, angle) and record.stop_angle == machine.angle()
}

test "a counted seam keeps its count, wherever it's paused" {
  seam = Seam { stitches: 12, needle: each(Needle.all) }
  for ms in 10..400 by 7 {
    var machine = ready(seam)
    machine.hold(floored, Duration.from_ms(ms))
    machine.hold(released, 400ms)
    if machine.records.is_empty() { machine.hold(floored, 600ms) }
    expect only_record(machine).outcome == :finished and machine.stitches == 12
  }
}

test "the record has the seam's time and peak speed" {
  var machine = ready(Seam { stitches: 100 })
  machine.hold(floored, 2s)
  record = only_record(machine)
  expect 1400 <= record.duration_ms <= 1500 and 4900 <= record.peak_speed <= 5100
}

test "the record's time runs from the seam's first tick to its last, with any pause" {
  var machine = ready(Seam { stitches: 20, needle: :up }, Settings { needle_up: each(240, 350) })
  while machine.driver.status() == :ready { machine.hold(floored, 1ms) }
  started_us = machine.now_us

  machine.hold(released, each(0ms, 500ms))
  while machine.records.is_empty() { machine.hold(floored, 1ms) }
  expect only_record(machine).duration_ms * 1000 == machine.now_us - started_us
}

test "heeling ends a free seam, at any speed" {
  for ms in 10..400 by 13 {
    var machine = ready()
    machine.hold(floored, Duration.from_ms(ms))
    machine.hold(heeled, 500ms)

    record = only_record(machine)
    expect record.outcome == :finished and record.stitches == machine.stitches
    expect rests_near(machine, 20)
  }
}

test "heeling ends a paused seam where it stands" {
  var machine = ready(Seam { needle: each(Needle.all) })
  machine.hold(floored, 200ms)
  machine.hold(released, 400ms)
  stitches = machine.stitches
  machine.hold(heeled, 100ms)
  expect only_record(machine).stitches == stitches
}

test "heeling on the way to a pause ends the seam at that pause" {
  for ms in 5..220 by 5 {
    var heeling = ready()
    heeling.hold(floored, 300ms)
    heeling.hold(released, Duration.from_ms(ms))

    var pausing = copy heeling
    pausing.hold(released, 300ms)
    heeling.hold(heeled, 300ms)
    expect only_record(heeling).stitches == pausing.stitches
  }
}

test "a short heel ends the seam, even while the shaft is coasting to a pause" {
  var machine = ready()
  machine.hold(floored, 300ms)
  hold_until_coasting(edit machine, released)
  machine.hold(heeled, each(5ms, 15ms))
  machine.hold(released, 500ms)
  expect only_record(machine).outcome == :finished and rests_near(machine, 20)
}

test "after a heel, a sound pedal can't pause the seam, and only a broken one faults it" {
  (last, outcome) = each((released, Outcome.finished), (u16(0), Outcome.faulted(:broken_pedal)))
  var machine = ready(Seam { end_lock: 5 })
  machine.hold(floored, 300ms)
  for pedal in [heeled, floored, last] { machine.hold(pedal, 10ms) }
  machine.hold(released, 1s)
  expect only_record(machine).outcome == outcome
}

test "a counted seam that's heeled early is abandoned" {
  var machine = ready(Seam { stitches: 100 })
  machine.hold(floored, 300ms)
  machine.hold(heeled, 500ms)

  record = only_record(machine)
  expect record.outcome == :abandoned and record.stitches == machine.stitches < 100
}

test "heeling never lengthens a counted seam" {
  var machine = ready(Seam { stitches: 10 })
  machine.hold(floored, 250ms)
  machine.hold(heeled, 500ms)
  expect only_record(machine).outcome == :finished and machine.stitches == 10
}

test "the next seam needs a new press, and a selection waits for it" {
  var machine = ready(Seam { stitches: 5 })
  machine.hold(barely_pressed, 100ms)
  machine.driver.select(Seam { stitches: 8 })
  machine.hold(floored, 1s)
  expect machine.stitches == 5 and machine.driver.status() == :locked

  machine.hold(released, 50ms)
  machine.hold(floored, 1s)
  expect machine.records.map(record => record.stitches) == [5, 8]
}

test "a needle that's wheeled back from its lowest point makes a new stitch there from 2 degrees" {
  (degrees, turns) = each((0, 3), (-1, 3), (-2, 2))
  var machine = ready(Seam { stitches: 3 })
  machine.turn_handwheel(120)
  machine.turn_handwheel(degrees)
  machine.hold(released, 250ms)

  // With the cloth left in place, the simulator counts just the whole turns.
  machine.hold(floored, 1s)
  expect only_record(machine).outcome == :finished and machine.stitches == 1 + turns
}

test "a heel between seams moves nothing, and isn't kept for the next seam" {
  var machine = ready(Seam { end_lock: 2, trim: true })
  machine.hold(released, 50ms)
  for _ in 0..1000 {
    machine.hold(heeled, 1ms)
    expect machine.driver.status() == :ready and machine.driver.outputs() == Outputs {}
  }

  expect machine.angle() == 240 and machine.records.is_empty()
  pause(edit machine)
}

test "only whole thousands of the acceleration count" {
  (acceleration, speed) = each((1000, 999), (1999, 999), (2000, 1998))
  var machine = ready(Seam {}, Settings { acceleration })
  press_anew(edit machine, 1004ms)
  expect machine.driver.outputs().motor == speed
}
