// A heel ends a seam. For a seam with sides, see corner_heeling.tests.
import ../needle { Needle, Outcome, Outputs, Seam }
import ../simulator { floored, heeled, released }
import ./helpers/models { Model }
import ./helpers/operators { Job, SewnMs, expect_good_seam, sew }
import ./helpers/rig { hold_until_coasting, only_record, pause, ready, rests_near }

test "heeling ends a free seam, at any speed" {
  for ms in 10..400 by 13 {
    var machine = ready()
    machine.hold(floored, Duration.from_ms(ms))
    machine.hold(heeled, 500ms)

    record = only_record(machine)
    expect record.outcome == :finished and record.stitches == machine.stitches
    expect rests_near(machine, 20)
  }
}

test "heeling ends a paused seam where it stands" {
  var machine = ready(Seam { needle: each(Needle.all) })
  machine.hold(floored, 200ms)
  machine.hold(released, 400ms)
  stitches = machine.stitches
  machine.hold(heeled, 100ms)
  expect only_record(machine).stitches == stitches
}

test "heeling on the way to a pause ends the seam at that pause" {
  for ms in 5..220 by 5 {
    var heeling = ready()
    heeling.hold(floored, 300ms)
    heeling.hold(released, Duration.from_ms(ms))

    var pausing = copy heeling
    pausing.hold(released, 300ms)
    heeling.hold(heeled, 300ms)
    expect only_record(heeling).stitches == pausing.stitches
  }
}

test "a short heel ends the seam, even while the shaft is coasting to a pause" {
  var machine = ready()
  machine.hold(floored, 300ms)
  hold_until_coasting(edit machine, released)
  machine.hold(heeled, each(5ms, 15ms))
  machine.hold(released, 500ms)
  expect only_record(machine).outcome == :finished and rests_near(machine, 20)
}

test "after a heel, a sound pedal can't pause the seam, and only a broken one faults it" {
  (last, outcome) = each((released, Outcome.finished), (u16(0), Outcome.faulted(:broken_pedal)))
  var machine = ready(Seam { end_lock: 5 })
  machine.hold(floored, 300ms)
  for pedal in [heeled, floored, last] { machine.hold(pedal, 10ms) }
  machine.hold(released, 1s)
  expect only_record(machine).outcome == outcome
}

test "a counted seam that's heeled early is abandoned" {
  var machine = ready(Seam { stitches: 100 })
  machine.hold(floored, 300ms)
  machine.hold(heeled, 500ms)

  record = only_record(machine)
  expect record.outcome == :abandoned and record.stitches == machine.stitches < 100
}

test "heeling never lengthens a counted seam" {
  var machine = ready(Seam { stitches: 10 })
  machine.hold(floored, 250ms)
  machine.hold(heeled, 500ms)
  expect only_record(machine).outcome == :finished and machine.stitches == 10
}

test "a heel between seams moves nothing, and isn't kept for the next seam" {
  var machine = ready(Seam { end_lock: 2, trim: true })
  machine.hold(released, 50ms)
  for _ in 0..1000 {
    machine.hold(heeled, 1ms)
    expect machine.driver.status() == :ready and machine.driver.outputs() == Outputs {}
  }

  expect machine.angle() == 240 and machine.records.is_empty()
  pause(edit machine)
}

test "a heel of 5 ms ends a seam, at any moment on the way to a pause or in it" (
  model: Model,
  job: Job,
  sewn_ms: SewnMs,
) {
  (settings, seam) = (model.settings(), job.seam())
  var pausing = model.ready(seam), is_last = false
  pausing.hold(floored, 6ms + Duration.from_ms(sewn_ms))

  // Every seventh millisecond is enough to come upon each stage of the stop.
  while pausing.records.is_empty() and not is_last {
    is_last = pausing.driver.status() == :paused
    var machine = copy pausing
    machine.hold(heeled, 5ms)
    expect sew(edit machine, released, 20s)
    machine.hold(released, 100ms)
    expect_good_seam(machine, settings, seam, was_heeled: true)
    pausing.hold(released, 7ms)
  }
}
