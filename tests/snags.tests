// A shaft that isn't where it was forecast to be when the reverse solenoid moves.
import ../needle { Driver, Outcome, Outputs, Seam, Settings, Trimmer }
import ../simulator { Machine, cloth_degrees, floored, heeled, released }
import ./helpers/models { Model, SnagMs }
import ./helpers/operators { Job, finish, sew }
import ./helpers/rig { just_heeled, only_record, ready }

const hem = Seam { stitches: 20, start_lock: 2, end_lock: 2, trim: true }

// Jams the shaft for a millisecond, this long after the one that switched the solenoid on.
fn snagged(after: Duration) -> Machine {
  var machine = ready(hem)
  machine.hold(released, 50ms)
  while not machine.driver.outputs().reverse { machine.hold(floored, 1ms) }
  machine.hold(floored, after)
  machine.trouble = :jammed
  machine.hold(floored, 1ms)
  machine.trouble = none
  machine
}

test "a snag that turns the feed out of the cloth is a fault at once" {
  var machine = snagged(0ms)
  while not machine.reverse.is_on {
    expect machine.driver.status() == :sewing
    machine.hold(floored, 1ms)
  }

  expect machine.reverse.strokes[0].angle == 238
  for _ in 0..2000 {
    machine.hold(floored, 1ms)
    expect machine.driver.status() is :faulted(_) and machine.driver.outputs() == Outputs {}
  }

  record = only_record(machine)
  expect record.outcome == :faulted(:missed_reverse) and not record.is_trimmed
  expect machine.driver.clear_fault()
  machine.hold(released, 50ms)
  machine.hold(floored, 2s)
  expect machine.records[1].outcome == :finished
}

test "a snag that still turns the feed in the cloth is no fault" {
  var machine = snagged(10ms)
  machine.hold(floored, 2s)
  expect machine.reverse.strokes[0].angle == 323 and machine.cloth == ">><<>>>>>>>>>>>><<>>"
  expect only_record(machine).outcome == :finished and only_record(machine).stitches == 20
}

test "a fault that comes before the solenoid has moved is the one that's reported" {
  var machine = snagged(0ms)
  machine.hold(0, 1s)
  expect only_record(machine).outcome == :faulted(:broken_pedal)
}

// Turns the shaft evenly with the pedal floored, so that its last degree comes at `to_ms`.
fn turn(edit driver: Driver, degrees: Int, from_ms: Int, to_ms: Int) {
  var next_tick_ms = from_ms
  for degree in 1..=degrees {
    now_us = from_ms * 1000 + (to_ms - from_ms) * 1000 * degree / degrees
    while next_tick_ms * 1000 < now_us {
      _ = driver.on_tick(floored)
      next_tick_ms += 1
    }

    driver.on_shaft(u16((driver.angle() + 1) % 360), u32.wrap(now_us))
  }
}

test "the feed may turn 70 degrees from the lowest point that it was meant for, and no further" {
  (miss, is_fault) = each((70, false), (71, true), (-70, false), (-71, true), (340, true))
  var driver = copy ready(hem).driver
  for _ in 0..6 { _ = driver.on_tick(floored) }

  // The last of these degrees switches the solenoid, 150 ahead. The timer wraps in its delay.
  turn(edit driver, 330, -40, -7)
  expect driver.outputs().reverse

  keeps_turning = each(true, false)
  if keeps_turning {
    turn(edit driver, 150 + miss + 1, -7, 8)
  } else {
    turn(edit driver, 150 + miss, -7, 7)
    _ = driver.on_tick(floored)
    expect driver.status() == :sewing
    _ = driver.on_tick(floored)
  }

  expect driver.status() == if is_fault { :faulted(:missed_reverse) } else { :sewing }
}

test "a reversal that a heel commands from a pause may miss by 70 degrees, and no more" {
  (angle, outcome) = each((70, Outcome.finished), (71, Outcome.faulted(:missed_reverse)))
  var machine = just_heeled(Seam { end_lock: 1 })
  while machine.angle() < angle {
    machine.turn_handwheel(min(4, angle - machine.angle()), per_degree: 0ms)
    machine.hold(released, 1ms)
  }

  machine.hold(released, 1s)
  machine.hold(heeled, 1s)
  expect machine.reverse.strokes[0].angle == angle and only_record(machine).outcome == outcome
}

// A driver whose solenoid takes 100 ms, at the start of a seam.
fn with_slow_solenoid(seam: Seam) -> Driver {
  settings = Settings {
    creep_speed: 100,
    lock_speed: 800,
    acceleration: 1000,
    braking: 1000,
    reverse_delay_us: 100_000,
    needle_down: 31,
    stop_tolerance: 31,
    trimmer: Trimmer { permitted_from: 90, engage_at: 120 },
  }

  var driver = copy ready(seam, settings).driver
  for _ in 0..6 { _ = driver.on_tick(floored) }
  driver
}

test "two reversals that are on their way at once are each judged" {
  (first_miss, second_miss) = each((0, 0), (-80, 0), (0, -80))
  var driver = with_slow_solenoid(Seam { stitches: 5, end_lock: 1 })

  // At 5 degrees a millisecond, they're given 500 ahead of stitches 3 and 4, at 68 and 140 ms.
  turn(edit driver, 340, 0, 68)
  expect driver.outputs().reverse
  turn(edit driver, 360, 68, 140)
  expect not driver.outputs().reverse and driver.status() == :sewing

  turn(edit driver, 140 + first_miss, 140, 168)
  turn(edit driver, 360 - first_miss + second_miss, 168, 240)
  is_fault = first_miss != 0 or second_miss != 0
  expect driver.status() == if is_fault { :faulted(:missed_reverse) } else { :sewing }
}

test "a seam's record waits for a reversal that's still on its way" {
  var driver = with_slow_solenoid(Seam { stitches: 5, end_lock: 1 })
  turn(edit driver, 840, 0, 168)

  // The shaft races to the seam's end, and counts as still before 240 ms.
  turn(edit driver, 715, 168, 196)
  turn(edit driver, 10, 196, 210)
  expect driver.angle() == 5 and driver.status() == :sewing
  for _ in 210..240 { expect driver.on_tick(floored) is none }
  expect driver.on_tick(floored)?.outcome == :faulted(:missed_reverse)
}

// Turns the shaft by hand, with no tick.
fn fling(edit driver: Driver, degrees: Int, us_per_degree: Int, from_us: Int = 0) {
  for degree in 1..=degrees {
    driver.on_shaft(u16((driver.angle() + 1) % 360), u32(from_us + degree * us_per_degree))
  }
}

test "a wheel that's flung at 4,000 stitches a minute is too fast to call a heel off" {
  var driver = copy just_heeled(Seam { stitches: 4, end_lock: 1 }).driver
  for degree in [1, 4, 8] { driver.on_shaft(u16(20 + degree), u32(degree * 41)) }
  expect driver.status() == :faulted(:missed_reverse)
}

test "flinging the wheel to the end lock before a called-off heel's reversal lands is a fault" {
  var driver = copy just_heeled(Seam { stitches: 4, end_lock: 1 }).driver
  fling(edit driver, 5, 200)
  expect driver.status() == :paused
  fling(edit driver, 40, 41, from_us: 1000)
  expect driver.status() == :faulted(:missed_reverse)
}

// How far from its own stitch the feed turned, in a seam of `count`. It has only just done so.
fn last_miss(machine: Machine, seam: Seam, count: Int) -> Int {
  var stitches = List<Int>()
  if seam.start_lock > 0 { stitches += [seam.start_lock, 2 * seam.start_lock] }
  if seam.end_lock > 0 {
    stitches += [count - 2 * seam.end_lock, count - seam.end_lock]
  }

  at = machine.reverse.strokes.size - 1
  degrees_since = (machine.angle() - machine.reverse.strokes[at].angle).floor_mod(360)
  ((machine.stitches - stitches[at]) * 360 + machine.angle() - degrees_since).abs()
}

fn expect_snagged_reversals_judged(model: Model, job: Job, snag_ms: SnagMs) {
  count = job.seam().stitches else job.seam().shortest()
  seam = Seam { ..job.seam(), stitches: count }
  var sound = model.ready(seam)
  while not sew(edit sound, floored, 2ms) {
    // A copy snags at each of these times that a command is on its way.
    if sound.driver.outputs().reverse == sound.reverse.is_on { continue }

    var machine = copy sound, worst_miss = 0
    machine.trouble = :jammed
    for ms in 0..20_000 {
      if machine.driver.status() != :sewing { break }
      if ms == snag_ms { machine.trouble = none }

      was_on = machine.reverse.is_on
      machine.hold(floored, 1ms)
      if machine.reverse.is_on != was_on {
        worst_miss = max(worst_miss, last_miss(machine, seam, count))
      }
    }

    if machine.driver.status() == :faulted(:stalled) { continue }
    outcome = finish(edit machine, seam).outcome

    // Jitter can time a reading on the wrong side of the solenoid's stroke.
    doubt = if model.jitter > 0 { 1 } else { 0 }
    if outcome == :finished {
      expect worst_miss <= cloth_degrees + doubt
    } else {
      expect outcome == :faulted(:missed_reverse) and worst_miss > cloth_degrees - doubt
    }
  }
}

test "a snag is a missed reversal just if the feed turns over 70 degrees from its stitch" (
  model: Model,
  job: Job,
  snag_ms: SnagMs,
) {
  expect_snagged_reversals_judged(model, job, snag_ms)
}

test "a snag that turns the feed in the cloth, but a stitch too soon, is a missed reversal" {
  model = Model {
    top: 1,
    lock: 4,
    creep: 0,
    speedup: 0,
    brake: 1,
    delay: 4,
    jitter: 0,
    jitter_seed: 0,
    starts_at: 0,
    head: none,
  }

  job = Job { extra: 20, start_lock: 1, end_lock: 1, needle: :down, trim: false }
  expect_snagged_reversals_judged(model, job, 1)
}
