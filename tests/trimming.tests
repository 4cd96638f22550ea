// The thread trimmer. blade.tests tries it on generated machines.
import ../needle { Needle, Seam, Settings, Trimmer }
import ../simulator { Machine, Mechanics, Trouble, floored, heeled, released }
import ./helpers/rig { has_cut, only_record, paused, ready, rests_near, trimmed_safely }

fn expect_clean_trim(machine: Machine) {
  [engage, release] = machine.trimmer.strokes else panic("the blade should move twice")
  expect (engage.angle - 70).abs() <= 4 and (release.angle - 190).abs() <= 4
  expect trimmed_safely(machine) and rests_near(machine, 240)
  expect only_record(machine).outcome == :finished and only_record(machine).is_trimmed
}

test "a counted seam is trimmed after its last stitch, and stops with the needle up" {
  count = each(1, 2, 9, 40)
  var machine = ready(Seam { stitches: count, trim: true })
  machine.hold(floored, 1s)
  expect_clean_trim(machine)
  expect machine.stitches == count
}

test "the blade lands at the same angles, whatever its delay and the speed" {
  delay_us = each(0, 8000, 16_000)
  settings = Settings { creep_speed: each(100, 250), trimmer: Trimmer { delay_us } }
  seam = Seam { stitches: 10, trim: true }
  var machine = ready(seam, settings, Mechanics { trimmer_delay_us: delay_us })
  machine.hold(floored, 2s)
  expect_clean_trim(machine)
}

test "a hard brake that's still slowing at the last stitch doesn't miss the trim" {
  trimmer = Trimmer { permitted_from: 40 }
  settings = Settings { braking: 200_000, motor_delay_us: 500, reverse_delay_us: 0, trimmer }
  mechanics = Mechanics { braking: 220_000.0, motor_delay_us: 500.0 }
  var machine = ready(Seam { stitches: 20, trim: true }, settings, mechanics)
  machine.hold(floored, 1s)
  expect_clean_trim(machine)
}

test "a heel at any time ends a free seam with a trim" {
  seam = Seam { trim: true, end_lock: each(0, 1) }
  for ms in 10..400 by 11 {
    var machine = ready(seam)
    machine.hold(floored, Duration.from_ms(ms))
    machine.hold(heeled, 900ms)
    expect_clean_trim(machine)
  }
}

test "a pause doesn't trim, and a trim from one takes a stitch only if the needle is up" {
  (needle, more) = each((Needle.down, 0), (Needle.up, 1))
  var machine = ready(Seam { trim: true, needle })
  machine.hold(floored, 200ms)
  machine.hold(released, 400ms)
  expect machine.trimmer.strokes.is_empty()

  stitches = machine.stitches
  machine.hold(heeled, 600ms)
  expect_clean_trim(machine)
  expect machine.stitches == stitches + more
}

test "a shaft that comes in too fast isn't trimmed" {
  seam = Seam { stitches: 40, trim: true }
  var machine = ready(seam, mechanics: Mechanics { braking: each(20_000.0, 28_000.0) })
  machine.hold(floored, 2s)
  expect machine.trimmer.strokes.is_empty() and not only_record(machine).is_trimmed
  expect only_record(machine).outcome == :faulted(:missed_trim)
}

test "the handwheel never fires the trimmer" {
  var machine = ready(Seam { stitches: 2, trim: true })
  machine.hold(floored, 30ms)
  machine.hold(released, 200ms)
  machine.turn_handwheel(each(460, 580))
  machine.hold(released, 250ms)
  machine.hold(floored, 500ms)
  expect machine.trimmer.strokes.is_empty()
  expect only_record(machine).outcome == :faulted(:missed_trim)
}

type Start = press | heel | push

// Takes a seam of 2 that's paused on its first stitch, and leaves the wheel at this angle of the
// second, after turning it back from `overshoot` degrees further on. Then sews the seam to its end.
fn finish_from(edit machine: Machine, angle: Int, start: Start, overshoot: Int = 0) {
  machine.turn_handwheel(360 + angle + overshoot - machine.angle())
  machine.turn_handwheel(-overshoot)
  machine.hold(released, 1s)
  match start {
    :press => machine.hold(floored, 1s)
    :heel => machine.hold(heeled, 1s)
    :push => {
      expect machine.driver.on_button()
      machine.hold(released, 1s)
    }
  }
}

fn expect_trim_or_no_stroke(machine: Machine, trims: Bool) {
  record = only_record(machine)
  expect record.outcome == if trims { :finished } else { :faulted(:missed_trim) }
  expect record.is_trimmed == trims and record.stitches == 2
  expect machine.trimmer.strokes.size == (if trims { 2 } else { 0 }) and trimmed_safely(machine)
}

test "a wheel that's left at the start of the cut doesn't lose the trim" {
  angle = each(68, 69, 70, 72, 73, 100)
  var machine = paused(Seam { stitches: 2, trim: true })
  finish_from(edit machine, angle, each(Start.all))
  expect_trim_or_no_stroke(machine, trims: angle <= 72)
}

test "a seam is trimmed from every angle up to 72 and no later, however the wheel got there" {
  (start, overshoot) = (each(Start.all), each(0, 1, 8, 9))
  resting = paused(Seam { stitches: 2, trim: true })
  for angle in -10..=100 {
    var machine = copy resting
    finish_from(edit machine, angle, start, overshoot)
    expect_trim_or_no_stroke(machine, trims: angle <= 72)
  }
}

test "a press while the wheel is turning through the cut doesn't make the rest of it a trim" {
  // This motor takes over from the wheel before the shaft counts as still.
  settings = Settings { acceleration: 200_000, motor_delay_us: 500, reverse_delay_us: 0 }
  mechanics = Mechanics { acceleration: 220_000.0, motor_delay_us: 500.0 }
  var machine = ready(Seam { stitches: 2, trim: true }, settings, mechanics)
  machine.hold(floored, 10ms)
  machine.hold(released, 200ms)
  expect machine.stitches == 1 and machine.driver.status() == :paused

  // The last 4 degrees are too few to be taken for a hand.
  machine.turn_handwheel(356 + each(172, 120, 80) - machine.angle())
  machine.hold(released, 250ms)
  machine.turn_handwheel(4)
  machine.hold(floored, 500ms)
  expect machine.trimmer.strokes == [] and not only_record(machine).is_trimmed
  expect only_record(machine).outcome == :faulted(:missed_trim)
}

test "if the shaft jams or the sensor dies in a cut, the blade is out within its angles" {
  trouble = each(Trouble.jammed, Trouble.dead_sensor)
  for ms in 0..100 by 3 {
    var machine = ready(Seam { stitches: 3, trim: true })
    while not machine.driver.outputs().trimmer { machine.hold(floored, 1ms) }
    machine.hold(floored, Duration.from_ms(ms))
    machine.trouble = trouble
    machine.hold(floored, 200ms)
    expect machine.trimmer.strokes.size == 2 and trimmed_safely(machine)
    expect only_record(machine).outcome == :faulted(:missed_trim)
  }
}

test "a runaway just after the trimmer goes off is a missed trim, if it passes the safe speed" {
  (time, is_safe) = each((12ms, false), (10ms, false), (4ms, true))
  var machine = ready(Seam { stitches: 5, trim: true })
  while not machine.driver.outputs().trimmer { machine.hold(floored, 1ms) }
  while machine.driver.outputs().trimmer { machine.hold(floored, 1ms) }
  machine.trouble = :runaway
  machine.hold(floored, time)
  machine.trouble = none
  machine.hold(floored, 1s)

  record = only_record(machine)
  expect record.outcome == if is_safe { :finished } else { :faulted(:missed_trim) }
  expect record.is_trimmed == is_safe and trimmed_safely(machine) == is_safe
}

test "the seam after a fault in a cut can't start while a slow blade is still in" {
  trimmer = Trimmer { safe_speed: 125, engage_at: 110, delay_us: 100_000 }
  mechanics = Mechanics { trimmer_delay_us: 100_000 }
  seam = Seam { stitches: 5, trim: true }
  var machine = ready(seam, Settings { creep_speed: 100, trimmer }, mechanics)
  while not machine.trimmer.is_on { machine.hold(floored, 1ms) }
  machine.driver.on_shaft(999, 0)
  while machine.driver.status() != :ready {
    machine.hold(released, 1ms)
    _ = machine.driver.clear_fault()
  }

  machine.hold(floored, 100ms)
  expect machine.trimmer.strokes.size == 2 and trimmed_safely(machine, trimmer)
}

test "a slow trimmer isn't fired if the wheel has left it no room" {
  settings = Settings { creep_speed: 250, trimmer: Trimmer { engage_at: 170, delay_us: 40_000 } }
  seam = Seam { stitches: 2, trim: true }
  var machine = paused(seam, settings, Mechanics { trimmer_delay_us: 40_000 })
  finish_from(edit machine, each(168, 140), each(Start.all))
  expect_trim_or_no_stroke(machine, trims: false)
}

test "a slow trimmer makes its cut while a slow motor is still speeding up" {
  trimmer = Trimmer {
    safe_speed: 313,
    permitted_from: 69,
    permitted_to: 295,
    engage_at: 257,
    release_at: 274,
    delay_us: 100_000,
  }

  settings = Settings {
    creep_speed: 250,
    acceleration: 1000,
    needle_down: 60,
    needle_up: 335,
    trimmer,
  }

  var machine = ready(Seam { trim: true }, settings, Mechanics { trimmer_delay_us: 100_000 })
  machine.hold(floored, 30ms)
  machine.hold(released, 2s)
  machine.hold(heeled, 2s)
  expect has_cut(machine, trimmer) and trimmed_safely(machine, trimmer)
  expect only_record(machine).outcome == :finished and only_record(machine).is_trimmed
}
