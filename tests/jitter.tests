// A shaft sensor whose times aren't exact.
import ../needle { Seam, Settings }
import ../simulator { Mechanics, cloth_degrees, floored }
import ./rig { most_jitter_us, only_record, pattern, ready, trimmed_safely, worst_reversal }

const hem = Seam { stitches: 100, start_lock: 3, end_lock: 3, trim: true }

test "jitter isn't taken for a runaway" {
  top_speed = each(5000, 9000)
  mechanics = Mechanics { jitter_us: each(u16(8), most_jitter_us), jitter_seed: u64(each(0..10)) }
  var machine = ready(hem, Settings { top_speed }, mechanics)
  machine.hold(floored, 3s)

  record = only_record(machine)
  expect record.outcome == :finished and machine.cloth == pattern(hem, 100)
  expect (record.peak_speed - top_speed).abs() <= top_speed / 20
  expect trimmed_safely(machine)
}

test "jitter doesn't make a slow solenoid turn the feed with the needle out of the cloth" {
  reverse_delay_us = 30_000
  settings = Settings {
    lock_speed: 3000,
    creep_speed: 150,
    acceleration: 10_000,
    braking: 10_000,
    reverse_delay_us,
  }

  (jitter_us, jitter_seed) = (each(u16(6), most_jitter_us), u64(each(0..10)))
  var machine = ready(hem, settings, Mechanics { reverse_delay_us, jitter_us, jitter_seed })
  machine.hold(floored, 3s)
  expect only_record(machine).outcome == :finished and machine.cloth == pattern(hem, 100)
  expect worst_reversal(machine) < cloth_degrees
}

test "a runaway is caught near a quarter over the top speed, with jitter or without" {
  (jitter_us, margin) = each((u16(0), 60.0), (most_jitter_us, 300.0))
  var machine = ready(mechanics: Mechanics { jitter_us, jitter_seed: u64(each(0..10)) })
  machine.hold(floored, 400ms)
  machine.trouble = :runaway
  while machine.driver.status() == :sewing { machine.hold(floored, 1ms) }
  expect machine.driver.status() == :faulted(:too_fast) and (machine.speed - 6250.0).abs() <= margin
}

test "jitter doesn't make the motor brake early" {
  seam = Seam { stitches: 100 }
  var exact = ready(seam)
  mechanics = Mechanics { jitter_us: most_jitter_us, jitter_seed: u64(each(0..10)) }
  var jittery = ready(seam, mechanics: mechanics)
  for _ in 0..1500 {
    exact.hold(floored, 1ms)
    jittery.hold(floored, 1ms)

    // Braking changes the speed by 30 a millisecond.
    expect (jittery.driver.outputs().motor - exact.driver.outputs().motor).abs() <= 30
  }

  expect only_record(jittery).outcome == :finished
}
