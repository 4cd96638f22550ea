// A shaft sensor whose times aren't exact.
import ../needle { Driver, Seam, Settings, Trimmer }
import ../simulator { Mechanics, cloth_degrees, floored }
import ./helpers/rig { most_jitter_us, only_record, pattern, ready, trimmed_safely, worst_reversal }

const hem = Seam { stitches: 100, start_lock: 3, end_lock: 3, trim: true }

test "jitter isn't taken for a runaway" {
  top_speed = each(5000, 9000)
  mechanics = Mechanics { jitter_us: each(u16(8), most_jitter_us), jitter_seed: u64(each(0..10)) }
  var machine = ready(hem, Settings { top_speed }, mechanics)
  machine.hold(floored, 3s)

  record = only_record(machine)
  expect record.outcome == :finished and machine.cloth == pattern(hem, 100)
  expect (record.peak_speed - top_speed).abs() <= top_speed / 20
  expect trimmed_safely(machine)
}

test "jitter doesn't make a slow solenoid turn the feed with the needle out of the cloth" {
  reverse_delay_us = 30_000
  settings = Settings {
    lock_speed: 3000,
    creep_speed: 150,
    acceleration: 10_000,
    braking: 10_000,
    reverse_delay_us,
  }

  (jitter_us, jitter_seed) = (each(u16(6), most_jitter_us), u64(each(0..10)))
  var machine = ready(hem, settings, Mechanics { reverse_delay_us, jitter_us, jitter_seed })
  machine.hold(floored, 3s)
  expect only_record(machine).outcome == :finished and machine.cloth == pattern(hem, 100)
  expect worst_reversal(machine) < cloth_degrees
}

test "a runaway is caught near a quarter over the top speed, with jitter or without" {
  (jitter_us, margin) = each((u16(0), 60.0), (most_jitter_us, 300.0))
  var machine = ready(mechanics: Mechanics { jitter_us, jitter_seed: u64(each(0..10)) })
  machine.hold(floored, 400ms)
  machine.trouble = :runaway
  while machine.driver.status() == :sewing { machine.hold(floored, 1ms) }
  expect machine.driver.status() == :faulted(:too_fast) and (machine.speed - 6250.0).abs() <= margin
}

test "jitter doesn't make the motor brake early" {
  seam = Seam { stitches: 100 }
  var exact = ready(seam)
  mechanics = Mechanics { jitter_us: most_jitter_us, jitter_seed: u64(each(0..10)) }
  var jittery = ready(seam, mechanics: mechanics)
  for _ in 0..1500 {
    exact.hold(floored, 1ms)
    jittery.hold(floored, 1ms)

    // Braking changes the speed by 30 a millisecond.
    expect (jittery.driver.outputs().motor - exact.driver.outputs().motor).abs() <= 30
  }

  expect only_record(jittery).outcome == :finished
}

fn fast_creep(safe_speed: Int) -> Settings {
  Settings {
    creep_speed: 1700,
    braking: 200_000,
    motor_delay_us: 1000,
    reverse_delay_us: 0,
    needle_down: 44,
    stop_tolerance: 44,
    trimmer: Trimmer {
      safe_speed,
      permitted_from: 89,
      permitted_to: 340,
      engage_at: 89,
      delay_us: 0,
    },
  }
}

test "settings are refused if jitter could make their creep speed too fast to trim" {
  expect Driver(fast_creep(each(2125, 2136)), hem, 240) fails :no_room_for_jitter
}

test "the lowest safe speed that's accepted for a creep speed of 1,700 does trim" {
  mechanics = Mechanics {
    braking: 220_000.0,
    motor_delay_us: 1000.0,
    trimmer_delay_us: 0,
    jitter_us: most_jitter_us,
    jitter_seed: u64(each(0..10)),
  }

  var machine = ready(Seam { stitches: 5, trim: true }, fast_creep(2137), mechanics)
  machine.hold(floored, 1s)
  expect only_record(machine).outcome == :finished
}
