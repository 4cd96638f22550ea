// The reversals that lock a seam's ends.
import ../needle { Driver, Needle, Seam, SeamTooShort, Settings, Trimmer }
import ../simulator { Mechanics, cloth_degrees, floored, heeled, released }
import ./helpers/rig { come_to_rest, only_record, pattern, ready, worst_reversal }

const locked = Seam { stitches: 30, start_lock: 3, end_lock: 4 }

test "a seam is locked at both ends, at the lock speed" {
  var machine = ready(locked)
  machine.hold(floored, 2s)
  expect machine.cloth == ">>><<<>>>>>>>>>>>>>>>><<<<>>>>"
  expect only_record(machine).reversed == 7 and only_record(machine).peak_speed > 4000
  expect machine.reverse.strokes.size == 4
  expect machine.reverse.strokes.all(stroke => stroke.speed <= 1810.0)
}

test "the solenoid lands at the bottom of a stitch, whatever its delay and the speed" {
  // This start lock is long enough for the speed to be steady before it turns back.
  seam = Seam { ..locked, start_lock: 5 }
  reverse_delay_us = each(0, 8000, 22_000)
  settings = Settings { reverse_delay_us, lock_speed: each(600, 1800, 2500) }
  var machine = ready(seam, settings, Mechanics { reverse_delay_us, cloth_drag: 0.0 })
  machine.hold(floored, 3s)
  expect machine.reverse.strokes.size == 4 and worst_reversal(machine) <= 10
}

test "a solenoid that's fired while the shaft speeds up lands late, but in the cloth" {
  settings = Settings { reverse_delay_us: 22_000, lock_speed: 2500 }
  var machine = ready(locked, settings, Mechanics { reverse_delay_us: 22_000, cloth_drag: 0.0 })
  machine.hold(floored, 3s)
  expect machine.reverse.strokes.size == 4 and 10 < worst_reversal(machine) <= 45
}

test "without the advance, the solenoid would land with the needle out of the cloth" {
  var machine = ready(locked, Settings { reverse_delay_us: 0 })
  machine.hold(floored, 2s)
  expect worst_reversal(machine) > cloth_degrees
}

test "the shortest seam for its locks is sewn, and a shorter one is refused" {
  (start_lock, end_lock, shortest) = each((1, 0, 2), (0, 1, 3), (1, 1, 5), (4, 3, 17))
  seam = Seam { stitches: shortest, start_lock, end_lock }
  var machine = ready(seam)
  too_short = Seam { ..seam, stitches: shortest - 1 }
  expect machine.driver.select(too_short) fails SeamTooShort { .. }

  machine.hold(floored, 2s)
  expect machine.cloth == pattern(seam, shortest) and worst_reversal(machine) < cloth_degrees
}

test "a pause anywhere leaves the locks as they should be" {
  seam = Seam { stitches: 12, start_lock: 2, end_lock: 2, needle: each(Needle.all) }
  for ms in 10..480 by 11 {
    var machine = ready(seam)
    machine.hold(floored, Duration.from_ms(ms))
    machine.hold(released, 300ms)
    if machine.records.is_empty() { machine.hold(floored, 700ms) }
    expect machine.cloth == ">><<>>>><<>>" and machine.reverse.strokes.size == 4
    expect worst_reversal(machine) < cloth_degrees
  }
}

test "a heel at any time ends a free seam with both locks whole" {
  seam = Seam { start_lock: 2, end_lock: each(1, 3) }
  for ms in 10..500 by 11 {
    var machine = ready(seam)
    machine.hold(floored, Duration.from_ms(ms))
    machine.hold(heeled, 10ms)
    machine.hold(released, 700ms)
    expect only_record(machine).outcome == :finished
    expect machine.cloth == pattern(seam, machine.stitches)
    expect worst_reversal(machine) < cloth_degrees
  }
}

test "from a pause with the needle down, the end lock turns back at once" {
  seam = Seam { end_lock: 3 }
  var machine = ready(seam)
  machine.hold(floored, 300ms)
  machine.hold(released, 300ms)
  stitches = machine.stitches

  machine.hold(heeled, 600ms)
  expect machine.cloth == pattern(seam, stitches + 6) and machine.reverse.strokes[0].speed == 0.0
}

test "from a needle-down stop that's out of the cloth, the end lock waits for the next stitch" {
  seam = Seam { end_lock: 3 }
  trimmer = Trimmer { permitted_from: 210, engage_at: 250, release_at: 290, permitted_to: 320 }
  var machine = ready(seam, Settings { needle_down: each(75, 200), needle_up: 330, trimmer })
  machine.hold(floored, 300ms)
  machine.hold(released, 400ms)
  stitches = machine.stitches

  machine.hold(heeled, 800ms)
  expect machine.cloth == pattern(seam, stitches + 7) and worst_reversal(machine) < cloth_degrees
}

// A machine that only creeps, and whose settings allow for a brake that takes 44 degrees to stop.
fn creeping(speed: Int, reverse_delay_us: Int, needle_up: Int) -> Settings {
  Settings {
    top_speed: speed,
    creep_speed: speed,
    lock_speed: speed,
    acceleration: 1000,
    braking: max(1000, (3 * speed * speed).ceil_div(43)),
    reverse_delay_us,
    needle_down: 44,
    needle_up,
    stop_tolerance: 44,
    trimmer: Trimmer { permitted_from: 90, engage_at: 120 },
  }
}

// Pauses with the needle up before each stitch of a lock, with a brake that's far better than that.
fn worst_reversal_in_pauses(settings: Settings) -> Int {
  mechanics = Mechanics { reverse_delay_us: settings.reverse_delay_us }
  var machine = ready(Seam { start_lock: 1, needle: :up }, settings, mechanics)
  for _ in 0..3 {
    machine.hold(floored, 10ms)
    come_to_rest(edit machine)
    machine.hold(released, 100ms)
  }

  expect machine.reverse.strokes.size == 2
  worst_reversal(machine)
}

test "a solenoid so slow that a pause would turn the feed out of the cloth is refused" {
  expect Driver(creeping(156, 97_000, 315), Seam {}, 0) fails :reverse_too_slow
  expect worst_reversal_in_pauses(creeping(156, 80_000, 315)) < cloth_degrees
  expect worst_reversal_in_pauses(creeping(156, 97_000, 300)) < cloth_degrees
}

type SlowSpeed = Int where 100 <= it <= 200
type SlowDelayMs = Int where 60 <= it <= 100

test "no accepted solenoid turns the feed out of the cloth, wherever a pause stops" (
  speed: SlowSpeed,
  delay_ms: SlowDelayMs,
) {
  for needle_up in 235..=315 by 8 {
    settings = creeping(speed, delay_ms * 1000, needle_up)
    _ = Driver(settings, Seam {}, 0) catch :reverse_too_slow { continue }
    expect worst_reversal_in_pauses(settings) < cloth_degrees
  }
}

test "a fault in a lock lets go of the reverse solenoid" {
  var machine = ready(locked)
  machine.hold(floored, 150ms)
  expect machine.reverse.is_on
  machine.hold(0, 25ms)
  expect not machine.reverse.is_on
}
