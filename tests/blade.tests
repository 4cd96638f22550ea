// The blade itself, on generated machines with slow trimmers, slow motors and short cuts.
import ../needle { Needle, Seam, Settings, Trimmer }
import ../simulator { Machine, Mechanics, floored, heeled, released }
import ./helpers/models { Grade, SnagMs, degrees_in, mechanics_for }
import ./helpers/rig { come_to_rest, has_cut, most_jitter_us, only_record, ready, trimmed_safely }

// For `lead`, `cut` and `room`, 0 is about the least that's accepted.
data Cutter {
  creep: Grade,
  speedup: Grade,
  torque: Grade,
  motor_delay: Grade,
  delay: Grade,
  lead: Grade,
  cut: Grade,
  room: Grade,
  stops_soon: Bool,
  jitter_seed: u64,
}

fn Cutter.settings(self) -> Settings {
  creep_speed = [250, 200, 150, 120, 100][@creep]
  acceleration = [1000, 1999, 5000, 25_000, 200_000][@speedup]
  motor_delay_us = [4000, 500, 2000, 8000, 20_000][@motor_delay]
  delay_us = [100_000, 40_000, 25_000, 12_000, 0][@delay]
  safe_speed = (creep_speed * 5).ceil_div(4)
  stop_tolerance = max(8, degrees_in(motor_delay_us, creep_speed))

  permitted_from = 2 * stop_tolerance + 1
  engage_at = permitted_from + degrees_in(delay_us, safe_speed) + 2 * @lead
  release_at = engage_at + 4 + degrees_in(delay_us, safe_speed / 16) + 5 * @cut
  permitted_to = release_at + degrees_in(11_000, safe_speed) + 5 * @room
  Settings {
    creep_speed,
    acceleration,
    motor_delay_us,
    reverse_delay_us: 0,
    needle_down: stop_tolerance,
    needle_up: if @stops_soon { release_at + stop_tolerance } else { 359 - stop_tolerance },
    stop_tolerance,
    trimmer: Trimmer { safe_speed, permitted_from, permitted_to, engage_at, release_at, delay_us },
  }
}

// A sound machine, paused on the seam's first stitch.
fn Cutter.paused(self, seam: Seam) -> Machine {
  settings = @settings()
  mechanics = Mechanics {
    ..mechanics_for(settings),
    acceleration: F64(settings.acceleration) * [1.1, 1.5, 2.0, 4.0, 40.0][@torque],
    braking: F64(settings.braking) * 1.5,
    jitter_us: most_jitter_us,
    jitter_seed: @jitter_seed,
  }

  starts_at = if seam.needle == :up { settings.needle_up } else { 180 }
  var machine = ready(seam, settings, mechanics, starts_at)
  machine.hold(floored, 6ms)
  come_to_rest(edit machine)
  expect machine.driver.status() == :paused and machine.stitches == 1
  machine
}

fn expect_safe_blade_and_true_record(machine: Machine, trimmer: Trimmer) {
  expect trimmed_safely(machine, trimmer) and not machine.trimmer.is_on
  if only_record(machine).is_trimmed { expect has_cut(machine, trimmer) }
}

test "with no hand on the wheel, the blade makes a safe cut from any pause" (
  cutter: Cutter,
  needle: Needle,
  is_heeled: Bool,
) {
  var machine = cutter.paused(Seam { stitches: 2, trim: true, needle })
  machine.hold(if is_heeled { heeled } else { floored }, 2s)
  expect_safe_blade_and_true_record(machine, cutter.settings().trimmer)
  expect only_record(machine).outcome is not :faulted(_) and only_record(machine).is_trimmed
}

test "from wherever the wheel leaves the shaft, the blade makes a safe cut or the trim is missed" (
  cutter: Cutter,
) {
  settings = cutter.settings()
  var turned = cutter.paused(Seam { stitches: 2, trim: true })
  turned.turn_handwheel(355 - turned.angle())
  for _ in -5..settings.trimmer.release_at {
    var machine = copy turned
    machine.hold(released, 250ms)
    while machine.records.is_empty() { machine.hold(floored, 1ms) }

    expect_safe_blade_and_true_record(machine, settings.trimmer)
    record = only_record(machine)
    expect record.outcome == if record.is_trimmed { :finished } else { :faulted(:missed_trim) }

    // Only a motor that lags far behind its command has the blade fired for nothing.
    if not record.is_trimmed and settings.motor_delay_us <= 4000 {
      expect machine.trimmer.strokes == []
    }

    turned.turn_handwheel(1)
  }
}

fn expect_snagged_cuts_judged(cutter: Cutter, snag_ms: SnagMs) {
  var sound = cutter.paused(Seam { trim: true })
  while sound.records.is_empty() {
    var machine = copy sound
    machine.trouble = :jammed
    machine.hold(heeled, Duration.from_ms(snag_ms))
    machine.trouble = none
    while machine.records.is_empty() { machine.hold(heeled, 1ms) }

    expect_safe_blade_and_true_record(machine, cutter.settings().trimmer)
    sound.hold(heeled, 7ms)
  }
}

test "no snag puts the blade outside its angles, or gets a missed cut reported as a trim" (
  cutter: Cutter,
  snag_ms: SnagMs,
) {
  expect_snagged_cuts_judged(cutter, snag_ms)
}

const tightest = Cutter {
  creep: 0,
  speedup: 1,
  torque: 0,
  motor_delay: 0,
  delay: 0,
  lead: 0,
  cut: 0,
  room: 0,
  stops_soon: false,
  jitter_seed: 0,
}

test "the blade is safe if the shaft gets over a snag faster than the motor's command rises" {
  expect_snagged_cuts_judged(tightest, 1)
}

test "a snagged blade that comes out within the jitter of reaching the cut gets a true record" {
  cutter = Cutter { ..tightest, creep: 2, torque: 1, delay: 1, lead: 4, cut: 2, room: 1 }
  expect_snagged_cuts_judged(cutter, 11)
}
