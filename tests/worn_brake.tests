// A brake that's weaker than its setting.
import ../needle { Seam, Settings }
import ../simulator { Mechanics, cloth_degrees, floored, heeled, released }
import ./helpers/models { Model }
import ./helpers/operators { Job, Moves, finish, operate }
import ./helpers/rig {
  hold_until_coasting, only_record, pattern, ready, trimmed_safely, worst_reversal,
}

test "a worn brake that overruns the end or a pause is a fault" {
  var machine = ready(Seam { stitches: 40 }, mechanics: Mechanics { braking: 20_000.0 })
  machine.hold(floored, each(300ms, 1s))
  machine.hold(released, 1s)
  record = only_record(machine)
  expect record.outcome == :faulted(:missed_stop) and record.stitches == machine.stitches
}

test "a sensor that dies as a worn brake overruns the end doesn't make that a stop" {
  braking = each(18_000.0, 20_000.0, 22_000.0, 24_000.0)
  var machine = ready(Seam { stitches: 40 }, mechanics: Mechanics { braking })
  machine.hold(floored, 10ms)
  hold_until_coasting(edit machine, floored)
  machine.trouble = :dead_sensor
  machine.hold(floored, 1s)
  expect machine.stitches > 40 and only_record(machine).outcome == :faulted(:missed_stop)
}

test "a stitch that the shaft creeps into, after it seems still, is a fault and is counted" {
  var machine = ready(Seam { stitches: 3, needle: :up }, Settings { needle_up: each(240, 351) })
  machine.hold(floored, 10ms)
  hold_until_coasting(edit machine, floored)

  // The wheel stands in for a worn brake's coast, so that it ends just short of the next stitch.
  machine.trouble = :jammed
  machine.turn_handwheel(359 - machine.angle())
  machine.hold(released, 90ms)
  machine.turn_handwheel(1)
  machine.hold(released, 10ms)

  record = only_record(machine)
  expect record.outcome == :faulted(:missed_stop) and record.stitches == machine.stitches == 4
}

type Percent = Int where 50 <= it <= 110

test "a worn brake never gives a wrong count or an unsafe trim without a fault" (
  model: Model,
  job: Job,
  moves: Moves,
  brake: Percent,
) {
  (settings, seam) = (model.settings(), job.seam())
  var machine = model.ready(seam)
  machine.mechanics.braking = F64(settings.braking * brake) / 100.0
  record = operate(edit machine, seam, moves)

  expect record.stitches == machine.stitches and trimmed_safely(machine, settings.trimmer)
  if record.outcome == :finished {
    expect seam.stitches is none or seam.stitches == machine.stitches
    expect machine.cloth == pattern(seam, record.stitches)
    expect worst_reversal(machine) < cloth_degrees
  }
}

test "jitter doesn't let the trimmer fire on a worn brake that's just over the safe speed" {
  model = Model {
    top: 0,
    lock: 1,
    creep: 0,
    speedup: 2,
    brake: 2,
    delay: 0,
    jitter: 4,
    jitter_seed: 12,
    starts_at: 9,
    head: none,
  }

  seam = Seam { start_lock: 2, end_lock: 3, trim: true }
  var machine = model.ready(seam)
  machine.mechanics.braking = 16_000.0
  record = operate(edit machine, seam, [(:heel, :blip), (:light, :blip), (:release, :medium)])
  expect machine.trimmer.strokes == [] and record.outcome == :faulted(:missed_trim)
}

test "a sensor that dies as the motor is switched off doesn't hide a worn brake's overrun" (
  model: Model,
  job: Job,
  brake: Percent,
) {
  (settings, seam) = (model.settings(), job.seam())
  var machine = model.ready(seam)
  machine.mechanics.braking = F64(settings.braking * brake) / 100.0
  machine.hold(floored, 10ms)
  for ms in 0..20_000 {
    if machine.driver.outputs().motor == 0 { break }
    machine.hold(if ms > 300 and seam.stitches is none { heeled } else { floored }, 1ms)
  }

  machine.trouble = :dead_sensor
  record = finish(edit machine, seam)

  // Some heads stop just short of a stitch. A worn brake can overrun that from the creep speed, and
  // then the readings are the same as a sound machine's.
  most_unseen = if model.head is none { 0 } else { 1 }
  expect record.outcome is :faulted(_) or 0 <= machine.stitches - record.stitches <= most_unseen
}
