// Generated operators, on generated machines. The simulator and `pattern` say what's right.
import ../needle { Needle, Seam, StitchRecord }
import ../simulator { Machine, cloth_degrees, floored, heeled, released }
import ./models { Model }
import ./rig { pattern, rests_near, trimmed_safely, worst_reversal }

type Lock = Int where 0 <= it <= 3
type Extra = Int where 0 <= it <= 30
data Job { extra: Extra?, start_lock: Lock, end_lock: Lock, needle: Needle, trim: Bool }

fn Job.seam(self) -> Seam {
  seam = Seam { start_lock: @start_lock, end_lock: @end_lock, needle: @needle, trim: @trim }
  extra = @extra else return seam
  Seam { ..seam, stitches: seam.shortest() + extra }
}

type Foot = heel | release | light | half | floor
type Time = blip | short | medium | long
type Moves = List<(Foot, Time)> where it.size <= 10

table reading(foot: Foot) -> u16 {
  :heel    => heeled
  :release => released
  :light   => 340
  :half    => 640
  :floor   => floored
}

table duration(time: Time) -> Duration {
  :blip   => 3ms
  :short  => 17ms
  :medium => 71ms
  :long   => 233ms
}

// Holds the pedal until the seam has a record, and says whether it has.
fn sew(edit machine: Machine, pedal: u16, time: Duration) -> Bool {
  for _ in 0..time.ms() {
    if machine.records.is_empty() { machine.hold(pedal, 1ms) }
  }

  not machine.records.is_empty()
}

// Starts a seam, makes the moves, and then ends it if they didn't.
fn operate(edit machine: Machine, seam: Seam, moves: Moves) -> StitchRecord {
  machine.hold(floored, 6ms)
  for (foot, time) in moves { _ = sew(edit machine, reading(foot), duration(time)) }
  expect sew(edit machine, if seam.stitches is none { heeled } else { floored }, 20s)

  machine.hold(released, 300ms)
  expect machine.records.size == 1
  machine.records[0]
}

test "a sound machine sews what was asked, whatever the operator's foot does" (
  model: Model,
  job: Job,
  moves: Moves,
) {
  (settings, seam) = (model.settings(), job.seam())
  var machine = model.ready(seam)
  record = operate(edit machine, seam, moves)

  if seam.stitches is some(count) and record.stitches != count {
    expect record.outcome == :abandoned and record.stitches < count
    expect moves.any(((foot, _)) => foot == :heel)
  } else {
    expect record.outcome == :finished
  }

  expect machine.cloth == pattern(seam, record.stitches)
  expect record.reversed == seam.start_lock + seam.end_lock
  expect worst_reversal(machine) < cloth_degrees and not machine.reverse.is_on

  stop = if seam.trim or seam.needle == :up { settings.needle_up } else { settings.needle_down }
  expect rests_near(machine, stop, settings.stop_tolerance)
  expect record.is_trimmed == seam.trim and trimmed_safely(machine, settings.trimmer)
  expect machine.trimmer.strokes.size == if seam.trim { 2 } else { 0 }
}

type Percent = Int where 50 <= it <= 110

test "a worn brake never gives a wrong count or an unsafe trim without a fault" (
  model: Model,
  job: Job,
  moves: Moves,
  brake: Percent,
) {
  (settings, seam) = (model.settings(), job.seam())
  var machine = model.ready(seam)
  machine.mechanics.braking = F64(settings.braking * brake) / 100.0
  record = operate(edit machine, seam, moves)

  expect record.stitches == machine.stitches and trimmed_safely(machine, settings.trimmer)
  if record.outcome == :finished {
    expect seam.stitches is none or seam.stitches == machine.stitches
    expect machine.cloth == pattern(seam, record.stitches)
    expect worst_reversal(machine) < cloth_degrees
  }
}
