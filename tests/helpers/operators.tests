// Generated seams and moves of the pedal. The simulator and `pattern` say what's right.
import ../../needle { Needle, Seam, Settings, StitchRecord }
import ../../simulator { Machine, cloth_degrees, floored, heeled, released }
import ./rig { only_record, pattern, rests_near, trimmed_safely, worst_reversal }

pub type Lock = Int where 0 <= it <= 3
pub type Extra = Int where 0 <= it <= 30

// A generated seam without sides. It has `extra` stitches more than its locks need, or is free.
pub data Job { extra: Extra?, start_lock: Lock, end_lock: Lock, needle: Needle, trim: Bool }

pub fn Job.seam(self) -> Seam {
  seam = Seam { start_lock: @start_lock, end_lock: @end_lock, needle: @needle, trim: @trim }
  extra = @extra else return seam
  Seam { ..seam, stitches: seam.shortest() + extra }
}

// Each move holds the pedal in one place for a time.
pub type Pedal = heel | release | light | half | floor
pub type Time = blip | short | medium | long
pub type Moves = List<(Pedal, Time)> where it.size <= 10

pub table reading(pedal: Pedal) -> u16 {
  :heel    => heeled
  :release => released
  :light   => 340
  :half    => 640
  :floor   => floored
}

pub table duration(time: Time) -> Duration {
  :blip   => 3ms
  :short  => 17ms
  :medium => 71ms
  :long   => 233ms
}

// How long a seam is sewn for before a test disturbs it.
pub type SewnMs = Int where 0 <= it <= 600

// Holds the pedal until the seam has a record, and says whether it has.
pub fn sew(edit machine: Machine, pedal: u16, time: Duration) -> Bool {
  for _ in 0..time.ms() {
    if machine.records.is_empty() { machine.hold(pedal, 1ms) }
  }

  not machine.records.is_empty()
}

// Starts a seam, makes the moves, and then ends it if they didn't.
pub fn operate(edit machine: Machine, seam: Seam, moves: Moves) -> StitchRecord {
  machine.hold(floored, 6ms)
  for (pedal, time) in moves { _ = sew(edit machine, reading(pedal), duration(time)) }
  finish(edit machine, seam)
}

// Floors a counted seam to its end, or heels a free one.
pub fn finish(edit machine: Machine, seam: Seam) -> StitchRecord {
  expect sew(edit machine, if seam.stitches is none { heeled } else { floored }, 20s)

  machine.hold(released, 300ms)
  expect machine.records.size == 1
  machine.records[0]
}

pub fn end_angle(settings: Settings, seam: Seam) -> Int {
  if seam.trim or seam.needle == :up { settings.needle_up } else { settings.needle_down }
}

pub fn expect_good_seam(machine: Machine, settings: Settings, seam: Seam, was_heeled: Bool) {
  record = only_record(machine)
  expect record.seam == seam
  if seam.stitches is some(count) and record.stitches != count {
    expect record.outcome == :abandoned and record.stitches < count
    expect was_heeled
  } else {
    expect record.outcome == :finished
  }

  expect machine.cloth == pattern(seam, record.stitches)
  expect record.reversed == seam.start_lock + seam.end_lock
  expect worst_reversal(machine) < cloth_degrees and not machine.reverse.is_on
  expect rests_near(machine, end_angle(settings, seam), settings.stop_tolerance)
  expect record.is_trimmed == seam.trim and trimmed_safely(machine, settings.trimmer)
  expect machine.trimmer.strokes.size == if seam.trim { 2 } else { 0 }
}
