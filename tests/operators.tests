// Generated operators, on generated machines. The simulator and `pattern` say what's right.
import ../needle { Fault, Needle, Seam, Settings, StitchRecord }
import ../simulator { Machine, cloth_degrees, floored, heeled, released }
import ./models { Model }
import ./rig { come_to_rest, only_record, pattern, rests_near, trimmed_safely, worst_reversal }

pub type Lock = Int where 0 <= it <= 3
pub type Extra = Int where 0 <= it <= 30

// A generated seam without sides. It has `extra` stitches more than its locks need, or is free.
pub data Job { extra: Extra?, start_lock: Lock, end_lock: Lock, needle: Needle, trim: Bool }

pub fn Job.seam(self) -> Seam {
  seam = Seam { start_lock: @start_lock, end_lock: @end_lock, needle: @needle, trim: @trim }
  extra = @extra else return seam
  Seam { ..seam, stitches: seam.shortest() + extra }
}

// Each move holds the pedal in one place for a time.
pub type Pedal = heel | release | light | half | floor
pub type Time = blip | short | medium | long
pub type Moves = List<(Pedal, Time)> where it.size <= 10

pub table reading(pedal: Pedal) -> u16 {
  :heel    => heeled
  :release => released
  :light   => 340
  :half    => 640
  :floor   => floored
}

pub table duration(time: Time) -> Duration {
  :blip   => 3ms
  :short  => 17ms
  :medium => 71ms
  :long   => 233ms
}

// How long a seam is sewn for before a test disturbs it.
pub type SewnMs = Int where 0 <= it <= 600

// Holds the pedal until the seam has a record, and says whether it has.
pub fn sew(edit machine: Machine, pedal: u16, time: Duration) -> Bool {
  for _ in 0..time.ms() {
    if machine.records.is_empty() { machine.hold(pedal, 1ms) }
  }

  not machine.records.is_empty()
}

// Starts a seam, makes the moves, and then ends it if they didn't.
pub fn operate(edit machine: Machine, seam: Seam, moves: Moves) -> StitchRecord {
  machine.hold(floored, 6ms)
  for (pedal, time) in moves { _ = sew(edit machine, reading(pedal), duration(time)) }
  finish(edit machine, seam)
}

// Floors a counted seam to its end, or heels a free one.
pub fn finish(edit machine: Machine, seam: Seam) -> StitchRecord {
  expect sew(edit machine, if seam.stitches is none { heeled } else { floored }, 20s)

  machine.hold(released, 300ms)
  expect machine.records.size == 1
  machine.records[0]
}

pub fn end_angle(settings: Settings, seam: Seam) -> Int {
  if seam.trim or seam.needle == :up { settings.needle_up } else { settings.needle_down }
}

pub fn expect_good_seam(machine: Machine, settings: Settings, seam: Seam, was_heeled: Bool) {
  record = only_record(machine)
  expect record.seam == seam
  if seam.stitches is some(count) and record.stitches != count {
    expect record.outcome == :abandoned and record.stitches < count
    expect was_heeled
  } else {
    expect record.outcome == :finished
  }

  expect machine.cloth == pattern(seam, record.stitches)
  expect record.reversed == seam.start_lock + seam.end_lock
  expect worst_reversal(machine) < cloth_degrees and not machine.reverse.is_on
  expect rests_near(machine, end_angle(settings, seam), settings.stop_tolerance)
  expect record.is_trimmed == seam.trim and trimmed_safely(machine, settings.trimmer)
  expect machine.trimmer.strokes.size == if seam.trim { 2 } else { 0 }
}

// Several seams in a row, in which the operator also uses the handwheel and selects other seams.

type Turn = Int where -100 <= it <= 800
type Action = pedal(Pedal, Time) | wheel(Turn) | let_go | select(Job) | push
type Actions = List<Action> where it.size <= 8

// The wheel is turned first, to get the cloth under the needle. With no job, the seam is the last
// one that was selected.
data Piece { wheel: Turn, job: Job?, actions: Actions }
type Pieces = List<Piece> where 2 <= it.size <= 4

// Pauses the seam and turns the wheel, unless the seam ends first. Returns the faults that this
// gives the driver cause for.
fn turn_in_pause(edit machine: Machine, settings: Settings, seam: Seam, turn: Turn) -> List<Fault> {
  _ = sew(edit machine, released, 1ms)
  come_to_rest(edit machine)
  if machine.driver.status() != :paused { return [] }

  machine.turn_handwheel(turn)
  expect machine.trimmer.strokes.is_empty()

  var causes = List<Fault>()
  if machine.degrees_back() > 90 { causes.push(:ran_backward) }
  count = seam.stitches else return causes

  furthest_angle = (machine.angle() + machine.degrees_back()) % 360
  past_last = (machine.cloth.size - count) * 360 + furthest_angle
  if past_last > end_angle(settings, seam) + settings.stop_tolerance { causes.push(:missed_stop) }
  if seam.trim and past_last >= settings.trimmer.permitted_from { causes.push(:missed_trim) }
  causes
}

test "seam after seam comes out right, unless the handwheel gives cause for a fault" (
  model: Model,
  first: Job,
  pieces: Pieces,
) {
  settings = model.settings()
  var selected = first.seam(), machine = model.ready(selected), rest = model.starts_at
  for piece in pieces {
    machine.turn_handwheel(piece.wheel)
    machine.change_cloth()
    if piece.job is some(job) {
      selected = job.seam()
      machine.driver.select(selected)
    }

    seam = selected
    has_hand = 4 < (machine.driver.angle() - rest).abs() < 356 or piece.wheel > 4
    machine.hold(released, if has_hand { 250ms } else { 50ms })
    machine.hold(floored, 6ms)
    expect machine.driver.status() == :sewing

    var causes = List<Fault>()
    for action in piece.actions {
      match action {
        :pedal(pedal, time) => _ = sew(edit machine, reading(pedal), duration(time))
        :wheel(turn) => causes += turn_in_pause(edit machine, settings, seam, turn)
        :push => _ = machine.driver.on_button()
        :let_go => _ = sew(edit machine, released, 250ms)
        :select(job) => {
          selected = job.seam()
          machine.driver.select(selected)
        }
      }
    }

    if machine.driver.status() == :paused { machine.hold(released, 250ms) }
    record = finish(edit machine, seam)
    rest = record.stop_angle
    if record.outcome is :faulted(fault) {
      expect causes.has(fault) and record.stitches == machine.cloth.size
      expect trimmed_safely(machine, settings.trimmer) and machine.driver.clear_fault()
    } else {
      was_heeled = piece.actions.any(action => action is :pedal(:heel, _))
      expect_good_seam(machine, settings, seam, was_heeled)
    }
  }
}
