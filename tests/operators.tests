// Generated operators, on generated machines. The simulator and `pattern` say what's right.
import ../needle { Fault, Needle, Seam, Settings, StitchRecord }
import ../simulator { Machine, cloth_degrees, floored, heeled, released }
import ./models { Model, SnagMs }
import ./rig { come_to_rest, only_record, pattern, rests_near, trimmed_safely, worst_reversal }

pub type Lock = Int where 0 <= it <= 3
pub type Extra = Int where 0 <= it <= 30

// A generated seam without sides. It has `extra` stitches more than its locks need, or is free.
pub data Job { extra: Extra?, start_lock: Lock, end_lock: Lock, needle: Needle, trim: Bool }

pub fn Job.seam(self) -> Seam {
  seam = Seam { start_lock: @start_lock, end_lock: @end_lock, needle: @needle, trim: @trim }
  extra = @extra else return seam
  Seam { ..seam, stitches: seam.shortest() + extra }
}

// Each move holds the pedal in one place for a time.
pub type Pedal = heel | release | light | half | floor
pub type Time = blip | short | medium | long
pub type Moves = List<(Pedal, Time)> where it.size <= 10

pub table reading(pedal: Pedal) -> u16 {
  :heel    => heeled
  :release => released
  :light   => 340
  :half    => 640
  :floor   => floored
}

pub table duration(time: Time) -> Duration {
  :blip   => 3ms
  :short  => 17ms
  :medium => 71ms
  :long   => 233ms
}

// How long a seam is sewn for before a test disturbs it.
pub type SewnMs = Int where 0 <= it <= 600

// Holds the pedal until the seam has a record, and says whether it has.
pub fn sew(edit machine: Machine, pedal: u16, time: Duration) -> Bool {
  for _ in 0..time.ms() {
    if machine.records.is_empty() { machine.hold(pedal, 1ms) }
  }

  not machine.records.is_empty()
}

// Starts a seam, makes the moves, and then ends it if they didn't.
pub fn operate(edit machine: Machine, seam: Seam, moves: Moves) -> StitchRecord {
  machine.hold(floored, 6ms)
  for (pedal, time) in moves { _ = sew(edit machine, reading(pedal), duration(time)) }
  finish(edit machine, seam)
}

// Floors a counted seam to its end, or heels a free one.
pub fn finish(edit machine: Machine, seam: Seam) -> StitchRecord {
  expect sew(edit machine, if seam.stitches is none { heeled } else { floored }, 20s)

  machine.hold(released, 300ms)
  expect machine.records.size == 1
  machine.records[0]
}

pub fn end_angle(settings: Settings, seam: Seam) -> Int {
  if seam.trim or seam.needle == :up { settings.needle_up } else { settings.needle_down }
}

pub fn expect_good_seam(machine: Machine, settings: Settings, seam: Seam, was_heeled: Bool) {
  record = only_record(machine)
  expect record.seam == seam
  if seam.stitches is some(count) and record.stitches != count {
    expect record.outcome == :abandoned and record.stitches < count
    expect was_heeled
  } else {
    expect record.outcome == :finished
  }

  expect machine.cloth == pattern(seam, record.stitches)
  expect record.reversed == seam.start_lock + seam.end_lock
  expect worst_reversal(machine) < cloth_degrees and not machine.reverse.is_on
  expect rests_near(machine, end_angle(settings, seam), settings.stop_tolerance)
  expect record.is_trimmed == seam.trim and trimmed_safely(machine, settings.trimmer)
  expect machine.trimmer.strokes.size == if seam.trim { 2 } else { 0 }
}

// How far from its own stitch the feed turned, in a seam of `count`. It has only just done so.
fn last_miss(machine: Machine, seam: Seam, count: Int) -> Int {
  var stitches = List<Int>()
  if seam.start_lock > 0 { stitches += [seam.start_lock, 2 * seam.start_lock] }
  if seam.end_lock > 0 {
    stitches += [count - 2 * seam.end_lock, count - seam.end_lock]
  }

  at = machine.reverse.strokes.size - 1
  degrees_since = (machine.angle() - machine.reverse.strokes[at].angle).floor_mod(360)
  ((machine.stitches - stitches[at]) * 360 + machine.angle() - degrees_since).abs()
}

fn expect_snags_judged(model: Model, job: Job, snag_ms: SnagMs) {
  count = job.seam().stitches else job.seam().shortest()
  seam = Seam { ..job.seam(), stitches: count }
  var sound = model.ready(seam)
  while not sew(edit sound, floored, 2ms) {
    // A copy snags at each of these times that a command is on its way.
    if sound.driver.outputs().reverse == sound.reverse.is_on { continue }

    var machine = copy sound, worst_miss = 0
    machine.trouble = :jammed
    for ms in 0..20_000 {
      if machine.driver.status() != :sewing { break }
      if ms == snag_ms { machine.trouble = none }

      was_on = machine.reverse.is_on
      machine.hold(floored, 1ms)
      if machine.reverse.is_on != was_on {
        worst_miss = max(worst_miss, last_miss(machine, seam, count))
      }
    }

    if machine.driver.status() == :faulted(:stalled) { continue }
    outcome = finish(edit machine, seam).outcome

    // Jitter can time a reading on the wrong side of the solenoid's stroke.
    doubt = if model.jitter > 0 { 1 } else { 0 }
    if outcome == :finished {
      expect worst_miss <= cloth_degrees + doubt
    } else {
      expect outcome == :faulted(:missed_reverse) and worst_miss > cloth_degrees - doubt
    }
  }
}

test "a snag is a missed reversal just if the feed turns over 70 degrees from its stitch" (
  model: Model,
  job: Job,
  snag_ms: SnagMs,
) {
  expect_snags_judged(model, job, snag_ms)
}

test "that includes a snag that turns the feed in the cloth, but a stitch too soon" {
  model = Model {
    top: 1,
    lock: 4,
    creep: 0,
    speedup: 0,
    brake: 1,
    delay: 4,
    jitter: 0,
    jitter_seed: 0,
    starts_at: 0,
    head: none,
  }

  job = Job { extra: 20, start_lock: 1, end_lock: 1, needle: :down, trim: false }
  expect_snags_judged(model, job, 1)
}

type MsPerDegree = Int where 1 <= it < 250

test "nothing that the pedal does under a hand starts the motor, or changes the seam" (
  model: Model,
  job: Job,
  is_paused: Bool,
  is_backward: Bool,
  ms_per_degree: MsPerDegree,
  moves: Moves,
) {
  // With two stitches to spare, the wheel can't reach the seam's end.
  (settings, seam) = (model.settings(), Job { ..job, extra: job.extra.map(n => max(n, 2)) }.seam())
  var machine = model.ready(seam)
  if is_paused {
    machine.hold(floored, 6ms)
    machine.hold(released, 1s)
  }

  (status, motor_on_ms) = (machine.driver.status(), machine.motor_on_ms)
  expect status == if is_paused { :paused } else { :ready }

  six_degrees = if is_backward { -6 } else { 6 }
  machine.turn_handwheel(six_degrees, released, Duration.from_ms(ms_per_degree))
  for (pedal, time) in moves {
    machine.turn_handwheel(six_degrees, reading(pedal), duration(time) / 2)
  }

  machine.hold(released, 1s)
  expect machine.motor_on_ms == motor_on_ms and machine.driver.status() == status

  if not is_paused { machine.change_cloth() }
  _ = operate(edit machine, seam, [])
  expect_good_seam(machine, settings, seam, was_heeled: false)
}

type Nudge = Int where -80 <= it <= 359

test "the button sews a seam a stitch at a time, from wherever the wheel leaves the shaft" (
  model: Model,
  job: Job,
  nudges: [Nudge?; 4],
) {
  (settings, seam) = (model.settings(), Job { ..job, extra: min(job.extra else 0, 5) }.seam())
  count = seam.stitches else panic("the seam is counted")
  var machine = model.ready(seam)
  machine.hold(floored, 6ms)
  come_to_rest(edit machine)

  while machine.records.is_empty() {
    if nudges[machine.stitches % 4] is some(degrees) and machine.stitches + 1 < count {
      machine.turn_handwheel(degrees)
      machine.hold(released, 250ms)
    }

    (before, motor_on_ms) = (machine.stitches, machine.motor_on_ms)
    expect machine.driver.on_button()
    come_to_rest(edit machine, limit: settings.creep_speed)
    expect machine.motor_on_ms > motor_on_ms
    expect machine.stitches == before + 1
    if machine.stitches < count {
      off_by = machine.angle() - settings.stop_angle(seam.needle)
      expect machine.driver.status() == :paused and off_by.abs() <= settings.stop_tolerance
    }
  }

  machine.hold(released, 100ms)
  expect_good_seam(machine, settings, seam, was_heeled: false)
}

test "a push at any time leaves the seam right, whatever the pedal does next" (
  model: Model,
  job: Job,
  moves: Moves,
) {
  (settings, seam) = (model.settings(), job.seam())
  var machine = model.ready(seam)
  machine.hold(floored, 6ms)
  for (pedal, time) in moves {
    if pedal == :release { come_to_rest(edit machine) }
    _ = machine.driver.on_button()
    _ = sew(edit machine, reading(pedal), duration(time))
  }

  _ = finish(edit machine, seam)
  expect_good_seam(machine, settings, seam, moves.any(((pedal, _)) => pedal == :heel))
}

// Several seams in a row, in which the operator also uses the handwheel and selects other seams.

type Turn = Int where -100 <= it <= 800
type Action = pedal(Pedal, Time) | wheel(Turn) | let_go | select(Job) | push
type Actions = List<Action> where it.size <= 8

// The wheel is turned first, to get the cloth under the needle. With no job, the seam is the last
// one that was selected.
data Piece { wheel: Turn, job: Job?, actions: Actions }
type Pieces = List<Piece> where 2 <= it.size <= 4

// Pauses the seam and turns the wheel, unless the seam ends first. Returns the faults that this
// gives the driver cause for.
fn turn_in_pause(edit machine: Machine, settings: Settings, seam: Seam, turn: Turn) -> List<Fault> {
  _ = sew(edit machine, released, 1ms)
  come_to_rest(edit machine)
  if machine.driver.status() != :paused { return [] }

  machine.turn_handwheel(turn)
  expect machine.trimmer.strokes.is_empty()

  var causes = List<Fault>()
  if machine.degrees_back() > 90 { causes.push(:ran_backward) }
  count = seam.stitches else return causes

  furthest_angle = (machine.angle() + machine.degrees_back()) % 360
  past_last = (machine.cloth.size - count) * 360 + furthest_angle
  if past_last > end_angle(settings, seam) + settings.stop_tolerance { causes.push(:missed_stop) }
  if seam.trim and past_last >= settings.trimmer.permitted_from { causes.push(:missed_trim) }
  causes
}

test "seam after seam comes out right, unless the handwheel gives cause for a fault" (
  model: Model,
  first: Job,
  pieces: Pieces,
) {
  settings = model.settings()
  var selected = first.seam(), machine = model.ready(selected), rest = model.starts_at
  for piece in pieces {
    machine.turn_handwheel(piece.wheel)
    machine.change_cloth()
    if piece.job is some(job) {
      selected = job.seam()
      machine.driver.select(selected)
    }

    seam = selected
    has_hand = 4 < (machine.driver.angle() - rest).abs() < 356 or piece.wheel > 4
    machine.hold(released, if has_hand { 250ms } else { 50ms })
    machine.hold(floored, 6ms)
    expect machine.driver.status() == :sewing

    var causes = List<Fault>()
    for action in piece.actions {
      match action {
        :pedal(pedal, time) => _ = sew(edit machine, reading(pedal), duration(time))
        :wheel(turn) => causes += turn_in_pause(edit machine, settings, seam, turn)
        :push => _ = machine.driver.on_button()
        :let_go => _ = sew(edit machine, released, 250ms)
        :select(job) => {
          selected = job.seam()
          machine.driver.select(selected)
        }
      }
    }

    if machine.driver.status() == :paused { machine.hold(released, 250ms) }
    record = finish(edit machine, seam)
    rest = record.stop_angle
    if record.outcome is :faulted(fault) {
      expect causes.has(fault) and record.stitches == machine.cloth.size
      expect trimmed_safely(machine, settings.trimmer) and machine.driver.clear_fault()
    } else {
      was_heeled = piece.actions.any(action => action is :pedal(:heel, _))
      expect_good_seam(machine, settings, seam, was_heeled)
    }
  }
}
