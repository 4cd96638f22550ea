// Several seams in a row, in which the operator also uses the handwheel and selects other seams.
import ../needle { Fault, Seam, Settings }
import ../simulator { Machine, floored, released }
import ./helpers/models { Model }
import ./helpers/operators {
  Job, Pedal, Time, duration, end_angle, expect_good_seam, finish, reading, sew,
}
import ./helpers/rig { come_to_rest, trimmed_safely }

type Turn = Int where -100 <= it <= 800
type Action = pedal(Pedal, Time) | wheel(Turn) | let_go | select(Job) | push
type Actions = List<Action> where it.size <= 8

// The wheel is turned first, to get the cloth under the needle. With no job, the seam is the last
// one that was selected.
data Piece { wheel: Turn, job: Job?, actions: Actions }
type Pieces = List<Piece> where 2 <= it.size <= 4

// Pauses the seam and turns the wheel, unless the seam ends first. Returns the faults that this
// gives the driver cause for.
fn turn_in_pause(edit machine: Machine, settings: Settings, seam: Seam, turn: Turn) -> List<Fault> {
  _ = sew(edit machine, released, 1ms)
  come_to_rest(edit machine)
  if machine.driver.status() != :paused { return [] }

  machine.turn_handwheel(turn)
  expect machine.trimmer.strokes.is_empty()

  var causes = List<Fault>()
  if machine.degrees_back() > 90 { causes.push(:ran_backward) }
  count = seam.stitches else return causes

  furthest_angle = (machine.angle() + machine.degrees_back()) % 360
  past_last = (machine.cloth.size - count) * 360 + furthest_angle
  if past_last > end_angle(settings, seam) + settings.stop_tolerance { causes.push(:missed_stop) }
  if seam.trim and past_last >= settings.trimmer.permitted_from { causes.push(:missed_trim) }
  causes
}

test "seam after seam comes out right, unless the handwheel gives cause for a fault" (
  model: Model,
  first: Job,
  pieces: Pieces,
) {
  settings = model.settings()
  var selected = first.seam(), machine = model.ready(selected), rest = model.starts_at
  for piece in pieces {
    machine.turn_handwheel(piece.wheel)
    machine.change_cloth()
    if piece.job is some(job) {
      selected = job.seam()
      machine.driver.select(selected)
    }

    seam = selected
    has_hand = 4 < (machine.driver.angle() - rest).abs() < 356 or piece.wheel > 4
    machine.hold(released, if has_hand { 250ms } else { 50ms })
    machine.hold(floored, 6ms)
    expect machine.driver.status() == :sewing

    var causes = List<Fault>()
    for action in piece.actions {
      match action {
        :pedal(pedal, time) => _ = sew(edit machine, reading(pedal), duration(time))
        :wheel(turn) => causes += turn_in_pause(edit machine, settings, seam, turn)
        :push => _ = machine.driver.on_button()
        :let_go => _ = sew(edit machine, released, 250ms)
        :select(job) => {
          selected = job.seam()
          machine.driver.select(selected)
        }
      }
    }

    if machine.driver.status() == :paused { machine.hold(released, 250ms) }
    record = finish(edit machine, seam)
    rest = record.stop_angle
    if record.outcome is :faulted(fault) {
      expect causes.has(fault) and record.stitches == machine.cloth.size
      expect trimmed_safely(machine, settings.trimmer) and machine.driver.clear_fault()
    } else {
      was_heeled = piece.actions.any(action => action is :pedal(:heel, _))
      expect_good_seam(machine, settings, seam, was_heeled)
    }
  }
}
