// A heel in a seam with several sides.
import ../needle { Progress, Seam, Settings, Side, Sides, Trimmer }
import ../simulator { Machine, barely_pressed, cloth_degrees, floored, heeled, released }
import ./helpers/rig {
  at_corner, counted, label, lifts, only_record, pattern, press_anew, ready, worst_reversal,
}

fn expect_ended_at_first_corner(machine: Machine) {
  record = only_record(machine)
  expect record.outcome == :abandoned and record.is_trimmed and record.stitches == 18
  expect record.sides() == [18, 0, 0, 0] and machine.cloth == ">><<>>>>>>>>>><<>>"
}

test "a heel at a corner needs no release, and ends the side just sewn" {
  var machine = at_corner()
  machine.hold(heeled, 2s)
  expect_ended_at_first_corner(machine)
}

test "a heel in the stitch before a corner sews no further forward than that" {
  var sewing = ready(label)
  sewing.hold(released, 50ms)
  while sewing.stitches < 13 { sewing.hold(floored, 1ms) }
  loop {
    var machine = copy sewing
    machine.hold(heeled, 10ms)
    machine.hold(released, 1s)
    expect_ended_at_first_corner(machine)
    expect lifts(machine) == 0
    if sewing.stitches == 14 { break }
    sewing.hold(floored, 1ms)
  }
}

test "a heel just after a corner sews on, so that its lock stays on that side" {
  var machine = at_corner()
  machine.hold(released, 50ms)
  machine.hold(barely_pressed, 100ms)
  machine.hold(released, 1s)
  expect machine.driver.status() == :paused and machine.stitches == 15
  expect machine.driver.progress() == Progress { side: 2, stitches_left: 5 }

  machine.hold(heeled, 2s)
  record = only_record(machine)
  expect record.outcome == :abandoned and record.is_trimmed and record.stitches == 20
  expect record.sides() == [14, 6, 0, 0] and machine.cloth == ">><<{">".repeat(12)}<<>>"
  expect lifts(machine) == 1
}

test "a heel before the last side abandons a seam, even one that it takes to its count" {
  last = each(Side { stitches: 3 }, Side {})
  var machine = at_corner(Seam { sides: Sides([Side { stitches: 4 }, last]), end_lock: 1 })
  machine.turn_handwheel(200)
  machine.hold(released, 250ms)
  machine.hold(heeled, 5ms)
  expect machine.driver.progress() == Progress { side: 1, stitches_left: 3 }

  machine.hold(released, 1s)
  expect only_record(machine).outcome == :abandoned and only_record(machine).sides() == [7, 0]
}

test "a heel as the motor leaves a corner doesn't leave the next side empty" {
  var machine = at_corner(Seam { sides: Sides([Side { stitches: 4 }, Side {}]), needle: :up })
  press_anew(edit machine, 5ms)
  machine.hold(heeled, 1s)
  expect only_record(machine).outcome == :finished and only_record(machine).sides() == [4, 1]
}

test "a heel from a pause just short of the corner's stitch turns back from that stitch" {
  seam = Seam { sides: counted([2, 9]), end_lock: 1, needle: :up }
  var machine = ready(seam, Settings { needle_up: 350 })
  machine.hold(floored, 10ms)
  machine.hold(released, 1s)
  expect machine.stitches == 1

  machine.hold(heeled, 5ms)
  machine.hold(released, 1s)
  expect only_record(machine).outcome == :abandoned and machine.cloth == ">><>"
}

test "a needle-down stop that's out of the cloth only costs a stitch if the heel comes late" {
  (heeled_on, stitches) = each((25, 32), (28, 32), (29, 32), (30, 33))
  seam = Seam { sides: counted([30, 9]), end_lock: 1 }
  trimmer = Trimmer { permitted_from: 210, engage_at: 250, release_at: 290, permitted_to: 320 }
  var machine = ready(seam, Settings { lock_speed: 500, needle_down: 200, needle_up: 330, trimmer })
  while machine.stitches < heeled_on { machine.hold(floored, 1ms) }
  machine.hold(heeled, 2s)
  expect machine.cloth == pattern(seam, stitches) and worst_reversal(machine) < cloth_degrees
  expect machine.reverse.strokes.all(stroke => stroke.speed <= 510.0)
}

test "a hand calls off a heel at a corner, and the label can still be finished" {
  var machine = at_corner()
  while not machine.driver.outputs().reverse { machine.hold(heeled, 1ms) }
  machine.turn_handwheel(10)
  machine.hold(released, 1s)
  expect machine.driver.status() == :corner and machine.stitches == 14

  for _ in 0..3 { press_anew(edit machine) }
  expect only_record(machine).sides() == [14, 6, 10, 10] and machine.cloth == pattern(label, 40)
}
