// Which sides are accepted, and their speed limits.
import ../needle { Driver, Seam, SeamTooShort, Settings, Side, Sides }
import ../simulator { Machine, floored, heeled, released }
import ./helpers/rig { counted, lifts, only_record, pattern, ready, rests_near }

const locked = Seam { start_lock: 2, end_lock: 2 }

test "a refusal names the first short side and what it needs, and changes no selection" {
  accepted = Seam { ..locked, sides: counted([6, 2, 6]) }
  var machine = ready(accepted)

  (counts, side, shortest) = each(([5, 2, 6], 1, 6), ([6, 1, 5], 2, 2), ([6, 2, 5], 3, 6))
  expect refusal(edit machine.driver, Seam { ..locked, sides: counted(counts) })
    == SeamTooShort { shortest, side }
  expect machine.driver.next.seam == accepted
}

fn refusal(edit driver: Driver, seam: Seam) -> SeamTooShort? {
  driver.select(seam) catch refused { return refused }
  none
}

test "a single side is the same as a count" {
  var machine = ready(Seam { ..locked, sides: counted([10]) })
  expect refusal(edit machine.driver, Seam { ..locked, sides: counted([9]) })?.text()
    == "with these locks, side 1 needs at least 10 stitches"
  expect refusal(edit machine.driver, Seam { ..locked, stitches: 9 })?.text()
    == "a seam with these locks needs at least 10 stitches"

  machine.hold(floored, 2s)
  expect only_record(machine).outcome == :finished and machine.cloth == ">><<>><<>>"
}

test "a free side needs room for its locks within the billion" {
  (room, is_refused) = each((0, true), (5, true), (6, false))
  seam = Seam { ..locked, sides: Sides([Side { stitches: 1_000_000_000 - room }, Side {}]) }
  var driver = Driver(Settings {}, locked, 240)
  expect refusal(edit driver, seam)
    == if is_refused { SeamTooShort { shortest: 6, side: 2 } } else { none }
}

test "a record can be printed, with its seam's sides" {
  var machine = ready(Seam { sides: Sides([Side { stitches: 3, speed_limit: 777 }]) })
  machine.hold(floored, 1s)
  expect "{only_record(machine)}".contains("777")
}

// Holds the pedal, and returns the most that the motor was asked for.
fn top_command(edit machine: Machine, pedal: u16, time: Duration) -> Int {
  var most = 0
  for _ in 0..time.ms() {
    machine.hold(pedal, 1ms)
    most = max(most, machine.driver.outputs().motor)
  }

  most
}

test "a speed limit holds on its own side, and not on the next" {
  sides = Sides([Side { stitches: 30, speed_limit: 1000 }, Side {}])
  var machine = ready(Seam { sides, needle: :up })
  machine.hold(released, 50ms)
  expect top_command(edit machine, floored, 3s) == 1000
  expect machine.driver.status() == :corner and machine.stitches == 30 and rests_near(machine, 20)
  expect lifts(machine) == 0

  machine.hold(released, 50ms)
  expect top_command(edit machine, floored, 1s) == 5000
  machine.hold(heeled, 1s)
  expect only_record(machine).outcome == :finished and rests_near(machine, 240)
  expect only_record(machine).sides() == [30, machine.stitches - 30]
}

test "a side's speed limit holds in locks and after a heel, and is never under the creep speed" {
  (speed_limit, most) = each((0, 200), (199, 200), (600, 600), (12_000, 1800))
  seam = Seam { ..locked, sides: Sides([Side { stitches: 20, speed_limit }, Side {}]), trim: true }
  var machine = ready(seam)
  machine.hold(floored, 6ms)
  expect top_command(edit machine, heeled, 4s) == most
  expect only_record(machine).outcome == :abandoned and machine.cloth == pattern(seam, 10)
}
