// Which sides are accepted.
import ../needle { Driver, Seam, SeamTooShort, Settings, Side, Sides }
import ../simulator { floored }
import ./rig { counted, only_record, ready }

const locked = Seam { start_lock: 2, end_lock: 2 }

test "a refusal names the first short side and what it needs, and changes no selection" {
  accepted = Seam { ..locked, sides: counted([6, 2, 6]) }
  var machine = ready(accepted)

  (counts, side, shortest) = each(([5, 2, 6], 1, 6), ([6, 1, 5], 2, 2), ([6, 2, 5], 3, 6))
  expect refusal(edit machine.driver, Seam { ..locked, sides: counted(counts) })
    == SeamTooShort { shortest, side }
  expect machine.driver.next.seam == accepted
}

fn refusal(edit driver: Driver, seam: Seam) -> SeamTooShort? {
  driver.select(seam) catch refused { return refused }
  none
}

test "a single side is the same as a count" {
  var machine = ready(Seam { ..locked, sides: counted([10]) })
  expect refusal(edit machine.driver, Seam { ..locked, sides: counted([9]) })?.text()
    == "with these locks, side 1 needs at least 10 stitches"
  expect refusal(edit machine.driver, Seam { ..locked, stitches: 9 })?.text()
    == "a seam with these locks needs at least 10 stitches"

  machine.hold(floored, 2s)
  expect only_record(machine).outcome == :finished and machine.cloth == ">><<>><<>>"
}

test "a free side needs room for its locks within the billion" {
  (room, is_refused) = each((0, true), (5, true), (6, false))
  seam = Seam { ..locked, sides: Sides([Side { stitches: 1_000_000_000 - room }, Side {}]) }
  var driver = Driver(Settings {}, locked, 240)
  expect refusal(edit driver, seam)
    == if is_refused { SeamTooShort { shortest: 6, side: 2 } } else { none }
}
