// A law about records or cuts would hold if none ever came, so these check that they do.
import ./needle { Side, Sides }

const hem = Seam { stitches: 8, start_lock: 1, end_lock: 2, trim: true }

// After these, one more tick with the pedal pressed starts a seam.
const first_calls = List.filled(50, Call.tick(260)) + standing(4)

fn about_to_start() -> Driver { power_on(Settings {}, hem, 240, first_calls) }

// The calls of a shaft that turns a degree each millisecond, with the pedal pressed.
fn turning(from: Int, to: Int) -> List<Call> {
  var calls = List<Call>()
  for degree in from + 1..=to {
    calls.push(:tick(320))
    calls.push(:shaft(u16(degree % 360), u32(degree * 1000)))
  }

  calls
}

fn standing(ms: Size) -> List<Call> { List.filled(ms, Call.tick(320)) }

test "the law of the count covers a finished seam" {
  calls = turning(240, 8 * 360 + 240) + standing(10)
  (record, made) = sew_one(about_to_start(), 320, calls) else panic("the seam should end")
  expect record.outcome == :finished and record.stitches == 8 and made == calls.size - 1
}

test "the law of the trimmer covers a cut, which ends when the readings stop" {
  (quiet_ms, is_on) = each((0, true), (9, true), (10, false))
  calls = first_calls + turning(240, 8 * 360 + 100) + standing(quiet_ms)
  expect watch_blade(Settings {}, hem, 240, calls).1.trimmer == is_on
}

test "the law of the blade covers the 12 ms after the trimmer goes off at 178 degrees" {
  (angle, is_covered) = each((177, false), (178, true), (189, true), (190, false))
  calls = first_calls + turning(240, 8 * 360 + angle)
  expect watch_blade(Settings {}, hem, 240, calls).0.is_withdrawing() == is_covered
}

test "the law of the feed covers each stitch of a locked seam" {
  stitch = each(1..=8)
  degree = stitch * 360 - 100
  driver = power_on(Settings {}, hem, 240, first_calls + turning(240, degree))
  rest = turning(degree, 8 * 360 + 240) + standing(10)
  (feed, record) = feed_and_record(driver, rest) else panic("the seam should end")
  expect record.outcome == :finished and feed == Feed { stitch, is_reversed: [2, 5, 6].has(stitch) }
}

test "the law of the whole cut covers a trimmed seam" {
  // At a degree a millisecond, the trimmer's delay is 12 degrees.
  calls = turning(240, 8 * 360 + 240) + standing(10)
  (switched, record) =
    cut_and_record(about_to_start(), 320, calls) else panic("the seam should end")
  expect record.is_trimmed and switched == Switched { on_at: 58, off_at: 178 }
}

test "the law of the wheel sees a hand come and go, and then a new press" {
  turned = List.filled(50, Call.tick(260)) + turning(240, 245)
  (onlooker, motor) = look_on(Settings {}, hem, 240, turned + standing(249))
  expect onlooker.has_hand and motor == 0

  (released_ms, starts) = each((49, false), (50, true))
  calls = turned + standing(250) + List.filled(released_ms, Call.tick(260)) + standing(6)
  (later, speed) = look_on(Settings {}, hem, 240, calls)
  expect not later.has_hand and later.was_pressed == starts and (speed > 0) == starts
}

test "the law of reversals covers one that lands well, and one that doesn't" {
  // At a degree a millisecond, the solenoid's delay is 15 degrees.
  driver = power_on(Settings {}, hem, 240, first_calls + turning(240, 344))
  command = Call.shaft(345, 345_000)
  expect follow_command(driver, command, turning(345, 400))
    == Reversal { miss: -1, status: :sewing }

  pulled_back = List.filled_by(14, at => Call.shaft(u16(341 - 4 * at), 346_000))
  expect follow_command(driver, command, pulled_back + standing(16))
    == Reversal { miss: -71, status: :faulted(:missed_reverse) }
}

const pocket = Seam { sides: Sides([Side { stitches: 2 }, Side { stitches: 3 }]), lift_foot: true }

fn to_corner() -> List<Call> { turning(240, 2 * 360 + 20) + standing(10) }

test "the law of the corner sees the stop, the release and the press, or else the wheel" {
  rested = List.filled(50, Call.tick(260))
  (calls, passage, side) = each(
    (standing(100), Passage.stopped, 1),
    (rested, Passage.released, 1),
    (rested + standing(65), Passage.pressed, 2),
    (turning(2 * 360 + 20, 3 * 360), Passage.wheeled_past, 2),
  )

  driver = power_on(Settings {}, pocket, 240, first_calls)
  expect pass_corner(driver, 320, 1, to_corner() + calls) == (passage, side)
}

test "the law of the foot sees it lift and fall, and the motor start" {
  (pressed_ms, is_lifted, to_fall_ms, motor) =
    each((4, true, 60, 0), (64, false, 1, 0), (65, false, 0, 25))
  calls = first_calls + to_corner() + List.filled(50, Call.tick(260)) + standing(pressed_ms)
  expect watch_foot(Settings {}, pocket, 240, calls)
    == (FootWatch { to_fall_ms }, Outputs { motor, foot: is_lifted })
}

// A shaft that turns with the pedal released, and then stands still.
fn creeping(from: Int, to: Int) -> List<Call> {
  calls = turning(from, to) + standing(10)
  calls.map(call => if call is :tick(_) { Call.tick(260) } else { call })
}

test "the law of the button sees a stitch at the creep speed, and the pause or the end after it" {
  seam = Seam { stitches: each(2, 3) }
  paused = power_on(Settings {}, seam, 240, first_calls + standing(1) + creeping(240, 380))
  expect push_once(paused, creeping(380, 740))
    == Stitching { fastest: 200, driven_on: 2, stopped_on: 2 }
}
