// The motor stays off while a hand is on the wheel.
import ../needle { Seam }
import ../simulator { Machine, floored, heeled, released }
import ./helpers/models { Model }
import ./helpers/operators { Job, Moves, duration, expect_good_seam, operate, reading }
import ./helpers/rig { hold_until_coasting, just_heeled, only_record, pattern, paused, ready }

const plain = Seam { stitches: 40 }

fn starts_motor(edit machine: Machine, pedal: u16, time: Duration = 2s) -> Bool {
  before = machine.motor_on_ms
  machine.hold(pedal, time)
  machine.motor_on_ms > before
}

fn expect_new_press_to_finish(edit machine: Machine) {
  expect not starts_motor(edit machine, released, 50ms)
  machine.hold(floored, 2s)
  expect only_record(machine).outcome == :finished and only_record(machine).stitches == 40
}

test "a press while the wheel is turned slowly starts no seam, even if it stays down" {
  var machine = ready(plain)
  machine.turn_handwheel(29, released, 20ms)
  machine.turn_handwheel(31, floored, 20ms)
  machine.hold(floored, 2s)
  expect machine.motor_on_ms == 0 and machine.records.is_empty()
  expect_new_press_to_finish(edit machine)
}

test "a press while the wheel is turned back leaves a seam paused" {
  var machine = paused(plain)
  before = machine.motor_on_ms
  machine.turn_handwheel(-29)
  machine.turn_handwheel(-31, floored)
  machine.hold(floored, 2s)
  expect machine.motor_on_ms == before and machine.driver.status() == :paused
  expect_new_press_to_finish(edit machine)
}

test "a heel while the wheel is turned isn't kept" {
  var machine = paused(Seam { ..plain, trim: true })
  before = machine.motor_on_ms
  machine.turn_handwheel(29, released, 20ms)
  machine.turn_handwheel(11, heeled, 20ms)
  machine.turn_handwheel(20, released, 20ms)
  machine.hold(released, 1s)
  expect machine.motor_on_ms == before and machine.driver.status() == :paused

  machine.hold(heeled, 1s)
  expect only_record(machine).outcome == :abandoned and only_record(machine).is_trimmed
}

test "a press only counts if it begins 250 ms after the wheel's last degree" {
  (wait, counts) = each((200ms, false), (249ms, false), (250ms, true), (300ms, true))
  var machine = paused(plain)
  machine.turn_handwheel(29)
  machine.turn_handwheel(1, released, wait)
  expect starts_motor(edit machine, floored) == counts
  if counts {
    expect only_record(machine).outcome == :finished and machine.stitches == 40
  }
}

test "a resting shaft that moves by 4 degrees may be creeping, and by 5 is in a hand" {
  // Backward, the driver's angle moves by two degrees at a time.
  (degrees, starts) = each((4, true), (5, false), (-5, true), (-6, false))
  var machine = if each(true, false) { paused(plain) } else { ready(plain) }
  machine.turn_handwheel(degrees)
  machine.hold(released, 20ms)
  expect starts_motor(edit machine, floored) == starts
}

test "the shaft rests where the hand left it, even across the needle's lowest point" {
  (degrees, starts) = each((4, true), (5, false))
  var machine = ready(plain)
  machine.turn_handwheel(358 - machine.angle())
  machine.hold(released, 250ms)
  machine.turn_handwheel(degrees)
  expect starts_motor(edit machine, floored) == starts
}

test "the pedal's 50 ms of release may overlap the wheel's 250" {
  (release, starts) = each((49ms, false), (50ms, true))
  var machine = paused(plain)
  machine.turn_handwheel(29)
  machine.turn_handwheel(1, floored, each(200ms, 230ms, 400ms))
  machine.hold(released, release)
  expect machine.driver.status() == :paused and starts_motor(edit machine, floored) == starts
}

test "a pedal that breaks under a hand is still a fault" {
  var machine = paused(plain)
  machine.turn_handwheel(10)
  machine.turn_handwheel(3, 0)
  expect machine.driver.status() == :faulted(:broken_pedal)
}

test "the record of a fault doesn't make the driver forget the hand that caused it" {
  var machine = paused(plain)
  machine.turn_handwheel(-92)
  machine.hold(released, 20ms)
  expect only_record(machine).outcome == :faulted(:ran_backward) and machine.driver.clear_fault()
  machine.hold(released, 50ms)
  expect not starts_motor(edit machine, floored)
}

test "a push isn't taken until 250 ms after the last degree of a slow turn backward" {
  var machine = paused()
  machine.turn_handwheel(each(-20, -21), released, each(150ms, 240ms))
  expect not machine.driver.on_button() and not starts_motor(edit machine, released, 150ms)

  expect machine.driver.on_button() and starts_motor(edit machine, released, 1s)
  expect machine.driver.status() == :paused and machine.stitches == 2
}

test "a press doesn't start the motor during a slow turn backward" {
  var machine = if each(true, false) { paused() } else { ready() }
  machine.turn_handwheel(each(-20, -21), released, each(150ms, 240ms))
  expect not starts_motor(edit machine, floored, 30ms)
}

// A hand that turned round after each single degree would only make the reading flicker.
data Swing { degrees: Int, ms_per_degree: Int } where 2 <= degrees <= 9 and 1 <= ms_per_degree < 250
type Swings = List<Swing> where it.size <= 8

test "no push is taken at any moment while a hand keeps turning the wheel to and fro" (
  is_backward: Bool,
  swings: Swings,
) {
  var machine = paused(plain), direction = if is_backward { -1 } else { 1 }
  machine.turn_handwheel(6 * direction)
  for swing in swings {
    for _ in 0..swing.degrees {
      machine.turn_handwheel(direction, per_degree: 0ms)
      for _ in 0..swing.ms_per_degree {
        machine.hold(released, 1ms)
        expect not machine.driver.on_button()
      }
    }

    direction = -direction
  }
}

test "a reading that flickers between two degrees is rest" {
  var machine = paused()
  degrees = each(20, -20, -21)
  machine.turn_handwheel(degrees)
  for _ in 0..25 {
    machine.turn_handwheel(-degrees.sign(), released, 20ms)
    machine.turn_handwheel(degrees.sign(), released, 20ms)
  }

  expect machine.driver.on_button() and starts_motor(edit machine, released, 1s)
  expect machine.driver.status() == :paused and machine.stitches == 2
}

type MsPerDegree = Int where 1 <= it < 250

test "nothing that the pedal does under a hand starts the motor, or changes the seam" (
  model: Model,
  job: Job,
  is_paused: Bool,
  is_backward: Bool,
  ms_per_degree: MsPerDegree,
  moves: Moves,
) {
  // With two stitches to spare, the wheel can't reach the seam's end.
  (settings, seam) = (model.settings(), Job { ..job, extra: job.extra.map(n => max(n, 2)) }.seam())
  var machine = model.ready(seam)
  if is_paused {
    machine.hold(floored, 6ms)
    machine.hold(released, 1s)
  }

  (status, motor_on_ms) = (machine.driver.status(), machine.motor_on_ms)
  expect status == if is_paused { :paused } else { :ready }

  six_degrees = if is_backward { -6 } else { 6 }
  machine.turn_handwheel(six_degrees, released, Duration.from_ms(ms_per_degree))
  for (pedal, time) in moves {
    machine.turn_handwheel(six_degrees, reading(pedal), duration(time) / 2)
  }

  machine.hold(released, 1s)
  expect machine.motor_on_ms == motor_on_ms and machine.driver.status() == status

  if not is_paused { machine.change_cloth() }
  _ = operate(edit machine, seam, [])
  expect_good_seam(machine, settings, seam, was_heeled: false)
}

// A hand that's seen after the pedal has counted, but before the motor has started.

test "a hand in a seam's first millisecond keeps the motor off until a new press" {
  var machine = ready(plain)
  machine.turn_handwheel(4, released, 20ms)
  machine.hold(floored, 5ms)
  expect machine.driver.status() == :sewing

  pedal = each(floored, released)
  machine.turn_handwheel(30, pedal, 20ms)
  machine.hold(pedal, 1s)
  expect machine.motor_on_ms == 0 and machine.records.is_empty()
  expect machine.driver.status() == :paused
  expect_new_press_to_finish(edit machine)
}

test "a hand calls off a heel that's waiting for the reverse solenoid, so it has to be made anew" {
  seam = Seam { end_lock: 1 }
  var machine = just_heeled(seam)
  before = machine.motor_on_ms
  machine.turn_handwheel(30, each(heeled, released))
  machine.hold(released, 1s)
  expect machine.motor_on_ms == before and machine.records.is_empty()
  expect machine.driver.status() == :paused and not machine.reverse.is_on

  var unplugged = copy machine
  expect not starts_motor(edit unplugged, 0)
  expect only_record(unplugged).outcome == :faulted(:broken_pedal)

  // The hand has taken the needle past its stop, so the new heel turns back a stitch later.
  machine.hold(heeled, 5ms)
  machine.hold(released, 1s)
  expect only_record(machine).outcome == :finished and machine.cloth == pattern(seam, 4)
}

test "once a hand has called a heel off, the wheel and a press sew on as if it had never come" {
  seam = Seam { ..plain, end_lock: 1 }
  var machine = just_heeled(seam)
  machine.turn_handwheel(each(-30, 30, 800))
  machine.hold(released, 250ms)
  expect_new_press_to_finish(edit machine)
  expect machine.cloth == pattern(seam, 40)
}

test "a called-off heel is a fault if the needle leaves the cloth before the feed has turned back" {
  var machine = just_heeled(Seam { end_lock: 1 })
  machine.hold(released, 12ms)
  for _ in 0..20 {
    machine.turn_handwheel(4, per_degree: 0ms)
    machine.hold(released, 1ms)
  }

  expect machine.reverse.strokes.map(stroke => stroke.angle > 70) == [false, true]
  expect machine.driver.status() == :faulted(:missed_reverse)
}

test "a heel while the shaft coasts to a pause is called off by a hand" {
  var machine = ready(Seam { ..plain, trim: true })
  machine.hold(floored, 30ms)
  hold_until_coasting(edit machine, released)
  while machine.driver.status() != :paused { machine.hold(heeled, 1ms) }
  machine.turn_handwheel(5, per_degree: 0ms)
  expect not starts_motor(edit machine, each(released, heeled), 240ms)
  expect not starts_motor(edit machine, released) and machine.driver.status() == :paused

  var pressing = copy machine
  expect_new_press_to_finish(edit pressing)

  machine.hold(heeled, 1s)
  expect only_record(machine).outcome == :abandoned and only_record(machine).is_trimmed
}
