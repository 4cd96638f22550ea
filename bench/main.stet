// Sews an eight-hour shift on the simulated machine, and then times the interrupts alone.
import needle { Driver, Seam, Settings }
import ../simulator { Machine, floored, released }

const hem = Seam { stitches: 200, start_lock: 3, end_lock: 3, trim: true }

// Returns the number of seams that went wrong.
fn sew_shift(length: Duration) -> Int {
  var machine = Machine(Driver(Settings {}, hem, 240)), seams = 0, wrong = 0
  start = Clock.monotonic()
  while machine.now_us < length.micros() {
    before = machine.stitches
    machine.hold(released, 100ms)
    while machine.records.is_empty() { machine.hold(floored, 10ms) }

    is_right = machine.records.pop()?.outcome == :finished and machine.stitches - before == 200
    seams += 1
    if not is_right {
      wrong += 1
      _ = machine.driver.clear_fault()
    }
  }

  elapsed = (Clock.monotonic() - start).ms()
  Console.print("{seams} seams and {machine.stitches} stitches, {wrong} wrong, in {elapsed} ms")
  wrong
}

// Drives an ideal shaft, which costs little beside the driver.
fn time_interrupts(length: Duration) {
  var driver = Driver(Settings {}, hem, 240), angle: u16 = 240, next_us = 0, calls = 0, seams = 0
  start = Clock.monotonic()
  for ms in 0..length.ms() {
    pedal = if driver.status() == :locked { released } else { floored }
    if driver.on_tick(pedal) is some(record) and record.outcome == :finished { seams += 1 }
    calls += 1

    speed = driver.outputs().motor
    if speed == 0 {
      next_us = (ms + 1) * 1000
      continue
    }

    period_us = 166_667 / speed
    while next_us < (ms + 1) * 1000 {
      angle = if angle == 359 { 0 } else { angle + 1 }
      driver.on_shaft(angle, u32.wrap(next_us))
      next_us += period_us
      calls += 1
    }
  }

  each_ns = F64((Clock.monotonic() - start).micros()) * 1000.0 / F64(calls)
  Console.print("{seams} seams took {calls} interrupts, at {each_ns.to_fixed(1)} ns each")
}

fn main() -> u8 {
  wrong = sew_shift(8h)
  time_interrupts(8h)
  if wrong == 0 { 0 } else { 1 }
}
