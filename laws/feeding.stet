// Which stitches the reverse solenoid is switched on for.
//
// A command takes effect a delay later, so it's meant for the stitch that the shaft will be on its
// way to by then. That's the stitch after the run's `horizon`.
part of proved

// Whether a stitch goes backward, in a seam that turned out to have `length` stitches.
spec fn is_backward(seam: Seam, length: Int, stitch: Int) -> Bool {
  (made, left) = (stitch - 1, length - stitch)
  seam.start_lock <= made < 2 * seam.start_lock or seam.end_lock <= left < 2 * seam.end_lock
}

pub data Feed { stitch: Int, is_reversed: Bool }

// Takes a driver at any moment of a seam, and sews on to the record. Returns the stitch that
// the command of that moment was meant for, that command, and the record.
pub fn feed_and_record(sewing: Driver, calls: [Call]) -> (Feed, StitchRecord)? {
  // The feed is reversed for just the stitches of the locks. The length here is the final one, so a
  // heel never moves the end lock onto a stitch that it's too late to reverse.
  claim if result is some((feed, record)) and record.outcome is not :faulted(_) {
    feed.is_reversed == is_backward(record.seam, record.stitches, feed.stitch)
  }

  :running(first) = sewing.mode else return none
  stitch = first.horizon / 360 + 1

  var driver = copy sewing, is_reversed = sewing.outputs().reverse
  for call in calls {
    invariant driver.mode is :running(run)
      and stitch <= run.horizon / 360 + 1
      and (run.fault() is not none
        or is_reversed == is_backward(run.plan.seam, run.plan.last, stitch))

    // A command may only be changed from a pause with the needle in the cloth, before its feed.
    may_change = driver.status() is :paused | :corner
      and driver.mode is :running(run)
      and stitch == run.horizon / 360 + 1
      and 0 <= run.position - 360 * (stitch - 1) < 70

    was_sewing = driver.status() == :sewing
    if call_moving_end_in_time(edit driver, call) is some(record) {
      return (Feed { stitch, is_reversed }, record)
    }

    if may_change and call is :tick(_) { is_reversed = driver.outputs().reverse }

    // Or by a hand that calls off the heel that gave it, before the next command is due.
    is_called_off = was_sewing
      and call is :shaft(_, _)
      and driver.mode is :running(run)
      and run.is_paused()
      and stitch == run.horizon / 360 + 1
    if is_called_off { is_reversed = driver.outputs().reverse }
  }

  none
}

// A call only moves a seam's end while there's still time to turn the feed for the end lock.
fn call_moving_end_in_time(edit driver: Driver, call: Call) -> StitchRecord? {
  claim if old driver.mode is :running(before) and driver.mode is :running(after) {
    after.continues(before) and after.horizon >= before.horizon
  }

  claim if old driver.mode is :running(before)
      and driver.mode is :running(after)
      and after.plan.last != before.plan.last {
    match call {
      :tick(_) => after.is_shortened_in_time(before)
      :shaft(_, _) => after.is_restored_in_time(before)
      else => false
    }
  }

  claim if old driver.mode is :running(before)
      and result is some(record)
      and record.outcome is not :faulted(_) {
    before.fault() is none
      and identical(record.seam, before.plan.seam)
      and record.stitches == before.plan.last
  }

  make_call(edit driver, call)
}

// The horizon is the furthest that any reading has forecast: its position, plus the degrees that
// the solenoid's delay takes at the mean speed.
pub fn move_horizon(edit driver: Driver, call: Call) {
  claim if driver.mode is :running(run) {
    delay_us = driver.tuning.settings.reverse_delay_us
    ahead = (driver.shaft.mean_speed * 360 * delay_us + 30_000_000) / 60_000_000
    run.horizon == match (old driver.mode, call) {
      (:running(before), :shaft(0..=359, _)) => max(before.horizon, run.position + ahead)
      (:running(before), _) => before.horizon
      else => driver.angle()
    }
  }

  _ = make_call(edit driver, call)
}
