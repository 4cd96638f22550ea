// A seam's count.
part of proved

// Where the readings put a shaft that stood at `start`, in degrees that don't wrap.
spec fn position(start: Int, calls: [Call]) -> Int {
  last = calls.last() else return start
  before = position(start, calls[..calls.size - 1])
  if last is :shaft(reading, _) and reading < 360 {
    before + degrees_to(before, reading)
  } else {
    before
  }
}

// The times that they passed the needle's lowest point. Rocking back over it makes no more.
spec fn passes(start: Int, calls: [Call]) -> Int {
  if calls.size == 0 { return 0 }
  before = passes(start, calls[..calls.size - 1])
  if position(start, calls) >= 360 * (before + 1) { before + 1 } else { before }
}

// Whether a reading was half a turn from the one before, so that it could have gone either way.
spec fn is_ambiguous(start: Int, calls: [Call]) -> Bool {
  if calls.size == 0 { return false }
  earlier = calls[..calls.size - 1]
  position(start, calls) == position(start, earlier) - 180 or is_ambiguous(start, earlier)
}

// Takes any driver that's ready, however it got there, and gives it a tick that starts a seam.
// Returns the seam's record, with the number of calls that came between that tick and the record's.
pub fn sew_one(ready: Driver, pedal: u16, calls: [Call]) -> (StitchRecord, Size)? {
  require ready.status() == :ready

  claim if result is some((record, made)) {
    (start, sewn) = (ready.angle(), calls[..made])
    if is_ambiguous(start, sewn) {
      record.outcome is :faulted(_)
    } else {
      record.stitches == passes(start, sewn)
    }
  }

  // The needle went down as often as the selected seam asked for.
  claim if result is some((record, made))
      and record.outcome == :finished
      and ready.next.seam.stitches is some(count) {
    passes(ready.angle(), calls[..made]) == count
  }

  claim if result is some((record, _)) { record.seam == ready.next.seam }

  var driver = copy ready
  _ = driver.on_tick(pedal)
  if driver.mode is not :running(_) { return none }

  spec start = ready.angle()
  for at, call in calls {
    invariant driver.mode is :running(run) and identical(run.plan.seam, ready.next.seam)
    invariant if is_ambiguous(start, calls[..at]) { driver.status() is :faulted(_) }
    invariant if driver.mode is :running(run) and not is_ambiguous(start, calls[..at]) {
      0 <= run.position - position(start, calls[..at]) <= 1
        and run.stitches() == passes(start, calls[..at])
    }

    if call_following_shaft(edit driver, call) is some(record) { return (record, at) }
  }

  none
}

// A seam's position and count move just as the call's reading does, and its record has that count.
fn call_following_shaft(edit driver: Driver, call: Call) -> StitchRecord? {
  claim if old driver.mode is :running(before) and result is none {
    step = if call is :shaft(reading, _) and reading < 360 {
      degrees_to(before.position, reading)
    } else {
      0
    }

    driver.mode is :running(after)
      and identical(after.plan.seam, before.plan.seam)
      and after.position == before.position + (if step == -1 { 0 } else { step })
      and after.stitches() == max(before.stitches(), after.position / 360)
      and (after.fault() is not none or (before.fault() is none and step.abs() <= 4))
  }

  claim if old driver.mode is :running(before) and result is some(record) {
    identical(record.seam, before.plan.seam)
      and record.stitches == before.stitches()
      and (before.fault() is none or record.outcome is :faulted(_))
  }

  claim if result is some(record) and record.outcome == :finished {
    record.seam.stitches is none or record.seam.stitches == record.stitches
  }

  make_call(edit driver, call)
}
