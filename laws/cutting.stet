// What it takes for a record to say that the thread was trimmed.
part of proved

// The driver's angles when the trimmer was last switched on, and off.
pub data Switched { on_at: Angle? = none, off_at: Angle? = none }

// In time for the blade to go in, or at most one reading's 4 degrees late.
spec fn starts_cut(trimmer: Trimmer, angle: Angle?) -> Bool {
  angle is some(at) and at <= trimmer.engage_at + 4
}

// No sooner than the blade should come out, less its delay at the safe speed.
spec fn ends_cut(trimmer: Trimmer, angle: Angle?) -> Bool {
  advance = (trimmer.safe_speed * 360 * trimmer.delay_us + 30_000_000) / 60_000_000
  angle is some(at) and at + advance >= trimmer.release_at
}

// Takes any driver that's ready, and gives it a tick that starts a seam. Returns what the trimmer
// did in that seam, and the seam's record.
pub fn cut_and_record(ready: Driver, pedal: u16, calls: [Call]) -> (Switched, StitchRecord)? {
  require ready.status() == :ready
  spec trimmer = ready.tuning.settings.trimmer

  // A record only says that the thread was trimmed if the trimmer made a whole cut.
  claim if result is some((switched, record)) and record.is_trimmed {
    starts_cut(trimmer, switched.on_at) and ends_cut(trimmer, switched.off_at)
  }

  var driver = copy ready, switched = Switched {}
  _ = driver.on_tick(pedal)
  if driver.status() != :sewing { return none }

  for call in calls {
    invariant driver.mode is :running(run)
      and (run.cut is :waiting | :missed(_) or starts_cut(trimmer, switched.on_at))
      and (run.cut is not :done(..) or ends_cut(trimmer, switched.off_at))

    was_on = driver.outputs().trimmer
    if call_cutting_in_order(edit driver, call) is some(record) { return (switched, record) }

    if driver.outputs().trimmer and not was_on { switched = Switched { on_at: driver.angle() } }
    if was_on and not driver.outputs().trimmer { switched.off_at = driver.angle() }
  }

  none
}

// A call only starts a cut in time and only ends a whole one, or else the cut is missed.
fn call_cutting_in_order(edit driver: Driver, call: Call) -> StitchRecord? {
  claim driver.tuning == old driver.tuning
  claim if old driver.mode is :running(before) and result is some(record) and record.is_trimmed {
    before.cut is :done(..)
  }

  claim if old driver.mode is :running(before) and result is none {
    trimmer = driver.tuning.settings.trimmer
    driver.mode is :running(after) and match (before.cut, after.cut) {
      (:waiting, :cutting(_)) => starts_cut(trimmer, driver.angle())
      (:cutting(_), :done(..)) => ends_cut(trimmer, driver.angle())
      else => after.leaves_cut(before)
    }
  }

  make_call(edit driver, call)
}
