// Where the shaft is when the reverse solenoid obeys a command.
part of proved

// `miss` is the degrees from the lowest point that the command was for, when its delay had passed.
// It's none if the seam ended first.
pub data Reversal { miss: Int?, status: Status }

// Takes a driver at any moment of a seam, and a call that switches the solenoid on or off without a
// fault. Follows that command until the first call that's past its delay.
pub fn follow_command(sewing: Driver, command: Call, calls: [Call]) -> Reversal? {
  // A feed that turned out of the cloth is a fault at once, and no record comes too soon to tell.
  claim if result is some(reversal) and reversal.status is not :faulted(_) {
    reversal.miss is some(degrees) and degrees.abs() <= 70
  }

  var driver = copy sewing, ticks: Size = 0
  call_noting_reversal(edit driver, command)
  :running(first) = driver.mode else return none
  if first.fault() is not none or driver.outputs().reverse == sewing.outputs().reverse {
    return none
  }

  lowest = first.horizon / 360 * 360
  delay_us = driver.tuning.settings.reverse_delay_us
  spec sent = sent_by(command, first)
  for call in calls {
    invariant sent.is_followed(driver, ticks)

    :running(run) = driver.mode else return Reversal { miss: none, status: driver.status() }
    miss = run.position - lowest

    if call is :tick(_) { ticks += 1 }
    call_judging_reversal(edit driver, call, ticks)
    if is_past_delay(command, delay_us, ticks, call) {
      return Reversal { miss, status: driver.status() }
    }
  }

  none
}

// A call that switched the solenoid, and what that was for.
spec data Sent { command: Call, switch: Switch, lowest: Int }

spec fn sent_by(command: Call, run: Run) -> Sent {
  stitch = run.horizon / 360
  Sent { command, switch: run.plan.switch_for(stitch + 1), lowest: stitch * 360 }
}

// Whether the driver has a fault, or else still keeps this command.
spec fn Sent.is_followed(self, driver: Driver, ticks: Int) -> Bool {
  if driver.status() is :faulted(_) { return true }
  :running(run) = driver.mode else return false
  pending = run.reverser.pending[@switch] else return false

  is_timed = match @command {
    :shaft(_, sent_us) => pending.sent.us == sent_us
    :tick(_) => pending.sent.us is none
    else => false
  }

  is_timed and run.duration_ms - pending.sent.ms == ticks and pending.aim == @lowest
}

// If a call switches the solenoid, the driver keeps that command to judge it.
fn call_noting_reversal(edit driver: Driver, call: Call) {
  claim if driver.mode is :running(run) and run.reverse() != (old driver).outputs().reverse {
    sent_by(call, run).is_followed(driver, 0)
  }

  _ = make_call(edit driver, call)
}

// The driver keeps a command until its delay has passed, and a miss is then a fault. `ticks` have
// come since the command, with this call.
fn call_judging_reversal(edit driver: Driver, call: Call, ticks: Size) {
  require driver.mode is :running(_)
  spec ticks_before = if call is :tick(_) { ticks - 1 } else { ticks }

  claim driver.tuning == old driver.tuning
  claim every sent: Sent {
    if sent.is_followed(old driver, ticks_before) and driver.status() is not :faulted(_) {
      if is_past_delay(sent.command, driver.tuning.settings.reverse_delay_us, ticks, call) {
        old driver.mode is :running(run) and (run.position - sent.lowest).abs() <= 70
      } else {
        sent.is_followed(driver, ticks)
      }
    }
  } by {
    cases call
  }

  _ = make_call(edit driver, call)
}
