// Where the shaft is when the reverse solenoid obeys a command.
part of proved

// `miss` is the degrees from the lowest point that the command was for, when its delay had passed.
// It's none if the seam ended first.
pub data Reversal { miss: Int?, status: Status }

// Whether this call shows that the delay has passed since `command`. `ticks` have come since that,
// with this call, and the first tick after a reading may have come at once.
fn is_past_delay(command: Call, delay_us: Delay, ticks: Size, call: Call) -> Bool {
  match (command, call) {
    (:shaft(_, sent_us), :shaft(0..=359, now_us)) => i32.wrap(now_us -% sent_us) >= delay_us
    (:shaft(_, _), :tick(_)) => ticks - 1 >= delay_us.ceil_div(1000)
    (:tick(_), :tick(_)) => ticks >= delay_us.ceil_div(1000)
    else => false
  }
}

// Takes a driver at any moment of a seam, and a call that switches the solenoid on or off without a
// fault. Follows that command until the first call that's past its delay.
pub fn follow_command(sewing: Driver, command: Call, calls: [Call]) -> Reversal? {
  // A feed that turned out of the cloth is a fault at once, and no record comes too soon to tell.
  claim if result is some(reversal) and reversal.status is not :faulted(_) {
    reversal.miss is some(degrees) and degrees.abs() <= 70
  }

  var driver = copy sewing, ticks: Size = 0
  _ = make_call(edit driver, command)
  :running(first) = driver.mode else return none
  if first.fault() is not none or driver.outputs().reverse == sewing.outputs().reverse {
    return none
  }

  lowest = first.horizon / 360 * 360
  delay_us = driver.tuning.settings.reverse_delay_us
  for call in calls {
    :running(run) = driver.mode else return Reversal { miss: none, status: driver.status() }
    miss = run.position - lowest

    _ = make_call(edit driver, call)
    if call is :tick(_) { ticks += 1 }
    if is_past_delay(command, delay_us, ticks, call) {
      return Reversal { miss, status: driver.status() }
    }
  }

  none
}
