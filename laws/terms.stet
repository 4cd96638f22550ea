// The terms that several laws share.
part of proved

pub type Call = tick(u16) | shaft(u16, u32) | button | select(Seam) | clear_fault

fn make_call(edit driver: Driver, call: Call) -> StitchRecord? {
  match call {
    :tick(pedal) => return driver.on_tick(pedal)
    :shaft(reading, now_us) => driver.on_shaft(reading, now_us)
    :button => _ = driver.on_button()
    :select(next) => driver.select(next) catch _ {}
    :clear_fault => _ = driver.clear_fault()
  }

  none
}

// The degrees from a position to the next reading, by the shorter way round.
spec fn degrees_to(position: Int, reading: Int) -> Int {
  claim -180 <= result < 180 and (position + result - reading) % 360 == 0

  (reading - position + 180).floor_mod(360) - 180
}

// Whether this call shows that the delay has passed since `command`. `ticks` have come since that,
// with this call, and the first tick after a reading may have come at once.
fn is_past_delay(command: Call, delay_us: Delay, ticks: Size, call: Call) -> Bool {
  match (command, call) {
    (:shaft(_, sent_us), :shaft(0..=359, now_us)) => i32.wrap(now_us -% sent_us) >= delay_us
    (:shaft(_, _), :tick(_)) => ticks - 1 >= delay_us.ceil_div(1000)
    (:tick(_), :tick(_)) => ticks >= delay_us.ceil_div(1000)
    else => false
  }
}
