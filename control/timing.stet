// Tells when a solenoid has had time to obey a command.
import ./shaft { time_between }

// A tick knows the milliseconds of its seam, and a reading the microseconds of the sensor's timer.
pub type Now = tick(Size) | reading(u32)

// When a command was given. `us` is none if a tick gave it.
pub data Stamp { ms: Int, us: u32? } where ms >= 0

// A fast shaft turns 50 degrees between two ticks, so its readings have to time the delay. The
// ticks are for a shaft that has stopped.
pub fn Stamp.is_due(self, now: Now, delay_us: Int) -> Bool {
  match (now, @us) {
    (:reading(now_us), some(sent_us)) => time_between(sent_us, now_us) >= delay_us
    (:reading(_), none) => false

    // The first tick after a reading may come at once, so it doesn't count.
    (:tick(now_ms), some(_)) => now_ms - @ms > delay_us.ceil_div(1000)
    (:tick(now_ms), none) => now_ms - @ms >= delay_us.ceil_div(1000)
  }
}
