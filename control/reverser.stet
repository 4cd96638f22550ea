// Follows the reverse solenoid's commands until their delay has passed, and judges where the shaft
// is by then.
import ./seam { Switch }
import ./shaft { time_between }
import ./units { Delay, Forecast, Position }

// The needle is in the cloth for this many degrees on each side of its lowest point. That's over
// the drift that the settings allow, by more than lost readings and jitter can add.
const most_miss = 70

// A tick knows the milliseconds of its seam, and a reading the microseconds of the sensor's timer.
pub type Now = tick(Size) | reading(u32)

pub data Command {
  // The lowest point of the needle that it was for.
  aim: Forecast,
  sent_ms: Size,

  // It's none if a tick gave the command, which only happens in a pause.
  sent_us: u32?,
}

// A fast shaft turns 50 degrees between two ticks, so its readings have to time the delay. The
// ticks are for a shaft that has stopped.
fn Command.is_due(self, now: Now, delay_us: Delay) -> Bool {
  match (now, @sent_us) {
    (:reading(now_us), some(sent_us)) => time_between(sent_us, now_us) >= delay_us
    (:reading(_), none) => false

    // The first tick after a reading may come at once, so it doesn't count.
    (:tick(now_ms), some(_)) => now_ms - @sent_ms > delay_us.ceil_div(1000)
    (:tick(now_ms), none) => now_ms - @sent_ms >= delay_us.ceil_div(1000)
  }
}

fn Command.misses(self, position: Position) -> Bool { (position - @aim).abs() > most_miss }

// A slow solenoid can be given a command before it has obeyed the last, so each has its own place.
// Most interrupts find none, and only look at `is_idle`.
pub type Reverser { pub readonly pending: [Command?; 4], pub readonly is_idle: Bool }
  claim if @is_idle {
    every switch in 0..4 { @pending[switch] is none }
  }

pub fn Reverser.new() -> Reverser { Reverser { pending: [none; 4], is_idle: true } }

pub fn Reverser.follow(edit self, switch: Switch, command: Command) {
  @pending[switch] = command
  @is_idle = false
}

// Forgets the commands that are due, and returns whether any of them missed. The shaft has been at
// `position` until now.
pub fn Reverser.judge(edit self, position: Position, now: Now, delay_us: Delay) -> Bool {
  claim every switch in 0..4 {
    if old @pending[switch] is some(command) and command.is_due(now, delay_us) {
      @pending[switch] is none and (result or not command.misses(position))
    } else {
      @pending[switch] == old @pending[switch]
    }
  }

  var has_missed = false
  for switch in 0..4 {
    if @pending[switch] is some(command) and command.is_due(now, delay_us) {
      if command.misses(position) { has_missed = true }
      @pending[switch] = none
    }
  }

  @is_idle = @pending.all(command => command is none)
  has_missed
}
