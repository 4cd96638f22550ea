// Follows the reverse solenoid's commands until their delay has passed, and judges where the shaft
// is by then.
import ./seam { Switch }
import ./timing { Now, Stamp }
import ./units { Delay, Forecast, Position }

// The needle is in the cloth for this many degrees on each side of its lowest point. That's over
// the drift that the settings allow, by more than lost readings and jitter can add.
const most_miss = 70

// `aim` is the lowest point of the needle that it was for.
pub data Command { aim: Forecast, sent: Stamp }

fn Command.misses(self, position: Position) -> Bool { (position - @aim).abs() > most_miss }

// A slow solenoid can be given a command before it has obeyed the last, so each has its own place.
// Most interrupts find none, and only look at `is_idle`.
pub type Reverser { pub readonly pending: [Command?; 4], pub readonly is_idle: Bool }
  claim if @is_idle {
    every switch in 0..4 { @pending[switch] is none }
  }

pub fn Reverser.new() -> Reverser { Reverser { pending: [none; 4], is_idle: true } }

pub fn Reverser.follow(edit self, switch: Switch, command: Command) {
  @pending[switch] = command
  @is_idle = false
}

// Forgets the commands that are due, and returns whether any of them missed. The shaft has been at
// `position` until now.
pub fn Reverser.judge(edit self, position: Position, now: Now, delay_us: Delay) -> Bool {
  claim every switch in 0..4 {
    if old @pending[switch] is some(command) and command.sent.is_due(now, delay_us) {
      @pending[switch] is none and (result or not command.misses(position))
    } else {
      @pending[switch] == old @pending[switch]
    }
  }

  var has_missed = false
  for switch in 0..4 {
    if @pending[switch] is some(command) and command.sent.is_due(now, delay_us) {
      if command.misses(position) { has_missed = true }
      @pending[switch] = none
    }
  }

  @is_idle = @pending.all(command => command is none)
  has_missed
}
