// Notices a motor that's on without getting the shaft any further. A dead sensor looks the same.
import ./shaft { Shaft }
import ./units { Position, Speed, tick_us, travel, turn }

// The slowest machine that the settings allow turns its first degree in under half of this.
const stall_ms = 100

// A sensor that's silent for a whole turn comes back at its old angle, as if no stitch had been
// made. So a stall is also a wait in which the shaft could have turned this far.
const most_unseen = turn / 2

// The motor has been on for `stuck_ms` without getting the shaft past `stuck_at`. If it's the
// sensor that has stopped, the shaft may have turned as fast as `unseen_speed` in that time.
pub type StallTimer { stuck_at: Position = 0, stuck_ms: Size = 0, unseen_speed: Speed = 0 }

pub fn StallTimer.new() -> StallTimer { StallTimer {} }

// Notes that a millisecond has passed with this command to the motor, and returns whether it has
// stalled.
pub fn StallTimer.tick(edit self, command: Speed, position: Position, shaft: Shaft) -> Bool {
  if command == 0 or position > @stuck_at {
    self = StallTimer { stuck_at: position, unseen_speed: shaft.mean_speed }
    return false
  }

  @stuck_ms += 1
  @unseen_speed = max(@unseen_speed, command)
  @stuck_ms >= stall_ms or travel(@unseen_speed, @stuck_ms * tick_us) >= most_unseen
}
