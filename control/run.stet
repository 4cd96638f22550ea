// One seam, from the press of the pedal that starts it.
import ./pedal { Pedal }
import ./settings { Tuning }
import ./units { Speed }

pub type Run { pub readonly motor: Speed }

pub fn Run.new() -> Run { Run { motor: 0 } }

// Runs once a millisecond.
pub fn Run.tick(edit self, tuning: Tuning, pedal: Pedal) {
  settings = tuning.settings
  is_pressed = pedal.position() == :pressed
  pace = if is_pressed { pedal.speed(settings.creep_speed, settings.top_speed) } else { 0 }
  @motor = @ramp(tuning, pace)
}

// One millisecond's change of the motor's speed toward `pace`.
fn Run.ramp(self, tuning: Tuning, pace: Speed) -> Speed {
  pace.clamp(@motor - tuning.settings.braking / 1000, @motor + tuning.settings.acceleration / 1000)
}
