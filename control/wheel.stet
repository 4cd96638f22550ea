// Tells from the shaft's movement whether a hand is on the wheel.
import ./pedal { Pedal }
import ./shaft { Step, step_between }
import ./units { Angle }

// A shaft may get this far from its rest by itself.
const most_creep = 4

// A hand is gone once the shaft hasn't moved for this long.
const let_go_ms = 250

pub type UnmovedMs = Int where 0 <= it < let_go_ms

// The wheel is `driven` from when the motor comes on until the shaft rests again.
pub type State = driven | resting(Angle) | in_hand(UnmovedMs)

pub type Wheel {
  pub readonly state: State,

  // The pedal hasn't been at rest since the last hand.
  awaits_release: Bool = false,

  // The sensor's reading after each of its last three changes, oldest first.
  pub readonly readings: (Angle, Angle, Angle),
}

pub fn Wheel.new(angle: Angle) -> Wheel {
  Wheel { state: :resting(angle), readings: (angle, angle, angle) }
}

// Whether the motor has to stay off, and a press or a heel counts for nothing.
pub fn Wheel.bars_motor(self) -> Bool { @state is :in_hand(_) or @awaits_release }

// Takes one of the sensor's readings, which has moved the driver's angle by `step`. If that shows a
// hand, its time starts again.
pub fn Wheel.read(edit self, reading: Angle, step: Step) {
  shows_hand = match @state {
    :driven => false
    :resting(rest) => step != 0 and step_between(rest, reading).abs() > most_creep

    // The driver's angle can stay the same for three degrees of a hand that turns round.
    :in_hand(_) => step != 0 or @shows_turning(reading)
  }

  if shows_hand { @state = :in_hand(0) }

  (_, previous, latest) = @readings
  if reading != latest { @readings = (previous, latest, reading) }
}

// A hand that turns round crosses the line between two degrees twice. A third time is flicker.
fn Wheel.shows_turning(self, reading: Angle) -> Bool {
  (oldest, previous, latest) = @readings
  is_flicker = reading == previous and latest == oldest and step_between(latest, reading).abs() == 1
  reading != latest and not is_flicker
}

// Notes that a millisecond has passed.
pub fn Wheel.tick(edit self, pedal: Pedal, angle: Angle) {
  @awaits_release = @bars_motor() and not pedal.is_at_rest()
  if @state is :in_hand(ms) {
    @state = if ms + 1 < let_go_ms { :in_hand(ms + 1) } else { :resting(angle) }
  }
}

pub fn Wheel.drive(edit self) { @state = :driven }

// A record can come while a hand is on the wheel, and that hand isn't gone any sooner.
pub fn Wheel.rest_at(edit self, angle: Angle) {
  if @state is not :in_hand(_) { @state = :resting(angle) }
}
