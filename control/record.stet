// What a seam reports as it goes, and when it's over.
import ./seam { Seam }
import ./sides { SideNumber, max_sides }
import ./units { Angle, Speed }

pub table Fault  | reason: Str {
  broken_pedal   | "the pedal's reading is off its scale"
  broken_sensor  | "the shaft sensor jumped, or gave a reading that's no angle"
  stalled        | "the motor is on, but the shaft sensor shows no progress"
  ran_backward   | "the shaft turned backward by more than a quarter turn"
  too_fast       | "the shaft turned a quarter faster than the top speed"
  missed_trim    | "the shaft's speed or angle didn't allow the trimmer a whole cut"
  missed_stop    | "the shaft didn't stop where it should have"
  missed_reverse | "the feed turned too far from the needle's lowest point"
}

Fault is Shown {
  fn text(self) -> Text { @reason }
}

// A seam is `abandoned` if the operator heeled the pedal to end it before its count or its last
// side.
pub type Outcome = finished | abandoned | faulted(Fault)

pub data StitchRecord {
  seam: Seam,
  outcome: Outcome,

  // The number of times that the needle passed its lowest point, with any that it made while it
  // coasted after a fault.
  stitches: Int,

  // How many of those were on each side. `sides` leaves out the places that the seam doesn't use.
  stitches_by_side: [Int; max_sides],

  // How many were sewn in reverse, up to any fault.
  reversed: Int,

  // The highest speed that was measured.
  peak_speed: Speed,

  // From the tick that started the seam to the one that returned this. That includes any pauses,
  // and the 10 or 100 ms that it takes to be sure that the shaft has stopped.
  duration_ms: Int,
  stop_angle: Angle,
  is_trimmed: Bool,
}

pub fn StitchRecord.sides(self) -> [Int] { @stitches_by_side[..@seam.last_side()] }

// A free side has no number left, until a heel gives it an end.
pub data Progress { side: SideNumber, stitches_left: Int? }
