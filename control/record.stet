// What a seam reports when it's over.
import ./seam { Seam }
import ./units { Angle, Speed }

// A counted seam is `abandoned` if the operator heeled the pedal to end it before its count.
pub type Outcome = finished | abandoned

pub data StitchRecord {
  seam: Seam,
  outcome: Outcome,

  // The number of times that the needle passed its lowest point.
  stitches: Int,

  // The highest speed that was measured.
  peak_speed: Speed,

  // From the press of the pedal until the shaft stood still, with any pauses.
  duration_ms: Int,
  stop_angle: Angle,
}
