// The thread trimmer's settings. cut.stet keeps it to them.
import ./shaft { is_surely_below, longest_step, still_ms }
import ./units { Angle, Delay, Speed, travel }

pub data Trimmer {
  // The trimmer may only be on below this speed, and from one of these angles to the other.
  safe_speed: Speed = 400,
  permitted_from: Angle = 30,
  permitted_to: Angle = 220,

  // Where the blade should go in and come out.
  engage_at: Angle = 70,
  release_at: Angle = 190,
  delay_us: Delay = 12_000,
}

// Whether the angles leave room for the advance, at any safe speed, and for the cut.
pub fn Trimmer.has_room(self) -> Bool {
  @permitted_from <= @engage_at - travel(@safe_speed, @delay_us) and @spare_degrees() >= 0
}

// How late the blade could land, and still make a safe cut.
internal fn Trimmer.spare_degrees(self) -> Int {
  // If the sensor dies during a cut, the driver only notices when the shaft seems still.
  latest_release = @release_at + travel(@safe_speed, (still_ms + 1) * 1000)

  // One reading, or a speed that's out by a sixteenth, could skip the whole of a shorter cut.
  shortest_cut = longest_step + travel(@safe_speed / 16, @delay_us)

  min(@permitted_to - latest_release, @release_at - @engage_at - shortest_cut)
}

// A shaft may slip back by a degree unnoticed, so the first permitted angle isn't taken as safe.
pub fn Trimmer.permits(self, angle: Angle, speed: Speed) -> Bool {
  is_surely_below(speed, @safe_speed) and @permitted_from < angle <= @permitted_to
}
