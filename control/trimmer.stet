// Times the thread trimmer, in the turn after a seam's last stitch.
import ./shaft { is_surely_below, longest_step, still_ms }
import ./units { Angle, Delay, Speed, travel }

pub data Trimmer {
  // The trimmer may only be on below this speed, and from one of these angles to the other.
  safe_speed: Speed = 400,
  permitted_from: Angle = 30,
  permitted_to: Angle = 220,

  // Where the blade should go in and come out.
  engage_at: Angle = 70,
  release_at: Angle = 190,
  delay_us: Delay = 12_000,
}

// Whether the angles leave room for the advance, at any safe speed, and for the cut.
pub fn Trimmer.has_room(self) -> Bool {
  @permitted_from <= @engage_at - travel(@safe_speed, @delay_us) and @spare_degrees() >= 0
}

// How late the blade could land, and still make a safe cut.
fn Trimmer.spare_degrees(self) -> Int {
  // If the sensor dies during a cut, the driver only notices when the shaft seems still.
  latest_release = @release_at + travel(@safe_speed, (still_ms + 1) * 1000)

  // One reading, or a speed that's out by a sixteenth, could skip the whole of a shorter cut.
  shortest_cut = longest_step + travel(@safe_speed / 16, @delay_us)

  min(@permitted_to - latest_release, @release_at - @engage_at - shortest_cut)
}

// A shaft may slip back by a degree unnoticed, so the first permitted angle isn't taken as safe.
pub fn Trimmer.permits(self, angle: Angle, speed: Speed) -> Bool {
  is_surely_below(speed, @safe_speed) and @permitted_from < angle <= @permitted_to
}

// The solenoid is on while the cut is `cutting`.
pub type Cut = waiting | cutting | done | missed

// What becomes of a cut when the shaft is at this angle and speed, and may average `speed_ahead`
// during the trimmer's delay.
pub fn next_cut(trimmer: Trimmer, cut: Cut, angle: Angle, speed: Speed, speed_ahead: Speed) -> Cut {
  proved require speed <= speed_ahead and trimmer.has_room()
  claim if result == :cutting {
    0 < speed < trimmer.safe_speed and trimmer.permitted_from <= angle <= trimmer.permitted_to
  }

  claim if cut == :waiting and result != :missed {
    result == :waiting or (result == :cutting and angle <= trimmer.engage_at + longest_step)
  }

  claim if cut == :cutting and result == :done and speed_ahead <= trimmer.safe_speed {
    angle + travel(trimmer.safe_speed, trimmer.delay_us) >= trimmer.release_at
  }

  // The blade is aimed by the present speed, unless speeding up could then land it too late.
  lands_by = angle + travel(speed_ahead, trimmer.delay_us)
  lands_at = max(angle + travel(speed, trimmer.delay_us), lands_by - trimmer.spare_degrees())
  match cut {
    // Before the permitted angles, the shaft may still be braking hard, and `lands_at` is too far.
    :waiting if angle <= trimmer.permitted_from or lands_at < trimmer.engage_at => :waiting

    // A shaft's first step from rest has no speed, so the cut waits for the next if that's in time.
    :waiting if speed == 0 and angle < trimmer.engage_at + longest_step => :waiting

    // Only the handwheel can take the shaft further into the cut than one reading does.
    :waiting if angle > trimmer.engage_at + longest_step => :missed
    :waiting if lands_by >= trimmer.release_at => :missed

    // A speed of 0 may only mean that none has been measured, so it isn't taken as safe.
    :waiting | :cutting if speed == 0 or not trimmer.permits(angle, speed) => :missed
    :waiting | :cutting => if lands_at < trimmer.release_at { :cutting } else { :done }
    :done | :missed => cut
  }
}
