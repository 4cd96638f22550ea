// The presser foot, which holds the cloth unless its solenoid lifts it.

pub type FallMs = Int where 0 <= it <= 200

pub type Foot {
  pub readonly is_lifted: Bool = false,

  // The ticks that it still needs with the solenoid off, to be down.
  pub readonly to_fall_ms: FallMs = 0,
}

pub fn Foot.new() -> Foot { Foot {} }

pub fn Foot.is_down(self) -> Bool { not @is_lifted and @to_fall_ms == 0 }

pub fn Foot.lift(edit self, fall_ms: FallMs) {
  @is_lifted = true
  @to_fall_ms = fall_ms
}

pub fn Foot.lower(edit self) { @is_lifted = false }

// Notes that a millisecond has passed.
pub fn Foot.tick(edit self) {
  if not @is_lifted and @to_fall_ms > 0 { @to_fall_ms -= 1 }
}
