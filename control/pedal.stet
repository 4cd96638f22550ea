// Turns the pedal's readings, from a 10-bit converter, into what the operator wants.
import ./units { Speed }

// The parts of the pedal's scale. `heeled` is tipped backward, which ends a seam.
pub type Band = heeled | released | pressed | broken

const first_heeled = 32
const first_pressed = 320
const fully_pressed = 960

// A band counts after this many readings in a row, so that noise can't start or end a seam.
const settle_ms = 5

// The pedal has to be released for this long before it can start a seam. A converter that's
// powering up sweeps through the released band, and that mustn't count.
const rest_ms = 50

// A cut or shorted wire pulls the reading to one end of the scale.
table band_of(reading: u16) -> Band {
  32..=199  => :heeled
  200..=319 => :released
  320..=991 => :pressed
  else      => :broken
}

type HeldMs = Int where 0 <= it <= rest_ms

pub type Pedal { pub readonly reading: u16, pub readonly held_ms: HeldMs, previous: u16 = 0 }

pub fn Pedal.new() -> Pedal { Pedal { reading: 0, held_ms: 0 } }

// Takes this millisecond's reading.
pub fn Pedal.read(edit self, reading: u16) {
  is_same = band_of(reading) == band_of(@reading)
  @held_ms = if is_same { min(@held_ms + 1, rest_ms) } else { 1 }
  @previous = @reading
  @reading = reading
}

// A pedal that hasn't settled counts as released, so noise can only slow the machine.
pub fn Pedal.band(self) -> Band {
  if @held_ms >= settle_ms { band_of(@reading) } else { :released }
}

// Whether the reading is below the scale, or falling through the heel's band fast enough to be
// there in 5 ms. A cut wire's does that behind a filter, and can stay in the band long enough to
// count.
pub fn Pedal.is_falling_off(self) -> Bool {
  fall = max(Int(@previous) - @reading, 0)
  band_of(@reading) is :heeled | :broken and @reading - settle_ms * fall < first_heeled
}

pub fn Pedal.is_at_rest(self) -> Bool {
  claim if result { 200 <= @reading <= 319 }

  @held_ms == rest_ms and band_of(@reading) == :released
}

// The speed that the pedal asks for, in proportion to how far it's pressed.
pub fn Pedal.speed(self, slowest: Speed, fastest: Speed) -> Speed {
  require slowest <= fastest
  claim slowest <= result <= fastest

  depth = Int(@reading).clamp(first_pressed, fully_pressed) - first_pressed
  slowest + (fastest - slowest) * depth / (fully_pressed - first_pressed)
}
