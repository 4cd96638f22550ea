// Plans braking at a constant rate, in fixed point.
//
// At such a rate the square of the speed falls by the same amount in each degree: rate / 3, in the
// driver's units. So a plan is a straight line in squared speeds, and needs one multiplication.
import ./units { Rate, Speed, speed_limit }

const fraction_bits = 8

// The gentlest rate stops the fastest shaft in this many degrees.
const longest_stop = 432_400

// The slope has 8 bits of fraction. It's rounded down, so a plan never asks for more than the rate.
pub type Curve { slope: Int } where 85_333 <= slope <= 17_066_666

pub fn Curve.new(rate: Rate) -> Curve { Curve { slope: (rate << fraction_bits) / 3 } }

// The degrees that it takes to slow from one speed to another, rounded up.
pub fn Curve.distance(self, from: Speed, to: Speed) -> Int {
  claim 0 <= result <= longest_stop

  if from <= to { return 0 }
  (((from * from - to * to) << fraction_bits) + @slope - 1) / @slope
}

// The highest speed, up to `wanted`, from which the shaft can slow to `goal` in `distance` degrees.
pub fn Curve.limit(self, wanted: Speed, goal: Speed, distance: Int) -> Speed {
  claim min(wanted, goal) <= result <= wanted

  if wanted <= goal or distance >= longest_stop { return wanted }
  if distance <= 0 { return goal }

  square = goal * goal + ((@slope * distance) >> fraction_bits)
  if wanted * wanted <= square { wanted } else { square_root(square) }
}

// Rounds down. The prelude's isqrt starts from a float, which an interrupt may not be free to use.
fn square_root(square: Int) -> Speed {
  require 0 <= square < speed_limit * speed_limit
  claim result * result <= square < (result + 1) * (result + 1)

  var root = 0, bit = 1 << 14
  for _ in 0..14 {
    invariant 0 <= root and root * root <= square < (root + bit) * (root + bit)

    bit /= 2
    if (root + bit) * (root + bit) <= square { root += bit }
  }

  root
}
