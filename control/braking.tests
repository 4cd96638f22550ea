// The plain version: v² = u² + 2as, in floating point, with speeds in degrees a second.
fn plain_speed(rate: Rate, goal: Speed, degrees: Int) -> F64 {
  end = F64(goal) * 6.0
  (end * end + 2.0 * F64(rate) * 6.0 * F64(max(degrees, 0))).sqrt() / 6.0
}

type Degrees = Int where -400 <= it <= 400_000

test "slowing from 5,000 to 200 takes about seven stitches" {
  curve = Curve.new(30_000)
  expect curve.distance(5000, 200) == 2496
  expect curve.limit(5000, 200, 2496) == 5000
  expect curve.limit(5000, 200, 360) == 1907
  expect curve.limit(5000, 200, 0) == 200
  expect curve.limit(150, 200, 0) == 150
}

test "the braking curve is just under a plain one in floating point" (
  rate: Rate,
  wanted: Speed,
  goal: Speed,
  degrees: Degrees,
) {
  plain = min(F64(wanted), plain_speed(rate, goal, degrees))
  planned = F64(Curve.new(rate).limit(wanted, goal, degrees))
  expect plain - 1.1 < planned <= plain + 0.000001
}

test "a braking distance is the least that allows the speed" (rate: Rate, from: Speed, to: Speed) {
  curve = Curve.new(rate)
  distance = curve.distance(from, to)
  expect curve.limit(from, to, distance) == from
  expect distance == 0 or curve.limit(from, to, distance - 1) < from
}

test "the square root is exact on both sides of every square" {
  for root in 1..speed_limit {
    expect square_root(root * root) == root
    expect square_root(root * root - 1) == root - 1
  }
}
