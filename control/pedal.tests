fn Pedal.hold(edit self, reading: u16, ms: Int) {
  for _ in 0..ms { @read(reading) }
}

fn held(reading: u16, ms: Int) -> Pedal {
  var pedal = Pedal.new()
  pedal.hold(reading, ms)
  pedal
}

test band_of {
  31   => :broken
  32   => :heeled
  199  => :heeled
  200  => :released
  319  => :released
  320  => :pressed
  991  => :pressed
  992  => :broken
  5000 => :broken
}

test "a band of the pedal counts after five readings" {
  reading = each(u16(0), 100, 600)
  expect held(reading, 4).band() == :released
  expect held(reading, 5).band() == band_of(reading)
}

test "one reading that isn't pressed lets go of the pedal" {
  var pedal = held(600, 100)
  pedal.read(each(u16(0), 100, 260))
  expect pedal.band() == :released
}

test "the pedal is at rest after 50 released readings in a row" {
  var pedal = held(260, 49)
  pedal.read(600)
  pedal.hold(260, 49)
  expect not pedal.is_at_rest()
  pedal.read(250)
  expect pedal.is_at_rest()
}

test "a reading is falling off if five more such falls would take it below the scale" {
  (from, to, is_falling) =
    each((92, 82, false), (91, 81, true), (32, 32, false), (0, 31, true), (980, 260, false))

  var pedal = held(u16(from), 5)
  pedal.read(u16(to))
  expect pedal.is_falling_off() == is_falling
}

expect held(320, 5).speed(200, 5000) == 200
expect held(640, 5).speed(200, 5000) == 2600
expect held(960, 5).speed(200, 5000) == 5000
expect held(991, 5).speed(200, 5000) == 5000
