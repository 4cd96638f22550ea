// These tests call the interrupts by hand.

const released: u16 = 260
const floored: u16 = 980

fn Driver.hold(edit self, reading: u16, ms: Int) {
  for _ in 0..ms { _ = @on_tick(reading) }
}

fn powered_on() -> Driver { Driver(Settings {}, Seam {}, 240) }

fn ready() -> Driver {
  var driver = powered_on()
  driver.hold(released, 50)
  driver
}

test "a pedal that's pressed at power-on has to be released first" {
  var driver = powered_on()
  for _ in 0..2000 {
    expect driver.on_tick(floored) is none
    expect driver.outputs() == Outputs {} and driver.status() == :locked
  }

  driver.hold(released, 50)
  expect driver.status() == :ready
  driver.hold(floored, 6)
  expect driver.outputs().motor == 25
}

test "a reading that rises through the released band at power-on starts nothing" {
  var driver = powered_on()
  for reading in 0..980 by 5 { _ = driver.on_tick(u16(reading)) }
  driver.hold(floored, 100)
  expect driver.status() == :locked
}

test "heeling or unplugging the pedal doesn't count as releasing it" {
  var driver = powered_on()
  driver.hold(each(u16(0), 100, 1023), 100)
  driver.hold(floored, 100)
  expect driver.status() == :locked
}

test "a pedal that's plugged back in while pressed starts nothing" {
  var driver = ready()
  driver.hold(0, 100)
  driver.hold(floored, 100)
  expect driver.status() == :locked
}

test "no seam starts while the handwheel turns" {
  var driver = ready()
  for degree in 1..50 {
    driver.on_shaft(u16(240 + degree), u32(degree * 2000))
    driver.hold(floored, 2)
  }

  expect driver.status() == :ready
}

test "the motor speeds up at the set rate" {
  var driver = ready()
  driver.hold(floored, 5)
  for ms in 1..=40 {
    driver.hold(floored, 1)
    driver.on_shaft(u16(240 + ms), u32(ms * 1000))
  }

  expect driver.outputs().motor == 1000
}

expect Driver(Settings { top_speed: 150 }, Seam {}, 0) fails :speeds_out_of_order
