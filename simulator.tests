import ./needle { Seam, Settings }

fn ready() -> Machine {
  var machine = Machine(Driver(Settings {}, Seam {}, 240), Mechanics { cloth_drag: 0.0 })
  machine.hold(released, 50ms)
  machine
}

test "the shaft turns at the speed that the pedal asks for" {
  (pedal, speed) = each((barely_pressed, 200.0), (u16(640), 2600.0), (floored, 5000.0))
  var machine = ready()
  machine.hold(pedal, 400ms)
  expect (machine.speed - speed).abs() < 1.0
  expect machine.driver.angle() == machine.angle()
}

test "3,000 stitches a minute is 50 a second" {
  driver = Driver(Settings { top_speed: 3000 }, Seam {}, 0)
  var machine = Machine(driver, Mechanics { cloth_drag: 0.0 })
  machine.hold(released, 50ms)
  machine.hold(floored, 500ms)
  before = machine.stitches
  machine.hold(floored, 1s)
  expect machine.stitches - before == 50
}

test "the shaft comes to rest when the pedal is released" {
  var machine = ready()
  machine.hold(floored, 400ms)
  machine.hold(released, 500ms)
  expect machine.speed == 0.0
}
