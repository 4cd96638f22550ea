// A released pedal pauses a seam.
import ../needle { Needle, Seam }
import ../simulator { barely_pressed, floored, released }
import ./helpers/rig { ready, rests_near }

test "a released pedal stops the needle up or down, from any speed and angle" {
  (needle, angle) = each((Needle.down, 20), (Needle.up, 240))
  pedal = each(barely_pressed, 400, 700, floored)
  for ms in 200..330 by 9 {
    var machine = ready(Seam { needle })
    machine.hold(pedal, Duration.from_ms(ms))
    machine.hold(released, 500ms)
    expect rests_near(machine, angle) and machine.driver.status() == :paused
  }
}

test "from the top speed, a release stops the shaft in nine stitches and a quarter of a second" {
  for ms in 400..412 {
    var machine = ready()
    machine.hold(floored, Duration.from_ms(ms))
    before = machine.stitches
    machine.hold(released, 250ms)
    expect rests_near(machine, 20) and machine.stitches - before <= 9
  }
}

test "each tap of the pedal makes one stitch" {
  var machine = ready(Seam { needle: each(Needle.all) })
  for taps in 1..=5 {
    machine.hold(barely_pressed, 20ms)
    machine.hold(released, 400ms)
    expect machine.stitches == taps
  }
}

test "pressing the pedal again calls off a stop" {
  var machine = ready()
  machine.hold(floored, 400ms)
  machine.hold(released, 60ms)
  expect 2000.0 < machine.speed < 4000.0
  machine.hold(floored, 150ms)
  expect machine.speed > 4700.0
}
