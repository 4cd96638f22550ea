// Sews a few seams on the simulated machine, and shows what became of each.
import needle { Driver, Seam, Settings, Side, Sides }
import ../simulator { Machine, floored, heeled, released }

// Holds the pedal, and prints a bar for the shaft's speed every 50 ms.
fn chart(edit machine: Machine, pedal: u16, time: Duration) {
  for ms in 50..=time.ms() by 50 {
    machine.hold(pedal, 50ms)
    outputs = machine.driver.outputs()
    solenoid = if outputs.trimmer { " trimmer" } else if outputs.reverse { " reverse" } else { "" }
    bar = "#".repeat((outputs.motor + 99) / 100)
    Console.print("{"{ms}".pad_start(6)} ms {"{outputs.motor}".pad_start(5)} |{bar}{solenoid}")
  }
}

// Prints the seam that's just been sewn, and puts fresh cloth under the needle.
fn report(edit machine: Machine) {
  machine.hold(released, 100ms)
  record = machine.records.pop() else panic("each seam returns a record")
  outcome = if record.outcome is :faulted(fault) { "fault: {fault}" } else { "{record.outcome}" }
  thread = if record.is_trimmed { "trimmed" } else { "not trimmed" }

  Console.print("  {machine.cloth}")
  Console.print("  {record.stitches} stitches in {record.duration_ms} ms, {thread}, {outcome}\n")
  machine.cloth.clear()
}

// Floors the pedal anew for each side, until the seam is over.
fn sew_round(edit machine: Machine) {
  machine.hold(floored, 2s)
  while machine.driver.progress() is some(progress) {
    foot = if machine.foot.is_on { "up" } else { "down" }
    Console.print("  {machine.driver.status()} after side {progress.side}, with the foot {foot}")
    machine.hold(released, 300ms)
    machine.hold(floored, 2s)
  }
}

fn main() {
  pocket = Seam { stitches: 40, start_lock: 3, end_lock: 3, trim: true }
  var machine = Machine(Driver(Settings {}, pocket, 240))

  Console.print("Power on, with a foot on the pedal.")
  machine.hold(floored, 1s)
  Console.print("  {machine.stitches} stitches, and the driver is {machine.driver.status()}\n")
  machine.hold(released, 100ms)

  Console.print("A counted seam of 40, locked at both ends. The bars are stitches a minute.")
  chart(edit machine, floored, 1200ms)
  report(edit machine)

  Console.print("A free seam, with a pause to turn a corner, and a heel to end it.")
  machine.driver.select(Seam { ..pocket, stitches: none })
  machine.hold(floored, 400ms)
  machine.hold(released, 500ms)
  Console.print("  {machine.driver.status()} at {machine.angle()} degrees, with the needle down")
  machine.hold(floored, 200ms)
  machine.hold(heeled, 800ms)
  report(edit machine)

  Console.print("A label, with sides of 14, 6, 10 and 10.")
  sides = Sides([14, 6, 10, 10].map(stitches => Side { stitches }))
  machine.driver.select(Seam { sides, start_lock: 2, end_lock: 2, trim: true, lift_foot: true })
  sew_round(edit machine)
  report(edit machine)

  Console.print("The counted seam again, with a worn brake.")
  machine.driver.select(pocket)
  machine.mechanics.braking = 12_000.0
  machine.hold(floored, 2s)
  report(edit machine)
}
