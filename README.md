# needle
This package controls the needle of an industrial sewing machine. Its driver reads a pedal and a
sensor on the machine's shaft, and tells the motor and three solenoids what to do. It sews seams
with an exact number of stitches, secures their ends, trims the thread and stops with the needle up
or down.

The driver uses no floating point, no heap and no hardware of its own, so it can run in interrupts.
The package comes with a simulated machine to run it on. It hasn't been tried on a real one, so read
[the warnings](#warnings-and-limits) before you build that.

## Sewing a seam
Add this folder to your program with `stet add DIR factory/needle`. This program sews a seam of 20
stitches on the simulated machine.

```stet
import factory/needle { Driver, Seam, Settings }
import factory/needle/simulator { Machine, floored, released }

fn main() {
  seam = Seam { stitches: 20, start_lock: 2, end_lock: 2, trim: true }
  var machine = Machine(Driver(Settings {}, seam, 240))  // The shaft stands at 240 degrees.

  machine.hold(released, 100ms)  // Nothing starts until the pedal has been released.
  machine.hold(floored, 2s)

  for record in machine.records { Console.print("{record.outcome}: {record.stitches} stitches") }
  Console.print(machine.cloth)
}
```
It prints the seam's outcome, and then a `>` for each stitch forward and a `<` for each one back.
```text
finished: 20 stitches
>><<>>>>>>>>>>>><<>>
```

### The machine
One turn of the shaft makes one stitch. **Angles** are whole degrees from 0 to 359, and the needle
is lowest at 0. **Speeds** are in stitches a minute. The solenoids reverse the cloth's feed, work
the trimmer's blade, and lift the presser foot that holds the cloth.

`Settings` has the machine's speeds, delays and angles, and control/settings.stet explains each one.
`Driver.new` refuses settings that don't fit together, and says why. These matter most:
- The **top speed** is that of a floored pedal. It's 5,000 by default.
- The **creep speed** is that of a pedal that's barely pressed, and the machine also comes to each
  stop and trims at it. It's 200 by default.
- The **trimmer** may only be on below its safe speed and inside its permitted angles, which by
  default are 400 and 30 to 220. The **cut** is where its blade should be in, from 70 to 190.

### The seam
- A seam with a number of `stitches` is **counted**, and ends itself on the last of them. A seam
  with none is **free**, and goes on until the operator ends it.
- A **lock** is a short reversal that keeps an end of the seam from coming undone. A `start_lock` of
  2 sews two stitches forward and two back, and an `end_lock` of 2 sews two back and two forward.
  They're sewn at the lock speed, which is 1,800 by default.
- The locks count toward `stitches`. A seam needs at least 2 × its start lock + 3 × its end lock,
  and a shorter one is refused with `SeamTooShort`.
- `needle` says whether the machine stops with the needle `down`, which is the default, or `up`.
- `trim` cuts the thread after the last stitch, and the seam then ends with the needle up.

### The pedal
The pedal's reading falls in one of four bands. A band counts after 5 ms, and until then the pedal
is taken as released.

| Band | Reading | What it does |
|-|-|-|
| Pressed | 320 to 991 | The machine sews, and a deeper press is faster. |
| Released | 200 to 319 | The seam pauses, until a new press sews on. |
| Heeled (tipped back) | 32 to 199 | The seam ends, with its locks and its trim, whatever a sound pedal does next. |
| Broken | Anything else | The wire is taken to be cut or shorted. |

### Statuses
`status()` returns one of these.

| Status | What it means |
|-|-|
| `locked` | No seam can start until the pedal has been released for 50 ms. That's so at power-on, after each seam or cleared fault, and after the pedal breaks between seams. |
| `ready` | A press starts a seam. |
| `sewing` | A seam is being sewn, or is coming to a stop. |
| `paused` | A seam has stopped partway, and waits for the operator. |
| `corner` | A seam has stopped between two of its sides. |
| `faulted(fault)` | The motor and the solenoids are off. Once the seam's record has come, `clear_fault()` lets the machine sew again. |

### Records and faults
Each seam returns one `StitchRecord`, with its stitches, its time, its peak speed and whether it was
trimmed. Its outcome is `finished`, or `abandoned` if a heel ended it before its count or its last
side, or `faulted` with the first of these faults that it had.

| Fault | What happened |
|-|-|
| `broken_pedal` | The pedal read as broken for 5 ms. That counts from a seam's start until the motor goes off at its end, even after a heel. |
| `broken_sensor` | The shaft's reading jumped by more than 4 degrees, or was no angle. |
| `stalled` | The motor was on with no progress for 100 ms, or for long enough to make half a turn, which is 6 ms at a speed of 5,000. A dead sensor looks the same. |
| `ran_backward` | The shaft turned back by more than 90 degrees. |
| `too_fast` | The shaft turned over a quarter faster than the top speed. |
| `missed_trim` | The shaft's speed or angle didn't allow a cut, or the blade missed the whole of it. |
| `missed_stop` | The shaft missed its stop by more than the tolerance, or came to it far too fast for the brake. |
| `missed_reverse` | The feed turned over 70 degrees from the needle's lowest point. |

A reversal is judged when the solenoid's set delay has passed, against the lowest point that its
command was for. The next reading raises the fault, or a tick does within 2 ms if none comes. The
feed has turned by then, so the lock is spoiled.

### Seams with corners
In place of `stitches`, give a seam 1 to 16 `sides`. Only the last may have no count. With `Side`
and `Sides` imported too, this is a pocket whose foot lifts at each corner.

```stet
sides = Sides([Side { stitches: 14 }, Side { stitches: 6, speed_limit: 1000 }, Side {}])
pocket = Seam { sides, start_lock: 2, end_lock: 2, trim: true, lift_foot: true }
```

- **Each side** needs as many stitches as the end lock, and at least one. The first needs 2 × the
  start lock more, and the last 2 × the end lock more. `SeamTooShort` names the first that's short.
- **At a corner** the machine stops needle down, with the status `corner`. Release the pedal for
  50 ms, and press it anew. That drops the foot, and the motor starts after `foot_fall_ms`. A press
  that's released sooner only drops the foot.
- **A heel** ends the whole seam on the side that it's on, with the end lock and the trim. At a
  corner, it ends the side just sewn. **The driver can't tell if the cloth was turned,** so turn it
  back first, or the lock will be off the seam.
- **The record's** `sides()` has each side's stitches.

### The stitch button
A push sews one more stitch in a pause. Debounce the button yourself, and call `on_button()` once
for each push. On the simulator, that's `machine.driver.on_button()`.

- **While a seam is `paused`,** the status turns to `sewing`, and the next tick starts the motor. It
  sews at the creep speed until the count has gone up by one, and pauses with the needle as the seam
  asks.
- **It's an ordinary stitch,** which counts, and is fed as a lock requires. A corner's stitch stops
  at that corner, and a counted seam's last ends the seam, with its trim and its record. A press or
  a heel acts as it does on the way to any pause.
- **With any other status,** `corner` included, a push returns false and does nothing. It isn't kept
  for later, so a second push during the stitch adds none.
- **A push isn't taken in a pause** while a hand is on the wheel, or after that until the pedal has
  been released for 50 ms, or while the foot is up or falling, or a heel is about to end the seam.

### The handwheel
While the motor is off, the operator may turn the shaft by hand. Stitches that are made that way in
a pause count, but the wheel never fires the trimmer. Turning it past the seam's end is a fault.

- **A hand is seen** once it has turned a resting shaft by over 4 degrees. It's gone when the shaft
  hasn't moved by a degree, either way, for 250 ms. A reading that only flickers between two
  neighbouring degrees is rest, from the third time in a row that it crosses between them.
- **A press or a heel under a hand** does nothing, even if it stays down. Release the pedal for
  50 ms, and work it anew. A hand also calls off any earlier press, heel or push that hasn't yet
  started the motor.
- **A wheel that's left in a trimmed seam's last stitch** may be at most 2 degrees into the cut.
  With the defaults, a press, a heel or a push trims from anywhere up to 72 degrees, if the sensor
  reports every degree. From 73 on, the blade doesn't move, and the seam ends in `missed_trim`. A
  slower trimmer or a shorter cut runs out of room sooner, even before the cut, with the same
  result.

## Driving a machine of your own
Make these calls on a `Driver`, in place of the simulator. The first two are meant for interrupts.
They, and any call of `on_button`, must not preempt each other. The motor is taken to have a speed
loop of its own, and to brake at a command of 0.

| Call | When to make it |
|-|-|
| `on_tick(pedal)` | Call it every millisecond. It returns a `StitchRecord` when a seam is over. |
| `on_shaft(angle, now_us)` | Call it whenever the shaft's angle changes, with the time that the sensor's timer captured. |
| `outputs()` | Call it after each of those, for the motor's speed and the three solenoids. |
| `on_button()` | Call it once for each push of a stitch button. It returns whether the push was taken. |
| `select(seam)` | It chooses the next seams, and doesn't change one that's being sewn. |
| `status()`, `clear_fault()` | They show the driver's state, and let it sew again after a fault. |
| `progress()` | It shows which side a seam is on, and how many stitches that has left. |

## Warnings and limits
### The pedal
- **A reading that fades slowly can't be told from a heel or a press until it leaves the scale.** If
  a broken wire spends 5 ms or more in either band, that's obeyed, so the machine can sew and cut
  until the reading has been off the scale for 5 ms. A seam that has ended by then has no fault.
  Only a heel in a pause is held back, while the reading is falling fast enough to leave the scale
  in 5 ms. So wire the pedal for a break to leave the scale in under 5 ms.
- **A reading that's slow to rise at power-on can start the motor.** If a pressed pedal's reading
  takes 50 ms to rise through the released band, that counts as a release and a press.

### Hands on the wheel
- **A hand that holds the wheel still can't be seen,** nor one that has moved it by 4 degrees or
  less. The pedal or the button will start the motor under it.
- **A bad sensor hides a hand.** A reading that's no angle is ignored between seams, so it hides one
  just as a dead sensor does.
- **Turning the needle back over its lowest point between seams counts that hole again,** as the
  next seam's first stitch.

### The shaft's sensor
- **The sensor is trusted while the motor is off,** when a dead one looks like a standstill.
  Stitches then go uncounted if they're made with the handwheel, or by a worn brake that slides past
  a stop just short of a stitch. It would take a second sensor to notice.
- **A sensor that dies during a push can let it make two stitches.** The seam ends in `stalled`.
- **The sensor's times may have at most 10 microseconds of jitter,** from the earliest to the
  latest, which puts the mean speed out by about 4%. The driver can't tell if there's more. That can
  turn the feed too early, or let the trimmer fire a little too fast with no fault. Over 50 can end
  a seam in `too_fast`.

### The motor
- **A runaway with the motor off is taken for the handwheel.** Between seams, it's never a fault.
- **A stop is judged after 10 ms of quiet.** A slow motor with a worn brake, or lost readings, can
  then leave the shaft a few degrees past the tolerance with no fault. If the sensor only reports
  every third or fourth degree, that creep can read as a hand, and cost a press or a heel.
- **A shaft that trembles at a seam's end holds back the record** for as long as it does.
- **A slow motor can enter the end lock above the lock speed.**
- **Only whole thousands of `acceleration` count,** so 1,999 is the same as 1,000.

### The solenoids
- **The solenoids have no sensors.** If the reverse solenoid's real delay isn't the one in
  `Settings`, the feed can turn out of the cloth with no fault, and the blade is only judged by its
  set delay too. If the foot takes longer to fall than its setting, the motor starts before the
  cloth is held.
- **If the motor runs away in a cut,** the blade can be in at over twice its safe speed, since a
  command can't be called back. Only a hardware interlock can prevent that. The seam has a fault if
  a reading shows it before the trimmer's set delay has passed since it went off. A runaway that
  only passes the safe speed in the blade's last degree or two comes too late for that.
- **A short cut can be missed** after a snag, or when a motor with a long delay starts from where
  the wheel left it, close to the cut. The blade keeps to its limits, and the seam ends in
  `missed_trim`.
- **The blade is judged by the readings,** so with lost ones and a tolerance of 1 degree it can go
  in too fast with no fault.

### The simulator
- **The simulator counts whole milliseconds,** and drops the rest of a time. Holding the pedal for
  `500us` passes no time at all.

## What's proved
These hold for any accepted settings, any readings and any order of calls. They're about the
driver's commands and what its sensors have told it, and not about the real shaft, blade or foot.
The driver takes a reading of one degree back as no movement, so its angle may be a degree ahead of
the sensor's. The claims are in needle.stet and laws/.

A finished seam's count, the stops, the reversals and the trim are checked at run time: the driver
looks at where the shaft was and whether it cut, and reports a fault if it missed. The proofs show
that no miss gets past that check, and not that the machine never misses.

### The trimmer
- **The trimmer is on** only while the shaft's last reading is inside the permitted angles, and its
  last step was forward, less than 10 ticks ago, and below the safe speed. That allows for 10
  microseconds of jitter. A cut only starts after the last stitch of a trimmed seam, with the motor
  on.
- **Until the trimmer's set delay has passed** since it went off, the last reading is inside those
  angles and any recent step forward is below that speed, or else the seam has a fault.
- **A seam with no fault was trimmed** if that was asked for. If a record says trimmed, the trimmer
  was switched on no later than 4 degrees into the cut, and stayed on to the cut's end, less its
  delay at the safe speed.

### Counts, stops and locks
- **A record** is returned as each seam ends, and at no other time.
- **The count** in a record is the number of times that the readings passed the needle's lowest
  point. Rocking back over it adds none. The exception is a reading that jumps by half a turn, and
  then the record has a fault. If a counted seam's record says `finished`, that number is the
  selected seam's count.
- **The sides** in a record add up to its count, and in a finished seam each counted one is as
  asked. A seam is only at a corner with exactly the stitches of its sides so far, and the motor is
  off by the corner's stop, unless a heel is ending the seam.
- **The next side** only begins by the handwheel, or with a press after the stop at the corner. That
  press must follow 50 ms of release, which may begin before the stop.
- **The stop** of a pause, or of a seam with no fault, is within the tolerance of its needle
  position, which is down at a corner and up after a trim. That's judged once, when the shaft first
  counts as still. It leaves out a pause that comes from a hand calling off a press, heel or push.
- **The reverse solenoid,** in a seam with no fault, is switched on for just the backward stitches
  of the locks, wherever a heel ends the seam, and the record has their number. It's switched ahead
  of time, when the driver forecasts that it will land at the needle's lowest point. Otherwise it's
  only switched in a pause with the needle in the cloth, or as a hand calls off a heel.
- **A missed reversal** is a fault, at the first call after the solenoid's set delay. A miss is over
  70 degrees from the lowest point that the command was for. A seam can't end before that call
  without a fault.

### When the motor may run
- **From power-on** until the pedal has been released for 50 ms, the motor and the solenoids stay
  off. With the shaft still, that release and a press of 6 ms do start the motor. After a seam or a
  fault, the driver is only ready again once the pedal has been released for the last 50 ms.
- **The outputs** are off between seams and while a fault stands, which is until it's cleared. The
  motor is off in a pause and at a corner. It's never asked for more than the top speed, nor for
  more than the higher of its side's limit and the creep speed.
- **The motor is off while the pedal is broken,** which is whenever the last five ticks read it so.
- **The motor is off while the foot is lifted,** and for its falling time after, even into the next
  seam. No reading of the shaft moves the foot, short of a fault.
- **Once a hand is seen on the wheel,** the motor is off until the sensor's reading hasn't changed
  for 250 ms, apart from flicker, and the pedal has been released for the last 50. After that it
  takes a new press, heel or push.
- **A push of the button** is taken just when "The stitch button" says, and one that isn't changes
  nothing. If the next call is a tick with the pedal released, the motor is then on, short of a
  fault or a seam with no stitch left.
- **One push, with the pedal left released,** never asks for more than the creep speed, and the
  motor is never on once a second stitch is counted. If the seam then pauses or ends with no fault,
  it's one stitch further on, unless it had none left or a hand called the push off.

### The interrupts
- **Both interrupts** always return, and neither uses the heap. No arithmetic in the driver
  overflows, short of a seam that lasts a million years.

## What's only tested
These are tested on the simulator. Its generated machines vary in their speeds, rates, delays,
angles, tolerance and jitter. Their operators work the pedal, turn the handwheel, push the button,
select other seams and sew several in a row.

- **A sound machine** finishes its seams and makes its pauses without a fault, unless the handwheel
  gives cause for one. No proof says that a seam ever ends.
- **A seam obeys the pedal.** A release pauses it, it then waits for the operator, and a new press
  sews on. A heel of 5 ms ends it where it should, at any stage of a pause, unless a hand is on the
  wheel. Whatever the pedal did under a hand, a new press sews the seam as it was asked for.
- **The record's count** is the number of stitches in the cloth, and its time and peak speed are
  right. If the sensor drops out with the motor on, the count is still right or the record has a
  fault.
- **The feed** really reverses on the stitches of the locks, while the needle is in the cloth, and a
  good reversal is never a fault. A snag during the solenoid's delay is a `missed_reverse` just if
  the feed turned out of the cloth or on the wrong stitch, unless it's a stall first.
- **The blade itself** keeps to the trimmer's limits, with delays of up to 100 ms, from wherever the
  wheel leaves the shaft and after a snag, but not in a runaway.
- **The blade is in during the cut,** if there's no hand or snag. One that missed the whole cut is
  never reported as a trim. After a fault in a cut, the next seam waits for it to come out.
- **At a corner,** the foot lifts just when the motor stops there with no heel waiting, and it takes
  a stitch for the handwheel to begin the next side. A heel's end lock stays between its side's
  corners, but for the extra stitch from a corner. The status and `progress()` agree with the cloth.
- **Each push** that's taken puts exactly one stitch in the cloth, wherever the wheel left the
  shaft, if the sensor works and the seam has a stitch left.
- **Trouble is reported.** A jam, a runaway, a worn brake and a dead sensor are faults, a broken
  pedal is `broken_pedal`, and the record keeps the first fault.
- **The braking curve** agrees with a plain one in floating point.

The bound on an interrupt's work is neither proved nor tested, but is plain from the code. Each
looks at no more than four commands of the reverse solenoid and two of the trimmer, and `on_tick`
has at most two square roots of 14 steps each, or one pass over 16 sides for a record.

## Working on the package
`stet test` runs the tests, and `stet prove --thorough` proves the claims. NOTES.md has the rules
that must always hold, and the finer ones that this page leaves out.

- needle.stet is the driver as its users see it, and simulator.stet is the simulated machine.
- control/ has a module for each part of the driver. Start at run.stet, which sews one seam. The
  trimmer's safety rule is kept by cut.stet.
- laws/ has the laws about any order of calls, and proved.stet gathers them.
- tests/ has a file for each subject that's tried on the simulator, and tests/helpers/ has what they
  share. A module's own tests are beside it.

`stet run demo/main.stet` sews four seams and charts one. `stet build bench/main.stet -o tmp/bench`
builds a program that sews an eight-hour shift of 1.8 million stitches. On a server's core, an
interrupt takes about 12 ns on average, and 5,000 stitches a minute is 31,000 interrupts a second.
