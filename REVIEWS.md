# Reviews

## 2027-01-08, at 25a77e4
I imported the package into a caller of my own, and sewed about 270,000 random seams on the
simulator, with sides, locks, trims, footwork and pushes. They had settings from both ends of the
ranges, or the handwheel, lost readings, jams, dropouts and worn brakes. No sound machine with no
hand on it had a fault, and no record without a fault had a wrong count or lock. A seam of a million
stitches with locks of 99, and a push after a pause as long as the timer's wrap, came out right.

Each case below has the default settings and mechanics, unless it says otherwise, and begins at 240
degrees with the pedal released for 100 ms. To "pause" is to floor for 30 ms and release for 500.

### Bugs, worst first
1. **The motor starts under a hand that's turning the wheel slowly backward.**
   - Input: pause a free seam, call `turn_handwheel(-20, released, 150ms)`, and then push the button
     or floor the pedal for 5 ms.
   - Right: the motor stays off, as it does if the same turn is forward. The shaft has been turned
     20 degrees, and the sensor reported the last one 150 ms ago. README.md says that a hand is only
     gone "when the shaft hasn't moved for 250 ms", and its warnings leave out this case. NOTES.md
     and the owner's ticket word that by the driver's angle, which the program does keep to, but
     rule 8 is there for an operator who is placing the needle with her fingers beside it.
   - Seen: the push is taken and the next tick starts the motor. The press starts it too. At 125 to
     240 ms a degree, the motor could be started for 62 to 79% of a steady 40-degree turn, even
     though the hand had been seen first. At 124 ms it never could.
2. **A short runaway at the end of a cut has the blade in too fast, with no fault.**
   - Input: floor a trimmed seam of 5, a millisecond at a time, until `outputs().trimmer` has come
     on and gone off. Set `trouble = :runaway` for 12 ms, clear it, and floor for 1 s.
   - Right: a fault in the record. README.md allows the blade's speed in a runaway, but says that
     "the seam has a fault". The sensor worked throughout.
   - Seen: the blade is in until 205 degrees, at 650 stitches a minute against a safe 400, and the
     record is `finished` and trimmed. A runaway of 10 ms does the same at up to 589.
3. **A trim is lost when the wheel stops at the start of the cut.**
   - Input: pause a trimmed seam of 2, turn the wheel on to 69 degrees of stitch 2, and wait 1 s.
     Push, press or heel.
   - Right: `finished` and trimmed, as from 68 degrees. The cut begins at 70, and by NOTES.md only
     turning "over 4 degrees into the cut" is a fault.
   - Seen: `missed_trim`, with the thread uncut. It's the same from 70, 72 and 74.

### Gaps for the owner to decide
README.md, NOTES.md or a claim allows each of these, but it could hurt a user. I saw them all.
- **One push can make two stitches if the sensor dies,** though rule 12 has no exception for a
  fault. With needle up, and `needle_up: 260` or `creep_speed: 250`, kill the sensor 10 degrees
  before the pushed stitch's stop. The motor runs on for the stall's 100 ms. The record is `stalled`
  with 2 stitches, and the cloth has 3. With the defaults, the shaft stops 8 degrees short of that.
- **A heel at a corner can start the motor under a moving hand.** Heel for 10 ms with the foot up,
  release, and at once turn the wheel a degree every 20 ms. The foot has fallen before the hand has
  made its 5 degrees, and the motor starts with the pedal released.
- **A sensor that's dead in a pause hides a hand, and its stitches.** Turn the wheel 360 degrees,
  and a push is taken at once. If the sensor comes back, a seam of 10 is `finished` with 11 holes.
- **Nothing stops a heeled seam.** With locks of 99, a heel of 5 ms on stitch 1 sewed on to 495, for
  17 s, with the pedal unplugged all that time, and the record was `finished`.
- **A runaway between seams is no fault.** It made 203 stitches in 1 s with the status `ready`.
- **A shaft that trembles a degree either side of its stop holds back the record.** After 5 s of
  that, the status was still `sewing`, with no fault.
- **A slow solenoid is no fault.** A reverse solenoid of 25 ms turned the feed at 98 to 110 degrees,
  and a foot of 100 ms left the motor on for 40 ms with the cloth unheld. Both seams `finished`.
- **A sensor that reports every fourth degree** cost a heel on some slow machines. With a tolerance
  of 2 degrees, it also left the shaft outside that with no fault. The defaults had neither.

## 2027-01-08, a second review, at ef79d4e
The first review tried unusual settings and the handwheel apart, so I tried them together, and
watched the blade itself in every millisecond. That was about 1.1 million random seams, up to five
in a row on each machine, from any angle, with up to 16 sides and `select` during a seam. None had a
wrong count, a wrong lock with no fault, the blade in too fast, or the motor on with the foot up.
None had a fault unless the wheel was turned. I also tried a pedal whose reading drifts, trouble
while the motor is off, and the simulator's own calls. The demo and the benchmark run as described.

The cases begin as in the first review, and to "pause" means the same.

### Bugs, worst first
1. **The blade fires outside its permitted angles on a sound machine, with no fault.**
   - Input: `Settings { creep_speed: 250, trimmer: Trimmer { engage_at: 170, delay_us: 40_000 } }`,
     which is accepted, and `Mechanics { trimmer_delay_us: 40_000 }`. Pause a trimmed seam of 2,
     turn the wheel on to 168 degrees of stitch 2, and wait 1 s. Push, press or heel.
   - Right: the blade stays within the permitted 30 to 220 degrees, or isn't fired, or the settings
     are refused. That's SPEC.md's first rule, and rule 1 of NOTES.md extends it to the blade, short
     of a runaway. The wheel stopped before the cut, and the solenoid's delay is as set.
   - Seen: the blade goes in at 225 degrees and comes out at 227, so it also misses the whole cut,
     170 to 190. The record is `finished` and trimmed. From 160 degrees, it comes out at 221.
   - It can happen with no hand, too. Take a creep of 250, an acceleration of 1,000, stops at 60 and
     335, and a trimmer that's safe below 313, is permitted from 69 to 295, cuts from 257 to 274 and
     takes 100 ms. Floor a free trimmed seam for 30 ms, release for 2 s, and heel. The blade is in
     from 284 to 299, and the record is `finished` and trimmed.
   - 32 of the random seams had the blade outside its angles. The cases that I looked at all had a
     delay of 25 ms or more, and a cut of under 60 degrees.
2. **The motor speeds up at as little as half of the set acceleration.**
   - Input: `Settings { acceleration: 1999 }`. Floor a free seam for 1,004 ms.
   - Right: the motor is asked for about 1,997. The setting is in "stitches a minute each second",
     any whole number from 1,000 is accepted, and 2,000 gives 1,998.
   - Seen: 999, as with a setting of 1,500 or 1,000. Nothing says that only whole thousands count.
3. **The simulator silently drops a time of under a millisecond, and so reports a false fault.**
   - Input: pause a seam of 10, call `turn_handwheel(360, released, 900us)`, and wait 1 s.
   - Right: `paused` on stitch 2, as with `1ms`, or a refusal of that time. It's a turn of 324 ms,
     or 185 stitches a minute.
   - Seen: the turn takes no time, and the record is `too_fast`, with a peak of 12,000. Likewise,
     4,000 calls of `hold(floored, 500us)` pass no time and sew nothing.

The first review's third bug reaches further than it says. With other settings, a wheel left short
of the cut gives `missed_trim` too: 3 degrees short of a cut from 90 to 96, or 8 short with a
trimmer of 100 ms.

### Gaps for the owner to decide
README.md, NOTES.md or a claim allows each of these, but it could hurt a user. I saw them all.
- **A pedal wire that breaks can start the motor,** if its reading takes a few milliseconds to leave
  the scale, as it would behind a filter. Pause a free seam with an end lock of 2 and a trim, and
  let the reading decay from 260 to 0 with a time constant of 3 ms. That's taken as a heel: five
  stitches at up to 1,800, a cut, `finished`, and no fault. On a `ready` machine, a rise to 1,023
  with a constant of 20 ms sews a stitch before `broken_pedal`.
- **A short runaway at a corner is taken for the handwheel.** With sides of 5 and 20, a runaway of
  150 ms at the corner sewed 14 stitches of the next side, at up to 6,000, with the foot up and the
  pedal released. There was no fault, and after a press the record was `finished`.
- **A reading that's no angle is ignored between seams.** Turn the wheel 60 degrees while the sensor
  reports 999 for each. The status stays `ready`, and a press 2 ms later starts the motor under that
  hand. It made a stitch before `stalled`. In a seam, one such reading is `broken_sensor`.
- **A pedal that's pressed at power-on starts the motor if its converter is slow to rise.** A
  reading that rose from 0 toward 340 with a time constant of 30 ms sewed a whole seam, and with
  20 ms it didn't. README.md's warnings give the builder no limit for this.
- **Turning the wheel back between seams counts one hole twice,** if the cloth isn't moved. Sew 10
  with a start lock of 2, needle down, turn the wheel back 30 degrees, wait 1 s and sew again. Both
  records are `finished` with 10, but the simulator's second seam has 9, and its lock is `><<`.
- **A slow motor enters the end lock above the lock speed.** With a motor delay of 20 ms (and the
  tolerance of 24 that needs), a reverse solenoid of 5 ms and a lock speed of 500, the feed turned
  at 600. With the default delays it kept to the lock speed.
