# Reviews

## 2027-01-08, at 25a77e4
I imported the package into a caller of my own, and sewed about 270,000 random seams on the
simulator, with sides, locks, trims, footwork and pushes. They had settings from both ends of the
ranges, or the handwheel, lost readings, jams, dropouts and worn brakes. No sound machine with no
hand on it had a fault, and no record without a fault had a wrong count or lock. A seam of a million
stitches with locks of 99, and a push after a pause as long as the timer's wrap, came out right.

Each case below has the default settings and mechanics, unless it says otherwise, and begins at 240
degrees with the pedal released for 100 ms. To "pause" is to floor for 30 ms and release for 500.

### Bugs, worst first
1. **The motor starts under a hand that's turning the wheel slowly backward.**
   - Input: pause a free seam, call `turn_handwheel(-20, released, 150ms)`, and then push the button
     or floor the pedal for 5 ms.
   - Right: the motor stays off, as it does if the same turn is forward. The shaft has been turned
     20 degrees, and the sensor reported the last one 150 ms ago. README.md says that a hand is only
     gone "when the shaft hasn't moved for 250 ms", and its warnings leave out this case. NOTES.md
     and the owner's ticket word that by the driver's angle, which the program does keep to, but
     rule 8 is there for an operator who is placing the needle with her fingers beside it.
   - Seen: the push is taken and the next tick starts the motor. The press starts it too. At 125 to
     240 ms a degree, the motor could be started for 62 to 79% of a steady 40-degree turn, even
     though the hand had been seen first. At 124 ms it never could.
2. **A short runaway at the end of a cut has the blade in too fast, with no fault.**
   - Input: floor a trimmed seam of 5, a millisecond at a time, until `outputs().trimmer` has come
     on and gone off. Set `trouble = :runaway` for 12 ms, clear it, and floor for 1 s.
   - Right: a fault in the record. README.md allows the blade's speed in a runaway, but says that
     "the seam has a fault". The sensor worked throughout.
   - Seen: the blade is in until 205 degrees, at 650 stitches a minute against a safe 400, and the
     record is `finished` and trimmed. A runaway of 10 ms does the same at up to 589.
3. **A trim is lost when the wheel stops at the start of the cut.**
   - Input: pause a trimmed seam of 2, turn the wheel on to 69 degrees of stitch 2, and wait 1 s.
     Push, press or heel.
   - Right: `finished` and trimmed, as from 68 degrees. The cut begins at 70, and by NOTES.md only
     turning "over 4 degrees into the cut" is a fault.
   - Seen: `missed_trim`, with the thread uncut. It's the same from 70, 72 and 74.

### Gaps for the owner to decide
README.md, NOTES.md or a claim allows each of these, but it could hurt a user. I saw them all.
- **One push can make two stitches if the sensor dies,** though rule 12 has no exception for a
  fault. With needle up, and `needle_up: 260` or `creep_speed: 250`, kill the sensor 10 degrees
  before the pushed stitch's stop. The motor runs on for the stall's 100 ms. The record is `stalled`
  with 2 stitches, and the cloth has 3. With the defaults, the shaft stops 8 degrees short of that.
- **A heel at a corner can start the motor under a moving hand.** Heel for 10 ms with the foot up,
  release, and at once turn the wheel a degree every 20 ms. The foot has fallen before the hand has
  made its 5 degrees, and the motor starts with the pedal released.
- **A sensor that's dead in a pause hides a hand, and its stitches.** Turn the wheel 360 degrees,
  and a push is taken at once. If the sensor comes back, a seam of 10 is `finished` with 11 holes.
- **Nothing stops a heeled seam.** With locks of 99, a heel of 5 ms on stitch 1 sewed on to 495, for
  17 s, with the pedal unplugged all that time, and the record was `finished`.
- **A runaway between seams is no fault.** It made 203 stitches in 1 s with the status `ready`.
- **A shaft that trembles a degree either side of its stop holds back the record.** After 5 s of
  that, the status was still `sewing`, with no fault.
- **A slow solenoid is no fault.** A reverse solenoid of 25 ms turned the feed at 98 to 110 degrees,
  and a foot of 100 ms left the motor on for 40 ms with the cloth unheld. Both seams `finished`.
- **A sensor that reports every fourth degree** cost a heel on some slow machines. With a tolerance
  of 2 degrees, it also left the shaft outside that with no fault. The defaults had neither.
