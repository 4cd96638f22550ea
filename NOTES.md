# Notes

## Rules that must always hold
These hold within the warnings and limits in README.md.
1. The trimmer fires only below its safe speed and inside its permitted shaft angle. That's both its
   command and its blade. If a runaway breaks that and the sensor shows it, the record has a fault.
2. A seam that finishes without a fault has exactly the requested stitches, in its count or on every
   counted side. Its locks count toward them, so a seam of 40 makes 40 holes.
3. A pedal already pressed at power-on never starts the motor.
4. The machine stops with the needle where it was asked to, up or down, or reports a fault.
5. The feed reverses on the stitches of a lock and no others, and turns while the needle is in the
   cloth, or reports a fault. A seam whose feed turned over 75 degrees from the needle's lowest
   point has a fault in its record.
6. Every seam returns one stitch record, and a fault switches the motor and all three solenoids off.
7. Each sensor interrupt does bounded work.
8. The motor never starts under a hand that has been seen and is still turning the wheel, either
   way, nor later from a press, a heel or a push of the button that was made then or before.
9. A sound machine with no hand on its wheel sews without a fault, and loses no press or heel to the
   watch for a hand.
10. The motor never begins a seam's next side without a stop and a new press.
11. The motor is never on while the presser foot is up or still falling.
12. With the pedal left released, one push of the button never sews more than one stitch, nor asks
    the motor for more than the creep speed.
13. The motor is never on if the pedal has read as broken for the last 5 ms.

## Other rules
### Seams and settings
- A seam has a count or sides, and not both. One with no sides is reported as a single side. Sides
  are numbered from 1.
- A lock is at most 99 stitches each way, and a seam at most a billion, where a free one ends
  itself. A free last side must have room for its locks within the billion.
- Settings are refused if the cut is under 4 degrees, or a few more with a slow trimmer, or if the
  reverse solenoid could land over 65 degrees from the needle's lowest point, even in a pause. So
  are those whose creep speed could read as too fast to trim, which takes one of over 1,500.
- A seam doesn't start until the shaft has been still for 10 ms. Its stitches are counted from the
  driver's angle then.
- A released pedal pauses at the first stop that the brake can make, even in a lock, where the
  reverse solenoid stays on. If that stop, or a push's, is in a counted seam's last stitch, the seam
  ends instead, whatever a sound pedal does.

### Heels
- A heel waits while the shaft coasts to a pause, and while the foot falls, however short it was. A
  tap doesn't. Only when the heel is obeyed does it switch the reverse solenoid.
- In a pause or at a corner, a heel also waits while the reading is below the scale, or is heeled
  and falling fast enough to be there in 5 ms. It's obeyed once that stops, unless it's a fault. A
  press doesn't wait, however fast its reading is rising.
- A heel between seams does nothing, and isn't kept.
- A heeled seam is sewn on to the length that its locks need, so that the end lock never sews back
  past the start. A later side is left with at least 3 × the end lock stitches, and at least one.
- From a pause with the needle down, a heel's end lock or trim starts at once. From one with the
  needle up, it takes one more stitch. So does an end lock from a needle-down stop past 65 degrees,
  where the needle may be out of the cloth.
- A heel that's too late for the feed to turn on a corner's stitch stops at the corner first, with
  the foot down, and is then a heel at a corner. So that no earlier one is too late, a seam with an
  end lock comes to each corner's stitch no faster than the lock speed.

### Corners
- A seam at a corner is on the side just sewn, with 0 left. It's on the next once a press starts the
  motor, or the wheel makes a stitch. After a heel, what's left runs to the seam's new end.
- A press that began before the status turned to `corner` doesn't count. The 50 ms of release are
  needed once at each corner, so a press that only dropped the foot needn't be followed by 50 more.
- A corner's stitch has no other stop. So a tap at a corner sews a stitch, even with needle up.
- The status stays `corner` or `paused` while the foot falls.

### The handwheel
- The shaft rests at power-on, when a pause begins, when a record is returned and where a hand
  leaves it. A hand's 4 degrees are measured from there, either way, by the driver's angle. A record
  doesn't make a hand go any sooner.
- The 50 ms of release after a hand may overlap its 250. One reading that isn't released starts the
  50 again. A hand is no fault, and a broken pedal is noticed under one.
- When a hand calls off a press, a heel or a push, the seam is `paused` or at its `corner`. It has
  its whole length again, and a reverse solenoid that the heel had switched on goes off. If the hand
  has the needle out of the cloth before that lands, it's `missed_reverse`. A heel that needs no
  motor has ended the seam as soon as it's obeyed.

### The stitch button
- A push goes by the seam's count, wherever the wheel has left the shaft. If the wheel took the
  needle back over its lowest point, the push passes that again on the way to its new stitch. If the
  wheel made the seam's last stitch, the push adds none, and ends the seam as a press would.
- If the wheel has begun the next side, a push sews on in it with no press, once the foot is down. A
  push doesn't drop a lifted foot.

### The trimmer
- The trimmer goes by the speed of the shaft's last step, and a step that's timed no later than the
  one before is too fast for it. It leaves room for jitter, so a safe speed of 400 allows a
  measured 390. Every other speed, such as a record's peak, is a mean over 250 microseconds or more.
- The trimmer isn't fired if the shaft could be past the cut before the blade is in, once it has
  sped up toward the creep speed. It's switched early if that could otherwise land the blade later
  than its angles have room for.
- A blade that was in for any part of the cut has trimmed, unless a fault switched it off early.
  Until it's due out, a reading that's too fast for it or outside its permitted angles is
  `missed_trim`, and untrimmed. A shaft that stops after the trimmer has gone off isn't.

### Records and faults
- A seam's record comes once the shaft's sensor has been quiet for 10 ms, or for 100 ms in the last
  12 degrees before a stitch, which the shaft might still creep into. After a fault, that's counted
  from no sooner than the motor's last start.
- A record also waits until the blade is due out, and a foot that a fault dropped has fallen. With
  no fault, it waits until each switch of the reverse solenoid has been judged, even one that the
  handwheel made.
- Stitches that are made after a fault, as when a corner is missed, count in the side that the seam
  was on. If the sensor has died, the record has only the stitches that it reported.
