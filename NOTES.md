# Notes

## Rules that must always hold
These hold within the limits that README.md gives a machine's builder.
1. The trimmer fires only below its safe speed and inside its permitted shaft angle. That's both its
   command and its blade. If a runaway breaks that and the sensor shows it, the record has a fault.
2. A counted seam that finishes without a fault has exactly the requested stitches. Its locks count
   toward them, so a seam of 40 makes 40 holes.
3. A pedal already pressed at power-on never starts the motor.
4. The machine stops with the needle where it was asked to, up or down, or reports a fault.
5. The feed reverses on the stitches of a lock and no others, and turns while the needle is in the
   cloth, or reports a fault. A seam whose feed turned over 75 degrees from the needle's lowest
   point has a fault in its record.
6. Every seam returns one stitch record, and a fault switches the motor and all three solenoids off.
7. Each sensor interrupt does bounded work.
8. The motor never starts under a hand that has been seen and is still turning the wheel, either
   way, nor later from a press, a heel or a push of the button that was made then or before.
9. A sound machine with no hand on its wheel sews without a fault, and loses no press or heel to the
   watch for a hand.
10. A finished seam has exactly the stitches asked for on every counted side, and the motor never
    begins the next side without a stop and a new press.
11. The motor is never on while the presser foot is up or still falling.
12. With the pedal left released, one push of the button never sews more than one stitch, nor asks
    the motor for more than the creep speed.
13. The motor is never on if the pedal has read as broken for the last 5 ms.

## Other rules
- The pedal must be released for 50 ms before each seam, as at power-on, so a foot that stays down
  sews one counted seam and not a second. A seam waits until the shaft has been still for 10 ms.
- A pedal position counts after 5 ms, and until then the pedal is taken as released.
- A released pedal pauses at the first stop that the brake can make, even in a lock, where the
  reverse solenoid stays on. If that stop is in a counted seam's last stitch, the seam ends instead.
- Once the motor is off for a pause, a heel is kept until the shaft is still, but a tap isn't.
- In a pause or at a corner, a heel is also kept while the reading is below the scale, or is heeled
  and falling fast enough to be there in 5 ms. It's obeyed once that stops, unless it's a fault. A
  press doesn't wait, however fast its reading is rising.
- After a heel, the seam runs to its end whatever a sound pedal does: the rest of its start lock,
  its end lock and its trim. A counted seam is then `abandoned`, or `finished` if it reaches its
  count.
- A lock of n is n stitches each way. A seam has at least 2 × its start lock + 3 × its end lock
  stitches, so that the end lock never sews back past the start. A shorter counted seam is refused,
  and a heeled one is sewn on to that length.
- A trimmed seam ends with the needle up. From a pause with the needle down, the end lock or the
  trim starts at once. From one with the needle up, it takes one more stitch. So does an end lock
  from a needle-down stop past 65 degrees, where the needle may be out of the cloth.
- A lock is at most 99 stitches each way, and a seam at most a billion, where a free one ends
  itself.
- The shaft rests at power-on, when a pause begins and when a record is returned. Once the driver's
  angle is over 4 degrees from there, either way, a hand is on the wheel. The hand is gone once the
  sensor's reading hasn't changed for 250 ms, apart from flicker, and no sooner if a record comes.
  The shaft then rests where it is.
- A reading flickers from the third time in a row that it crosses the line between the same two
  degrees. The first two count as turning, since a hand that turns round makes them.
- A pedal that's pressed or heeled under a hand does nothing. It must be released for 50 ms, which
  may overlap the 250, and worked anew after the hand is gone. One reading that isn't released
  starts the 50 again. A hand is no fault, and a broken pedal is still noticed.
- A hand calls off every press or heel that hasn't yet started the motor, and the seam is then
  `paused` or at its `corner`. It has its whole length again, and a reverse solenoid that the heel
  had switched on goes off. If the hand has the needle out of the cloth before that lands, it's
  `missed_reverse`. A heel that needs no motor has ended the seam as soon as it's obeyed.
- In a pause, stitches that are made with the handwheel count. The wheel never fires the trimmer.
  Turning it past the seam's end, or back by over 90, is a fault.
- The trimmer must come on no later than 4 degrees into the cut, and a shaft takes two readings from
  rest to show its speed. So a seam that's sewn on from over 2 degrees into the cut is
  `missed_trim`. With the defaults, it's trimmed from anywhere up to 72 degrees, and not from 73 on.
- A reading of one degree back is taken as chatter, so the driver's angle can be a degree ahead of
  the sensor's. A seam's stitches are counted from the driver's angle at its start.
- A stall is 100 ms under power with no progress, or less if the shaft could have made half a turn
  in that time, as it could in 6 ms at 5,000 stitches a minute. A silent sensor looks the same.
- These are faults too: a shaft reading that jumps by more than 4 degrees, a speed a quarter over
  the top speed, a pause that misses its angle, and coming to any stop far too fast for the brake.
- The trimmer goes by the speed of the shaft's last step, and a step that's timed no later than the
  one before is too fast for it. It leaves room for jitter, so a safe speed of 400 allows a
  measured 390. Every other speed, such as a record's peak, is a mean over 250 microseconds or more.
- The trimmer isn't fired if the shaft could be past the cut before the blade is in, once it has
  sped up toward the creep speed. It's switched early if that could otherwise land the blade later
  than its angles have room for.
- A blade that was in for any part of the cut has trimmed. If the readings show that it went in at
  or after the cut's end, or came out before its start, that's `missed_trim`, and untrimmed.
- Until the trimmer's delay has passed since it went off, a reading that's too fast for it or
  outside its permitted angles is `missed_trim`, and the seam is untrimmed. A shaft that stops then
  is no fault. A record waits for that time, even after a fault, so no seam starts with the blade
  in.
- Settings are refused if the cut is under 4 degrees, or a few more with a slow trimmer, or if the
  reverse solenoid could land over 65 degrees from the needle's lowest point, even in a pause. So
  are those whose creep speed could read as too fast to trim, which takes one of over 1,500.
- `missed_reverse` covers each time that the solenoid is switched before any fault, even by the
  handwheel. A seam with no fault doesn't end until they've all been judged.
- Once the motor has gone off at a seam's end, a broken pedal is no fault, and just locks the
  driver.
- A seam's record comes once the shaft's sensor has been quiet for 10 ms, or for 100 ms in the last
  12 degrees before a stitch, which the shaft might still creep into. After a fault, that's counted
  from no sooner than the motor's last start. If that sensor has died, the record has only the
  stitches that it reported. A fault stays until it's cleared.

### Sides and corners
- A seam has a count or sides, and not both. One with no sides is reported as a single side. Sides
  are numbered from 1. A free last side must have room for its locks within the billion.
- A seam at a corner is on the side just sewn, with 0 left. It's on the next once a press starts the
  motor, or the wheel makes a stitch. After a heel, what's left runs to the seam's new end.
- A press that began before the status turned to `corner` doesn't count. The 50 ms of release are
  needed once at each corner, so a press that only dropped the foot needn't be followed by 50 more.
- A corner's stitch has no other stop. So a tap at a corner sews a stitch, even with needle up.
- The status stays `corner` or `paused` while the foot falls. A heel is kept through that time,
  however short it was, and only then switches the reverse solenoid.
- A heel that's too late for the feed to turn on the corner's stitch stops at the corner first, with
  the foot down, and is then a heel at a corner. So that no earlier one is too late, a seam with an
  end lock comes to each corner's stitch no faster than the lock speed.
- A heel on a later side leaves it with at least 3 × the end lock stitches, and at least one.
- Stitches that are made after a fault, as when a corner is missed, count in the side that the seam
  was on. If a fault drops the foot, the record waits until it has fallen.

### The stitch button
- A push isn't taken in the millisecond in which a seam shows `paused` with a kept heel, since that
  heel is about to end the seam.
- A push doesn't drop a lifted foot. A short press does.
- A hand calls off a push that hasn't yet started the motor, and the seam is `paused` again.
- A push goes by the seam's count, wherever the wheel has left the shaft. If the wheel took the
  needle back over its lowest point, the push passes that again on the way to its new stitch.
- If the wheel has made a seam's last stitch, a push adds none, and ends the seam as a press would.
- In a seam's last stitch a sound pedal does nothing, as when a pause would have fallen there.
- If the wheel has begun the next side, a push sews on in it with no press, once the foot is down.
