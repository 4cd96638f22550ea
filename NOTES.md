# Notes

## Open questions
- **Do the lock stitches count toward a counted seam?** Taken as yes: a seam of 40 makes 40 holes.
- **May the operator give up on a counted seam?** Taken as yes. Heeling the pedal ends it early, and
  its record says `abandoned`, never `finished`.
- **Does the trimmer "fire" when its coil is switched on, or when its blade lands?** Taken as both:
  the command is advanced by the delay, but never to before the permitted angle.

## Rules that must always hold
1. The trimmer fires only below its safe speed and inside its permitted shaft angle.
2. A counted seam that finishes without a fault has exactly the requested stitches.
3. A pedal already pressed at power-on never starts the motor.
4. The machine stops with the needle where it was asked to, up or down, or reports a fault.
5. The feed reverses on the stitches of a lock and no others, and turns while the needle is in the
   cloth.
6. Every seam returns one stitch record, and a fault switches the motor and both solenoids off.
7. Each sensor interrupt does bounded work.
