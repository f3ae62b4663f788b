# Reviews

## 2027-01-06, of commit 1ee8751
One bug, which wears the motors and costs minutes on target, but doesn't light the tower.

Unless a case says otherwise, the time is 1829418455, the site is 38.24, -117.36, the mirror is at
(0, 400, 3) and the receiver at (0, 0, 150). Travel is 0 to 360 and 5 to 90, both speeds are 0.25,
and the tick is 5 s. The tower's radius is 5, its foot is at 0 and its top at 146. To "run" is to
call `heliostat_steer` at each tick, with the motors where the last step ended.

### Tried, from C and with a separate ray tracer
- The coasting ticket's seven cases, slow/year.sh and test/timing.sh (7.3 ms). All passed.
- About 24,000 whole days on random plants, with slow and unequal motors, tight travel, long ticks,
  tipping over, and motors that coast at every limit. Every step was called clear.
- 500,000 calls with the beam on or beside the tower, 220,000 of them with a coasted motor. No step
  that was called clear met the tower, at 1,000 instants of its tick.
- The sun over 10° high, against the Astronomical Almanac's short formula. They agree within 0.01°.

### Bug: a turning mirror is driven back and forth on the spot for minutes
- **Input.** The mirror is at (870, 240, 3), and parked at 180, 70. Run from 1809435795, which is
  its first tick of tracking on 2027-05-04.
- **Right answer.** It keeps on toward its target, since `turning` means that it's on a clear way
  there, and README.md says that the quickest route found is taken. Turning the azimuth motor to 20
  and running from there is clear, and is on target after 720 s in all.
- **What it did.** From 320 s to 610 s, the azimuth motor reverses 46 times at full speed. From
  1809436190, for instance, the steps alternate between 107.50, 81.66 and 108.75, 80.41. Each is
  called `turning` and clear, so firmware gets no warning. It's on target after 1,045 s.
- **Another case.** The mirror is at (240, -110, 3), with azimuth travel of -245 to 115. Run from
  -65, 90 at 1802332800. Around 1802358470, a `turning` step to azimuth 63.75 alternates with a
  `held` step back to 62.50.
- **How often.** With the demo's motors and tower, and mirrors 220 m to 1 km out, 8 of about 6,800
  days had ten or more steps that just undid the step before.

### For the owner to decide
README.md or NOTES.md allows each of these, so none is counted as a bug. Each was seen.

These can put light on or near the tower:
1. **Should firmware drive straight to the goal after bad input?** README.md's example says to, and
   hosts/c/controller.c does. From 180, 4.89 (`bad_motors`), that takes a beam that was off the
   tower up its whole height, for 41 s. The alarm is on, but rule 13 says never to cross for a goal.
2. **Should steering warn of a parked beam that's near the tower?** With travel of 180.5 to 180.5
   and 20 to 20, it says parked and clear, with the middle of the beam 1.6 m from the wall. Aiming
   raises its alarm for that pose, but steering doesn't pass it on. Only padding protects the tower.
3. **Should a coasted motor be brought back if that lights the tower?** With elevation travel of 14
   to 90, the beam from 180, 13.91 is clear at rest. The step lights the tower for 1.4 s, with the
   alarm. This is open in NOTES.md.
4. **Is "on target" good enough at the end of a long tick?** The aim is for the tick's start. With
   the mirror at (0, 1000, 3) and a tick of 60, the step from 180.00, 33.26 is `on_target`, but by
   the time it arrives the beam is 4 m from the receiver's center.
5. **Should a mirror lie flat for `bad_position`?** One that's really at (0, -40, 3) then lights the
   tower at 1813607495, with the alarm.

These keep a mirror from working:

6. **Is a hold of hours acceptable when a way takes three minutes?** The site is -27, 0, the mirror
   is at (-110, -40, 3), travel is -70 to 210 and 15 to 180, the speeds are 1 and 10, and the
   tower's radius is 9 and its top 125. A run from -69.99, 80.97 at 1828713110 is held for 2.6 hours.
   Tilting to 35, turning to -60 and running from there is clear, and on target after 185 s.
7. **Should a slow motor get the allowance for coasting?** At 0.05° a second and a tick of 1 s,
   180, 90.06 is `bad_motors` at night and at the next noon, which is what the ticket set out to
   stop. This is open in NOTES.md.
8. **Should a mirror that's always held be given a reason?** At (0, 184, 3) to (0, 188, 3), the line
   to the receiver just clears the tower's rim, and the mirror is held for all of 2027-12-21 with no
   reason and no alarm. At 182 m it's parked, and at 192 m it works all day.
