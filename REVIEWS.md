# Reviews

## 2027-01-06, of commit 1ee8751
One bug, which wears the motors and costs minutes on target, but doesn't light the tower.

Unless a case says otherwise, the time is 1829418455, the site is 38.24, -117.36, the mirror is at
(0, 400, 3) and the receiver at (0, 0, 150). Travel is 0 to 360 and 5 to 90, both speeds are 0.25,
and the tick is 5 s. The tower's radius is 5, its foot is at 0 and its top at 146. To "run" is to
call `heliostat_steer` at each tick, with the motors where the last step ended.

### Tried, from C and with a separate ray tracer
- The coasting ticket's seven cases, slow/year.sh and test/timing.sh (7.3 ms). All passed.
- About 24,000 whole days on random plants, with slow and unequal motors, tight travel, long ticks,
  tipping over, and motors that coast at every limit. Every step was called clear.
- 500,000 calls with the beam on or beside the tower, 220,000 of them with a coasted motor. No step
  that was called clear met the tower, at 1,000 instants of its tick.
- The sun over 10° high, against the Astronomical Almanac's short formula. They agree within 0.01°.

### Bug: a turning mirror is driven back and forth on the spot for minutes
- **Input.** The mirror is at (870, 240, 3), and parked at 180, 70. Run from 1809435795, which is
  its first tick of tracking on 2027-05-04.
- **Right answer.** It keeps on toward its target, since `turning` means that it's on a clear way
  there, and README.md says that the quickest route found is taken. Turning the azimuth motor to 20
  and running from there is clear, and is on target after 720 s in all.
- **What it did.** From 320 s to 610 s, the azimuth motor reverses 46 times at full speed. From
  1809436190, for instance, the steps alternate between 107.50, 81.66 and 108.75, 80.41. Each is
  called `turning` and clear, so firmware gets no warning. It's on target after 1,045 s.
- **Another case.** The mirror is at (240, -110, 3), with azimuth travel of -245 to 115. Run from
  -65, 90 at 1802332800. Around 1802358470, a `turning` step to azimuth 63.75 alternates with a
  `held` step back to 62.50.
- **How often.** With the demo's motors and tower, and mirrors 220 m to 1 km out, 8 of about 6,800
  days had ten or more steps that just undid the step before.

### For the owner to decide
README.md or NOTES.md allows each of these, so none is counted as a bug. Each was seen.

These can put light on or near the tower:
1. **Should firmware drive straight to the goal after bad input?** README.md's example says to, and
   hosts/c/controller.c does. From 180, 4.89 (`bad_motors`), that takes a beam that was off the
   tower up its whole height, for 41 s. The alarm is on, but rule 13 says never to cross for a goal.
2. **Should steering warn of a parked beam that's near the tower?** With travel of 180.5 to 180.5
   and 20 to 20, it says parked and clear, with the middle of the beam 1.6 m from the wall. Aiming
   raises its alarm for that pose, but steering doesn't pass it on. Only padding protects the tower.
3. **Should a coasted motor be brought back if that lights the tower?** With elevation travel of 14
   to 90, the beam from 180, 13.91 is clear at rest. The step lights the tower for 1.4 s, with the
   alarm. This is open in NOTES.md.
4. **Is "on target" good enough at the end of a long tick?** The aim is for the tick's start. With
   the mirror at (0, 1000, 3) and a tick of 60, the step from 180.00, 33.26 is `on_target`, but by
   the time it arrives the beam is 4 m from the receiver's center.
5. **Should a mirror lie flat for `bad_position`?** One that's really at (0, -40, 3) then lights the
   tower at 1813607495, with the alarm.

These keep a mirror from working:

6. **Is a hold of hours acceptable when a way takes three minutes?** The site is -27, 0, the mirror
   is at (-110, -40, 3), travel is -70 to 210 and 15 to 180, the speeds are 1 and 10, and the
   tower's radius is 9 and its top 125. A run from -69.99, 80.97 at 1828713110 is held for 2.6 hours.
   Tilting to 35, turning to -60 and running from there is clear, and on target after 185 s.
7. **Should a slow motor get the allowance for coasting?** At 0.05° a second and a tick of 1 s,
   180, 90.06 is `bad_motors` at night and at the next noon, which is what the ticket set out to
   stop. This is open in NOTES.md.
8. **Should a mirror that's always held be given a reason?** At (0, 184, 3) to (0, 188, 3), the line
   to the receiver just clears the tower's rim, and the mirror is held for all of 2027-12-21 with no
   reason and no alarm. At 182 m it's parked, and at 192 m it works all day.

## 2027-01-07, of commit c401d0b
One bug, which lights the tower for up to three minutes, with the alarm on. The usual inputs and the
meaning of "run" are those of the review above, whose bug is still there.

### Tried, from C and with a separate ray tracer
- 23,000 whole days, with mirrors from 25 m out, on hillsides and at every latitude, and 44,000 runs
  through the hours when the aim is nearly straight up. Those runs found the bug.
- 6,900 days with readings rounded to 0.01° or to a `float`, motors that coast at every stop, or
  motors 2% slow. None raised an alarm with the tower lit, or lost over 75 s on target.
- 105,000 starts on or beside the tower, each compared with the quickest of eight moves off it.
- 273,000 aims built from a known pose, anywhere and in any year. Each was found within 0.0001°, and
  was `out_of_reach` once a limit was 0.00001° past it.
- 40,000 calls from four threads at once, each in a different rounding mode. The answers were the
  same, bit for bit. The slowest call took 2.4 ms, and the deepest used 2.7 KB of stack.
- README.md's two examples, the demo with odd arguments, and the demo on 2,000 random days from 76°
  south to 65° north. Each of those days exited with 0.

### Bug: a mirror stays on target until it's trapped, and then lights the tower
- **Input.** The site is -22.77, -69.48, the mirror is at (-260, -70, 3), and azimuth travel is 40
  to 110, which is as wide as that of the demo's narrow mirror. Run for a day from 75, 90 at
  1829278800, which is the night before 2027-12-20.
- **Right answer.** The beam stays off the tower all day. README.md says that a mirror keeps a way
  out, and leaves its target early if it would lose that. It excuses a mirror that starts in a trap,
  but this one starts parked at night. As late as 1829336090, when it's on target at 53.92, 88.75,
  driving straight to 110, 90 and running from there is clear for the rest of the day.
- **What it did.** It leaves its target for good only at 1829336595, and is held lying flat while
  the sun brings its beam to the tower. From 72.125, 90 at 1829336770, six steps aren't clear, and
  the middle of the beam is on the tower for 27 s, with the sun 28° high. Tracing from the
  Astronomical Almanac's sun gives the same.
- **The longest seen.** At the same site, the mirror is at (-70, 10, 3), azimuth travel is -82 to
  278, both speeds are 0.1, and the tower's radius is 12 and its top 120. A run from 98, 90 at
  1825822800 lights the tower for 175 s from 1825870385. Driving to 62, 90 at 1825869645 and running
  from there is clear all day.
- **In Nevada.** The mirror is at (-380, 90, 3), with azimuth travel of 43 to 163. A run from
  103, 90 at 1812430800 lights the tower for 3.6 s from 1812503700. Driving to 43, 90 at 1812502990
  and running from there is clear all day.
- **How often.** With the demo's sites, motors and tower, 7 of about 20,600 runs in which the aim
  was nearly straight up. All seven had 70° or 120° of azimuth travel.

### For the owner to decide
README.md or NOTES.md allows each of these, so none is counted as a bug. Each was seen.

These can put light on the tower:
1. **How right does a controller's clock have to be?** With the mirror at (900, 0, 3) and a clock
   that's two minutes fast, a day's run from 180, 90 at 1829377800 is on the tower for 96 minutes
   while it's called on target and clear. A minute's error didn't light it. README.md says that a
   wrong clock can't be detected, but its padding for the tower leaves the clock out.
2. **Should steering count the sun until all of it has set?** The mirror is at (-370, -90, 3), with
   azimuth travel of -180 to 180. A run from -21.67, 70 at 1803346440 crosses the tower for 25 s
   just after the middle of the sun sets, and is called clear, though nearly half of the sun is
   still up. Padding doesn't help with that. Aiming counts the sun until it's 3° down.
3. **Is twice the quickest move off the tower quick enough?** The mirror is at (10, -30, 3), azimuth
   travel is 252 to 432, and the tower's top is 130. A run from 356.15, 81.78 at 1818874595 lights
   the tower for 54 s. Driving toward 252, 90 is off it in 27 s, and a run from there stays off.
4. **Is half an hour far enough to look ahead for a held mirror?** The site is -3, -117.36, the
   mirror is at (-100, 40, 48), travel is 22 to 202 and 10 to 80, the speeds are 0.1 and 0.25, the
   tick is 10 s, and the tower's radius is 12 and its top 120. A run from 112, 80 at 1813391400
   parks at the end of its azimuth travel, is held there for 58 minutes, and then lights the tower
   for 38 s, with the alarm. This review didn't settle whether that could have been avoided.

This keeps a mirror from working:

5. **Should a mirror that's on target leave it for another pose that faces the same way?** Steering
   takes aiming's pose, wherever the motors are. At (0, -250, 3), with azimuth travel of -360 to
   360, a run from 170, 88.93 at 1829418400 unwinds at 180, and is off target for 19 minutes at
   noon. With travel of 0 to 360 it stays on target. A tipped mirror likewise turns upright as soon
   as it can, which cost one 16 minutes.
