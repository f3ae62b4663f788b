# Notes

## Rules that must always hold
1. When a mirror is said to be on target, its light lands on the receiver, in either hemisphere and
   any season. Steering only says so at the angles that aiming gives.
2. When the sun is down or the aim is beyond the motors' reach, the answer is to park, and never the
   nearest angles.
3. A mirror that can safely reach its target isn't parked, except that one which would have to face
   exactly straight up may park for that call.
4. A motor is never sent past its travel limits, whether to track, to park or to take a step, and no
   step is beyond its speed.
5. A parked mirror doesn't shine on the tower. If the library can't make sure of that, it says so.
6. Nonsense from the firmware gets an instruction to park and the reason, and never a crash. An
   angle that's more than 0.1° past its motor's travel, rounding aside, never gets a step.
7. With a time before 2020, no mirror is told to track, and no beam is called clear unless it's
   clear for any sun.
8. When a step is called clear, its beam is off the tower at every instant of that tick at which the
   sun is less than 1° below the horizon.
9. Reaching the goal never justifies crossing the tower.
10. Within the limits that README.md gives, a mirror gives up time on target, or its rest, before it
    lets the sun trap its beam against the tower.
11. Within the limits that README.md gives, a mirror that's said to be turning gets on toward its
    goal, and doesn't go back and forth on the spot.
12. The demo never exits with 0 on a day when a beam meets its tower. With `--straight`, only whole
    seconds count.

## Other rules

### Aiming and parking
- Both ends of a motor's travel are allowed, and they may be equal.
- When an aim fits on more than one turn of the azimuth motor, the receiver's bearing that decides
  between them is taken on its turn that's nearest the middle of travel. A tipped mirror uses the
  opposite bearing.
- Parking poses are tried flattest first: tilted by 0°, 20°, 45°, 70° and 90°, forward and then
  backward. Each is tried in the middle of azimuth travel, and then turned from there in steps of
  45°, least first and clockwise first. One that's past a limit stands for the pose at that limit.
  If none is clear, a tie for the nearest to clear goes to the earlier one, so that the motors rest.
- With a bad time or site, the pose that's nearest to clear is the one that faces the tower least
  squarely, since that can put the least light on it. That may stand the mirror upright.

### Steering
- A line or a beam that only touches the tower meets it, so a top that's level with the receiver is
  always in the way.
- If a target will be gone before the mirror can meet it, the mirror heads for where it will be
  last. One that's to park heads for the present parking pose.
- A mirror that would arrive no later by resting first than by a detour rests.
- A mirror that has no way out for four hours still goes to its goal by clear steps, unless the
  tower would then catch its beam over a minute sooner.
- A tick that runs past the end of 2099 is judged by the same sun, carried on.

### The demo
- `TOWER LIT` only replaces the status. The tick still counts toward the mirror's hours on target,
  its worst miss and its time not clear.
- `held` is shown in place of any reason to park.
- With `--straight`, the summary has "Unsafe parking" in place of "Not clear".
- The table has a row for each hour of daylight and each change. A row has the time at which its
  tick begins, and the motors' angles at its end.
