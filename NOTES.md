# Notes

## Open questions
- **Do rules 16 and 17 have to hold for the slowest motors and the tightest travel?** A call may
  only take 20 ms, so its searches are cut short, and some travel may leave no safe pose. README.md
  says which traps are left, and how often drawn days break each rule.

## Rules that must always hold
1. When a mirror is said to be on target, its light lands on the receiver, in either hemisphere and
   any season.
2. When the sun is down, the answer is to park.
3. When the aim is beyond the motors' reach, the answer is to park, and never the nearest angles.
4. A motor is never sent past its travel limits, whether to track or to park.
5. A parked mirror doesn't shine on the tower. If the library can't make sure of that, it says so.
6. Nonsense from the firmware gets an instruction to park and the reason, and never a crash.
7. A mirror that can safely reach its target isn't parked, except that one which would have to face
   exactly straight up may park for that call.
8. With a time before 2020, no mirror is told to track, and no beam is called clear unless it's
   clear for any sun.
9. The demo never exits with 0 on a day when a beam meets its tower. With `--straight`, only whole
   seconds count.
10. When a step is called clear, its beam is off the tower at every instant of that tick at which
    the sun is less than 1° below the horizon.
11. No step is past a motor's travel, or beyond its speed.
12. Steering says on target only at the angles that aiming gives.
13. Reaching the goal never justifies crossing the tower.
14. An angle that's more than 0.1° past its motor's travel, rounding aside, never gets a step.
15. The allowance for coasting changes no answer for motors that are within their travel.
16. A mirror gives up time on target, or its rest, before it lets the sun trap its beam against the
    tower.
17. A mirror that's said to be turning gets on toward its goal, and doesn't go back and forth on the
    spot.

## Other rules
- If several reasons to park apply, the first in `Reason`'s order is given, except that `bad_tower`
  and `bad_motors` rank just after `bad_time`. So bad input is reported even at night.
- Both ends of a motor's travel are allowed, and they may be equal.
- Positions that are less than 1 mm apart count as the same.
- With more than a turn of azimuth travel, the angle that's given is the one nearest the receiver's
  bearing, so that the motor doesn't unwind as the mirror swings past it. The bearing is taken on
  its turn that's nearest the middle of travel, and a tipped mirror uses the opposite bearing.
- A mirror only tips over backward to track if it can't reach the aim upright.
- The usual parking azimuth is the middle of its travel.
- For parking, the tower is a line straight down from the receiver.
- Parking poses are tried flattest first: tilted by 0°, 20°, 45°, 70° and 90°, forward and then
  backward. Each is turned from the middle of travel in steps of 45°, least first and clockwise
  first. One that's past a limit stands for the pose at that limit. If none is clear, the one that
  comes nearest to being clear is given, and a tie goes to the earlier one, so that the motors rest.
- With a bad time or site, the pose that's nearest to clear is the one that faces the tower least
  squarely, since that can put the least light on it. That may stand the mirror upright.
- In choosing a parking pose, a beam counts until the sun is 3° below the horizon, or 1° behind the
  mirror, since the sun's edge can light a mirror that its middle doesn't.
- With `bad_position` the tower can't be located, so the usual pose is given and never called clear.
- A tower's top may be level with its foot or with the receiver. A line or a beam that only touches
  the tower meets it, so a top that's level with the receiver is always in the way.
- A motor that has coasted past a limit is steered, and its beam is traced, from the angle that it
  reads. Where it would otherwise rest, it goes back to that limit, even if the mirror is held. It's
  brought back even if no clear step is found, and that step isn't called clear.
- A step that ends at the goal is on target or parked, even if it isn't clear.
- A turning mirror heads for where it can first meet its target and keep up with it, even if that's
  away from the present goal. If the target will be gone by then, it heads for where that will be
  last. One that's to park heads for the present parking pose.
- A mirror that would arrive no later by resting first than by a detour rests, and is `held`. So is
  one that's waiting for its target to come to it.
- A target whose beam comes within 0.02° of the tower may count as having no clear way to it.
- A mirror that has no way out for four hours still goes to its goal by clear steps, unless the
  tower would then catch its beam over a minute sooner.
- A tick that runs past the end of 2099 is judged by the same sun, carried on.
- `TOWER LIT` only replaces the demo's status. The tick still counts toward the mirror's hours on
  target, its worst miss and its time not clear.
- The demo shows `held` in place of any reason to park.
- With `--straight` no step is judged, so the demo's summary keeps its "Unsafe parking" column.
- A row of the demo's table has the time at which its tick begins, and the motors' angles at its
  end.
