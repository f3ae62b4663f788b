# Notes

## Open questions
- **Should a beam that crosses the tower between two seconds fail the demo's day?** The demo judges
  each whole second, as the owner asked, so that's what "meets" means in rule 9. A far mirror's beam
  can cross in less. Traced every 0.01 s, 22 of the 127 days that pass in Nevada in 2027 have such a
  flash. The longest is 0.8 s, from the east mirror on 2027-03-05.

## Rules that must always hold
1. When a mirror is said to be on target, its light lands on the receiver, in either hemisphere and
   any season.
2. When the sun is down, the answer is to park.
3. When the aim is beyond the motors' reach, the answer is to park, and never the nearest angles.
4. A motor is never sent past its travel limits, whether to track or to park.
5. A parked mirror doesn't shine on the tower. If the library can't make sure of that, it says so.
6. Nonsense from the firmware gets an instruction to park and the reason, and never a crash.
7. A mirror that can safely reach its target isn't parked, except that one which would have to face
   exactly straight up may park for that call.
8. With a time before 2020, no mirror is told to track, and no beam is called clear unless it's
   clear for any sun.
9. The demo never exits with 0 on a day when a beam meets its tower.

## Other rules
- If several reasons to park apply, the first in `Reason`'s order is given, so bad input is reported
  even at night.
- Both ends of a motor's travel are allowed, and they may be equal.
- Positions that are less than 1 mm apart count as the same.
- With more than a turn of azimuth travel, the angle that's given is the one nearest the receiver's
  bearing, so that the motor doesn't unwind as the mirror swings past it. The bearing is taken on
  its turn that's nearest the middle of travel, and a tipped mirror uses the opposite bearing.
- A mirror only tips over backward to track if it can't reach the aim upright.
- The usual parking azimuth is the middle of its travel.
- For parking, the tower is a line straight down from the receiver.
- Parking poses are tried flattest first: tilted by 0°, 20°, 45°, 70° and 90°, forward and then
  backward. Each is turned from the middle of travel in steps of 45°, least first and clockwise
  first. One that's past a limit stands for the pose at that limit. If none is clear, the one that
  comes nearest to being clear is given, and a tie goes to the earlier one, so that the motors rest.
- With a bad time or site, the pose that's nearest to clear is the one that faces the tower least
  squarely, since that can put the least light on it. That may stand the mirror upright.
- A parked beam counts until the sun is 3° below the horizon, or 1° behind the mirror, since the
  sun's edge can light a mirror that its middle doesn't.
- With `bad_position` the tower can't be located, so the usual pose is given and never called clear.
- `TOWER LIT` only replaces the demo's status. The tick still counts toward the mirror's hours on
  target, its worst miss and its unsafe parking.
- A row of the demo's table has the time at which its tick begins, and the motors' angles at its
  end.
