# Notes

## Open questions
- **How large is the receiver?** The spec gives only its position. So the library aims the middle of
  the beam at that point, and states its error as an angle. The plant has to check that the beam
  fits the receiver from its farthest mirror.
- **Is it all right to park while the sun is under 2° high?** The spec only asks to park when it's
  down. But that low, the weather decides how far the air bends the light, and the library isn't
  told the weather, so it can't promise a hit. This costs about ten minutes at each end of a day.
- **Who keeps the beam off the tower while a mirror is turning?** The library isn't told where the
  motors are, so it answers with a pose and not a path. The path is left to the firmware.

## Rules that must always hold
1. When a mirror is said to be on target, its light lands on the receiver, in either hemisphere and
   any season.
2. When the sun is down, the answer is to park.
3. When the aim is beyond the motors' reach, the answer is to park, and never the nearest angles.
4. A motor is never sent past its travel limits, whether to track or to park.
5. A parked mirror doesn't shine on the tower. If the library can't make sure of that, it says so.
6. Nonsense from the firmware gets an instruction to park and the reason, and never a crash.
7. A mirror that can safely reach its target isn't parked.
