# heliostat

This library steers the mirrors of a solar tower plant, and is called by each mirror's C firmware.
It finds the sun from the time and the place, and works out the two motor angles that put the
mirror's light on the receiver, or else says to park and why. It takes the motors there a short step
at a time, and keeps the beam off the tower on the way. It keeps no state, and needs no heap, clock
or math library.

It's proved that no call panics, that bad input is refused, and that no motor is sent past its
travel or beyond its speed. That the beam stays off the tower is only tested, and depends on what
firmware does. The last section says more.

## Steer a mirror

Firmware calls `heliostat_steer` at a fixed interval, which is called a tick. It passes the motors'
present angles, and gets back the step to take in that tick. Save this as steer.c:

```c
#include <stdio.h>
#include "heliostat.h"

int main(void) {
  heliostat_Site site = {.latitude = 38.24, .longitude = -117.36};
  heliostat_Position mirror = {.east = 0, .north = 400, .up = 3};
  heliostat_Position receiver = {.east = 0, .north = 0, .up = 150};
  heliostat_Limits limits = {.azimuth = {.min = 0, .max = 360}, .elevation = {.min = 5, .max = 90}};
  heliostat_Tower tower = {.radius = 5, .foot = 0, .top = 146};  // Pad this in a real plant.
  heliostat_Motors motors = {
      .angles = {.azimuth = 180, .elevation = 5}, .azimuth_speed = 0.25, .elevation_speed = 0.25};

  int64_t noon = 1829418455, tick = 15;  // 2027-12-21 19:47:35 UTC
  for (int64_t now = noon; now < noon + 120; now += tick) {
    heliostat_Steering steering =
        heliostat_steer(now, &site, &mirror, &receiver, &limits, &motors, tick, &tower);
    if (!steering.is_clear) puts("Alarm: this mirror may shine on the tower");
    if (!steering.step.is_some) {
      printf("Bad input, for reason %d\n", steering.reason.value);
      return 1;
    }

    // Firmware starts both motors at full speed here, and reads their angles a tick later.
    motors.angles = steering.step.value;
    printf("%.2f, %.2f%s\n", motors.angles.azimuth, motors.angles.elevation,
           steering.state == heliostat_State_on_target ? " on target" : "");
  }
}
```

Then build the library, and run the example:

```sh
stet release heliostat.stet --lib c --freestanding -o dist/c
cc -O2 -Idist/c steer.c dist/c/heliostat_rt.c dist/c/libheliostat.a -o dist/steer
dist/steer
```

The beam starts on the ground, and tilting straight up would sweep it up the tower. So the mirror
turns aside, climbs past the tower, and turns back:

```text
179.50, 5.00
179.50, 8.75
179.50, 12.50
179.50, 16.25
179.50, 20.00
179.50, 23.75
180.19, 24.26 on target
180.22, 24.26 on target
```

hosts/c/controller.c is the same call as firmware that you can copy, and dist/c/heliostat.h
documents every type. The answer has five parts.

| Part | Meaning |
|-|-|
| `step` | This is where to send the motors in this tick. It's absent if any input is bad |
| `is_clear` | This is true if the middle of the beam misses the tower at every instant of the tick. A step that stays 0.1° from the tower is always called clear, and most that are nearer are too |
| `goal` | This is the pose on target, or the parking pose. It's absent only with `bad_limits` |
| `reason` | This says why the goal is to park, if it is |
| `state` | This is `on_target` or `parked` if the step ends at the goal. Otherwise it's `turning` if the mirror is moving along a clear route, and `held` if none was found or the mirror is waiting |

## What firmware has to do to be safe

1. **Call at every tick, with the angles that the motors read.** Keep calling while the mirror is
   parked, since a parked mirror still reflects, and its pose can change as the sun moves.
2. **Run the motors as steering expects.** Both have to start at once, run at full speed and stop on
   arriving. A motor that's slower than the speed that's passed can light the tower, since a mirror
   stays on target until the last tick at which it can get away.
3. **Raise an alarm whenever `is_clear` is false,** so that someone looks at the mirror.
4. **Treat bad input as an emergency.** There's no step then, the state is `parked`, and nothing is
   called clear. The most that firmware can do is to drive straight to `goal`, as controller.c does.
   That move isn't checked, and can take the beam across the tower. With `bad_limits` there's no
   goal, so the mirror stays where it was, and with `bad_position` it lies as flat as it can. Either
   may light the tower.
5. **Keep the clock right.** A wrong time that's in range can't be detected, and can light the tower
   for hours with no alarm. With a clock that's 90 s fast, the beam of a mirror 900 m east is on the
   example's tower for over three hours of a December day, while it's called on target and clear.
6. **Pad the tower,** as follows.

Steering only follows the middle of the beam, and may let it graze the tower that it's given, even
when the mirror is parked. So add all of these to the radius and the top, and take them from the
foot:
- Add half the mirror's diagonal.
- For each 100 m to the tower's top, add 0.47 m for the sun's width, and 0.21 m for the error under
  Accuracy.
- For each 100 m to the tower's top, add 0.008 m for each second that the clock may be wrong. For
  90 s at 900 m, that alone is 6.6 m.
- Add more for the mount's own errors.

For the top of a tower that's seen steeply, divide by the cosine of that angle. A mirror with a 2 m
diagonal at 400 m and an exact clock needs 3.9 m, and 4.2 m at the top. The top can't pass the
receiver, and once it hides the receiver's center the mirror parks for `tower_in_the_way`. So if the
padding doesn't fit there, either let the mirror park, or stop the top lower and shield the part of
the tower that's just under the receiver.

## Inputs

| Input | Meaning | Range |
|-|-|-|
| Time | Seconds since 1970, in UTC | The years 2020 to 2099, since many clock chips go back to 2000 when their battery fails |
| Site | Degrees, with north and east positive | ±90 and ±180 |
| Position | Meters east, true north and up from the site. A mirror's is its center, where its axes cross | ±100 km, with the mirror at least 1 mm from the receiver |
| Azimuth | The way the mirror faces, in degrees clockwise from true north. Travel past north is written like -100 to 100 | ±720 |
| Elevation | 0 faces the horizon and 90 faces up. Past 90, the mirror has tipped over backward | -90 to 180 |
| Speed | Each motor's degrees a second | 0.01 to 10 |
| Tick | Seconds from one call to the next | 1 to 60 |
| Tower | A solid upright cylinder under the receiver, in meters | Its radius is above 0, and under a quarter of the mirror's distance from its axis. Its foot is within ±100 km, and its top is from the foot to the receiver |

A motor may coast up to 0.1° past either end of its travel, though at exactly 0.1° rounding may go
either way. The mirror is steered from the angle that's read, and the step brings the motor back
within its travel. That happens even if the mirror is held, and even if it lights the tower, which
raises the alarm. A motor that's too slow to be back in one tick gets `bad_motors`, so choose a tick
in which each motor runs over 0.1°.

## Why a mirror parks

If several reasons apply, the first in this table is given, so bad input is reported even at night.

| Reason | When |
|-|-|
| `bad_limits`, `bad_position`, `bad_site`, `bad_time` | That input is out of range or isn't a number, the limits are backward, or the two positions are the same |
| `bad_tower`, `bad_motors` | The tower, or the motors' angles, their speeds or the tick, are out of range or aren't numbers |
| `sun_down` | The middle of the sun isn't above the horizon |
| `sun_too_low` | The sun is under 2° high, where the weather bends its light too much to promise a hit |
| `grazing_light` | The mirror would be within 1° of edge-on to the sun |
| `out_of_reach` | The aim is beyond the motors' travel, however slightly. A mirror that would have to face exactly straight up may also get this for one call, though any azimuth would do |
| `failed_check` | The library's last check of its own angles failed. No test has ever seen this |
| `tower_in_the_way` | The line from the mirror to the receiver's center meets the tower |

A mirror parks face up, or as nearly as its limits allow. If that would put its beam within 15° of a
line straight down from the receiver, it tilts away. If the time or the site is bad, the sun could
be anywhere, so it turns away from the tower as far as it can. It tries 81 poses from face up to
upright, and if none is clear, it takes the one that comes nearest. It isn't sent between them or
face down, so it can miss a safe pose.

## How a mirror moves

A route goes over, beside or below the tower, whichever is quickest of those that are tried. A
mirror heads for where it can first meet its target and keep up with it, so if the target is about
to jump by a whole turn, it may turn away from the present `goal`. A beam that's on the tower takes
about the quickest move off it, and the mirror is held until then.

Steering counts a beam while the sun is in front of the mirror and no more than 1° below the
horizon, at dawn as at dusk. At exactly 1°, rounding may go either way.

### When it isn't on target
- **A mirror whose aim only just clears the tower's rim can be held all day,** with no reason and no
  alarm. On the example's day, a mirror 182 m north parks for `tower_in_the_way`, one at 186 m is
  held, and one at 192 m works. This can happen to a beam that comes within 0.02° of the tower, or
  that would drift onto it within a tick. A shorter tick helps with the drift.
- **A mirror that's on target may leave it for many minutes, to unwind or to turn upright.** The
  goal is chosen without regard to where the motors are. It's upright if it can be, and on the turn
  of the azimuth motor that's nearest the receiver's bearing. With travel of -360 to 360, a mirror
  250 m south of the example's tower loses 19 minutes that noon, and with 0 to 360 it loses none.
- A mirror can be held for hours though a route exists. Steering only tries those that begin with
  one move, and then run the motors together or one after the other.
- A mirror that looks steeply down on the receiver may be held. The library doesn't know the
  receiver's size, so it traces the beam on past it, to the tower's roof.
- A mirror gives up its target or its parking pose early, if that avoids a trap.

### Traps
The sun keeps moving a beam, and can trap it against the tower where the motors can't get it away.
So steering looks four hours ahead. A mirror keeps a way out, which is one or two moves to a pose
where it could rest, clear for that long, and a held mirror moves as soon as resting wouldn't last.
If no way out lasts, it keeps the longest.

**No search sees every trap.** The tower can still be lit, with `is_clear` false, in these cases:
- The travel is so tight that the sun carries the tower across all of it.
- The mirror starts in a trap.
- A trap has to be left over four hours before the tower gets to the beam.
- The way out takes three moves, ends between the poses that are tried, or isn't found within a
  call's budget.

slow/days.sh steers 4,000 random days of each kind below, with the mirror starting parked at night.
A day counts as lit if any step isn't called clear, and as going back and forth if a motor reverses
ten times within 60 steps.

| Kind of day | Lit | Back and forth |
|-|-|-|
| The demo's sites, motors and tower, with mirrors 150 m to 1 km out and 70° to 360° of azimuth travel | 0 | 0 |
| The same, with an aim that passes within about 1° of straight up | 0 | 0 |
| That aim at latitudes up to 45°, with speeds from 0.05° a second, ticks of 2 s to 60 s and a tower up to 12 m in radius | 0 | 0 |
| The same, with speeds from 0.01° a second, 6° to 180° of azimuth travel and tight elevation travel | 33 | 4 |

Of the 33, all but two had 20° of azimuth travel or less. The 4 each had a motor that runs at 0.01°
a second, and went back and forth by 0.1° or less.

### Time and stack
The slowest call that test/timing.sh finds takes 10 to 16 ms from run to run, on one core of a
server, and a usual one takes under 0.01 ms. Each search has a fixed budget, which limits the time
for any input. A call's own frames take under 2.5 KB of stack.

## Accuracy

The sun comes from Meeus's short series, with refraction for air at 1010 hPa and 10 °C, and the beam
is off by the same angle as the sun. These bounds were measured against a shortened form of NREL's
Solar Position Algorithm, at 50,000 random times and places. The last three were also tried on every
day of the century. Nothing has been measured against the real sky.

| Air | Sun's height | Error | At 1 km |
|-|-|-|-|
| 1010 hPa and 10 °C | Any that's tracked | 0.012° | 0.2 m |
| 750 hPa and 45 °C, or 1040 hPa and -10 °C | Over 30° | 0.021° | 0.37 m |
| The same | Over 10° | 0.042° | 0.73 m |
| The same | Over 2° | 0.12° | 2.1 m |

That's the middle of the beam. The library knows nothing of wind, shadows or the receiver's size, so
the plant has to check that the receiver is large enough for the rest:
- The sun's width spreads the beam to over 9 m at 1 km.
- Air is thinner than the table's above about 2,500 m. At 620 hPa and 20 °C, the error with a low
  sun reached 0.13°.
- Each second that the clock is wrong, or that an answer is old, adds up to 0.004°. The aim is for
  the start of a tick, so in one of 60 s the beam drifts by about 4 m at 1 km.
- The Earth's own rotation is up to 0.9 s from UTC, and will drift further if leap seconds are
  dropped.
- An error in a motor or its mount moves the beam by up to twice as much. Calibrate every mount to
  the site's north and vertical, since the local vertical tilts by 0.009° for each kilometer.

## Aiming without steering

`heliostat_aim(now, &site, &mirror, &receiver, &limits)` gives just the goal. Its answer is either
`track` with a pose, or `park` with a reason, a pose and `is_beam_clear`. That flag is false, and
someone should look at the mirror, if no parking pose keeps the beam 15° from the tower, and always
with `bad_limits` or `bad_position`. Steering doesn't pass the flag on, so it can say parked and
clear with the beam just beside the tower.

**Aiming gives poses and not paths,** and a motor that drives straight to one can hold a beam on the
tower for minutes. It isn't told of the motors or the tower's width, so it never gives `bad_tower`,
`bad_motors` or `tower_in_the_way`. A plant that only aims has to check that no mirror is within
four times the tower's radius, since one that is can light it with a beam that's called clear.

`heliostat_sun_position(now, &site)` gives the sun's azimuth and elevation alone. It takes the years
2000 to 2099, from `heliostat_first_time` to `heliostat_last_time`. Aiming and steering only start
at `heliostat_first_aim_time`.

## The demo

Once the library is built, this steers four mirrors from dawn to dusk, with the example's tower and
motors and a tick of 5 s. It prints their day for a technician to review.

```sh
cc -O2 -Idist/c hosts/c/demo.c hosts/c/beam.c hosts/c/controller.c hosts/c/straight.c \
  dist/c/heliostat_rt.c dist/c/libheliostat.a -lm -o dist/demo
dist/demo                           # Midsummer in Nevada
dist/demo -22.77 -69.48 2027-12-21  # Any latitude and longitude, and a day in 2020 to 2099
dist/demo --straight 38.24 -117.36 2027-10-17  # Drives straight to each pose, and lights the tower
```

At every whole second with the middle of the sun up, the demo traces the middle of each beam from
the library's sun, and shows `TOWER LIT` if that meets the tower. It exits with 1 if that happens,
if a tick isn't called clear, or if a beam on target misses by over 4 m, and with 2 for bad
arguments. The mirrors begin lying flat, so under a midnight sun a beam may begin on the tower.

Every day of 2027 exits with 0 at both sites above, and no mirror has over 5 minutes less on target
than with `--straight`, which lights the tower on 238 of those days in Nevada. With `--straight` no
step is judged, so a beam that crosses the tower between two seconds isn't seen.

## What's proved, and what's only tested

`stet prove` proves the claims, which are written in the terms of rules.stet, apart from the code.
`stet test --scripts` runs the tests. No proof says that the library's sun is where the real one is,
or that its trigonometry is right. Aiming's proofs give the tower no width, and assume that a
direction made from two angles is one unit long.

**These are proved for every input:**
- Every call ends, and none panics, so long as C passes valid pointers.
- No pose or step is past a motor's travel, and no step is beyond its speed. There's a goal whenever
  the limits are valid.
- Input is refused exactly when it's outside the ranges above. Steering then gives no step, says
  parked and calls nothing clear. Otherwise it always gives a step.
- If any reason to park applies, the answer is to park, with the first reason. So a mirror never
  tracks a sun that's under 2° high or a time before 2020, and never settles for a pose that's only
  near its aim. If none applies, it tracks, unless the ray check below fails.
- An aim is out of reach only if its angles don't fit the travel, upright or tipped over, on any
  turn of the azimuth motor. A mirror only tips over to track if it has to, and takes the turn
  that's nearest the receiver's bearing.
- Before it's turned into motor angles, the computed facing reflects the library's sun to the
  receiver, to a part in a billion.
- The parking pose is the first of the 81 that passes the parking check below, or else the one that
  it scores best. If only the time or the site is bad, that has its back or its edge to the tower,
  if any of the 81 does. With `bad_position` it's the flattest.
- Steering's goal is aiming's pose, unless it parks for a reason of its own. It says on target only
  at the angles that aiming gives for the start of the tick, so drift within a tick isn't covered.
- A step is on target or parked exactly when it ends at the goal, whether or not it's clear. One
  that leaves the motors at rest is never called `turning`.

**These are checked on every call,** and it's proved that no check is skipped:
- The ray check traces the library's sun off the final motor angles. It's proved that a mirror only
  tracks if that ray passes within 2 mm of the receiver's center for each kilometer.
- The parking check sets `is_beam_clear`. It's proved that if that's true, the middle of the beam is
  at least 15° from the tower at the parking pose, rounding aside. With a bad time or site, that
  holds for any sun in front of the mirror. Otherwise it holds for the library's sun, which counts
  until it's 3° below the horizon or 1° behind the mirror, since its edge can still light the front.
- The step check follows the beam through the tick, and sets `is_clear`. It's proved that a mirror
  is only `turning` on a step that passes, and only gets one that fails if resting would fail too.
  For a motor that has coasted, resting means going back to its limit, which may fail though its
  beam is clear where it stands. That the check's verdict is right isn't proved.

**These are only tested:**
- A step that's called clear misses the tower at every instant, one that stays 0.1° away is called
  clear, and `tower_in_the_way` is given when it should be. A separate ray tracer tries thousands of
  steps that graze random towers, by day and at dawn and dusk.
- Steering gets a mirror to its goal, avoids traps, doesn't go back and forth, and gets off the
  tower promptly, within the limits under "How a mirror moves".
- The padding for a wrong clock is enough, for one mirror on one day.
- No call takes over 20 ms.
- The sun is where it should be, by day and by night, and directions turn into angles and back
  without a `failed_check`. Tens of thousands of random plants are tried, in both hemispheres and
  every month.
- The parking check passes a beam that's over 15° from the tower, its best pose is really the safest
  of the 81, and rounding doesn't swap between poses. A clear pose is found when the motors have a
  quarter turn and full tilt, and the time and the site are good.
- A motor with a turn and a half of travel doesn't unwind within a quarter turn of the receiver's
  bearing. Further round, it unwinds at the end of its travel or half a turn from that bearing,
  whichever comes first.
- The C controller and the demo work on 64-bit Linux, and haven't run on a real controller. The
  demo's verdict is tried against a separate model on over 80 days, and with spoiled answers.
