# heliostat

Aiming math for the mirrors of a solar tower plant, as a library for C firmware. It finds the sun
from the time and the place, and answers with two motor angles, or with an instruction to park and
the reason. It can also steer the motors there, a tick at a time, with the beam kept off the tower.
It keeps no state, and needs no heap, clock or math library.

## Run the demo

```sh
stet release heliostat.stet --lib c --freestanding -o dist/c
cc -O2 -Idist/c hosts/c/demo.c hosts/c/beam.c hosts/c/controller.c hosts/c/straight.c \
  dist/c/heliostat_rt.c dist/c/libheliostat.a -lm -o dist/demo
dist/demo                           # Midsummer in Nevada
dist/demo -22.77 -69.48 2027-12-21  # Any latitude and longitude, and a day in 2020 to 2099
dist/demo --straight 38.24 -117.36 2027-10-17  # Drives straight to each pose, and lights the tower
```

It steers four mirrors from dawn to dusk, with motors that run at 0.25° a second and a tick of 5 s.
It prints their angles at each hour and each change, and then each mirror's hours on target, worst
miss, seconds in ticks that weren't called clear, and seconds on the tower. hosts/c/controller.c is
the firmware with its simulated motors, and test/c_tests.sh builds and runs the C tests.

The demo's tower is a solid cylinder under the receiver, 5 m in radius and 146 m high. At every
second, whatever a mirror is doing, the middle of its beam is traced from the library's sun and the
motors' angles at that moment, if the middle of the sun is up. A tick in which it meets the tower
reads `TOWER LIT`. Steering's own verdict covers the instants between, and a sun that has just set.

The demo exits with 1 if a mirror has any second on the tower, a tick that isn't called clear, or a
beam on target that misses by over 4 m, and with 2 for bad arguments. Every day of 2027 exits with 0
at both sites above, and no mirror has over 5 minutes less on target than with `--straight`. The
mirrors begin the day lying flat, so under a midnight sun a beam may begin on the tower.

With `--straight` as the first argument, the motors drive straight to each pose that aiming gives.
That lights the tower on 238 days of 2027 in Nevada. No step is judged then, so "Unsafe parking"
takes the place of "Not clear", and a beam that crosses the tower between two seconds isn't seen.

## Call it

Link this as the demo is linked. dist/c/heliostat.h documents every type.

```c
#include <stdio.h>
#include "heliostat.h"

int main(void) {
  int64_t now = 1829418455;  // 2027-12-21 19:47:35 UTC
  heliostat_Site site = {.latitude = 38.24, .longitude = -117.36};
  heliostat_Position mirror = {.east = 0, .north = 400, .up = 0};
  heliostat_Position receiver = {.east = 0, .north = 0, .up = 150};
  heliostat_Limits limits = {.azimuth = {.min = 0, .max = 360}, .elevation = {.min = 0, .max = 90}};

  heliostat_Command command = heliostat_aim(now, &site, &mirror, &receiver, &limits);
  if (command.kind == heliostat_Command_track) {
    printf("Track at %.1f, %.1f\n", command.track.azimuth, command.track.elevation);  // 180.0, 24.5
  } else {
    heliostat_Parking park = command.park;
    printf("Park, for reason %d\n", park.reason);
    if (park.pose.is_some) printf("at %.1f, %.1f\n", park.pose.value.azimuth, park.pose.value.elevation);
    if (!park.is_beam_clear) puts("Alarm: this mirror may shine on the tower");
  }
}
```

`heliostat_sun_position(now, &site)` gives the sun's azimuth and elevation alone. It takes any time
from `heliostat_first_time` to `heliostat_last_time`. `heliostat_aim` only starts at
`heliostat_first_aim_time`, since many clock chips go back to 2000 when their battery fails.

| Value | Meaning | Range |
|-|-|-|
| Time | Seconds since 1970, in UTC | The years 2020 to 2099 for `heliostat_aim` and `heliostat_steer`, and 2000 to 2099 for `heliostat_sun_position` |
| Site | Degrees, with north and east positive | ±90 and ±180 |
| Position | Meters east, true north and up from the site. A mirror's is its center, where its axes cross | ±100 km |
| Azimuth | The way the mirror faces, in degrees clockwise from true north. Travel past north is written like -100 to 100 | ±720 |
| Elevation | 0 faces the horizon and 90 faces up. Past 90, the mirror has tipped over backward | -90 to 180 |

## Steer it

`heliostat_aim` gives poses and not paths, and a motor that drives straight to one can hold a beam
on the tower for minutes. So call `heliostat_steer` at each tick, with the motors' present angles.

```c
#include <stdio.h>
#include "heliostat.h"

int main(void) {
  heliostat_Site site = {.latitude = 38.24, .longitude = -117.36};
  heliostat_Position mirror = {.east = 0, .north = 400, .up = 3};
  heliostat_Position receiver = {.east = 0, .north = 0, .up = 150};
  heliostat_Limits limits = {.azimuth = {.min = 0, .max = 360}, .elevation = {.min = 5, .max = 90}};
  heliostat_Tower tower = {.radius = 5, .foot = 0, .top = 146};
  heliostat_Motors motors = {
      .angles = {.azimuth = 180, .elevation = 5}, .azimuth_speed = 0.25, .elevation_speed = 0.25};

  int64_t tick = 5;
  for (int64_t now = 1829418455; now < 1829418455 + 120; now += tick) {
    heliostat_Steering steering =
        heliostat_steer(now, &site, &mirror, &receiver, &limits, &motors, tick, &tower);
    if (!steering.is_clear) puts("Alarm: this mirror may shine on the tower");
    if (!steering.step.is_some) {
      printf("Bad input, for reason %d\n", steering.reason.value);
      break;  // Firmware should drive to steering.goal, if there is one.
    }

    // Firmware starts both motors at full speed here, and reads their angles a tick later.
    motors.angles = steering.step.value;
    printf("%.2f, %.2f%s\n", motors.angles.azimuth, motors.angles.elevation,
           steering.state == heliostat_State_on_target ? " on target" : "");
  }
}
```

| Input | Range |
|-|-|
| Motors | Each angle is within its travel, or has coasted up to 0.1° past it and can be back in one tick. Each speed is from 0.01° to 10° a second |
| Tick | 1 to 60 seconds |
| Tower | A solid upright cylinder under the receiver. Its radius is above 0, and under a quarter of the mirror's distance from its axis. Its foot is within ±100 km, and its top is from the foot to the receiver |

| Answer | Meaning |
|-|-|
| `step` | Where to send the motors in this tick. Both have to start at once, run at full speed and stop on arriving. With bad input there's none, the state is `parked`, and nothing is called clear |
| `goal` | The pose that aiming gives, or the parking pose. With `bad_limits` there's none |
| `reason` | Why to park, if the goal is to |
| `state` | `on_target` or `parked` if the step ends at the goal. Otherwise `turning` if it moves along a clear way there, and `held` if none was found or the mirror is waiting for one |
| `is_clear` | The middle of the beam misses the tower at every instant of the tick. A step that stays 0.1° from it is always called clear, and most that are nearer are too |

**A motor may coast up to 0.1° past either end of its travel.** At exactly 0.1°, rounding may go
either way. Pass the angle that's read: the mirror is steered from there, and the step brings the
motor back within its travel, even if the mirror is held. A motor that's too slow to be back in one
tick has no such step, and gets `bad_motors`. To rule that out, choose a tick in which each motor
runs over 0.1°.

There's a beam while the library's sun is in front of the mirror and no more than 1° below the
horizon, at dawn as at dusk. At exactly 1°, rounding may go either way. The beam doesn't stop at the
receiver, since the library doesn't know the receiver's size, and is traced on past it. So a mirror
that looks steeply down on the receiver may be held, because its beam would go on to the tower's
roof.

- A route goes over, beside or below the tower, whichever is quickest of those that are tried. Each
  begins with one move, and then runs the motors together or one after the other. So a mirror can
  be held though a more winding way exists.
- A mirror keeps on its way, or waits. It heads for where it can first meet its target, so if that's
  about to jump by a whole turn, it may turn away from the present `goal`.
- **Steering looks four hours ahead.** A mirror keeps a way out, which is one or two moves to a pose
  where it could rest, clear for that long. It leaves its target or its parking pose early if it
  would lose that, and a held mirror moves as soon as resting wouldn't last. If no way out lasts,
  it keeps the longest.
- A beam that's on the tower takes about the quickest move off it, and the mirror is held until
  then.
- A mirror is also held while its beam would drift from the target onto the tower within a tick. A
  shorter tick helps.

**No search sees every trap.** These can still light the tower, with `is_clear` false:
- Travel that's so tight that the sun carries the tower across all of it, or a start in a trap.
- A trap that has to be left over four hours before the tower gets to the beam.
- One whose way out takes three moves, or ends between the poses that are tried, or isn't found
  within a call's budget.
- A motor that's slower than the speed that's passed, since a mirror stays on target until the last
  tick at which it can get away.

slow/days.sh steers 4,000 drawn days of each kind below, with the mirror starting parked at night. A
day counts as lit if any step isn't called clear, and as going back and forth if a motor reverses
ten times within 60 steps.

| Kind of day | Lit | Back and forth |
|-|-|-|
| The demo's sites, motors and tower, with mirrors 150 m to 1 km out and 70° to 360° of azimuth travel | 0 | 0 |
| The same, with an aim that passes within about 1° of straight up | 0 | 0 |
| That aim at latitudes up to 45°, with speeds from 0.05° a second, ticks of 2 s to 60 s and a tower up to 12 m in radius | 0 | 0 |
| The same, with speeds from 0.01° a second, 6° to 180° of azimuth travel and tight elevation travel | 33 | 4 |

Of the 33, all but two had 20° of azimuth travel or less. The 4 each had a motor that runs at 0.01°
a second, and went back and forth by 0.1° or less.

**A wrong clock can light the tower for hours, with no alarm.** Steering can't know that its time is
wrong, and judges the beam from where the sun would be. With a clock that's 90 s fast, the beam of a
mirror 900 m east is on the demo's tower for over three hours of a December day, and is called on
target and clear. So keep the clock right, and pad the tower for as much as it may be wrong.

**Pad the tower for the beam's width, and for the clock.** Steering only follows the middle of the
beam, and may let it graze the tower that it's given. Add all of these to the radius and the top,
and take them from the foot:
- Half the mirror's diagonal.
- For each 100 m to the tower's top, 0.47 m for the sun's width and 0.21 m for the error under
  Accuracy.
- For each 100 m to the tower's top, 0.008 m for each second that the clock may be wrong. For 90 s
  at 900 m, that alone is 6.6 m.

Add more for the mount's own errors, and for the top of a tower that's seen steeply, divide by the
cosine of that angle. For a mirror with a 2 m diagonal at 400 m and an exact clock, that's 3.9 m,
and 4.2 m at the top. The top can't pass the receiver, and once it hides the receiver's center the
mirror parks for `tower_in_the_way`. So if the padding doesn't fit there, either let the mirror
park, or stop the top lower and shield the part of the tower that's just under the receiver.

**The slowest call measured took 10.4 ms,** on one core of an Intel Xeon server, and a usual one
takes under 0.01 ms. test/timing.sh searches for slow calls. Each search has a fixed budget, which
limits the time for any input. A call's own frames take about 2.5 KB of stack.

## Parking

| Reason | When |
|-|-|
| `bad_limits`, `bad_position`, `bad_site`, `bad_time` | That input is out of range or isn't a number, the limits are backward, or the two positions are the same |
| `bad_tower`, `bad_motors` | Only from steering. The tower, or the motors' angles, their speeds or the tick, are out of range or not numbers |
| `sun_down` | The middle of the sun isn't above the horizon |
| `sun_too_low` | It's under 2° high, where the weather bends its light too much to promise a hit |
| `grazing_light` | The mirror would be within 1° of edge-on to the sun |
| `out_of_reach` | The aim is beyond the motors' travel, however slightly |
| `failed_check` | The library's last check of its own angles failed. No test has ever seen this |
| `tower_in_the_way` | Only from steering. The line from the mirror to the receiver's center meets the tower |

A mirror parks face up, or as nearly as its limits allow. But a parked mirror still reflects, so if
that would put its beam within 15° of the tower, it tilts away. If the time or the site is bad, the
sun could be anywhere, so it turns away from the tower as far as it can. It tries 81 poses, and if
none is clear, `is_beam_clear` is false and someone should look at the mirror. **Keep calling while
it's parked,** since the pose can change as the sun moves. With `bad_limits` there's no pose,
because no angle is known to be safe.

- The sun counts until it's 1° behind a parked mirror, since its edge can still light the front.
- The 81 poses run from face up to upright, or as near as the limits allow. A mirror isn't sent
  between them or face down, so `is_beam_clear` can be false though a safe pose exists.
- With `bad_limits` the mirror stays where it was, and with `bad_position` it lies as flat as it
  can. Either may light the tower, and `is_beam_clear` is false for both.
- A mirror that would have to face exactly straight up may be parked for that call, as
  `out_of_reach`, though any azimuth would do.

## Accuracy

The sun comes from Meeus's short series, with nutation, aberration, parallax, and refraction for air
at 1010 hPa and 10 °C. The beam is off by the same angle as the sun. These bounds were measured
against a shortened form of NREL's Solar Position Algorithm that reproduces NREL's worked example.
They held wherever it was day among 50,000 random times and places, and the last three held at the
bottom of their rows on every day of the century. Nothing has been measured against the real sky.

| Air | Sun's height | Error | At 1 km |
|-|-|-|-|
| 1010 hPa and 10 °C | Any that's tracked | 0.012° | 0.2 m |
| 750 hPa and 45 °C, or 1040 hPa and -10 °C | Over 30° | 0.021° | 0.37 m |
| The same | Over 10° | 0.042° | 0.73 m |
| The same | Over 2° | 0.12° | 2.1 m |

That's the middle of the beam. The library isn't told the receiver's size, so the plant has to check
that it's large enough for the rest:
- The sun's width spreads the beam to over 9 m at 1 km.
- Air is thinner than the table's above about 2,500 m. At 620 hPa and 20 °C, the error with a low
  sun reached 0.13°.
- Each second that the clock is wrong, or that a command is old, adds up to 0.004°. The Earth's own
  rotation is up to 0.9 s from UTC, and will drift further if leap seconds are dropped.
- An error in a motor or its mount moves the beam by up to twice as much. Calibrate every mount to
  the site's north and vertical, since the local vertical tilts by 0.009° for each kilometer.

The library doesn't know about wind or shadows, and aiming doesn't know the tower's width. A plant
that only aims has to check that no mirror is within four times the tower's radius, since one that
is can light it with a beam that's called clear. Nor can the library tell that a clock is wrong, if
its time is in range, and that can light the tower (see Steer it).

## What's proved, and what isn't

The claims on `aim` and `steer` are written in the terms of rules.stet, which states the ranges and
the geometry apart from the code. They share these gaps:
- No proof says that the library's sun is where the real one is, or that sines, cosines and
  arctangents are right. The proofs about the tower assume that a direction made from two angles is
  one unit long.
- In aiming's proofs, the tower is a line straight down from the receiver, with no width.
- That steering keeps a beam off the tower, and ever gets a mirror to its target or its parking
  pose, is only tested.

**Proved of aiming, for every input:**
- No answer, to track or to park, is outside the motors' limits. There's a pose whenever they're
  valid.
- Input is refused exactly when it's outside the ranges above, or the two positions are under 1 mm
  apart.
- With a time before 2020, a mirror is never told to track.
- If any reason to park applies, the answer is to park, and the first reason is given. So a mirror
  never tracks unless the library's sun is at least 2° high, and never settles for a pose that's
  only near its aim.
- If none applies, the answer is to track, unless the angles fail the ray check below.
- An aim is out of reach only if its angles don't fit the travel, upright or tipped over, on any
  turn of the azimuth motor. A mirror that has to face exactly straight up is tried at just those
  azimuths, though any would do.
- A mirror only tips over to track if it has to. If its azimuth fits on more than one turn, it takes
  the one that's nearest the receiver's bearing.
- Before it's turned into motor angles, the facing that's computed reflects the library's sun to the
  receiver, to a part in a billion.
- A parked mirror gets the first of the 81 poses that passes the parking check below. If none does,
  it gets the one that the check scores best, and `is_beam_clear` is false. With `bad_position` it
  lies as flat as it can.
- If only the time or the site is bad, a mirror parks with its back or its edge to the tower, if any
  of the 81 poses does.
- Every call ends, and none panics. C has to pass valid pointers.

**Checked by aiming on every call,** with a proof that neither check is skipped, and of what passing
means:
- The ray check. Before a mirror is told to track, a ray from the library's sun is traced off the
  final motor angles. It has to pass within 2 mm of the receiver's center for each kilometer.
- The parking check. If `is_beam_clear` is true, the middle of the beam is at least 15° from the
  tower, rounding aside, once the mirror is at its parking pose. With a bad time or site, that holds
  for any sun in front of the mirror. Otherwise it holds for the library's sun, which is taken to
  give no beam once it's over 3° below the horizon or 1° behind the mirror.

**Proved of steering, for every input:**
- No step is past a motor's travel, or beyond its speed.
- It says on target only at the angles that aiming gives for the start of the tick. The beam's drift
  during the tick isn't covered, and reaches about 4 m at 1 km in a tick of 60 s.
- A step is on target or parked exactly when it ends at the goal, whether or not it's clear. One
  that leaves the motors at rest is never called `turning`.
- There's a step exactly when all of the input is in range. A motor that has coasted up to 0.1° is
  in range if it can be back in one tick. With no step, the state is parked, and nothing is called
  clear.
- An angle that's over 0.1° past its travel, rounding aside, or isn't a number, never gets a step.
- The reason to park is the first that applies in the table under Parking. The goal is aiming's
  pose, or for one of steering's own reasons, the parking pose by the rules above.
- Every call ends, and none panics.

**Checked by steering on every step,** with a proof that the check is never skipped, but not of what
it means:
- The step check follows the beam through the tick, from the angles that were read. `is_clear` is
  its verdict on the step that's given. It doesn't ask for the parking check's 15°, so steering can
  say parked and clear with the beam just beside the tower.
- A mirror is only `turning` on a step that passes, and only gets one that fails if resting would
  fail too. For a motor that has coasted, resting means going back to its limit, which may fail
  though its beam is clear where it stands.

**Only tested:**
- That a step which passes the step check misses the tower at every instant, and that one which
  stays 0.1° away passes. A separate ray tracer tries thousands of steps that graze random towers,
  by day and at dawn and dusk.
- That `tower_in_the_way`'s formula finds when the line meets the tower.
- That steering finds a way, avoids traps, doesn't go back and forth, and gets off the tower
  promptly. slow/year.sh runs the demo on every day of 2027 at both sites, and the drawn days under
  Steer it show where this fails. A mirror can also be held for hours, though a way exists.
- That the padding for a wrong clock keeps a beam off the tower, for one mirror on one day.
- That the allowance for coasting changes no answer for motors within their travel. It was compared
  once with the version before it, bit for bit, on 400,000 random calls.
- That no call takes over 20 ms.
- Where the sun is, by day and by night, and turning directions into angles and back. A separate ray
  tracer and the reference sun try them on tens of thousands of random plants, in both hemispheres
  and every month.
- That `failed_check` is never given.
- That the parking check passes a beam that's over 15° from the tower, and that a clear pose is
  found when the motors have a quarter turn and full tilt, and the time and the site are good.
- That the pose which scores best is really the safest of the 81, and that rounding doesn't send a
  parked mirror back and forth between poses.
- That a motor with a turn and a half of travel doesn't unwind within a quarter turn of the
  receiver's bearing. Further round, it unwinds at the end of its travel or half a turn from that
  bearing, whichever comes first.
- The C controller and the demo, on a 64-bit Linux computer and not on a real controller. With
  `--straight`, the demo's light on the tower is compared with a separate model,
  hosts/c/tower_model.c, on over 80 days. Its exit code is also tried with spoiled answers, by
  hosts/c/faults.c.
