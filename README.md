# heliostat

Aiming math for the mirrors of a solar tower plant, as a library for C firmware. It finds the sun
from the time and the place, and answers with two motor angles, or with an instruction to park and
the reason. It keeps no state, and needs no heap, clock or math library.

## Run the demo

```sh
stet release heliostat.stet --lib c --freestanding -o dist/c
cc -O2 -Idist/c hosts/c/demo.c hosts/c/controller.c dist/c/heliostat_rt.c dist/c/libheliostat.a \
  -lm -o dist/demo
dist/demo                           # Midsummer in Nevada
dist/demo -22.77 -69.48 2027-12-21  # Any latitude and longitude, and a day in 2020 to 2099
```

It runs four mirrors from dawn to dusk. It prints their angles at each hour and each change, and
then each mirror's hours on target, worst miss, unsafe parking and seconds on the tower.
hosts/c/controller.c is the firmware with its simulated motors, and test/hosts.sh builds and runs
the C tests.

The demo's tower is a solid cylinder under the receiver, 5 m in radius and 146 m high. At every
second, whatever a mirror is doing, the middle of its beam is traced from the library's sun and the
motors' angles at that moment. A tick in which it meets the tower reads `TOWER LIT`. A beam that
crosses the tower between two seconds isn't seen.

The demo exits with 1 if a mirror has any second on the tower, a beam on target misses by over 4 m
or a parked one isn't clear, and with 2 for bad arguments. Its motors drive straight to each pose,
so many days do light the tower: 238 of them in Nevada in 2027, including 17 October.

## Call it

Link this as the demo is linked. dist/c/heliostat.h documents every type.

```c
#include <stdio.h>
#include "heliostat.h"

int main(void) {
  int64_t now = 1829418455;  // 2027-12-21 19:47:35 UTC
  heliostat_Site site = {.latitude = 38.24, .longitude = -117.36};
  heliostat_Position mirror = {.east = 0, .north = 400, .up = 0};
  heliostat_Position receiver = {.east = 0, .north = 0, .up = 150};
  heliostat_Limits limits = {.azimuth = {.min = 0, .max = 360}, .elevation = {.min = 0, .max = 90}};

  heliostat_Command command = heliostat_aim(now, &site, &mirror, &receiver, &limits);
  if (command.kind == heliostat_Command_track) {
    printf("Track at %.1f, %.1f\n", command.track.azimuth, command.track.elevation);  // 180.0, 24.5
  } else {
    heliostat_Parking park = command.park;
    printf("Park, for reason %d\n", park.reason);
    if (park.pose.is_some) printf("at %.1f, %.1f\n", park.pose.value.azimuth, park.pose.value.elevation);
    if (!park.is_beam_clear) puts("Alarm: this mirror may shine on the tower");
  }
}
```

`heliostat_sun_position(now, &site)` gives the sun's azimuth and elevation alone. It takes any time
from `heliostat_first_time` to `heliostat_last_time`. `heliostat_aim` only starts at
`heliostat_first_aim_time`, since many clock chips go back to 2000 when their battery fails.

| Value | Meaning | Range |
|-|-|-|
| Time | Seconds since 1970, in UTC | The years 2020 to 2099 for `heliostat_aim`, and 2000 to 2099 for `heliostat_sun_position` |
| Site | Degrees, with north and east positive | ±90 and ±180 |
| Position | Meters east, true north and up from the site. A mirror's is its center, where its axes cross | ±100 km |
| Azimuth | The way the mirror faces, in degrees clockwise from true north. Travel past north is written like -100 to 100 | ±720 |
| Elevation | 0 faces the horizon and 90 faces up. Past 90, the mirror has tipped over backward | -90 to 180 |

## Parking

| Reason | When |
|-|-|
| `bad_limits`, `bad_position`, `bad_site`, `bad_time` | That input is out of range or isn't a number, the limits are backward, or the two positions are the same |
| `sun_down` | The middle of the sun isn't above the horizon |
| `sun_too_low` | It's under 2° high, where the weather bends its light too much to promise a hit |
| `grazing_light` | The mirror would be within 1° of edge-on to the sun |
| `out_of_reach` | The aim is beyond the motors' travel, however slightly |
| `failed_check` | The library's last check of its own angles failed. No test has ever seen this |

A mirror parks face up, or as nearly as its limits allow. But a parked mirror still reflects, so if
that would put its beam within 15° of the tower, it tilts away. If the time or the site is bad, the
sun could be anywhere, so it turns away from the tower as far as it can. It tries 81 poses, and if
none is clear, `is_beam_clear` is false and someone should look at the mirror. **Keep calling while
it's parked,** since the pose can change as the sun moves. With `bad_limits` there's no pose,
because no angle is known to be safe.

- The sun counts until it's 1° behind a parked mirror, since its edge can still light the front.
- The 81 poses run from face up to upright, or as near as the limits allow. A mirror isn't sent
  between them or face down, so `is_beam_clear` can be false though a safe pose exists.
- With `bad_limits` the mirror stays where it was, and with `bad_position` it lies as flat as it
  can. Either may light the tower, and `is_beam_clear` is false for both.
- A mirror that would have to face exactly straight up may be parked for that call, as
  `out_of_reach`, though any azimuth would do.

## Accuracy

The sun comes from Meeus's short series, with nutation, aberration, parallax, and refraction for air
at 1010 hPa and 10 °C. The beam is off by the same angle as the sun. These bounds were measured
against a shortened form of NREL's Solar Position Algorithm that reproduces NREL's worked example.
They held wherever it was day among 50,000 random times and places, and the last three held at the
bottom of their rows on every day of the century. Nothing has been measured against the real sky.

| Air | Sun's height | Error | At 1 km |
|-|-|-|-|
| 1010 hPa and 10 °C | Any that's tracked | 0.012° | 0.2 m |
| 750 hPa and 45 °C, or 1040 hPa and -10 °C | Over 30° | 0.021° | 0.37 m |
| The same | Over 10° | 0.042° | 0.73 m |
| The same | Over 2° | 0.12° | 2.1 m |

That's the middle of the beam. The library isn't told the receiver's size, so the plant has to check
that it's large enough for the rest:
- The sun's width spreads the beam to over 9 m at 1 km.
- Air is thinner than the table's above about 2,500 m. At 620 hPa and 20 °C, the error with a low
  sun reached 0.13°.
- Each second that the clock is wrong, or that a command is old, adds up to 0.004°. The Earth's own
  rotation is up to 0.9 s from UTC, and will drift further if leap seconds are dropped.
- An error in a motor or its mount moves the beam by up to twice as much. Calibrate every mount to
  the site's north and vertical, since the local vertical tilts by 0.009° for each kilometer.

The library doesn't know about wind, shadows or the tower's width. The plant has to check that no
mirror is within four times the tower's radius, since one that is can light it with a beam that's
called clear. Nor can the library tell that a clock is wrong, if its time is in range.

**It gives poses and not paths,** and the way to each pose is the caller's concern. A motor that
drives straight there can hold a beam on the tower for minutes. The demo counts that, and doesn't
prevent it.

## What's proved, and what isn't

The claims on `aim` are written in the terms of rules.stet, which states the ranges and the geometry
apart from the code. Two things are beyond all of the proofs: whether the library's sun is where the
real one is, and whether sines, cosines and arctangents are right. The proofs about the tower take
as given that angles make directions that are one unit long.

**Proved, for every input:**
- No answer, to track or to park, is outside the motors' limits. There's a pose whenever they're
  valid.
- Input is refused exactly when it's outside the ranges above, or the two positions are under 1 mm
  apart.
- With a time before 2020, a mirror is never told to track.
- If any reason to park applies, the mirror parks and the first is given. So it never tracks unless
  the library's sun is at least 2° high, and never settles for a pose that's only near its aim.
- If none applies, it tracks, unless the aim's own angles fail the check below. An aim is out of
  reach only if its angles fit neither upright nor tipped over, within three whole turns. More turns
  can't help an azimuth from -180° to 360°. No other azimuth is tried, even for a mirror that has to
  face exactly straight up.
- A mirror tips over only if it has to, and takes the turn that's nearest the receiver's bearing.
- Given unit directions to the sun and the receiver, the facing that's computed reflects one into
  the other, to a part in a billion.
- A parked mirror gets the first of 81 poses that passes the check below. If none does, it gets the
  one that the check scores best, and `is_beam_clear` is false. With `bad_position` it gets the
  usual pose.
- With a bad time or site, a mirror parks with its back or its edge to the whole tower, if any of
  those poses does.
- Every call ends, and none panics. C has to pass valid pointers.

**Checked on every call,** with a proof that the check is never skipped, and of what passing means:
- Before a mirror is told to track, a ray from the library's sun is traced off the final motor
  angles. It has to be within 2 mm for each kilometer of the receiver's center.
- Before a parked beam is called clear, its angle from the tower is worked out for the final pose.
  One that passes is 15°, less rounding, from every point of a line straight down from the receiver.
  With a bad time or site, that holds for any sun in front of the mirror. Otherwise it holds for the
  library's sun, which is taken to give no beam once it's over 3° below the horizon or 1° behind the
  mirror.

**Only tested:**
- Where the sun is, by day and by night, and turning directions into angles and back. A separate ray
  tracer and the reference sun try them on tens of thousands of random plants, in both hemispheres
  and every month.
- That `failed_check` is never given.
- That the parking check passes a beam that's over 15° from the tower, and that a clear pose is
  found when the motors have a quarter turn and full tilt, and the time and the site are good.
- That the pose which scores best is really the safest of the 81, and that rounding doesn't send a
  parked mirror back and forth between poses.
- That a motor with a turn and a half of travel doesn't unwind within a quarter turn of the
  receiver's bearing. Further round, it unwinds at the end of its travel or half a turn from that
  bearing, whichever comes first.
- The C controller and the demo, on a 64-bit Linux computer and not on a real controller. The demo's
  light on the tower is compared with a separate model, hosts/c/tower_model.c, on over 80 days. Its
  exit code is also tried with one answer of the day spoiled, by hosts/c/faults.c.
