// Prints the time of the slowest steering call that it can find, and fails if that's over 20 ms.
#define _DEFAULT_SOURCE  // For drand48.
#include <math.h>
#include <stdio.h>
#include <stdlib.h>
#include <time.h>

#include "heliostat.h"

enum { FIELD_COUNT = 14 };

typedef struct {
  int64_t now, tick;
  heliostat_Site site;
  heliostat_Position mirror, receiver;
  heliostat_Limits limits;
  heliostat_Motors motors;
  heliostat_Tower tower;
} Call;

// The sun is overhead and the mirror is nearly edge-on, so the beam hugs the foot of a very deep
// tower, however fast the motors run. That makes every search use all of its looks.
static const Call HUGGING = {
    .now = 1829418425,
    .tick = 60,
    .site = {.latitude = -23.436, .longitude = -117.36},
    .mirror = {.east = 0, .north = 710, .up = 3},
    .receiver = {.east = 0, .north = 0, .up = 150},
    .limits = {.azimuth = {-662.5, 720}, .elevation = {0.0626, 0.2575}},
    .motors = {.angles = {-295.9, 0.13}, .azimuth_speed = 10, .elevation_speed = 10},
    .tower = {.radius = 5, .foot = -100000, .top = 144.7},
};

// A slow mirror has to unwind past the tower, with its aim nearly straight up.
static const Call UNWINDING = {
    .now = 1823811000,
    .tick = 1,
    .site = {.latitude = 38.24, .longitude = -117.36},
    .mirror = {.east = -177, .north = -177, .up = 3},
    .receiver = {.east = 0, .north = 0, .up = 150},
    .limits = {.azimuth = {-135, 225}, .elevation = {5, 90}},
    .motors = {.angles = {200, 89}, .azimuth_speed = 0.05, .elevation_speed = 0.01},
    .tower = {.radius = 5, .foot = -1000, .top = 146},
};

// Returns the least of three tries, since a busy computer only ever adds time.
static double milliseconds(const Call *call) {
  double least = INFINITY;
  for (int i = 0; i < 3; i++) {
    clock_t start = clock();
    volatile heliostat_Steering steering =
        heliostat_steer(call->now, &call->site, &call->mirror, &call->receiver, &call->limits,
                        &call->motors, call->tick, &call->tower);
    (void)steering;
    least = fmin(least, 1000.0 * (clock() - start) / CLOCKS_PER_SEC);
  }
  return least;
}

// Nudges one number at a time, and keeps each change that makes the call slower.
static double slowest_near(Call call) {
  double slowest = milliseconds(&call);
  for (int i = 0; i < 400; i++) {
    Call next = call;
    double *fields[FIELD_COUNT] = {
        &next.site.latitude,         &next.site.longitude,
        &next.mirror.north,          &next.mirror.up,
        &next.limits.azimuth.min,    &next.limits.azimuth.max,
        &next.limits.elevation.min,  &next.limits.elevation.max,
        &next.motors.angles.azimuth, &next.motors.angles.elevation,
        &next.motors.azimuth_speed,  &next.motors.elevation_speed,
        &next.tower.radius,          &next.tower.top,
    };
    *fields[i % FIELD_COUNT] *= 1 + (2 * drand48() - 1) * pow(10, -3 * drand48());

    double taken = milliseconds(&next);
    if (taken > slowest) {
      slowest = taken;
      call = next;
    }
  }
  return slowest;
}

int main(void) {
  double slowest = fmax(slowest_near(HUGGING), slowest_near(UNWINDING));
  printf("The slowest call took %.1f ms.\n", slowest);
  return slowest <= 20 ? 0 : 1;
}
