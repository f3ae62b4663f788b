// Steers mirrors through drawn days. It fails if any has a step that isn't called clear, or sends
// a motor back and forth. The Stet tests trace the beams of clear steps, but can't run this many.
#define _DEFAULT_SOURCE  // For drand48.
#include <math.h>
#include <stdio.h>
#include <stdlib.h>
#include <string.h>

#include "heliostat.h"

#define ANY_OF(...) \
  ((const double[]){__VA_ARGS__})[below(sizeof((const double[]){__VA_ARGS__}) / sizeof(double))]

enum { HOUR = 3600, DAY = 24 * HOUR, START_OF_2027 = 1798761600 };

static const double RADIANS_PER_DEGREE = M_PI / 180;
static const heliostat_Position RECEIVER = {.east = 0, .north = 0, .up = 150};

// Each kind of day is harder than the last.
typedef enum {
  USUAL,     // The demo's sites, motors and tower, with 70° to 360° of azimuth travel.
  OVERHEAD,  // The same, and at some time the aim is within 1° of straight up.
  MIXED,     // The same, with other latitudes, speeds, ticks, towers and elevation travel.
  CRAMPED,   // The same, with speeds down to 0.01° a second and travel down to a few degrees.
  KIND_COUNT,
} Kind;

static const char *const KIND_NAMES[KIND_COUNT] = {"usual", "overhead", "mixed", "cramped"};

typedef struct {
  int64_t midnight, tick;
  heliostat_Site site;
  heliostat_Position mirror;
  heliostat_Limits limits;
  heliostat_Motors motors;
  heliostat_Tower tower;
} Day;

static double between(double low, double high) { return low + (high - low) * drand48(); }

static int below(int count) { return (int)between(0, count); }

static heliostat_Position place(double range, double azimuth) {
  double around = azimuth * RADIANS_PER_DEGREE;
  return (heliostat_Position){.east = range * sin(around), .north = range * cos(around), .up = 3};
}

// Returns a place from which a flat mirror's beam passes near the receiver at some time of the day.
static heliostat_Position overhead_place(const Day *day, double nearest) {
  for (;;) {
    int64_t time = day->midnight + below(DAY);
    heliostat_SunPosition sun = heliostat_sun_position(time, &day->site).value;
    double range = (RECEIVER.up - 3) / tan((sun.elevation + between(-2, 2)) * RADIANS_PER_DEGREE);
    if (range >= nearest && range <= 1000) return place(range, sun.azimuth);
  }
}

// The mirror starts at night, parked.
static Day any_day(Kind kind) {
  Day day = {.tick = 5, .tower = {.radius = 5, .foot = 0, .top = 146}};
  day.site = below(2) ? (heliostat_Site){38.24, -117.36} : (heliostat_Site){-22.77, -69.48};
  day.midnight = START_OF_2027 + below(365) * DAY - lround(day.site.longitude / 15) * HOUR;
  day.motors.azimuth_speed = day.motors.elevation_speed = 0.25;
  day.limits.elevation = (heliostat_Travel){5, 90};
  double swing = ANY_OF(35, 60, 90, 180, 180), nearest = 150;

  if (kind >= MIXED) {
    day.site.latitude = between(-45, 45);
    day.tick = ANY_OF(2, 5, 5, 10, 30, 60);
    day.motors.azimuth_speed = ANY_OF(0.05, 0.1, 0.25, 0.5, 1, 3);
    day.motors.elevation_speed = ANY_OF(0.05, 0.1, 0.25, 0.5, 1, 3);
    day.limits.elevation.min = ANY_OF(0, 5, 10);
    day.limits.elevation.max = ANY_OF(80, 90, 90, 90, 180);
    if (below(2)) day.tower = (heliostat_Tower){.radius = 12, .foot = 0, .top = 120};
    nearest = 60;
  }

  if (kind == CRAMPED) {
    day.motors.azimuth_speed = ANY_OF(0.01, 0.02, 0.05, 0.25, 10);
    day.motors.elevation_speed = ANY_OF(0.01, 0.02, 0.05, 0.25, 10);
    day.limits.elevation.min = below(60);
    day.limits.elevation.max = below(2) ? 90 : day.limits.elevation.min + below(60);
    swing = ANY_OF(3, 10, 30, 90);
  }

  if (kind == USUAL) {
    double range = between(nearest, 1000);
    day.mirror = place(range, between(0, 360));
  } else {
    day.mirror = overhead_place(&day, nearest);
  }

  double bearing = round(atan2(-day.mirror.east, -day.mirror.north) / RADIANS_PER_DEGREE);
  double middle = swing == 180 && below(2) ? 180 : bearing;
  day.limits.azimuth = (heliostat_Travel){middle - swing, middle + swing};
  day.motors.angles = (heliostat_Pose){middle, fmin(day.limits.elevation.max, 90)};
  return day;
}

// A motor goes back and forth if it reverses this often within this many steps. A detour takes two
// reversals, and a parking pose that changes on the way takes a few more.
enum { TOO_MANY_REVERSALS = 10, WATCHED_STEPS = 60 };

// `reversed_at` is a ring that holds the steps of the latest reversals.
typedef struct {
  double last_change;
  long reversals, reversed_at[TOO_MANY_REVERSALS];
} Wear;

static bool goes_back_and_forth(Wear *wear, double change, long step) {
  bool reverses = change * wear->last_change < 0;
  if (change != 0) wear->last_change = change;
  if (!reverses) return false;

  wear->reversed_at[wear->reversals++ % TOO_MANY_REVERSALS] = step;
  return wear->reversals >= TOO_MANY_REVERSALS &&
         step - wear->reversed_at[wear->reversals % TOO_MANY_REVERSALS] < WATCHED_STEPS;
}

// When each fault was first seen, or 0.
typedef struct {
  int64_t unclear, back_and_forth;
} Faults;

static Faults run(Day day) {
  Faults faults = {0};
  Wear turning = {0}, tilting = {0};
  for (long step = 0; step < DAY / day.tick; step++) {
    int64_t now = day.midnight + step * day.tick;
    heliostat_Steering steering = heliostat_steer(now, &day.site, &day.mirror, &RECEIVER,
                                                  &day.limits, &day.motors, day.tick, &day.tower);
    if (!steering.step.is_some) abort();

    heliostat_Pose from = day.motors.angles, to = steering.step.value;
    bool is_worn = goes_back_and_forth(&turning, to.azimuth - from.azimuth, step);
    is_worn |= goes_back_and_forth(&tilting, to.elevation - from.elevation, step);
    if (is_worn && !faults.back_and_forth) faults.back_and_forth = now;
    if (!steering.is_clear && !faults.unclear) faults.unclear = now;
    day.motors.angles = to;
  }
  return faults;
}

static void print_day(const Day *day) {
  printf("  From %lld at %.17g, %g, with the mirror at %.17g, %.17g.\n", (long long)day->midnight,
         day->site.latitude, day->site.longitude, day->mirror.east, day->mirror.north);
  printf("  Travel %g to %g and %g to %g, speeds %g and %g, tick %lld, radius %g and top %g.\n",
         day->limits.azimuth.min, day->limits.azimuth.max, day->limits.elevation.min,
         day->limits.elevation.max, day->motors.azimuth_speed, day->motors.elevation_speed,
         (long long)day->tick, day->tower.radius, day->tower.top);
}

int main(int count, char **arguments) {
  Kind kind = USUAL;
  while (count == 3 && kind < KIND_COUNT && strcmp(arguments[1], KIND_NAMES[kind]) != 0) kind++;
  if (count != 3 || kind == KIND_COUNT) {
    fputs("Usage: days usual|overhead|mixed|cramped COUNT\n", stderr);
    return 2;
  }

  srand48(kind);
  int days = atoi(arguments[2]), unclear = 0, back_and_forth = 0;
  for (int i = 0; i < days; i++) {
    Day day = any_day(kind);
    Faults faults = run(day);
    if (faults.unclear) printf("A step wasn't clear at %lld.\n", (long long)faults.unclear);
    if (faults.back_and_forth) {
      printf("A motor went back and forth at %lld.\n", (long long)faults.back_and_forth);
    }
    if (faults.unclear || faults.back_and_forth) print_day(&day);
    unclear += faults.unclear != 0;
    back_and_forth += faults.back_and_forth != 0;
  }

  printf("Of %d %s days, %d had a step that wasn't clear, and %d a motor going back and forth.\n",
         days, KIND_NAMES[kind], unclear, back_and_forth);
  return unclear + back_and_forth == 0 ? 0 : 1;
}
