// Runs a few mirrors from dawn to dusk, and prints their day for a technician to review.
#define _DEFAULT_SOURCE  // For timegm.
#include <math.h>
#include <stdio.h>
#include <stdlib.h>
#include <string.h>
#include <time.h>

#include "beam.h"
#include "controller.h"
#include "straight.h"

enum { HOUR = 3600, DAY = 24 * HOUR, MIRROR_COUNT = 4 };

static const heliostat_Position RECEIVER = {.east = 0, .north = 0, .up = 150};
static const heliostat_Tower TOWER = {.radius = 5, .foot = 0, .top = 146};

// The demo fails if a mirror that's on target misses the receiver's center by more, in meters.
static const double RECEIVER_RADIUS = 4;

// How the mirrors are driven, and what the summary calls their time with the alarm on.
typedef struct {
  Status (*run_tick)(Controller *controller, int64_t now);
  const char *alarm_heading;
} Mode;

static const Mode STEERED = {controller_steer, "Not clear"};
static const Mode STRAIGHT = {drive_straight, "Unsafe parking"};

typedef struct {
  const char *name;
  Controller controller;
  const char *label;  // What the table shows for the latest tick.
  long seconds_on_target;
  long seconds_with_alarm;
  long seconds_on_tower;
  double worst_miss;
} Mirror;

// A mirror whose azimuth travel is `swing` to either side of the tower's bearing.
static Mirror install(const char *name, heliostat_Site site, double east, double north,
                      double swing) {
  double bearing = round(atan2(-east, -north) * 180 / M_PI);
  if (bearing < 0) bearing += 360;
  Controller controller = {
      .site = site,
      .mirror = {.east = east, .north = north, .up = 3},
      .receiver = RECEIVER,
      .limits = {.azimuth = {bearing - swing, bearing + swing}, .elevation = {5, 90}},
      .tower = TOWER,
      .motors = {.azimuth = bearing, .elevation = 90},
  };
  return (Mirror){.name = name, .controller = controller, .label = ""};
}

static const char *describe(Status status) {
  static const char *const reasons[] = {
      [heliostat_Reason_bad_limits] = "bad limits",
      [heliostat_Reason_bad_position] = "bad position",
      [heliostat_Reason_bad_site] = "bad site",
      [heliostat_Reason_bad_time] = "bad time",
      [heliostat_Reason_sun_down] = "sun down",
      [heliostat_Reason_sun_too_low] = "sun too low",
      [heliostat_Reason_grazing_light] = "grazing light",
      [heliostat_Reason_out_of_reach] = "out of reach",
      [heliostat_Reason_failed_check] = "failed check",
      [heliostat_Reason_bad_tower] = "bad tower",
      [heliostat_Reason_bad_motors] = "bad motors",
      [heliostat_Reason_tower_in_the_way] = "tower in way",
  };
  if (status.state == heliostat_State_held) return "held";
  if (status.reason.is_some) return reasons[status.reason.value];
  return status.state == heliostat_State_on_target ? "ON TARGET" : "turning";
}

// Runs a mirror for one tick, and returns whether its label changed.
static bool tick(Mirror *mirror, const Mode *mode, int64_t now) {
  Controller *controller = &mirror->controller;
  heliostat_Pose from = controller->motors;
  Status status = mode->run_tick(controller, now);

  int seconds_on_tower = beam_seconds_on_tower(controller, from, now);
  mirror->seconds_on_tower += seconds_on_tower;

  if (status.state == heliostat_State_on_target) {
    // The beam has drifted farthest just before the next command, or in the last second of 2099.
    int64_t latest = now + TICK_SECONDS;
    if (latest > heliostat_last_time) latest = heliostat_last_time;
    mirror->worst_miss = fmax(mirror->worst_miss, beam_miss(controller, latest));
    mirror->seconds_on_target += TICK_SECONDS;
  }
  if (status.has_alarm) mirror->seconds_with_alarm += TICK_SECONDS;

  const char *before = mirror->label;
  mirror->label = seconds_on_tower > 0 ? "TOWER LIT" : describe(status);
  return strcmp(before, mirror->label) != 0;
}

static void print_heading(const Mirror *mirrors) {
  puts("Angles are azimuth and elevation, in degrees. There's a row for each hour of daylight,");
  puts("and for each change (*). A mirror that shows a reason has been told to park.\n");
  printf("UTC       %-12s", "Sun");
  for (int i = 0; i < MIRROR_COUNT; i++) printf(" | %-26s", mirrors[i].name);
  putchar('\n');
}

static void print_row(int64_t now, heliostat_SunPosition sun, const Mirror *mirrors,
                      const bool *changed) {
  int second = now % DAY;
  printf("%02d:%02d:%02d  %5.1f %6.1f", second / HOUR, second / 60 % 60, second % 60, sun.azimuth,
         sun.elevation);
  for (int i = 0; i < MIRROR_COUNT; i++) {
    const Controller *controller = &mirrors[i].controller;
    printf(" | %6.1f %4.1f %c%-13s", controller->motors.azimuth, controller->motors.elevation,
           changed[i] ? '*' : ' ', mirrors[i].label);
  }
  putchar('\n');
}

static void run_day(Mirror *mirrors, const Mode *mode, heliostat_Site site, int64_t midnight) {
  for (int64_t now = midnight; now < midnight + DAY; now += TICK_SECONDS) {
    bool changed[MIRROR_COUNT], has_news = false;
    for (int i = 0; i < MIRROR_COUNT; i++) has_news |= changed[i] = tick(&mirrors[i], mode, now);

    heliostat_SunPosition sun = heliostat_sun_position(now, &site).value;
    if (has_news || (now % HOUR == 0 && sun.elevation > 0)) print_row(now, sun, mirrors, changed);
  }
}

// Returns whether every mirror's day was safe.
static bool print_summary(const Mirror *mirrors, const Mode *mode) {
  bool is_safe = true;
  printf("\n%-20s  %-15s  %9s  %10s  %14s  %8s\n", "Mirror", "Azimuth travel", "On target",
         "Worst miss", mode->alarm_heading, "On tower");
  for (int i = 0; i < MIRROR_COUNT; i++) {
    const Mirror *mirror = &mirrors[i];
    heliostat_Travel travel = mirror->controller.limits.azimuth;
    printf("%-20s  %4.0f to %-7.0f  %7.1f h  %8.2f m  %12ld s  %6ld s\n", mirror->name, travel.min,
           travel.max, (double)mirror->seconds_on_target / HOUR, mirror->worst_miss,
           mirror->seconds_with_alarm, mirror->seconds_on_tower);
    is_safe &= mirror->worst_miss <= RECEIVER_RADIUS && mirror->seconds_with_alarm == 0 &&
               mirror->seconds_on_tower == 0;
  }
  printf("\nA miss is the beam's drift in the %d s between commands, by the library's own sun.\n",
         TICK_SECONDS);
  return is_safe;
}

static bool parse_number(const char *text, double *number) {
  char *end;
  *number = strtod(text, &end);
  return end != text && *end == '\0';
}

static bool parse_date(const char *text, int64_t *seconds) {
  int year, month, day, length;
  if (sscanf(text, "%4d-%2d-%2d%n", &year, &month, &day, &length) != 3) return false;
  if (text[length] != '\0') return false;

  // timegm turns a date such as 30 February into a real one, which shows that it wasn't.
  struct tm date = {.tm_year = year - 1900, .tm_mon = month - 1, .tm_mday = day};
  *seconds = timegm(&date);
  return date.tm_mon == month - 1 && date.tm_mday == day;
}

static int usage(void) {
  fputs("Usage: demo [--straight] [LATITUDE LONGITUDE YYYY-MM-DD]\n"
        "Latitude is -90 to 90, longitude is -180 to 180, and the whole local day has to be\n"
        "within the years 2020 to 2099 in UTC.\n", stderr);
  return 2;
}

int main(int count, char **arguments) {
  const Mode *mode = &STEERED;
  if (count > 1 && strcmp(arguments[1], "--straight") == 0) {
    mode = &STRAIGHT;
    count--;
    arguments++;
  }
  if (count != 1 && count != 4) return usage();

  heliostat_Site site = {.latitude = 38.24, .longitude = -117.36};
  const char *date = "2027-06-21";
  if (count == 4) {
    if (!parse_number(arguments[1], &site.latitude)) return usage();
    if (!parse_number(arguments[2], &site.longitude)) return usage();
    date = arguments[3];
  }

  int64_t midnight;
  if (!parse_date(date, &midnight)) return usage();
  if (!heliostat_sun_position(midnight, &site).is_some) return usage();

  // Start near local midnight, on a whole hour.
  midnight -= lround(site.longitude / 15) * HOUR;
  if (midnight < heliostat_first_aim_time) return usage();
  if (midnight + DAY - 1 > heliostat_last_time) return usage();

  Mirror mirrors[MIRROR_COUNT] = {
      install("400 m north", site, 0, 400, 180),
      install("900 m east", site, 900, 0, 180),
      install("250 m southwest", site, -177, -177, 180),
      install("600 m north, narrow", site, 0, 600, 35),
  };

  printf("Latitude %g, longitude %g, on %s. The receiver is %g m up.\n", site.latitude,
         site.longitude, date, RECEIVER.up);
  print_heading(mirrors);
  run_day(mirrors, mode, site, midnight);
  return print_summary(mirrors, mode) ? 0 : 1;
}
