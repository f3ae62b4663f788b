// Runs a few mirrors from dawn to dusk, and prints their day for a technician to review.
#define _DEFAULT_SOURCE  // For timegm.
#include <math.h>
#include <stdio.h>
#include <stdlib.h>
#include <string.h>
#include <time.h>

#include "controller.h"

enum { HOUR = 3600, DAY = 24 * HOUR, MIRROR_COUNT = 4 };

static const heliostat_Position RECEIVER = {.east = 0, .north = 0, .up = 150};
static const Tower TOWER = {.radius = 5, .height = 146};

// The demo fails if a mirror that's on target misses the receiver's center by more, in meters.
static const double RECEIVER_RADIUS = 4;

// Set by --straight, which drives straight to each pose instead of steering round the tower.
static bool drives_straight;

typedef struct {
  const char *name;
  Controller controller;
  long seconds_on_target;
  long seconds_in_doubt;  // How long its beam wasn't called clear.
  long seconds_on_tower;
  bool is_tower_lit;  // Whether any second of the latest tick was on the tower.
  double worst_miss;
} Mirror;

// A mirror whose azimuth travel is `swing` to either side of the tower's bearing.
static Mirror install(const char *name, heliostat_Site site, double east, double north,
                      double swing) {
  double bearing = round(atan2(-east, -north) * 180 / M_PI);
  if (bearing < 0) bearing += 360;
  Controller controller = {
      .site = site,
      .mirror = {.east = east, .north = north, .up = 3},
      .receiver = RECEIVER,
      .limits = {.azimuth = {bearing - swing, bearing + swing}, .elevation = {5, 90}},
      .motors = {.azimuth = bearing, .elevation = 90},
  };
  return (Mirror){.name = name, .controller = controller};
}

static const char *status(const Mirror *mirror) {
  static const char *const reasons[] = {
      [heliostat_Reason_bad_limits] = "bad limits",
      [heliostat_Reason_bad_position] = "bad position",
      [heliostat_Reason_bad_site] = "bad site",
      [heliostat_Reason_bad_time] = "bad time",
      [heliostat_Reason_sun_down] = "sun down",
      [heliostat_Reason_sun_too_low] = "sun too low",
      [heliostat_Reason_grazing_light] = "grazing light",
      [heliostat_Reason_out_of_reach] = "out of reach",
      [heliostat_Reason_failed_check] = "failed check",
      [heliostat_Reason_bad_tower] = "bad tower",
      [heliostat_Reason_bad_motors] = "bad motors",
      [heliostat_Reason_tower_in_the_way] = "tower in way",
  };
  if (mirror->is_tower_lit) return "TOWER LIT";

  const Controller *controller = &mirror->controller;
  if (controller->state == HELD) return "held";
  if (drives_straight) {
    heliostat_Command command = controller->command;
    if (command.kind == heliostat_Command_park) return reasons[command.park.reason];
  } else if (controller->steering.reason.is_some) {
    return reasons[controller->steering.reason.value];
  }
  return controller->state == ON_TARGET ? "ON TARGET" : "turning";
}

// Steering judges every tick, but aiming only judges a parking pose.
static bool is_in_doubt(const Controller *controller) {
  if (!drives_straight) return !controller->steering.is_clear;
  heliostat_Command command = controller->command;
  return command.kind == heliostat_Command_park && !command.park.is_beam_clear;
}

// Runs a mirror for one tick, and returns whether its status changed.
static bool tick(Mirror *mirror, int64_t now) {
  Controller *controller = &mirror->controller;
  bool is_first = controller->tick_time == 0;
  const char *before = is_first ? "" : status(mirror);
  if (drives_straight) {
    controller_tick(controller, now);
  } else {
    controller_steer(controller, now, TOWER);
  }

  int seconds_on_tower = controller_seconds_on_tower(controller, TOWER);
  mirror->seconds_on_tower += seconds_on_tower;
  mirror->is_tower_lit = seconds_on_tower > 0;

  if (controller->state == ON_TARGET) {
    // The beam has drifted farthest just before the next command, or in the last second of 2099.
    int64_t latest = now + TICK_SECONDS;
    if (latest > heliostat_last_time) latest = heliostat_last_time;
    mirror->worst_miss = fmax(mirror->worst_miss, controller_miss(controller, latest));
    mirror->seconds_on_target += TICK_SECONDS;
  }
  if (is_in_doubt(controller)) mirror->seconds_in_doubt += TICK_SECONDS;

  return strcmp(before, status(mirror)) != 0;
}

static void print_heading(const Mirror *mirrors) {
  puts("Angles are azimuth and elevation, in degrees. There's a row for each hour of daylight,");
  puts("and for each change (*). A mirror that shows a reason has been told to park.\n");
  printf("UTC       %-12s", "Sun");
  for (int i = 0; i < MIRROR_COUNT; i++) printf(" | %-26s", mirrors[i].name);
  putchar('\n');
}

static void print_row(int64_t now, heliostat_SunPosition sun, const Mirror *mirrors,
                      const bool *changed) {
  int second = now % DAY;
  printf("%02d:%02d:%02d  %5.1f %6.1f", second / HOUR, second / 60 % 60, second % 60, sun.azimuth,
         sun.elevation);
  for (int i = 0; i < MIRROR_COUNT; i++) {
    const Controller *controller = &mirrors[i].controller;
    printf(" | %6.1f %4.1f %c%-13s", controller->motors.azimuth, controller->motors.elevation,
           changed[i] ? '*' : ' ', status(&mirrors[i]));
  }
  putchar('\n');
}

static void run_day(Mirror *mirrors, heliostat_Site site, int64_t midnight) {
  for (int64_t now = midnight; now < midnight + DAY; now += TICK_SECONDS) {
    bool changed[MIRROR_COUNT], has_news = false;
    for (int i = 0; i < MIRROR_COUNT; i++) has_news |= changed[i] = tick(&mirrors[i], now);

    heliostat_SunPosition sun = heliostat_sun_position(now, &site).value;
    if (has_news || (now % HOUR == 0 && sun.elevation > 0)) print_row(now, sun, mirrors, changed);
  }
}

// Returns whether every mirror's day was safe.
static bool print_summary(const Mirror *mirrors) {
  bool is_safe = true;
  printf("\n%-20s  %-15s  %9s  %10s  %14s  %8s\n", "Mirror", "Azimuth travel", "On target",
         "Worst miss", drives_straight ? "Unsafe parking" : "Not clear", "On tower");
  for (int i = 0; i < MIRROR_COUNT; i++) {
    const Mirror *mirror = &mirrors[i];
    heliostat_Travel travel = mirror->controller.limits.azimuth;
    printf("%-20s  %4.0f to %-7.0f  %7.1f h  %8.2f m  %12ld s  %6ld s\n", mirror->name, travel.min,
           travel.max, (double)mirror->seconds_on_target / HOUR, mirror->worst_miss,
           mirror->seconds_in_doubt, mirror->seconds_on_tower);
    is_safe &= mirror->worst_miss <= RECEIVER_RADIUS && mirror->seconds_in_doubt == 0 &&
               mirror->seconds_on_tower == 0;
  }
  printf("\nA miss is the beam's drift in the %d s between commands, by the library's own sun.\n",
         TICK_SECONDS);
  return is_safe;
}

static bool parse_number(const char *text, double *number) {
  char *end;
  *number = strtod(text, &end);
  return end != text && *end == '\0';
}

static bool parse_date(const char *text, int64_t *seconds) {
  int year, month, day, length;
  if (sscanf(text, "%4d-%2d-%2d%n", &year, &month, &day, &length) != 3) return false;
  if (text[length] != '\0') return false;

  // timegm turns a date such as 30 February into a real one, which shows that it wasn't.
  struct tm date = {.tm_year = year - 1900, .tm_mon = month - 1, .tm_mday = day};
  *seconds = timegm(&date);
  return date.tm_mon == month - 1 && date.tm_mday == day;
}

static int usage(void) {
  fputs("Usage: demo [--straight] [LATITUDE LONGITUDE YYYY-MM-DD]\n"
        "Latitude is -90 to 90, longitude is -180 to 180, and the whole local day has to be\n"
        "within the years 2020 to 2099 in UTC.\n", stderr);
  return 2;
}

int main(int count, char **arguments) {
  drives_straight = count > 1 && strcmp(arguments[1], "--straight") == 0;
  if (drives_straight) {
    count--;
    arguments++;
  }
  if (count != 1 && count != 4) return usage();

  heliostat_Site site = {.latitude = 38.24, .longitude = -117.36};
  const char *date = "2027-06-21";
  if (count == 4) {
    if (!parse_number(arguments[1], &site.latitude)) return usage();
    if (!parse_number(arguments[2], &site.longitude)) return usage();
    date = arguments[3];
  }

  int64_t midnight;
  if (!parse_date(date, &midnight)) return usage();
  if (!heliostat_sun_position(midnight, &site).is_some) return usage();

  // Start near local midnight, on a whole hour.
  midnight -= lround(site.longitude / 15) * HOUR;
  if (midnight < heliostat_first_aim_time) return usage();
  if (midnight + DAY - 1 > heliostat_last_time) return usage();

  Mirror mirrors[MIRROR_COUNT] = {
      install("400 m north", site, 0, 400, 180),
      install("900 m east", site, 900, 0, 180),
      install("250 m southwest", site, -177, -177, 180),
      install("600 m north, narrow", site, 0, 600, 35),
  };

  printf("Latitude %g, longitude %g, on %s. The receiver is %g m up.\n", site.latitude,
         site.longitude, date, RECEIVER.up);
  print_heading(mirrors);
  run_day(mirrors, site, midnight);
  return print_summary(mirrors) ? 0 : 1;
}
