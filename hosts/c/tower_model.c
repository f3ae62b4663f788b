// Works out when mirrors that drive straight light the tower, so that the tests can check the demo.
// It has its own mirrors, motors and geometry, so that a slip in the demo's can't hide itself.
//
// It takes the demo's three arguments. It prints a line for each tick at which a mirror starts or
// stops lighting the tower, and then each mirror's seconds on it.
#define _DEFAULT_SOURCE  // For timegm.
#include <math.h>
#include <stdio.h>
#include <stdlib.h>
#include <time.h>

#include "heliostat.h"

typedef struct {
  heliostat_Position at;
  heliostat_Limits limits;
  heliostat_Pose motors;
  int seconds_lit;
  bool was_lit;
} Mirror;

static void point(double *vector, double azimuth, double elevation) {
  double around = azimuth * M_PI / 180, zenith = (90 - elevation) * M_PI / 180;
  vector[0] = sin(zenith) * sin(around);
  vector[1] = sin(zenith) * cos(around);
  vector[2] = cos(zenith);
}

static bool lights_tower(const Mirror *mirror, heliostat_SunPosition sun) {
  if (sun.elevation <= 0) return false;

  double source[3], normal[3], beam[3], facing = 0;
  point(source, sun.azimuth, sun.elevation);
  point(normal, mirror->motors.azimuth, mirror->motors.elevation);
  for (int i = 0; i < 3; i++) facing += source[i] * normal[i];
  if (facing <= 0) return false;
  for (int i = 0; i < 3; i++) beam[i] = 2 * facing * normal[i] - source[i];

  // Follow the beam until it meets the ground or is above the tower, and find the point on the way
  // that's nearest to the tower's axis.
  heliostat_Position at = mirror->at;
  double length = (beam[2] > 0 ? 146 - at.up : at.up) / fabs(beam[2]);
  double nearest = -(at.east * beam[0] + at.north * beam[1]) / (1 - beam[2] * beam[2]);
  nearest = fmin(fmax(nearest, 0), length);
  return hypot(at.east + beam[0] * nearest, at.north + beam[1] * nearest) <= 5;
}

static void run_for_a_second(double *angle, double goal) {
  *angle += fmin(fmax(goal - *angle, -0.25), 0.25);
}

// Obeys one command for five seconds, and returns how many of them lit the tower.
static int obey(Mirror *mirror, heliostat_Site site, int64_t now) {
  heliostat_Position receiver = {.east = 0, .north = 0, .up = 150};
  heliostat_Command command = heliostat_aim(now, &site, &mirror->at, &receiver, &mirror->limits);
  heliostat_Pose goal =
      command.kind == heliostat_Command_track ? command.track : command.park.pose.value;

  int seconds = 0;
  for (int64_t second = now; second < now + 5; second++) {
    seconds += lights_tower(mirror, heliostat_sun_position(second, &site).value);
    run_for_a_second(&mirror->motors.azimuth, goal.azimuth);
    run_for_a_second(&mirror->motors.elevation, goal.elevation);
  }
  return seconds;
}

int main(int count, char **arguments) {
  int year, month, day;
  if (count != 4 || sscanf(arguments[3], "%d-%d-%d", &year, &month, &day) != 3) abort();

  heliostat_Site site = {.latitude = atof(arguments[1]), .longitude = atof(arguments[2])};
  struct tm date = {.tm_year = year - 1900, .tm_mon = month - 1, .tm_mday = day};
  int64_t midnight = timegm(&date) - lround(site.longitude / 15) * 3600;

  Mirror mirrors[4] = {
      {.at = {0, 400, 3}, .limits = {{0, 360}, {5, 90}}, .motors = {180, 90}},
      {.at = {900, 0, 3}, .limits = {{90, 450}, {5, 90}}, .motors = {270, 90}},
      {.at = {-177, -177, 3}, .limits = {{-135, 225}, {5, 90}}, .motors = {45, 90}},
      {.at = {0, 600, 3}, .limits = {{145, 215}, {5, 90}}, .motors = {180, 90}},
  };

  for (int64_t now = midnight; now < midnight + 86400; now += 5) {
    for (int i = 0; i < 4; i++) {
      int seconds = obey(&mirrors[i], site, now), utc = now % 86400;
      bool is_lit = seconds > 0;
      if (is_lit != mirrors[i].was_lit) {
        printf("%02d:%02d:%02d mirror %d %s\n", utc / 3600, utc / 60 % 60, utc % 60, i,
               is_lit ? "starts" : "stops");
      }
      mirrors[i].was_lit = is_lit;
      mirrors[i].seconds_lit += seconds;
    }
  }

  for (int i = 0; i < 4; i++) printf("mirror %d for %d s\n", i, mirrors[i].seconds_lit);
}
