#include "beam.h"

#include <math.h>

#include "motors.h"

static const double RADIANS_PER_DEGREE = 3.14159265358979323846 / 180;

typedef struct {
  double east, north, up;
} Vector;

static Vector direction(double azimuth, double elevation) {
  double around = azimuth * RADIANS_PER_DEGREE, up = elevation * RADIANS_PER_DEGREE;
  return (Vector){sin(around) * cos(up), cos(around) * cos(up), sin(up)};
}

static double dot(Vector a, Vector b) { return a.east * b.east + a.north * b.north + a.up * b.up; }

// Returns a * scale - b.
static Vector scale_minus(Vector a, double scale, Vector b) {
  return (Vector){a.east * scale - b.east, a.north * scale - b.north, a.up * scale - b.up};
}

// Finds the way that light leaves a mirror. Returns false if the sun is down or behind it.
static bool find_beam(const heliostat_Site *site, heliostat_Pose pose, int64_t now, Vector *beam) {
  heliostat_SunPositionOrNone found = heliostat_sun_position(now, site);
  if (!found.is_some || found.value.elevation <= 0) return false;

  Vector sun = direction(found.value.azimuth, found.value.elevation);
  Vector normal = direction(pose.azimuth, pose.elevation);
  *beam = scale_minus(normal, 2 * dot(sun, normal), sun);
  return dot(sun, normal) > 0;
}

static Vector line_to_receiver(const Controller *controller) {
  heliostat_Position from = controller->mirror, to = controller->receiver;
  return (Vector){to.east - from.east, to.north - from.north, to.up - from.up};
}

double beam_miss(const Controller *controller, int64_t now) {
  Vector beam, line = line_to_receiver(controller);
  if (!find_beam(&controller->site, controller->motors, now, &beam)) return INFINITY;
  if (dot(beam, line) <= 0) return INFINITY;

  Vector gap = scale_minus(beam, dot(beam, line), line);
  return sqrt(dot(gap, gap));
}

static bool meets_tower(const Controller *controller, Vector beam) {
  heliostat_Tower tower = controller->tower;

  // Seen from above, the tower's axis is `ahead` meters along the beam and `aside` meters off it.
  Vector line = line_to_receiver(controller);
  double level = hypot(beam.east, beam.north);
  if (level == 0) return false;
  double ahead = (line.east * beam.east + line.north * beam.north) / level;
  double aside = (line.east * beam.north - line.north * beam.east) / level;
  if (ahead <= 0 || fabs(aside) > tower.radius) return false;

  // These are the beam's heights as it enters the tower's outline and as it leaves.
  double half_chord = sqrt(tower.radius * tower.radius - aside * aside), slope = beam.up / level;
  double enters = controller->mirror.up + (ahead - half_chord) * slope;
  double leaves = controller->mirror.up + (ahead + half_chord) * slope;
  return fmin(enters, leaves) <= tower.top && fmax(enters, leaves) >= tower.foot;
}

int beam_seconds_on_tower(const Controller *controller, heliostat_Pose from, int64_t start) {
  int seconds = 0;
  for (int elapsed = 0; elapsed < TICK_SECONDS; elapsed++) {
    heliostat_Pose pose = from;
    run_motors(&pose, controller->motors, elapsed);

    Vector beam;
    seconds += find_beam(&controller->site, pose, start + elapsed, &beam) &&
               meets_tower(controller, beam);
  }
  return seconds;
}
