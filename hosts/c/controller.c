#include "controller.h"

#include <math.h>

static const double DEGREES_PER_SECOND = 0.25;
static const double RADIANS_PER_DEGREE = 3.14159265358979323846 / 180;

// Runs a motor toward its goal for one tick, and returns whether it got there.
static bool run_motor(double *angle, double goal) {
  double step = DEGREES_PER_SECOND * TICK_SECONDS;
  bool arrives = fabs(goal - *angle) <= step;
  *angle = arrives ? goal : *angle + copysign(step, goal - *angle);
  return arrives;
}

static bool run_motors(Controller *controller, heliostat_Pose goal) {
  bool has_turned = run_motor(&controller->motors.azimuth, goal.azimuth);
  bool has_tilted = run_motor(&controller->motors.elevation, goal.elevation);
  return has_turned && has_tilted;
}

void controller_tick(Controller *controller, int64_t now) {
  heliostat_Command command = heliostat_aim(now, &controller->site, &controller->mirror,
                                            &controller->receiver, &controller->limits);
  controller->command = command;

  if (command.kind == heliostat_Command_track) {
    controller->state = run_motors(controller, command.track) ? ON_TARGET : TURNING;
  } else if (command.park.pose.is_some) {
    controller->state = run_motors(controller, command.park.pose.value) ? PARKED : TURNING;
  } else {
    // The limits can't be trusted, so any move could hit an end stop.
    controller->state = PARKED;
  }
}

typedef struct {
  double east, north, up;
} Vector;

static Vector direction(double azimuth, double elevation) {
  double around = azimuth * RADIANS_PER_DEGREE, up = elevation * RADIANS_PER_DEGREE;
  return (Vector){sin(around) * cos(up), cos(around) * cos(up), sin(up)};
}

static double dot(Vector a, Vector b) { return a.east * b.east + a.north * b.north + a.up * b.up; }

// Returns a * scale - b.
static Vector scale_minus(Vector a, double scale, Vector b) {
  return (Vector){a.east * scale - b.east, a.north * scale - b.north, a.up * scale - b.up};
}

double controller_miss(const Controller *controller, int64_t now) {
  heliostat_SunPositionOrNone found = heliostat_sun_position(now, &controller->site);
  if (!found.is_some || found.value.elevation <= 0) return INFINITY;

  Vector sun = direction(found.value.azimuth, found.value.elevation);
  Vector normal = direction(controller->motors.azimuth, controller->motors.elevation);
  Vector beam = scale_minus(normal, 2 * dot(sun, normal), sun);

  heliostat_Position from = controller->mirror, to = controller->receiver;
  Vector line = {to.east - from.east, to.north - from.north, to.up - from.up};
  if (dot(sun, normal) <= 0 || dot(beam, line) <= 0) return INFINITY;

  Vector gap = scale_minus(beam, dot(beam, line), line);
  return sqrt(dot(gap, gap));
}
