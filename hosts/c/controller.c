#include "controller.h"

#include <math.h>

static const double DEGREES_PER_SECOND = 0.25;
static const double RADIANS_PER_DEGREE = 3.14159265358979323846 / 180;

// Runs a motor toward its goal for some seconds, and returns whether it got there.
static bool run_motor(double *angle, double goal, int seconds) {
  double step = DEGREES_PER_SECOND * seconds;
  bool arrives = fabs(goal - *angle) <= step;
  *angle = arrives ? goal : *angle + copysign(step, goal - *angle);
  return arrives;
}

static bool run_motors(heliostat_Pose *motors, heliostat_Pose goal, int seconds) {
  bool has_turned = run_motor(&motors->azimuth, goal.azimuth, seconds);
  bool has_tilted = run_motor(&motors->elevation, goal.elevation, seconds);
  return has_turned && has_tilted;
}

void controller_tick(Controller *controller, int64_t now) {
  heliostat_Command command = heliostat_aim(now, &controller->site, &controller->mirror,
                                            &controller->receiver, &controller->limits);
  controller->command = command;
  controller->tick_start = controller->motors;
  controller->tick_time = now;

  heliostat_Pose *motors = &controller->motors;
  if (command.kind == heliostat_Command_track) {
    controller->state = run_motors(motors, command.track, TICK_SECONDS) ? ON_TARGET : TURNING;
  } else if (command.park.pose.is_some) {
    heliostat_Pose goal = command.park.pose.value;
    controller->state = run_motors(motors, goal, TICK_SECONDS) ? PARKED : TURNING;
  } else {
    // The limits can't be trusted, so any move could hit an end stop.
    controller->state = PARKED;
  }
}

void controller_steer(Controller *controller, int64_t now, Tower tower) {
  static const State states[] = {
      [heliostat_State_parked] = PARKED,
      [heliostat_State_held] = HELD,
      [heliostat_State_turning] = TURNING,
      [heliostat_State_on_target] = ON_TARGET,
  };
  heliostat_Motors motors = {.angles = controller->motors,
                             .azimuth_speed = DEGREES_PER_SECOND,
                             .elevation_speed = DEGREES_PER_SECOND};
  heliostat_Tower solid = {.radius = tower.radius, .foot = 0, .top = tower.height};
  heliostat_Steering steering =
      heliostat_steer(now, &controller->site, &controller->mirror, &controller->receiver,
                      &controller->limits, &motors, TICK_SECONDS, &solid);
  controller->steering = steering;
  controller->state = states[steering.state];
  controller->tick_start = controller->motors;
  controller->tick_time = now;

  // Bad input gives no step, so the best that can be done is to drive straight to the parking pose.
  heliostat_PoseOrNone end = steering.step.is_some ? steering.step : steering.goal;
  if (end.is_some) run_motors(&controller->motors, end.value, TICK_SECONDS);
}

typedef struct {
  double east, north, up;
} Vector;

static Vector direction(double azimuth, double elevation) {
  double around = azimuth * RADIANS_PER_DEGREE, up = elevation * RADIANS_PER_DEGREE;
  return (Vector){sin(around) * cos(up), cos(around) * cos(up), sin(up)};
}

static double dot(Vector a, Vector b) { return a.east * b.east + a.north * b.north + a.up * b.up; }

// Returns a * scale - b.
static Vector scale_minus(Vector a, double scale, Vector b) {
  return (Vector){a.east * scale - b.east, a.north * scale - b.north, a.up * scale - b.up};
}

// Finds the way that light leaves a mirror. Returns false if the sun is down or behind it.
static bool find_beam(const heliostat_Site *site, heliostat_Pose pose, int64_t now, Vector *beam) {
  heliostat_SunPositionOrNone found = heliostat_sun_position(now, site);
  if (!found.is_some || found.value.elevation <= 0) return false;

  Vector sun = direction(found.value.azimuth, found.value.elevation);
  Vector normal = direction(pose.azimuth, pose.elevation);
  *beam = scale_minus(normal, 2 * dot(sun, normal), sun);
  return dot(sun, normal) > 0;
}

static Vector line_to_receiver(const Controller *controller) {
  heliostat_Position from = controller->mirror, to = controller->receiver;
  return (Vector){to.east - from.east, to.north - from.north, to.up - from.up};
}

double controller_miss(const Controller *controller, int64_t now) {
  Vector beam, line = line_to_receiver(controller);
  if (!find_beam(&controller->site, controller->motors, now, &beam)) return INFINITY;
  if (dot(beam, line) <= 0) return INFINITY;

  Vector gap = scale_minus(beam, dot(beam, line), line);
  return sqrt(dot(gap, gap));
}

static bool meets_tower(const Controller *controller, Vector beam, Tower tower) {
  // Seen from above, the tower's axis is `ahead` meters along the beam and `aside` meters off it.
  Vector line = line_to_receiver(controller);
  double level = hypot(beam.east, beam.north);
  if (level == 0) return false;
  double ahead = (line.east * beam.east + line.north * beam.north) / level;
  double aside = (line.east * beam.north - line.north * beam.east) / level;
  if (ahead <= 0 || fabs(aside) > tower.radius) return false;

  // These are the beam's heights as it enters the tower's outline and as it leaves.
  double half_chord = sqrt(tower.radius * tower.radius - aside * aside), slope = beam.up / level;
  double enters = controller->mirror.up + (ahead - half_chord) * slope;
  double leaves = controller->mirror.up + (ahead + half_chord) * slope;
  return fmin(enters, leaves) <= tower.height && fmax(enters, leaves) >= 0;
}

int controller_seconds_on_tower(const Controller *controller, Tower tower) {
  int seconds = 0;
  for (int elapsed = 0; elapsed < TICK_SECONDS; elapsed++) {
    heliostat_Pose pose = controller->tick_start;
    run_motors(&pose, controller->motors, elapsed);

    Vector beam;
    seconds += find_beam(&controller->site, pose, controller->tick_time + elapsed, &beam) &&
               meets_tower(controller, beam, tower);
  }
  return seconds;
}
