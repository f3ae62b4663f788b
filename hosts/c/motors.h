// A mirror's two motors, simulated. Real firmware has its own drivers in place of this.
#ifndef MOTORS_H
#define MOTORS_H

#include <math.h>

#include "heliostat.h"

static const double DEGREES_PER_SECOND = 0.25;

static inline bool run_motor(double *angle, double goal, int seconds) {
  double step = DEGREES_PER_SECOND * seconds;
  bool arrives = fabs(goal - *angle) <= step;
  *angle = arrives ? goal : *angle + copysign(step, goal - *angle);
  return arrives;
}

// Runs both motors toward a pose for some seconds, and returns whether they got there. They start
// at once, run at full speed and stop on arriving, as steering requires.
static inline bool run_motors(heliostat_Pose *motors, heliostat_Pose goal, int seconds) {
  bool has_turned = run_motor(&motors->azimuth, goal.azimuth, seconds);
  bool has_tilted = run_motor(&motors->elevation, goal.elevation, seconds);
  return has_turned && has_tilted;
}

#endif
