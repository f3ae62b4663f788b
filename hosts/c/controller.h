// One mirror's firmware, with simulated motors. The caller owns the clock.
#ifndef CONTROLLER_H
#define CONTROLLER_H

#include "heliostat.h"

// How often a controller asks the library for a new command.
enum { TICK_SECONDS = 5 };

typedef enum { ON_TARGET, TURNING, PARKED, HELD } State;

// A solid upright cylinder under the receiver, from the ground to `height`. Both are in meters.
typedef struct {
  double radius, height;
} Tower;

typedef struct {
  heliostat_Site site;
  heliostat_Position mirror;
  heliostat_Position receiver;
  heliostat_Limits limits;

  heliostat_Pose motors;        // Where the motors are now.
  heliostat_Pose tick_start;    // Where they were when the latest tick began.
  int64_t tick_time;            // When that was.
  heliostat_Command command;    // The library's latest answer, if the motors drive straight.
  heliostat_Steering steering;  // Or if they're steered.
  State state;
} Controller;

// Asks the library for a pose at `now`, and drives the motors straight toward it for one tick.
void controller_tick(Controller *controller, int64_t now);

// Asks the library for a step round the tower at `now`, and runs the motors for one tick.
void controller_steer(Controller *controller, int64_t now, Tower tower);

// Traces a ray off the mirror as its motors stand, and returns how many meters from the receiver's
// center it passes. Returns infinity if no light goes that way.
double controller_miss(const Controller *controller, int64_t now);

// Traces a ray at each second of the latest tick, with the motors as far as they had come by then,
// and returns how many of those rays meet the tower. The mirror has to stand outside the tower.
int controller_seconds_on_tower(const Controller *controller, Tower tower);

#endif
