// One mirror's firmware, which is the part to copy. The caller owns the clock.
#ifndef CONTROLLER_H
#define CONTROLLER_H

#include "heliostat.h"

// How often a controller asks the library what to do.
enum { TICK_SECONDS = 5 };

typedef struct {
  heliostat_Site site;
  heliostat_Position mirror;
  heliostat_Position receiver;
  heliostat_Limits limits;
  heliostat_Tower tower;  // A real plant has to pad this, as README.md says.
  heliostat_Pose motors;  // Where the motors are now.
} Controller;

// How a tick went.
typedef struct {
  heliostat_State state;
  heliostat_ReasonOrNone reason;  // Why to park, if the mirror was told to.
  bool has_alarm;                 // The library says that the beam may be on the tower.
} Status;

// Asks the library for a step at `now`, and runs the motors for one tick.
Status controller_steer(Controller *controller, int64_t now);

#endif
