// Traces a controller's beam from the library's sun, so that the demo and the tests can judge it.
#ifndef BEAM_H
#define BEAM_H

#include "controller.h"

// Traces a ray off the mirror as its motors stand, and returns how many meters from the receiver's
// center it passes. Returns infinity if no light goes that way.
double beam_miss(const Controller *controller, int64_t now);

// Traces a ray at each second of the tick that began at `start`, and took the motors from `from` to
// where they are now. Returns how many of those rays meet the tower, which the mirror has to stand
// outside.
int beam_seconds_on_tower(const Controller *controller, heliostat_Pose from, int64_t start);

#endif
