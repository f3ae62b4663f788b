// The demo's --straight, which shows why firmware should steer. Don't copy it: it lights the tower.
#ifndef STRAIGHT_H
#define STRAIGHT_H

#include "controller.h"

// Asks aiming for a pose at `now`, and drives the motors straight toward it for one tick. Aiming
// only judges a parking pose, so nothing else raises the alarm.
Status drive_straight(Controller *controller, int64_t now);

#endif
