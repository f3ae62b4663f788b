#include "controller.h"

#include "motors.h"

Status controller_steer(Controller *controller, int64_t now) {
  heliostat_Motors motors = {.angles = controller->motors,
                             .azimuth_speed = DEGREES_PER_SECOND,
                             .elevation_speed = DEGREES_PER_SECOND};
  heliostat_Steering steering =
      heliostat_steer(now, &controller->site, &controller->mirror, &controller->receiver,
                      &controller->limits, &motors, TICK_SECONDS, &controller->tower);

  // Bad input gives no step, so this drives straight to the parking pose. Nothing checks that move,
  // and it can take the beam across the tower, so the alarm is on.
  heliostat_PoseOrNone end = steering.step.is_some ? steering.step : steering.goal;
  if (end.is_some) run_motors(&controller->motors, end.value, TICK_SECONDS);

  return (Status){
      .state = steering.state, .reason = steering.reason, .has_alarm = !steering.is_clear};
}
