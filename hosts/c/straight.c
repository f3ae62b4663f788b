#include "straight.h"

#include "motors.h"

Status drive_straight(Controller *controller, int64_t now) {
  heliostat_Command command = heliostat_aim(now, &controller->site, &controller->mirror,
                                            &controller->receiver, &controller->limits);
  if (command.kind == heliostat_Command_track) {
    bool has_arrived = run_motors(&controller->motors, command.track, TICK_SECONDS);
    return (Status){.state = has_arrived ? heliostat_State_on_target : heliostat_State_turning};
  }

  // With no pose the limits can't be trusted, so any move could hit an end stop.
  heliostat_Parking park = command.park;
  bool is_parked =
      !park.pose.is_some || run_motors(&controller->motors, park.pose.value, TICK_SECONDS);
  return (Status){.state = is_parked ? heliostat_State_parked : heliostat_State_turning,
                  .reason = {.is_some = true, .value = park.reason},
                  .has_alarm = !park.is_beam_clear};
}
