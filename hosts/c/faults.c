// The controller, with one of the library's answers spoiled, so that a test can see whether the
// demo notices. Link it in place of controller.c and straight.c.
//
// FAULT is a mirror's number, from 0, and then "unclear" or the meters by which to miss. When the
// demo steers, it can also be "blind", which hides the tower from the library all day.
#include <math.h>
#include <stdio.h>
#include <stdlib.h>
#include <string.h>

#include "heliostat.h"

// 2027-06-21 17:00:00 UTC, when all of the demo's mirrors in Nevada are on target. No beam meets
// the tower that day, even on its way to a miss at this hour, so only the fault can fail it.
static const int64_t MORNING = 1813597200;
static const int64_t NIGHT = MORNING + 12 * 3600;

// Returns the fault for this call's mirror, or NULL. The demo asks for its four mirrors in turn.
static const char *next_fault(void) {
  static int calls, chosen;
  static char fault[16];
  const char *setting = getenv("FAULT");
  if (calls == 0 && (!setting || sscanf(setting, "%d %15s", &chosen, fault) != 2)) abort();
  return calls++ % 4 == chosen ? fault : NULL;
}

// Returns a point that's some meters to one side of the receiver.
static heliostat_Position beside(const heliostat_Position *mirror,
                                 const heliostat_Position *receiver, double meters) {
  double east = receiver->east - mirror->east, north = receiver->north - mirror->north;
  double scale = meters / hypot(east, north);
  return (heliostat_Position){receiver->east + north * scale, receiver->north - east * scale,
                              receiver->up};
}

static heliostat_Command faulty_aim(int64_t now, const heliostat_Site *site,
                                    const heliostat_Position *mirror,
                                    const heliostat_Position *receiver,
                                    const heliostat_Limits *limits) {
  heliostat_Command command = heliostat_aim(now, site, mirror, receiver, limits);
  const char *fault = next_fault();
  if (!fault || (now != MORNING && now != NIGHT)) return command;

  if (strcmp(fault, "unclear") == 0) {
    if (now == NIGHT) command.park.is_beam_clear = false;
    return command;
  }

  heliostat_Position wrong = beside(mirror, receiver, atof(fault));
  return heliostat_aim(now, site, mirror, &wrong, limits);
}

static heliostat_Steering faulty_steer(int64_t now, const heliostat_Site *site,
                                       const heliostat_Position *mirror,
                                       const heliostat_Position *receiver,
                                       const heliostat_Limits *limits,
                                       const heliostat_Motors *motors, int64_t tick,
                                       const heliostat_Tower *tower) {
  const char *fault = next_fault();
  bool is_now = fault && now == MORNING;
  heliostat_Position target = beside(mirror, receiver, is_now ? atof(fault) : 0);
  heliostat_Tower told = *tower;
  if (fault && strcmp(fault, "blind") == 0) told.top = told.foot;

  heliostat_Steering steering =
      heliostat_steer(now, site, mirror, &target, limits, motors, tick, &told);
  if (is_now && strcmp(fault, "unclear") == 0) steering.is_clear = false;
  return steering;
}

#define heliostat_aim faulty_aim
#define heliostat_steer faulty_steer
#include "controller.c"
#include "straight.c"
