// The controller, with one of the library's answers spoiled, so that a test can see whether the
// demo notices. Link it in place of controller.c.
//
// FAULT is a mirror's number, from 0, and then "unclear" or the meters by which to miss.
#include <math.h>
#include <stdio.h>
#include <stdlib.h>
#include <string.h>

#include "heliostat.h"

// 2027-06-21 17:00:00 UTC, when all of the demo's mirrors in Nevada are on target. No beam meets
// the tower that day, even on its way to a miss at this hour, so only the fault can fail it.
static const int64_t MORNING = 1813597200;
static const int64_t NIGHT = MORNING + 12 * 3600;

static heliostat_Command faulty_aim(int64_t now, const heliostat_Site *site,
                                    const heliostat_Position *mirror,
                                    const heliostat_Position *receiver,
                                    const heliostat_Limits *limits) {
  heliostat_Command command = heliostat_aim(now, site, mirror, receiver, limits);
  if (now != MORNING && now != NIGHT) return command;

  int chosen;
  char fault[16];
  const char *setting = getenv("FAULT");
  if (!setting || sscanf(setting, "%d %15s", &chosen, fault) != 2) abort();

  // The demo asks for its four mirrors in turn.
  static int calls;
  if (calls++ % 4 != chosen) return command;

  if (strcmp(fault, "unclear") == 0) {
    if (now == NIGHT) command.park.is_beam_clear = false;
    return command;
  }

  // Aim to one side of the receiver.
  double east = receiver->east - mirror->east, north = receiver->north - mirror->north;
  double scale = atof(fault) / hypot(east, north);
  heliostat_Position beside = {receiver->east + north * scale, receiver->north - east * scale,
                               receiver->up};
  return heliostat_aim(now, site, mirror, &beside, limits);
}

#define heliostat_aim faulty_aim
#include "controller.c"
