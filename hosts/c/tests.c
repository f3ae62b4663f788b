// Tests the built library through its C header, and the controller that calls it.
#include <math.h>
#include <stdio.h>
#include <stdlib.h>

#include "beam.h"
#include "controller.h"
#include "straight.h"

#define EXPECT(condition)                                     \
  do {                                                        \
    if (!(condition)) {                                       \
      printf("tests.c:%d: FAILED: %s\n", __LINE__, #condition); \
      exit(1);                                                \
    }                                                         \
  } while (0)

enum { HOUR = 3600, DAY = 24 * HOUR };

// 2027-12-21 19:47:35 UTC, which is solar noon at the site in Nevada.
static const int64_t NOON = 1829418455;

static const Controller NEVADA = {
    .site = {.latitude = 38.24, .longitude = -117.36},
    .mirror = {.east = 0, .north = 400, .up = 0},
    .receiver = {.east = 0, .north = 0, .up = 150},
    .limits = {.azimuth = {.min = 0, .max = 360}, .elevation = {.min = 0, .max = 90}},
    .tower = {.radius = 5, .foot = 0, .top = 146},
    .motors = {.azimuth = 180, .elevation = 90},
};

// Returns the last tick's status.
static Status run_straight(Controller *controller, int64_t from, int64_t to) {
  Status status = {0};
  for (int64_t now = from; now <= to; now += TICK_SECONDS) status = drive_straight(controller, now);
  return status;
}

static bool has_reason(Status status, heliostat_Reason reason) {
  return status.reason.is_some && status.reason.value == reason;
}

static bool is_parked_for(Status status, heliostat_Reason reason) {
  return status.state == heliostat_State_parked && has_reason(status, reason);
}

static void test_the_sun_matches_nrels_example(void) {
  heliostat_Site golden = {.latitude = 39.742476, .longitude = -105.1786};
  heliostat_SunPositionOrNone sun = heliostat_sun_position(1066419030, &golden);
  EXPECT(sun.is_some && fabs(sun.value.azimuth - 194.34024) < 0.01);
  EXPECT(fabs(sun.value.elevation - 39.88838) < 0.01);
  EXPECT(!heliostat_sun_position(0, &golden).is_some);
}

static void test_a_zeroed_command_says_to_park(void) {
  heliostat_Command command = {0};
  EXPECT(command.kind == heliostat_Command_park && !command.park.pose.is_some);
}

static void test_a_zeroed_steering_says_to_park(void) {
  heliostat_Steering steering = {0};
  EXPECT(steering.state == heliostat_State_parked && !steering.step.is_some && !steering.is_clear);
}

static void test_a_steered_mirror_goes_round_the_tower(void) {
  Controller controller = NEVADA;
  controller.motors.elevation = 5;
  Status status = {0};
  for (int64_t now = NOON; now < NOON + 180; now += TICK_SECONDS) {
    heliostat_Pose from = controller.motors;
    status = controller_steer(&controller, now);
    EXPECT(!status.has_alarm && beam_seconds_on_tower(&controller, from, now) == 0);
  }
  EXPECT(status.state == heliostat_State_on_target && beam_miss(&controller, NOON + 175) < 1e-6);
}

static void test_a_steered_mirror_parks_when_it_gets_no_step(void) {
  Controller controller = NEVADA;
  Status status = {0};
  for (int64_t now = 0; now < HOUR; now += TICK_SECONDS) {
    status = controller_steer(&controller, now);
  }
  EXPECT(is_parked_for(status, heliostat_Reason_bad_time) && status.has_alarm);
  EXPECT(controller.motors.azimuth == 360 && controller.motors.elevation == 45);
}

static void test_a_mirror_is_on_target_only_once_it_has_turned(void) {
  Controller controller = NEVADA;
  Status status = drive_straight(&controller, NOON - 600);
  EXPECT(status.state == heliostat_State_turning && beam_miss(&controller, NOON - 600) > 100);

  status = run_straight(&controller, NOON - 600, NOON);
  EXPECT(status.state == heliostat_State_on_target && beam_miss(&controller, NOON) < 1e-6);
  EXPECT(fabs(controller.motors.azimuth - 180) < 0.05);
  EXPECT(fabs(controller.motors.elevation - 24.45) < 0.05);

  status = run_straight(&controller, NOON, NOON + 8 * HOUR);
  EXPECT(is_parked_for(status, heliostat_Reason_sun_down));
  EXPECT(controller.motors.elevation == 90);
}

static void test_a_lost_clock_turns_the_mirror_from_the_tower(void) {
  Controller controller = NEVADA;
  run_straight(&controller, NOON - 600, NOON);
  Status status = run_straight(&controller, 0, HOUR);
  EXPECT(is_parked_for(status, heliostat_Reason_bad_time));
  EXPECT(!status.has_alarm && beam_miss(&controller, NOON) > 100);
}

static void test_nonsense_parks_and_doesnt_crash(void) {
  const double wild[] = {NAN, INFINITY, -INFINITY, 1e308, -1e308};
  for (size_t i = 0; i < sizeof wild / sizeof *wild; i++) {
    Controller site = NEVADA, position = NEVADA, limits = NEVADA;
    site.site.longitude = position.receiver.up = limits.limits.elevation.max = wild[i];
    EXPECT(is_parked_for(run_straight(&site, NOON, NOON + HOUR), heliostat_Reason_bad_site));
    EXPECT(is_parked_for(run_straight(&position, NOON, NOON + HOUR),
                         heliostat_Reason_bad_position));
    EXPECT(is_parked_for(run_straight(&limits, NOON, NOON + HOUR), heliostat_Reason_bad_limits));
    EXPECT(limits.motors.azimuth == 180 && limits.motors.elevation == 90);
  }

  const int64_t times[] = {INT64_MIN, heliostat_first_time - 1, heliostat_first_time,
                           heliostat_first_aim_time - 1, heliostat_last_time + 1, INT64_MAX};
  for (size_t i = 0; i < sizeof times / sizeof *times; i++) {
    Controller clock = NEVADA;
    EXPECT(has_reason(drive_straight(&clock, times[i]), heliostat_Reason_bad_time));
  }
}

// Returns a tick's seconds on the tower, for a mirror whose bad limits leave it stuck in a pose.
static int seconds_when_stuck(Controller controller, heliostat_Pose pose, int64_t now) {
  controller.motors = pose;
  controller.limits.azimuth.min = NAN;
  EXPECT(drive_straight(&controller, now).state == heliostat_State_parked);
  return beam_seconds_on_tower(&controller, pose, now);
}

// The same at noon, with its beam on a point.
static int seconds_when_stuck_on(heliostat_Position point, double mirror_up) {
  Controller controller = NEVADA;
  controller.mirror.up = mirror_up;
  controller.limits.elevation.min = -90;
  heliostat_Command command =
      heliostat_aim(NOON, &controller.site, &controller.mirror, &point, &controller.limits);
  EXPECT(command.kind == heliostat_Command_track);
  return seconds_when_stuck(controller, command.track, NOON);
}

static void test_a_parked_beam_counts_exactly_when_it_meets_the_tower(void) {
  const struct {
    heliostat_Position point;
    double mirror_up;
    int seconds;
  } cases[] = {
      {{4.8, 0, 70}, 3, 5},    {{5.2, 0, 70}, 3, 0},     // At each side.
      {{-4.8, 0, 70}, 3, 5},   {{-5.2, 0, 70}, 3, 0},
      {{0, 5, 145.8}, 3, 5},   {{0, 5, 146.2}, 3, 0},    // At the top of the near wall.
      {{0, 5, 0.2}, 3, 5},     {{0, 5, -0.2}, 3, 0},     // At its foot.
      {{0, -4, 146}, 300, 5},  {{0, -6, 146}, 300, 0},   // On the roof, from a hill.
      {{0, 800, 50}, 100, 0},                            // Directly away from the tower.
  };
  for (size_t i = 0; i < sizeof cases / sizeof *cases; i++) {
    EXPECT(seconds_when_stuck_on(cases[i].point, cases[i].mirror_up) == cases[i].seconds);
  }
}

// By the law of reflection alone, each of these poses would send its beam halfway up the tower.
static void test_a_sun_thats_down_or_behind_the_mirror_lights_nothing(void) {
  EXPECT(seconds_when_stuck(NEVADA, (heliostat_Pose){180, 19}, NOON) == 5);
  EXPECT(seconds_when_stuck(NEVADA, (heliostat_Pose){0, -19}, NOON) == 0);
  EXPECT(seconds_when_stuck(NEVADA, (heliostat_Pose){180, -47.5}, NOON + 12 * HOUR) == 0);
}

// Runs a mirror with narrow travel for one day of each month.
static void test_a_year_at(double latitude) {
  Controller controller = NEVADA;
  controller.site.latitude = latitude;
  controller.limits = (heliostat_Limits){{.min = 150, .max = 220}, {.min = 15, .max = 90}};

  long on_target = 0, out_of_reach = 0;
  for (int month = 0; month < 12; month++) {
    int64_t midnight = NOON - 12 * HOUR + month * 30 * DAY;
    for (int64_t now = midnight; now < midnight + DAY; now += TICK_SECONDS) {
      Status status = drive_straight(&controller, now);
      EXPECT(controller.motors.azimuth >= 150 && controller.motors.azimuth <= 220);
      EXPECT(controller.motors.elevation >= 15 && controller.motors.elevation <= 90);

      if (status.state == heliostat_State_on_target) {
        EXPECT(beam_miss(&controller, now + TICK_SECONDS) < 0.2);
        on_target++;
      } else if (status.state == heliostat_State_parked) {
        // The receiver is 427 m away, and 15° at that distance is 110 m.
        EXPECT(!status.has_alarm && beam_miss(&controller, now) > 110);
        out_of_reach += is_parked_for(status, heliostat_Reason_out_of_reach);
      }
    }
  }

  EXPECT(on_target > 10000 && out_of_reach > 10000);
}

int main(void) {
  test_the_sun_matches_nrels_example();
  test_a_zeroed_command_says_to_park();
  test_a_zeroed_steering_says_to_park();
  test_a_steered_mirror_goes_round_the_tower();
  test_a_steered_mirror_parks_when_it_gets_no_step();
  test_a_mirror_is_on_target_only_once_it_has_turned();
  test_a_lost_clock_turns_the_mirror_from_the_tower();
  test_nonsense_parks_and_doesnt_crash();
  test_a_parked_beam_counts_exactly_when_it_meets_the_tower();
  test_a_sun_thats_down_or_behind_the_mirror_lights_nothing();
  test_a_year_at(38.24);
  test_a_year_at(-22.77);
  puts("The C tests passed.");
}
