// Bad input gets a reason, and no step.

import /fixtures { pose }
import ../rig { Rig, refusal, usual_rig }

test "bad motors, a bad tower and a bad time each outrank the last, and give no step" {
  var rig = usual_rig(180.0, 24.3)
  match each(0..5) {
    0 => rig.motors.azimuth_speed = 0.0
    1 => rig.motors.elevation_speed = 0.0
    2 => rig.tick = each(61, 0, Int.min_value(), Int.max_value())
    3 => rig.motors.angles.elevation = 90.5
    else => rig.motors.angles.azimuth = F64.nan()
  }

  expect rig.steer() == refusal(:bad_motors, pose(180.0, 90.0))
  expect Rig { ..rig, time: rig.time + 12 * 3600 }.steer()
    == refusal(:bad_motors, pose(180.0, 90.0))

  if each(true, false) { rig.plant.tower.radius = 101.0 } else { rig.plant.tower.top = 151.0 }
  expect rig.steer() == refusal(:bad_tower, pose(180.0, 90.0))

  rig.time = 946_684_800
  expect rig.steer() == refusal(:bad_time, pose(360.0, 45.0))

  rig.site.latitude = 91.0
  expect rig.steer() == refusal(:bad_site, pose(360.0, 45.0))

  rig.plant.mirror = rig.plant.receiver
  expect rig.steer() == refusal(:bad_position, pose(180.0, 90.0))

  rig.limits.azimuth.min = 361.0
  expect rig.steer() == refusal(:bad_limits, none)
}

test "an angle that's over 0.1° past its travel, or isn't a number, gets no step" {
  (azimuth, elevation) = each(
    (180.0, 90.11),
    (180.0, 4.89),
    (-0.11, 90.0),
    (360.11, 90.0),
    (180.0, F64.nan()),
    (F64.infinity(), 90.0),
  )
  expect usual_rig(azimuth, elevation).steer() == refusal(:bad_motors, pose(180.0, 90.0))
}

test "coasting doesn't excuse other bad input" {
  var rig = usual_rig(180.0, 90.02)
  expect Rig { ..rig, tick: 61 }.steer() == refusal(:bad_motors, pose(180.0, 90.0))

  rig.plant.tower.radius = 101.0
  expect rig.steer() == refusal(:bad_tower, pose(180.0, 90.0))
}
