import ./fixtures { pose }

fn turning(min: F64, max: F64) -> Limits { fixtures.limits((min, max), (0.0, 90.0)) }

test "an azimuth is given in the motor's own range" {
  expect reach(pose(-170.0, 40.0), turning(90.0, 270.0), 180.0) == pose(190.0, 40.0)
  expect reach(pose(-10.0, 40.0), turning(-100.0, 100.0), 0.0) == pose(-10.0, 40.0)
  expect reach(pose(10.0, 40.0), turning(260.0, 460.0), 0.0) == pose(370.0, 40.0)
  expect reach(pose(0.0, 40.0), turning(-720.0, -700.0), 0.0) == pose(-720.0, 40.0)
}

test "the ends of travel can be reached, and nothing past them" {
  limits = turning(-100.0, 100.0)
  end = each(pose(-100.0, 0.0), pose(100.0, 90.0))
  expect reach(end, limits, 0.0) == end
  expect reach(pose(each(-100.000001, 100.000001), 40.0), limits, 0.0) is none
  expect reach(pose(0.0, -0.000001), limits, 0.0) is none
}

test "a motor with travel to spare doesn't unwind as it passes the receiver's bearing" {
  expect reach(pose(179.0, 40.0), turning(-270.0, 270.0), 170.0) == pose(179.0, 40.0)
  expect reach(pose(-179.0, 40.0), turning(-270.0, 270.0), 170.0) == pose(181.0, 40.0)
  expect reach(pose(1.0, 40.0), turning(0.0, 540.0), 10.0) == pose(361.0, 40.0)
  expect reach(pose(-1.0, 40.0), turning(0.0, 540.0), 10.0) == pose(359.0, 40.0)
}

test "nor does a tipped one, whose motor points away from the receiver" {
  limits = Limits { ..turning(-270.0, 270.0), elevation: Travel { min: 90.0, max: 180.0 } }
  expect reach(pose(-1.0, 40.0), limits, -10.0) == pose(179.0, 140.0)
  expect reach(pose(1.0, 40.0), limits, -10.0) == pose(181.0, 140.0)
}

test "a mirror tips over backward only when it has to" {
  limits = Limits { ..turning(-100.0, 100.0), elevation: Travel { min: 0.0, max: 180.0 } }
  expect reach(pose(95.0, 70.0), limits, 0.0) == pose(95.0, 70.0)
  expect reach(pose(170.0, 70.0), limits, 0.0) == pose(-10.0, 110.0)
  expect pose(170.0, 70.0).normal().dot(pose(-10.0, 110.0).normal()).is_near(1.0, 1e-12)
}

test "limits that are backward, too wide or not numbers aren't valid" {
  expect turning(-720.0, 720.0).is_valid() and turning(5.0, 5.0).is_valid()
  expect not turning(270.0, 90.0).is_valid()
  expect not turning(each(-721.0, F64.nan()), 0.0).is_valid()
  expect not turning(0.0, each(721.0, F64.nan())).is_valid()

  (min, max) = each((-91.0, 0.0), (0.0, 181.0), (50.0, 40.0), (F64.nan(), 0.0), (0.0, F64.nan()))
  expect not Limits { ..turning(0.0, 1.0), elevation: Travel { min, max } }.is_valid()
}

const motors = Motors { angles: pose(180.0, 90.0), azimuth_speed: 0.25, elevation_speed: 2.0 }

test "each motor runs at its own speed, and stops on arriving" {
  expect motors.run(pose(190.0, 20.0), 5.0) == pose(181.25, 80.0)
  expect motors.run(pose(170.0, 20.0), 36.0) == pose(171.0, 20.0)
  expect motors.run(pose(170.0, 20.0), 40.0) == pose(170.0, 20.0)
  expect motors.time_to(pose(170.0, 20.0)) == 40.0 and motors.time_to(pose(179.0, 20.0)) == 35.0
}

test "rounding never takes a motor beyond its speed" {
  (from, to) = (F64(each(-700..700)) * 1.01, each(-720.0, 720.0))
  moved = (run_motor(from, to, 0.03) - from).abs()
  expect 0.03 - 1e-11 < moved <= 0.03
}

test "motors are valid within 0.1° of their travel, at 0.01 to 10 degrees a second" {
  (limits, good) = (turning(0.0, 180.0), each(0.01, 10.0))
  expect Motors { ..motors, azimuth_speed: good, elevation_speed: good }.is_valid(limits, 5.0)

  bad = each(0.0099, 10.01, -1.0, F64.nan())
  expect not Motors { ..motors, azimuth_speed: bad }.is_valid(limits, 5.0)
  expect not Motors { ..motors, elevation_speed: bad }.is_valid(limits, 5.0)

  angles = each(pose(180.11, 45.0), pose(90.0, -0.11), pose(F64.nan(), 45.0), pose(90.0, F64.nan()))
  expect not Motors { ..motors, angles }.is_valid(limits, 5.0)
}
