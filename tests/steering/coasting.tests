// A motor may coast up to 0.1° past its travel, and is steered from there and brought back.

import /fixtures { night, pose }
import /mount { Motors, Travel }
import ../rig { Rig, fenced_in, parked_at, refusal, usual_rig }

test "a parked motor that has coasted past its limit is brought back to it" {
  expect Rig { ..usual_rig(180.0, 90.02), time: night }.steer()
    == parked_at(pose(180.0, 90.0), :sun_down)
}

test "a mirror goes to work though one motor or both have coasted" {
  (azimuth, elevation, seconds) = each((180.0, 90.09, 300), (360.09, 90.05, 780))
  var rig = usual_rig(azimuth, elevation)
  answers = rig.run(seconds)
  expect answers[0].state == :turning and answers[0].reason is none
  expect answers.all(answer => answer.is_clear) and answers.last()?.state == :on_target
}

test "a motor whose limits are equal may coast to either side" {
  var rig = fenced_in(194.0)
  rig.motors.angles.elevation = each(20.03, 19.97)
  expect rig.steer() == parked_at(pose(195.0, 20.0), :out_of_reach)
}

test "a motor may coast past the edge of the allowed range, but a limit may not be there" {
  var rig = Rig { ..usual_rig(720.05, 90.0), time: night }
  rig.limits.azimuth = Travel { min: 720.0, max: 720.0 }
  expect rig.steer() == parked_at(pose(720.0, 90.0), :sun_down)

  rig.limits.azimuth.max = 720.05
  expect rig.steer() == refusal(:bad_limits, none)
}

test "a motor that has coasted gets no step if it can't be back within the tick" {
  var rig = each(usual_rig(180.0, 90.085), usual_rig(-0.085, 90.0))
  rig.motors = Motors { ..rig.motors, azimuth_speed: 0.01, elevation_speed: 0.01 }
  expect Rig { ..rig, tick: 8 }.steer() == refusal(:bad_motors, pose(180.0, 90.0))

  rig.tick = 9
  expect rig.advance(100).state == :turning
}

// In floating point, 0.07 - 0.05 is just over 0.02.
test "rounding doesn't leave a motor outside a limit that it only just gets back to" {
  var rig = usual_rig(0.07, 90.0)
  rig.limits.azimuth = Travel { min: -360.0, max: 0.02 }
  rig.motors.azimuth_speed = 0.01
  expect rig.advance(100).step?.azimuth == 0.02
}

// The tower's edge is at about 179.62, and the sun is carrying the beam away from it.
test "a beam is judged from the angle that's read, and not from the limit" {
  var rig = fenced_in(179.58)
  rig.limits.azimuth.max = 179.58
  expect rig.steer().is_clear

  rig.motors.angles.azimuth = 179.67
  expect not rig.advance(100).is_clear
  expect rig.advance(100).is_clear
}

test "a motor whose way back lights the tower is still brought back, but that isn't called clear" {
  var rig = fenced_in(179.58)
  rig.limits.azimuth.min = 179.67
  answers = rig.run(60)
  expect answers[0].state == :held
    and not answers[0].is_clear
    and answers[0].reason == :out_of_reach
  expect answers[2..].all(answer => answer.is_clear)
}

test "a held mirror's motor goes back to its limit" {
  var rig = fenced_in(150.0)
  rig.motors.angles.elevation = each(20.09, 19.91)
  answer = rig.advance(100)
  expect answer.state == :held and answer.is_clear and answer.step == pose(150.0, 20.0)
}

test "a beam goes round the tower from a motor that has coasted" {
  var rig = usual_rig(180.0, 4.91)
  answers = rig.run(180)
  expect answers.all(answer => answer.is_clear and answer.state != :held)
  expect answers.last()?.state == :on_target
}
