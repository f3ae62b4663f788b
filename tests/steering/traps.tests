// A mirror gives up its target, or its rest, before the sun can trap its beam against the tower.

import /fixtures { atacama, pose, wide_tower }
import /heliostat { Steering }
import /mount { Motors, Travel }
import /tracer
import ../rig { Rig, fenced_in, lying_flat, parked_at, southwest }

// Returns the minutes until the sun would bring the beam to the tower, if the motors rested.
fn Rig.minutes_at_rest(self) -> Int? {
  for minute in 0..24 * 60 {
    beams = tracer.beams(@time + minute * 60, @site, @motors, @motors.angles, 60, 1)
    if beams.any(beam => @plant.is_lit_by(beam)) { return minute }
  }

  none
}

test "a held mirror moves if resting wouldn't last four hours, and otherwise stays" {
  (azimuth, minutes, end) = each((194.0, 230, 195.0), (196.0, 250, 196.0))
  var rig = Rig { ..fenced_in(azimuth), time: 1_829_411_255 }
  rig.limits.azimuth.min = 30.0
  expect rig.minutes_at_rest() is some(found) and (found - minutes).abs() <= 5
  expect rig.steer() == Steering {
    state: :held,
    step: pose(end, 20.0),
    goal: pose(150.0, 20.0),
    reason: :out_of_reach,
    is_clear: true,
  }
}

test "a held mirror moves aside as the sun brings its beam toward the tower" {
  var rig = Rig { ..fenced_in(181.0), tick: 30 }
  rig.limits.azimuth = Travel { min: 100.0, max: 200.0 }
  answers = rig.run(1800)
  expect answers.all(answer => answer.is_clear and answer.state != :parked)
  expect answers.last()?.state == :held and rig.motors.angles.azimuth > 184.0
}

test "a held mirror that's lying flat moves before the sun carries its beam onto the tower" {
  var rig = lying_flat(1_828_651_321, -151.0, -107.0, Travel { min: 0.0, max: 360.0 })
  rig.limits.elevation.min = 0.0
  expect rig.run_safely(4).last() == parked_at(pose(180.0, 90.0), :sun_down)
}

// Its aim passes straight up at about 22:08 UTC on 2027-10-17.
test "a mirror leaves its target before it's trapped, and comes back" {
  var rig = southwest(1_823_810_400)
  answers = rig.run(1500)
  expect answers.all(answer => answer.is_clear)
  expect answers[0].state == :on_target and answers.last()?.state == :on_target
}

// In each of the next three, the aim passes near straight up.
test "a mirror with narrow travel leaves its target before it's trapped lying flat" {
  var rig = lying_flat(1_829_278_800, -260.0, -70.0, Travel { min: 40.0, max: 110.0 })
  rig.site = atacama
  answers = rig.run_safely(24)
  expect rig.hours_on_target(answers) >= 10.0
}

test "a slow mirror beside a wide tower leaves its target before it's trapped" {
  var rig = lying_flat(1_825_822_800, -70.0, 10.0, Travel { min: -82.0, max: 278.0 })
  rig.site = atacama
  rig.motors = Motors { ..rig.motors, azimuth_speed: 0.1, elevation_speed: 0.1 }
  rig.plant.tower = wide_tower
  answers = rig.run_safely(24)
  expect rig.hours_on_target(answers) >= 11.0
}

test "a mirror leaves its target before it's trapped by a low sun" {
  var rig = lying_flat(1_812_430_800, -380.0, 90.0, Travel { min: 43.0, max: 163.0 })
  answers = rig.run_safely(24)
  expect rig.hours_on_target(answers) >= 11.5
}
