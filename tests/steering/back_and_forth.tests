// A mirror keeps on its way, or waits, and its motors don't go back and forth.

import /fixtures { pose, wide_tower }
import /heliostat { Steering }
import /mount { Motors, Pose, Travel }
import /optics { Position }
import /sun { Site }
import ../rig { Rig, lying_flat, parked_at, usual_rig }

fn path(start: Pose, answers: [Steering]) -> List<Pose> {
  [start] + answers.filter_map(answer => answer.step)
}

// Returns how many times a motor changes direction as it runs through these angles.
fn reversals(angles: [F64]) -> Int {
  var count = 0, last = 0.0
  for i in 1..angles.size {
    change = angles[i] - angles[i - 1]
    if change * last < 0.0 { count += 1 }
    if change != 0.0 { last = change }
  }

  count
}

// Returns how many steps take the motors back to where they were before the previous one.
fn steps_undone(poses: [Pose]) -> Int {
  var count = 0
  for i in 2..poses.size {
    is_back = poses[i].azimuth.is_near(poses[i - 2].azimuth, 1e-6)
      and poses[i].elevation.is_near(poses[i - 2].elevation, 1e-6)
    if is_back and poses[i] != poses[i - 1] { count += 1 }
  }

  count
}

// The aim is at 354° when the mirror sets off, and goes past 360° to 0° before it could get there.
test "a mirror keeps on its way to a target that's about to jump by a whole turn" {
  var rig = Rig { ..usual_rig(180.0, 70.0), time: 1_809_435_795 }
  rig.plant.mirror = Position { east: 870.0, north: 240.0, up: 3.0 }
  answers = rig.run(900)
  expect answers.all(answer => answer.is_clear)

  arrival = answers.find_where(answer => answer.state == :on_target) else panic("it should arrive")
  poses = path(pose(180.0, 70.0), answers[..arrival + 1])
  expect reversals(poses.map(angles => angles.azimuth)) <= 4
  expect reversals(poses.map(angles => angles.elevation)) <= 4
}

// If `meeting` didn't round the ticks that it tries, there would be 12 reversals.
test "a mirror whose target comes within reach more than once keeps heading for the same meeting" {
  var rig = lying_flat(1_828_771_200, 601.0, -254.5, Travel { min: -127.0, max: -7.0 })
  rig.site.latitude = -3.7
  rig.tick = 30
  rig.limits.elevation = Travel { min: 10.0, max: 180.0 }
  rig.motors = Motors { ..rig.motors, azimuth_speed: 0.1, elevation_speed: 3.0 }
  rig.plant.tower = wide_tower
  poses = path(pose(-67.0, 90.0), rig.run_safely(24))
  expect reversals(poses.map(angles => angles.azimuth)) <= 8
}

test "a mirror that has to pass close to the tower isn't sent back after each step" {
  var rig = lying_flat(1_802_332_800, 240.0, -110.0, Travel { min: -245.0, max: 115.0 })
  answers = rig.run_safely(24)
  expect rig.hours_on_target(answers) >= 9.0

  expect steps_undone(path(pose(-65.0, 90.0), answers)) <= 5
}

test "a mirror that has left its target doesn't turn back until it could stay there" {
  var rig = lying_flat(1_811_975_000, -218.8, 93.8, Travel { min: 78.0, max: 148.0 })
  rig.site.latitude = 4.457
  rig.tick = 2
  rig.motors = Motors { angles: pose(94.0, 81.0), azimuth_speed: 1.0, elevation_speed: 0.1 }
  rig.plant.tower = wide_tower
  expect steps_undone(path(pose(94.0, 81.0), rig.run_safely(2))) <= 1
}

// It's lying flat while the tower's side passes the way down to its parking pose.
test "a mirror rests until the tower is out of its way, and doesn't pass the time by turning" {
  var rig = lying_flat(1_805_323_000, -225.3, -125.1, Travel { min: 1.0, max: 121.0 })
  rig.motors.angles = pose(120.0, 84.0)
  answers = rig.run_safely(1)
  expect steps_undone(path(pose(120.0, 84.0), answers)) <= 1
  expect answers.last() == parked_at(pose(61.0, 45.0), :out_of_reach)
}

// It can reach its target in one step, but the step after that would clip the tower.
test "a mirror doesn't go on and off a target that it can't follow" {
  var rig = lying_flat(1_816_123_020, -229.54, 34.52, Travel { min: 0.0, max: 360.0 })
  rig.site = Site { latitude: 27.972, longitude: -69.48 }
  rig.tick = 60
  rig.limits.elevation = Travel { min: 10.0, max: 80.0 }
  rig.motors = Motors { angles: pose(225.0, 70.0), azimuth_speed: 3.0, elevation_speed: 0.05 }
  poses = path(pose(225.0, 70.0), rig.run_safely(1))
  expect reversals(poses.map(angles => angles.elevation)) <= 4
}
