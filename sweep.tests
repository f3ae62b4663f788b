import random { Rng }
import ./cylinder { Tower }
import ./draws { any_plant, any_scale, uniform }
import ./fixtures { nevada, noon, pose, usual_plant, usual_tower }
import ./optics { Position }
import ./tracer { Plant }

fn scene(time: Int, site: Site, plant: Plant, tick: Int) -> Scene {
  outline = Outline(plant.tower, plant.mirror, plant.receiver)
  Scene { now: F64(time), tick: F64(tick), site, outline }
}

fn motors_at(angles: Pose, speed: F64) -> Motors {
  Motors { angles, azimuth_speed: speed, elevation_speed: speed }
}

fn can_rest(scene: Scene, angles: Pose) -> Bool { scene.is_clear(motors_at(angles, 0.25), angles) }

test "a beam that flicks across a needle isn't clear, though both of its ends are" {
  needle =
    scene(noon, nevada, Plant { ..usual_plant, tower: Tower { ..usual_tower, radius: 1e-6 } }, 5)
  expect can_rest(needle, pose(160.0, 20.0)) and can_rest(needle, pose(200.0, 20.0))
  expect not needle.is_clear(motors_at(pose(160.0, 20.0), 10.0), pose(200.0, 20.0))
  expect needle.is_clear(motors_at(pose(160.0, 24.3), 10.0), pose(200.0, 24.3))
}

test "the sun can carry a resting mirror's beam onto the tower" {
  expect can_rest(scene(noon, nevada, usual_plant, 5), pose(180.5, 20.0))
  expect not can_rest(scene(noon, nevada, usual_plant, 60), pose(180.5, 20.0))
}

test "the fastest motors can take a beam away from right beside the tower" {
  (beside, away) = (pose(180.385, 20.0), pose(200.0, 20.0))
  start = tracer.beams(noon, nevada, motors_at(beside, 10.0), beside, 1, 1)[0]
  expect 0.0 < usual_plant.degrees_from(start) < 0.02
  expect scene(noon, nevada, usual_plant, 5).is_clear(motors_at(beside, 10.0), away)
}

// Turning hardly moves the beam at first, but moves it ever faster as the mirror tilts.
test "a step isn't clear if tilting from nearly flat speeds its beam across the tower" {
  plant = Plant { ..usual_plant, mirror: Position { ..usual_plant.mirror, north: -460.0 } }
  motors = Motors { angles: pose(175.0, 89.0), azimuth_speed: 10.0, elevation_speed: 0.25 }
  step = pose(355.0, 84.0)
  beams = tracer.beams(noon, nevada, motors, step, 20, 100)
  expect not plant.is_lit_by(beams[0])
  expect (F64(beams.count(beam => plant.is_lit_by(beam))) / 101.0).round() == 2.0
  expect not scene(noon, nevada, plant, 20).is_clear(motors, step)
}

// The motor alone wouldn't bring the beam that far, so the check has to allow for the sun's drift.
test "a step isn't clear if its beam only just meets the tower at the end of the tick" {
  motors = motors_at(pose(181.64, 20.0), 0.25)
  (short, long) = (pose(180.40, 20.0), pose(180.39, 20.0))
  expect not tracer.beams(noon, nevada, motors, short, 5, 100)
    .any(beam => usual_plant.is_lit_by(beam))
  expect scene(noon, nevada, usual_plant, 5).is_clear(motors, short)

  expect tracer.beams(noon, nevada, motors, long, 5, 100).last() is some(end)
    and usual_plant.is_lit_by(end)
  expect not scene(noon, nevada, usual_plant, 5).is_clear(motors, long)
}

test "there's no beam while the sun is behind the mirror" {
  expect not can_rest(scene(noon, nevada, usual_plant, 5), pose(180.0, 19.0))
  expect can_rest(scene(noon, nevada, usual_plant, 5), pose(0.0, -19.0))
}

test "there's a beam from the second that the sun climbs to 1° below the horizon" {
  var dawn = noon - 6 * 3600
  while sun.position_at(F64(dawn), nevada).elevation <= -1.0 { dawn += 1 }

  halfway =
    optics.toward(sun.position_at(F64(dawn), nevada).azimuth, -1.0) + optics.toward(180.0, 10.0)
  motors =
    motors_at(pose(optics.azimuth_of(halfway), optics.elevation_of(halfway)), each(0.01, 10.0))
  step = Pose { ..motors.angles, elevation: motors.angles.elevation + 0.5 }
  expect scene(dawn - 61, nevada, usual_plant, 60).is_clear(motors, step)
  expect not scene(dawn - 60, nevada, usual_plant, 60).is_clear(motors, step)
}

// With the sun overhead and the mirror nearly edge-on, the beam goes almost straight down. So it
// hardly moves, while the motor's speed says that it might.
test "a beam that stays just over 0.1° away for a whole minute at full speed is clear" {
  site = Site { latitude: -23.436, longitude: nevada.longitude }
  plant = Plant {
    ..usual_plant,
    mirror: Position { ..usual_plant.mirror, north: 710.0 },
    tower: Tower { ..usual_tower, foot: -100_000.0 },
  }

  (motors, step) = (motors_at(pose(-300.0, 0.13), 10.0), pose(300.0, 0.13))
  beams = tracer.beams(noon - 30, site, motors, step, 60, 2)
  expect 0.1 < (beams.map(beam => plant.degrees_from(beam)).min() else 0.0) < 0.15
  expect scene(noon - 30, site, plant, 60).is_clear(motors, step)
}

data Trial { time: Int, site: Site, plant: Plant, motors: Motors, step: Pose, tick: Int }

// Returns a time and a site with the sun no more than some degrees from the horizon.
fn any_sky(edit rng: Rng, sun_within: F64) -> (Int, Site) {
  loop {
    time = noon + rng.below(400 * 86_400)
    site = Site { latitude: uniform(edit rng, -90.0, 90.0), longitude: 0.0 }
    if sun.position_at(F64(time), site).elevation.abs() <= sun_within { return (time, site) }
  }
}

// Returns a step that passes near the tower's wall at some time in its tick.
fn any_trial(edit rng: Rng, tick: Int, sun_within: F64 = 90.0) -> Trial {
  ((time, site), plant) = (any_sky(edit rng, sun_within), any_plant(edit rng))
  source = sun.position_at(F64(time), site)
  height = [plant.tower.foot, plant.tower.top][rng.below(2)]
  halfway = optics.toward(source.azimuth, source.elevation)
    + plant.to_wall(uniform(edit rng, 0.0, 6.3), height).normalize_or_zero()

  (turn, tilt) = (any_scale(edit rng, 0.01, 10.0), any_scale(edit rng, 0.01, 10.0))
  (azimuth, end_azimuth) = any_run(edit rng, optics.azimuth_of(halfway), turn * F64(tick))
  (elevation, end_elevation) = any_run(edit rng, optics.elevation_of(halfway), tilt * F64(tick))
  motors = Motors { angles: pose(azimuth, elevation), azimuth_speed: turn, elevation_speed: tilt }
  Trial { time, site, plant, motors, step: pose(end_azimuth, end_elevation), tick }
}

fn any_run(edit rng: Rng, near: F64, most: F64) -> (F64, F64) {
  length = most * [0.0, -1.0, 1.0, uniform(edit rng, -1.0, 1.0)][rng.below(4)]
  start = near + uniform(edit rng, -0.3, 0.3) - length * rng.float()
  (start, start + length)
}

fn Trial.is_clear(self) -> Bool { scene(@time, @site, @plant, @tick).is_clear(@motors, @step) }

fn Trial.sun_height(self, elapsed: Int) -> F64 {
  sun.position_at(F64(@time + elapsed), @site).elevation
}

test "a step that's called clear never lights the tower" {
  var rng = random.new(4), lit = 0
  for _ in 0..3000 {
    trial = any_trial(edit rng, [1, 2, 5, 60][rng.below(4)])
    beams = tracer.beams(trial.time, trial.site, trial.motors, trial.step, trial.tick, 50)
    if beams.any(beam => trial.plant.is_lit_by(beam)) {
      expect not trial.is_clear()
      lit += 1
    }
  }

  expect 500 < lit < 1500
}

test "a step that isn't called clear comes within 0.1° of the tower" {
  var rng = random.new(5), close_calls = 0
  for _ in 0..6000 {
    trial = any_trial(edit rng, 1)
    if trial.is_clear() { continue }

    beams = tracer.beams(trial.time, trial.site, trial.motors, trial.step, 1, 300)
    if beams.any(beam => trial.plant.is_lit_by(beam)) { continue }
    expect beams.any(beam => trial.plant.degrees_from(beam) < 0.1)
    close_calls += 1
  }

  expect close_calls > 0
}

test "at dawn and dusk, a step is clear if it has no beam, and isn't if it lights the tower" {
  var rng = random.new(6), lit_from_below = 0, dark = 0
  for _ in 0..3000 {
    trial = any_trial(edit rng, [1, 2, 5, 60][rng.below(4)], sun_within: 1.5)
    heights = [0, trial.tick].map(elapsed => trial.sun_height(elapsed))
    beams = tracer.beams(trial.time, trial.site, trial.motors, trial.step, trial.tick, 50)
    if beams.any(beam => trial.plant.is_lit_by(beam)) {
      expect not trial.is_clear()
      if heights.all(height => height < 0.0) { lit_from_below += 1 }
    } else if heights.all(height => height < -1.001) {
      expect trial.is_clear()
      dark += 1
    }
  }

  expect lit_from_below > 300 and dark > 300
}
