// A mirror with simulated motors, for the tests of steering, with its beams traced by the separate
// model. Each file in steering/ has the tests of one rule.

import /fixtures { limits, nevada, noon, pose, usual_plant }
import /heliostat { Command, Reason, Steering, aim, steer }
import /mount { Limits, Motors, Pose, Travel }
import /optics { Position }
import /sun { Site }
import /tracer { Plant }

pub data Rig { time: Int, site: Site, plant: Plant, limits: Limits, motors: Motors, tick: Int }

// Noon in Nevada on 2027-12-21, with the mirror 400 m north of the tower.
pub fn usual_rig(azimuth: F64, elevation: F64) -> Rig {
  Rig {
    time: noon,
    site: nevada,
    plant: usual_plant,
    limits: limits((0.0, 360.0), (5.0, 90.0)),
    motors: Motors { angles: pose(azimuth, elevation), azimuth_speed: 0.25, elevation_speed: 0.25 },
    tick: 5,
  }
}

// The usual mirror with its elevation fixed at 20°. Its target is out of reach, and its beam can't
// get past an azimuth of about 180° without crossing the tower.
pub fn fenced_in(azimuth: F64) -> Rig {
  Rig { ..usual_rig(azimuth, 20.0), limits: limits((120.0, 270.0), (20.0, 20.0)) }
}

// A mirror that's lying flat, in the middle of its azimuth travel.
pub fn lying_flat(time: Int, east: F64, north: F64, azimuth: Travel) -> Rig {
  var rig = Rig { ..usual_rig(azimuth.middle(), 90.0), time }
  rig.plant.mirror = Position { east, north, up: 3.0 }
  rig.limits.azimuth = azimuth
  rig
}

// The demo's southwest mirror, on its target at some time.
pub fn southwest(time: Int) -> Rig {
  var rig = Rig { ..usual_rig(0.0, 90.0), time }
  rig.plant.mirror = Position { east: -177.0, north: -177.0, up: 3.0 }
  rig.limits.azimuth = Travel { min: -135.0, max: 225.0 }
  :track(aimed) = rig.aim() else panic("it should track")
  rig.motors.angles = aimed
  rig
}

pub fn Rig.aim(self) -> Command { aim(@time, @site, @plant.mirror, @plant.receiver, @limits) }

pub fn Rig.steer(self) -> Steering {
  steer(@time, @site, @plant.mirror, @plant.receiver, @limits, @motors, @tick, @plant.tower)
}

// Takes one step. It has to be within the motors' travel and speed, and if it's called clear, its
// beam has to miss the tower when it's traced this many times a second.
pub fn Rig.advance(edit self, per_second: Int) -> Steering {
  answer = @steer()
  step = answer.step else panic("the input is good")
  expect @limits.azimuth.min <= step.azimuth <= @limits.azimuth.max
  expect @limits.elevation.min <= step.elevation <= @limits.elevation.max
  expect (step.azimuth - @motors.angles.azimuth).abs() <= @motors.azimuth_speed * F64(@tick)
  expect (step.elevation - @motors.angles.elevation).abs() <= @motors.elevation_speed * F64(@tick)
  expect (answer.state == :on_target) == (@aim() == :track(step) and answer.reason is none)

  beams = tracer.beams(@time, @site, @motors, step, @tick, per_second)
  expect not answer.is_clear or not beams.any(beam => @plant.is_lit_by(beam))

  @motors.angles = step
  @time += @tick
  answer
}

// Returns the answers for the ticks that end within some seconds.
pub fn Rig.run(edit self, seconds: Int, per_second: Int = 100) -> List<Steering> {
  var answers = List<Steering>()
  for _ in 0..seconds / @tick { answers.push(@advance(per_second)) }
  answers
}

// Returns the answers for a run in which every step has to be clear.
pub fn Rig.run_safely(edit self, hours: Int) -> List<Steering> {
  answers = @run(hours * 3600, per_second: 5)
  expect answers.count(answer => not answer.is_clear) == 0
  answers
}

pub fn Rig.hours_on_target(self, answers: [Steering]) -> F64 {
  F64(answers.count(answer => answer.state == :on_target) * @tick) / 3600.0
}

pub fn parked_at(goal: Pose, reason: Reason) -> Steering {
  Steering { state: :parked, step: goal, goal, reason, is_clear: true }
}

pub fn refusal(reason: Reason, goal: Pose?) -> Steering {
  Steering { state: :parked, step: none, goal, reason, is_clear: false }
}

pub fn is_near(found: Pose?, azimuth: F64, elevation: F64) -> Bool {
  found is some(angles)
    and angles.azimuth.is_near(azimuth, 0.005)
    and angles.elevation.is_near(elevation, 0.005)
}
