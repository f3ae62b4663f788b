// A mirror with simulated motors, for the tests of steering.

import /heliostat { Command, Steering, aim, steer }
import /mount { Limits, Motors }
import /sun { Site }
import /tracer { Plant }

pub data Rig { time: Int, site: Site, plant: Plant, limits: Limits, motors: Motors, tick: Int }

pub fn Rig.aim(self) -> Command { aim(@time, @site, @plant.mirror, @plant.receiver, @limits) }

pub fn Rig.steer(self) -> Steering {
  steer(@time, @site, @plant.mirror, @plant.receiver, @limits, @motors, @tick, @plant.tower)
}

// Takes one step. It has to be within the motors' travel and speed, and if it's called clear, its
// beam has to miss the tower when it's traced this many times a second.
pub fn Rig.advance(edit self, per_second: Int) -> Steering {
  answer = @steer()
  step = answer.step else panic("the input is good")
  expect @limits.azimuth.min <= step.azimuth <= @limits.azimuth.max
  expect @limits.elevation.min <= step.elevation <= @limits.elevation.max
  expect (step.azimuth - @motors.angles.azimuth).abs() <= @motors.azimuth_speed * F64(@tick)
  expect (step.elevation - @motors.angles.elevation).abs() <= @motors.elevation_speed * F64(@tick)
  expect (answer.state == :on_target) == (@aim() == :track(step) and answer.reason is none)

  beams = tracer.beams(@time, @site, @motors, step, @tick, per_second)
  expect not answer.is_clear or not beams.any(beam => @plant.is_lit_by(beam))

  @motors.angles = step
  @time += @tick
  answer
}

// Returns the answers for the ticks that end within some seconds.
pub fn Rig.run(edit self, seconds: Int, per_second: Int = 100) -> List<Steering> {
  var answers = List<Steering>()
  for _ in 0..seconds / @tick { answers.push(@advance(per_second)) }
  answers
}
