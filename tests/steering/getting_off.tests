// A beam that's on the tower gets off it, and isn't called clear until it has.

import /mount { Limits, Motors, Travel }
import ../rig { fenced_in, usual_rig }

test "a beam that's on the tower gets off it" {
  var rig = usual_rig(180.0, 20.0)
  answers = rig.run(120)
  expect not answers[0].is_clear and answers[0].state == :held
  expect answers[2..].all(answer => answer.is_clear)
  expect answers.last()?.state == :on_target
}

test "a beam gets off the tower by whichever motor is quicker" {
  var rig = usual_rig(180.0, 20.0)
  rig.motors = Motors { ..rig.motors, azimuth_speed: 0.01, elevation_speed: 10.0 }
  expect rig.run(60)[1..].all(answer => answer.is_clear)
}

// The tower's near edge is a little closer, but the sun is carrying it toward the end of travel.
test "a beam doesn't get off the tower into a trap, if the other side is nearly as close" {
  var rig = fenced_in(180.05)
  rig.limits.azimuth.max = 181.0
  expect rig.run(600)[2..].all(answer => answer.is_clear)
}

test "a mirror that can't move says that its beam isn't clear" {
  var rig = usual_rig(180.0, 20.0)
  rig.limits = Limits {
    azimuth: Travel { min: 180.0, max: 180.0 },
    elevation: Travel { min: 20.0, max: 20.0 },
  }

  expect rig.run(10).all(answer => answer.state == :parked and not answer.is_clear)
}
