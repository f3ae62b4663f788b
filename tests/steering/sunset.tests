// A beam counts until the sun is 1° below the horizon.

import /fixtures { pose }
import /mount { Travel }
import ../rig { Rig, lying_flat, parked_at }

fn facing_sunset(time: Int) -> Rig {
  lying_flat(time, -370.0, -90.0, Travel { min: -180.0, max: 180.0 })
}

test "a beam on the tower isn't clear with the sun 0.03° down, but is with it 1.2° down" {
  var rig = facing_sunset(1_803_346_450)
  rig.motors.angles = pose(-19.17, 70.0)
  expect not rig.steer().is_clear
  expect Rig { ..rig, time: 1_803_346_840 }.steer().is_clear
}

test "a mirror that parks at sunset doesn't take its beam across the tower" {
  var rig = facing_sunset(1_803_283_200)
  answers = rig.run_safely(24)
  expect rig.hours_on_target(answers) >= 9.5
  expect answers.last() == parked_at(pose(0.0, 90.0), :sun_down)
}
