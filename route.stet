// Chooses a mirror's next step toward its goal.

import ./mount { Limits, Motors, Pose }
import ./sweep { Scene }

pub data Planner { scene: Scene, limits: Limits, motors: Motors, goal: Pose }

// Returns the step, and whether it's on a clear way to the goal.
pub fn Planner.next_step(self) -> (Pose, Bool) {
  step = @motors.run(@goal, @scene.tick)
  if @scene.is_clear(@motors, step) { (step, true) } else { (@motors.angles, false) }
}
