// Takes a mirror toward the pose that `aim` gives, a tick at a time, and keeps its beam off the
// tower on the way.

part of heliostat

// Where the mirror is once its step ends. `parked` comes first, so that an answer which C has only
// zeroed says to park, and has no step.
pub type State =
  // It's at its parking pose. Or else the input is bad, and there's no step.
  | parked
  // It has no safe way to the goal yet, or it's just waiting, for its target to come to it or for
  // its way to clear. It may still move, to keep its beam off the tower.
  | held
  // It's on its way to the goal.
  | turning
  // It's at the angles that `aim` gives.
  | on_target

pub data Steering {
  state: State,
  // Where to send the motors for this tick. It's absent only if some input is bad.
  step: Pose?,
  // The pose on target, or the parking pose. It's absent only for bad_limits.
  goal: Pose?,
  // Why to park. It's absent if the goal is to be on target.
  reason: Reason?,
  // True if the middle of the beam misses the tower at every instant of the tick.
  is_clear: Bool,
}

// Returns the motors' step for the tick that begins at this time, and lasts 1 to 60 seconds. Both
// motors have to start at once, run at full speed and stop on arriving. Any input is safe to pass.
export fn steer(
  unix_seconds: Int,
  site: Site,
  mirror: Position,
  receiver: Position,
  limits: Limits,
  motors: Motors,
  tick_seconds: Int,
  tower: Tower,
) -> Steering {
  spec aimed = aim(unix_seconds, site, mirror, receiver, limits)
  spec aiming_fault = rules.input_fault(unix_seconds, site, mirror, receiver, limits)
  spec fault =
    aiming_fault else rules.steering_fault(mirror, receiver, limits, motors, tick_seconds, tower)

  // **Travel and speed.** No step is past a motor's travel, or beyond its speed.
  claim if result.step is some(step) {
    is_reachable(step, limits) and rules.is_within_speed(step, motors, F64(tick_seconds))
  }

  // **On target.** It's only said at the angles that aiming gives.
  claim if result.state == :on_target {
    result.step is some(step) and aimed is :track(pose) and step == pose and result.reason is none
  }

  // **Arrival.** A mirror is on target or parked just when its step ends at the goal.
  claim if result.step is some(step) {
    if result.goal is some(goal) and step == goal {
      result.state == if result.reason is none { State.on_target } else { State.parked }
    } else {
      result.state is :turning | :held
    }
  }

  // **Bad input.** There's a step just when the input is good. Otherwise nothing is called clear.
  claim (result.step is none) == (fault is not none)
  claim if fault is not none { result.state == :parked and not result.is_clear }

  // **First reason.** Bad input ranks first, then aiming's reasons, and then the tower in the way.
  claim result.reason
    == if fault is not none {
      fault
    } else if aimed is :park(park) {
      some(park.reason)
    } else if rules.hides_receiver(tower, mirror, receiver) {
      some(Reason.tower_in_the_way)
    } else {
      none
    }

  // **Goal.** It's aiming's pose. For a reason that only steering gives, it's the best parking pose
  // by aiming's rules.
  claim if result.reason is some(:bad_tower | :bad_motors | :tower_in_the_way) {
    light = rules.light_of(sun_position(unix_seconds, site))
    line = rules.line(mirror, receiver)
    result.goal is some(goal)
      and is_reachable(goal, limits)
      and (parking.is_clear(goal, light, line) and parking.is_best(goal, true, limits, light, line)
        or parking.is_best(goal, false, limits, light, line))
  } else {
    match aimed {
      :track(pose) => result.goal is some(goal) and identical(goal, pose)
      :park(park) => identical(result.goal, park.pose)
    }
  }

  // **Coasting.** An angle that's over 0.1° past its travel, or isn't a number, never gets a step.
  claim if result.step is not none {
    rules.is_near_travel(motors.angles.azimuth, limits.azimuth, 0.1)
      and rules.is_near_travel(motors.angles.elevation, limits.elevation, 0.1)
  }

  // **Clear.** The verdict is the sweep's, for the very step that's given.
  spec scene = scene_of(unix_seconds, site, mirror, receiver, tick_seconds, tower)
  claim if result.step is some(step) { result.is_clear == scene.is_clear(motors, step) }

  // **No crossing.** A mirror only heads for its goal by a clear step, and it's only given a step
  // that isn't clear if resting wouldn't be either. A motor that has coasted rests at its limit.
  claim if result.step is not none and not result.is_clear {
    result.state != :turning
      and not scene.is_clear(motors, rules.resting_pose(motors.angles, limits))
  }

  // **Waiting.** A mirror that rests is never said to be turning.
  claim if result.state == :turning {
    result.step is some(step) and step != rules.resting_pose(motors.angles, limits)
  }

  claim terminates

  view = view_from(unix_seconds, site, mirror, receiver, limits) catch refused {
    return refusal(refused.reason, refused.pose)
  }

  if not tower.is_valid(mirror, receiver) { return refusal(:bad_tower, view.parking_pose(limits)) }
  if not (1 <= tick_seconds <= 60 and motors.is_valid(limits, F64(tick_seconds))) {
    return refusal(:bad_motors, view.parking_pose(limits))
  }

  goal = view.goal(limits, tower.is_in_the_way(mirror, receiver))
  planner = Planner {
    scene: scene_of(unix_seconds, site, mirror, receiver, tick_seconds, tower),
    limits,
    motors,
    goal: goal.pose,
    target: if goal.reason is none { view.target } else { none },
  }

  step = planner.next_step()
  state: State = if step.end == goal.pose {
    if goal.reason is none { :on_target } else { :parked }
  } else if step.is_turning {
    :turning
  } else {
    :held
  }

  Steering { state, step: step.end, goal: goal.pose, reason: goal.reason, is_clear: step.is_clear }
}

// Returns the answer to bad input.
fn refusal(reason: Reason, goal: Pose?) -> Steering {
  Steering { state: :parked, step: none, goal, reason, is_clear: false }
}

// The pose to steer to, and why to park if it's a parking pose.
data Goal { pose: Pose, reason: Reason? }

fn View.goal(self, limits: Limits, is_tower_in_the_way: Bool) -> Goal {
  proved require rules.are_good_limits(limits)

  aimed = tracking_pose(@sun, @target, limits) catch reason {
    return Goal { pose: @parking_pose(limits), reason }
  }

  if is_tower_in_the_way {
    return Goal { pose: @parking_pose(limits), reason: :tower_in_the_way }
  }

  Goal { pose: aimed, reason: none }
}

// Steering judges each step for itself, so it has no use for the parking check's verdict.
fn View.parking_pose(self, limits: Limits) -> Pose {
  proved require rules.are_good_limits(limits)

  (pose, _) = parking.choose(limits, light_of(@sun), @target)
  pose
}

fn scene_of(
  unix_seconds: Int,
  site: Site,
  mirror: Position,
  receiver: Position,
  tick_seconds: Int,
  tower: Tower,
) -> Scene {
  outline = Outline(tower, mirror, receiver)
  Scene { now: F64(unix_seconds), tick: F64(tick_seconds), site, outline }
}
