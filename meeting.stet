// Finds where and when a route meets a goal that moves with the sun. The present goal wouldn't do:
// it's just above the tower, so the sun may soon carry its beam onto the tower.

part of planner

// Aiming takes as long as this many looks.
const goal_cost = 8

// Returns the first meeting, given that none is before `earliest`. Its pose is the goal at the
// start of the route's last tick. A target that ends before then is taken to stay where it was
// last.
//
// A target may jump by a whole turn, and so come within reach more than once. The next call has to
// choose the same meeting, so like the stops, the ticks that are tried are round numbers.
fn Planner.meeting(self, from: Point, finish: Finish, earliest: F64, edit budget: Budget) -> Point {
  claim if @is_valid() { is_reachable(result.pose, @limits) }

  // These count ticks from `earliest`. The search takes ever longer strides, and then closes in.
  var early = -1.0, late = F64.infinity(), next = 0.0, stride = 1.0
  ticks_since_1970 = ((@scene.now + earliest) / @scene.tick).floor()
  while late - early > 1.0 and budget.spend(goal_cost) {
    decreases budget.looks

    is_early = @is_too_soon(from, finish, earliest + next * @scene.tick, edit budget)
    if is_early { early = next } else { late = next }

    further = 2.0 * stride - ticks_since_1970.floor_mod(stride)
    next = if late.is_finite() { ((early + late) / 2.0).floor() } else { further }
    stride *= 2.0
  }

  _ = budget.spend(goal_cost)
  last_tick = earliest + early * @scene.tick
  pose = @goal_at(last_tick) else @goal_at(last_tick - @scene.tick) else @goal
  Point { pose, time: last_tick + @scene.tick }
}

// Returns whether the tick that ends at this time has a target that the approach can't reach by
// then, or that would at once run away from the motors, as it does when it passes near straight up.
fn Planner.is_too_soon(self, from: Point, finish: Finish, time: F64, edit budget: Budget) -> Bool {
  goal = @goal_at(time - @scene.tick) else return false
  if @arrival(from, finish, goal) > time { return true }

  budget.spend(goal_cost)
    and @goal_at(time) is some(next)
    and Motors { ..@motors, angles: goal }.time_to(next) > @scene.tick
}

// Returns where a moving goal will be, or none if the mirror is to park now or then.
fn Planner.goal_at(self, time: F64) -> Pose? {
  claim if result is some(pose) { is_reachable(pose, @limits) }

  target = try @target
  position = sun.position_at(@scene.now + time, @scene.site)
  heliostat.tracking_pose(position, target, @limits) catch _ { return none }
}
