// Chooses a mirror's next step toward its goal. It only takes one that leaves it a way out.

part escape

import ./heliostat
import ./mount { Limits, Motors, Pose }
import ./optics { Direction }
import ./rules { is_reachable }
import ./stops { onward, stop, stop_count }
import ./sun
import ./sweep { Budget, Move, Scene }

pub data Planner {
  scene: Scene,
  limits: Limits,
  motors: Motors,
  goal: Pose,
  // The way to the receiver, if the goal is to light it. Such a goal moves with the sun.
  target: Direction?,
}

pub spec fn Planner.is_valid(self) -> Bool {
  rules.are_good_limits(@limits)
    and @motors.is_valid(@limits, @scene.tick)
    and 1.0 <= @scene.tick <= 60.0
    and is_reachable(@goal, @limits)
}

// The room that a plan leaves, in radians. A step needs much less to be called clear, so a way out
// that was only just good enough in one call is still there in the next.
const margin = F64(0.02).to_radians()

// The looks that each search may take.
const looks_for_route = 30_000

// Aiming takes as long as this many looks.
const goal_cost = 8

// `has_way` says whether the step is on a clear way to the goal.
pub data Step { end: Pose, has_way: Bool, is_clear: Bool }

// The searches only propose a step. It's judged here, whatever they think of it.
pub fn Planner.next_step(self) -> Step {
  claim if @is_valid() {
    is_reachable(result.end, @limits) and rules.is_within_speed(result.end, @motors, @scene.tick)
  }

  (toward, has_way) = @propose()
  end = @step_to(toward)
  if @scene.is_clear(@motors, end) { return Step { end, has_way, is_clear: true } }

  can_rest = @scene.is_clear(@motors, @rest())
  Step { end: if can_rest { @rest() } else { end }, has_way: false, is_clear: can_rest }
}

// Returns the least step there is. Each motor stays put, or goes back to a limit that it has
// coasted past. Poses to drive to are built on this, but a move always starts from the real angles.
fn Planner.rest(self) -> Pose { @limits.nearest(@motors.angles) }

// Returns a pose to drive toward, and whether that's on a clear way to the goal.
fn Planner.propose(self) -> (Pose, Bool) {
  claim if @is_valid() { is_reachable(result.0, @limits) }

  step = @find_way() else return (@hold(@escape()), false)
  safe_until = @safe_until(@after(step))
  if safe_until >= foresight { return (step, true) }

  // If the tower will catch the beam anyway, it's enough that going doesn't make that sooner.
  escape = @escape()
  if is_as_long(safe_until, escape.lasts) { (step, true) } else { (@hold(escape), false) }
}

// Where a mirror is at the start of a tick.
data Point { pose: Pose, time: F64 }

// How a route comes to the goal: with both motors at once, or with one and then the other.
type Finish = straight | turn_first | tilt_first

// Two legs that lead to the goal. A straight route is all in the first.
data Route { from: Point, bend: Point, end: Point }

fn Planner.start(self) -> Point { Point { pose: @motors.angles, time: 0.0 } }

fn Planner.after(self, step: Pose) -> Point { Point { pose: step, time: @scene.tick } }

// Returns the first step of a clear way to the goal.
fn Planner.find_way(self) -> Pose? {
  claim if @is_valid() and result is some(step) { is_reachable(step, @limits) }

  // On most calls the mirror can be at its goal, or can drive straight there.
  if @step_to(@goal) == @goal and @scene.is_clear(@motors, @goal) { return @goal }

  var budget = Budget { looks: looks_for_route }
  straight = @plan(@start(), :straight, edit budget)
  if not @can_follow_goal(straight.end.time, edit budget) { return none }
  if @is_route_clear(straight, edit budget) { return @step_to(straight.bend.pose) }

  @find_detour(edit budget)
}

// Returns the first step of the quickest clear way that it finds, which is a move to a stop and
// then a route. What's left of such a way is one too, so the next call can carry on with it.
fn Planner.find_detour(self, edit budget: Budget) -> Pose? {
  claim if @is_valid() and result is some(step) { is_reachable(step, @limits) }

  var best: Pose? = none, soonest = F64.infinity()
  for index in 0..stop_count {
    end = stop(@rest(), @limits, index) else continue
    corner = if index == 0 { @start() } else { @leg(@start(), end) }
    if corner.time >= soonest or not @is_leg_clear(@start(), corner, edit budget) { continue }

    for finish in [Finish.straight, :turn_first, :tilt_first] {
      route = @plan(corner, finish, edit budget)
      if route.end.time >= soonest or not @is_route_clear(route, edit budget) { continue }

      step = @step_to(if index == 0 { route.bend.pose } else { end })
      (best, soonest) = (step, route.end.time)
    }
  }

  best
}

// Returns a route to where the goal will be when the route's last tick begins. The present goal
// wouldn't do: it's just above the tower, so the sun may soon carry its beam onto the tower.
fn Planner.plan(self, from: Point, finish: Finish, edit budget: Budget) -> Route {
  claim if @is_valid() and is_reachable(@limits.nearest(from.pose), @limits) {
    is_reachable(result.bend.pose, @limits)
  }

  var route = @route(from, finish, @goal), time = from.time
  for _ in 0..9 {
    if not budget.spend(goal_cost) { break }

    route = @route(from, finish, @goal_at(time) else break)
    last_tick = route.end.time - @scene.tick
    if time - @scene.tick <= last_tick <= time { break }
    time = last_tick
  }

  route
}

fn Planner.route(self, from: Point, finish: Finish, goal: Pose) -> Route {
  rest = @limits.nearest(from.pose)
  bend = @leg(from, match finish {
    :straight => goal
    :turn_first => Pose { ..rest, azimuth: goal.azimuth }
    :tilt_first => Pose { ..rest, elevation: goal.elevation }
  })

  Route { from, bend, end: if finish is :straight { bend } else { @leg(bend, goal) } }
}

// It's no use arriving if the very next step has to be away from the goal.
fn Planner.can_follow_goal(self, time: F64, edit budget: Budget) -> Bool {
  arrival = Point { pose: @goal_at(time - @scene.tick) else @goal, time }
  next = Point { pose: @goal_at(time) else arrival.pose, time: time + @scene.tick }
  @is_leg_clear(arrival, next, edit budget)
}

// Returns where a moving goal will be, or none if the mirror is to park now or then.
fn Planner.goal_at(self, time: F64) -> Pose? {
  claim if result is some(pose) { is_reachable(pose, @limits) }

  target = try @target
  position = sun.position_at(@scene.now + time, @scene.site)
  heliostat.tracking_pose(position, target, @limits) catch _ { return none }
}

// A mirror only gets a new step at each tick, so a leg takes a whole number of them.
fn Planner.leg(self, from: Point, end: Pose) -> Point {
  seconds = Motors { ..@motors, angles: from.pose }.time_to(end)
  Point { pose: end, time: from.time + max(1.0, (seconds / @scene.tick).ceil()) * @scene.tick }
}

fn Planner.is_route_clear(self, route: Route, edit budget: Budget) -> Bool {
  @is_leg_clear(route.from, route.bend, edit budget)
    and @is_leg_clear(route.bend, route.end, edit budget)
}

fn Planner.is_leg_clear(self, from: Point, to: Point, edit budget: Budget) -> Bool {
  move = @move(from.pose, to.pose, from.time)
  @scene.clear_until(move, from.time, to.time, margin, edit budget) >= to.time
}

fn Planner.step_to(self, end: Pose) -> Pose {
  claim if @is_valid() and is_reachable(end, @limits) {
    is_reachable(result, @limits) and rules.is_within_speed(result, @motors, @scene.tick)
  }

  claim if @is_valid() and is_reachable(end, @limits) and is_reachable(@motors.angles, @limits) {
    identical(result, @motors.run(end, @scene.tick))
  }

  // A motor that only just gets back to its limit may be left outside it by rounding.
  @limits.nearest(@motors.run(end, @scene.tick))
}

fn Planner.move(self, from: Pose, end: Pose, start: F64) -> Move {
  Move { motors: Motors { ..@motors, angles: from }, end, start }
}
