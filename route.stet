// Chooses a mirror's next step toward its goal. It only takes one that leaves it a way out.

part escape, meeting

import ./heliostat
import ./mount { Limits, Motors, Pose }
import ./optics { Direction }
import ./rules { is_reachable }
import ./stops { Heading }
import ./sun
import ./sweep { Budget, Move, Scene }

pub data Planner {
  scene: Scene,
  limits: Limits,
  motors: Motors,
  goal: Pose,
  // The way to the receiver, if the goal is to light it. Such a goal moves with the sun.
  target: Direction?,
}

pub spec fn Planner.is_valid(self) -> Bool {
  rules.are_good_limits(@limits)
    and @motors.is_valid(@limits, @scene.tick)
    and 1.0 <= @scene.tick <= 60.0
    and is_reachable(@goal, @limits)
}

// The room that a plan leaves, in radians. A step needs much less to be called clear, so a way out
// that was only just good enough in one call is still there in the next.
const margin = F64(0.02).to_radians()

// The looks that each search may take. One that runs out may miss the last call's route.
const looks_for_route = 75_000
const looks_for_waiting = 3000

// `has_way` says whether the step moves along a clear way to the goal.
pub data Step { end: Pose, has_way: Bool, is_clear: Bool }

// The searches only propose a step. It's judged here, whatever they think of it.
pub fn Planner.next_step(self) -> Step {
  claim if @is_valid() {
    is_reachable(result.end, @limits) and rules.is_within_speed(result.end, @motors, @scene.tick)
  }

  (toward, has_way) = @propose()
  end = @step_to(toward)
  if @scene.is_clear(@motors, end) {
    return Step { end, has_way: has_way and end != @rest(), is_clear: true }
  }

  can_rest = @scene.is_clear(@motors, @rest())
  Step { end: if can_rest { @rest() } else { end }, has_way: false, is_clear: can_rest }
}

// Returns the least step there is. Each motor stays put, or goes back to a limit that it has
// coasted past. Poses to drive to are built on this, but a move always starts from the real angles.
fn Planner.rest(self) -> Pose { @limits.nearest(@motors.angles) }

// Returns a pose to drive toward, and whether that's on a clear way to the goal.
fn Planner.propose(self) -> (Pose, Bool) {
  claim if @is_valid() { is_reachable(result.0, @limits) }

  way = @find_way() else return (@hold(@escape()), false)

  // Without a way out from the end too, a mirror would set off, be sent back, and set off again.
  var safe_until = @safe_until(@after(way.step))
  if way.end.time > @scene.tick { safe_until = min(safe_until, @safe_until(way.end)) }
  if safe_until >= foresight { return (way.step, true) }

  // If the tower will catch the beam anyway, it's enough that going doesn't make that sooner.
  escape = @escape()
  if is_as_long(safe_until, escape.lasts) { (way.step, true) } else { (@hold(escape), false) }
}

// Where a mirror is at the start of a tick.
data Point { pose: Pose, time: F64 }

// How a route comes to the goal: with both motors at once, or with one and then the other.
type Finish = straight | turn_first | tilt_first

// Two legs that lead to the goal. A straight route is all in the first.
data Route { from: Point, bend: Point, end: Point }

fn Planner.start(self) -> Point { Point { pose: @motors.angles, time: 0.0 } }

fn Planner.after(self, step: Pose) -> Point { Point { pose: step, time: @scene.tick } }

// The first step of a clear way to the goal, and where that way ends.
data Way { step: Pose, end: Point }

fn Planner.find_way(self) -> Way? {
  claim if @is_valid() and result is some(way) { is_reachable(way.step, @limits) }

  // On most calls the mirror can be at its goal, or can drive straight there.
  var budget = Budget { looks: looks_for_route }
  if @step_to(@goal) == @goal
      and @scene.is_clear(@motors, @goal)
      and (not @is_joining_target() or @can_follow_goal(@after(@goal), edit budget)) {
    return Way { step: @goal, end: @after(@goal) }
  }

  earliest = @meeting(@start(), :straight, @scene.tick, edit budget)
  straight = @route(@start(), :straight, earliest)
  if not @can_follow_goal(straight.end, edit budget) { return none }
  if @is_route_clear(straight, edit budget) {
    return Way { step: @step_to(earliest.pose), end: straight.end }
  }

  // A detour may only pass the time until the tower is out of the way. It's better to rest, then.
  detour = try @find_detour(earliest.time, edit budget)
  if @can_wait_for(detour.end) { Way { step: @rest(), end: detour.end } } else { detour }
}

// Returns whether the mirror could rest first, and still be there in time by a clear route.
fn Planner.can_wait_for(self, end: Point) -> Bool {
  var budget = Budget { looks: looks_for_waiting }
  for finish in Finish.all {
    rested = Point { pose: @rest(), time: end.time - @arrival(@start(), finish, end.pose) }
    if rested.time >= @scene.tick
        and @is_route_clear(@route(rested, finish, end), edit budget)
        and @is_leg_clear(@start(), rested, edit budget) {
      return true
    }
  }

  false
}

// Returns the quickest clear way that it finds, which is a move to a stop and then a route. What's
// left of such a way is one too, so the next call can carry on with it.
fn Planner.find_detour(self, earliest: F64, edit budget: Budget) -> Way? {
  claim if @is_valid() and result is some(way) { is_reachable(way.step, @limits) }

  var best: Way? = none, soonest = F64.infinity()
  for stop in stops.nearest_first {
    end = stop.pose(@rest(), @limits) else continue
    corner = if stop is :here { @start() } else { @leg(@start(), end) }
    if corner.time >= soonest or not @is_leg_clear(@start(), corner, edit budget) { continue }

    at_once = @meeting(corner, :straight, earliest, edit budget)
    if at_once.time >= soonest { continue }

    // Running one motor and then the other takes as long in either order.
    in_turn = @meeting(corner, :turn_first, at_once.time, edit budget)
    for finish in Finish.all {
      route = @route(corner, finish, if finish is :straight { at_once } else { in_turn })
      if route.end.time >= soonest or not @is_route_clear(route, edit budget) { continue }

      step = @step_to(if stop is :here { route.bend.pose } else { end })
      (best, soonest) = (Way { step, end: route.end }, route.end.time)
    }
  }

  best
}

// A mirror that gets to the goal before its time rests there until then.
fn Planner.route(self, from: Point, finish: Finish, goal: Point) -> Route {
  rest = @limits.nearest(from.pose)
  bend = @leg(from, match finish {
    :straight => goal.pose
    :turn_first => Pose { ..rest, azimuth: goal.pose.azimuth }
    :tilt_first => Pose { ..rest, elevation: goal.pose.elevation }
  })

  end = if finish is :straight { bend } else { @leg(bend, goal.pose) }
  Route { from, bend, end: Point { ..end, time: max(end.time, goal.time) } }
}

fn Planner.arrival(self, from: Point, finish: Finish, pose: Pose) -> F64 {
  @route(from, finish, Point { pose, time: 0.0 }).end.time
}

// Returns whether there was a target in the last tick, and the mirror isn't on that.
fn Planner.is_joining_target(self) -> Bool {
  @goal_at(-@scene.tick) is some(last) and last != @motors.angles
}

// It's no use arriving if the very next step has to be away from the goal.
fn Planner.can_follow_goal(self, arrival: Point, edit budget: Budget) -> Bool {
  next = Point { pose: @goal_at(arrival.time) else arrival.pose, time: arrival.time + @scene.tick }
  @is_leg_clear(arrival, next, edit budget)
}

// A mirror only gets a new step at each tick, so a leg takes a whole number of them.
fn Planner.leg(self, from: Point, end: Pose) -> Point {
  seconds = Motors { ..@motors, angles: from.pose }.time_to(end)
  Point { pose: end, time: from.time + max(1.0, (seconds / @scene.tick).ceil()) * @scene.tick }
}

fn Planner.is_route_clear(self, route: Route, edit budget: Budget) -> Bool {
  @is_leg_clear(route.from, route.bend, edit budget)
    and @is_leg_clear(route.bend, route.end, edit budget)
}

fn Planner.is_leg_clear(self, from: Point, to: Point, edit budget: Budget) -> Bool {
  move = @move(from.pose, to.pose, from.time)
  @scene.clear_until(move, from.time, to.time, margin, edit budget) >= to.time
}

fn Planner.step_to(self, end: Pose) -> Pose {
  claim if @is_valid() and is_reachable(end, @limits) {
    is_reachable(result, @limits) and rules.is_within_speed(result, @motors, @scene.tick)
  }

  claim if @is_valid() and is_reachable(end, @limits) and is_reachable(@motors.angles, @limits) {
    identical(result, @motors.run(end, @scene.tick))
  }

  // A motor that only just gets back to its limit may be left outside it by rounding.
  @limits.nearest(@motors.run(end, @scene.tick))
}

fn Planner.move(self, from: Pose, end: Pose, start: F64) -> Move {
  Move { motors: Motors { ..@motors, angles: from }, end, start }
}
