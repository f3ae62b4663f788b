// Finds a route to the goal. That's an approach, which may come after a rest or a move to a stop.

part of planner

// The looks that each search may take. One that runs out may miss the last call's route.
const looks_for_route = 75_000
const looks_for_waiting = 3000

// Where to drive first, and where and when the mirror meets its goal.
data Route { toward: Pose, end: Point }

// How an approach comes to the goal: with both motors at once, or with one and then the other.
type Finish = straight | turn_first | tilt_first

// The two legs that end a route. A straight approach is all in the first.
data Approach { from: Point, bend: Point, end: Point }

fn Planner.find_route(self) -> Route? {
  claim if @is_valid() and result is some(route) { is_reachable(route.toward, @limits) }

  // On most calls the mirror can be at its goal, or can drive straight there.
  var budget = Budget { looks: looks_for_route }
  if @step_toward(@goal) == @goal
      and @scene.is_clear(@motors, @goal)
      and (not @is_joining_target() or @can_follow_goal(@after(@goal), edit budget)) {
    return Route { toward: @goal, end: @after(@goal) }
  }

  earliest = @meeting(@start(), :straight, @scene.tick, edit budget)
  straight = @approach(@start(), :straight, earliest)
  if not @can_follow_goal(straight.end, edit budget) { return none }
  if @is_approach_clear(straight, edit budget) {
    return Route { toward: earliest.pose, end: straight.end }
  }

  // A detour may only pass the time until the tower is out of the way. It's better to rest, then.
  detour = try @find_detour(earliest.time, edit budget)
  if @can_wait_for(detour.end) { Route { toward: @rest(), end: detour.end } } else { detour }
}

// Returns the quickest route that it finds, which is a move to a stop and then an approach. What's
// left of such a route is one too, so the next call can carry on with it.
fn Planner.find_detour(self, earliest: F64, edit budget: Budget) -> Route? {
  claim if @is_valid() and result is some(route) { is_reachable(route.toward, @limits) }

  var best: Route? = none, soonest = F64.infinity()
  for stop in stops.nearest_first {
    pose = stop.pose(@rest(), @limits) else continue
    at_stop = if stop is :here { @start() } else { @leg(@start(), pose) }
    if at_stop.time >= soonest or not @is_leg_clear(@start(), at_stop, edit budget) { continue }

    at_once = @meeting(at_stop, :straight, earliest, edit budget)
    if at_once.time >= soonest { continue }

    // Running one motor and then the other takes as long in either order.
    in_turn = @meeting(at_stop, :turn_first, at_once.time, edit budget)
    for finish in Finish.all {
      approach = @approach(at_stop, finish, if finish is :straight { at_once } else { in_turn })
      if approach.end.time >= soonest or not @is_approach_clear(approach, edit budget) { continue }

      toward = if stop is :here { approach.bend.pose } else { pose }
      (best, soonest) = (Route { toward, end: approach.end }, approach.end.time)
    }
  }

  best
}

// Returns whether the mirror could rest first, and still be there in time by a clear approach.
fn Planner.can_wait_for(self, end: Point) -> Bool {
  var budget = Budget { looks: looks_for_waiting }
  for finish in Finish.all {
    rested = Point { pose: @rest(), time: end.time - @arrival(@start(), finish, end.pose) }
    if rested.time >= @scene.tick
        and @is_approach_clear(@approach(rested, finish, end), edit budget)
        and @is_leg_clear(@start(), rested, edit budget) {
      return true
    }
  }

  false
}

// A mirror that gets to the goal before its time rests there until then.
fn Planner.approach(self, from: Point, finish: Finish, goal: Point) -> Approach {
  rest = @limits.nearest(from.pose)
  bend = @leg(from, match finish {
    :straight => goal.pose
    :turn_first => Pose { ..rest, azimuth: goal.pose.azimuth }
    :tilt_first => Pose { ..rest, elevation: goal.pose.elevation }
  })

  end = if finish is :straight { bend } else { @leg(bend, goal.pose) }
  Approach { from, bend, end: Point { ..end, time: max(end.time, goal.time) } }
}

fn Planner.arrival(self, from: Point, finish: Finish, pose: Pose) -> F64 {
  @approach(from, finish, Point { pose, time: 0.0 }).end.time
}

// Returns whether there was a target in the last tick, and the mirror isn't on that.
fn Planner.is_joining_target(self) -> Bool {
  @goal_at(-@scene.tick) is some(last) and last != @motors.angles
}

// It's no use arriving if the very next step has to be away from the goal.
fn Planner.can_follow_goal(self, arrival: Point, edit budget: Budget) -> Bool {
  next = Point { pose: @goal_at(arrival.time) else arrival.pose, time: arrival.time + @scene.tick }
  @is_leg_clear(arrival, next, edit budget)
}

fn Planner.is_approach_clear(self, approach: Approach, edit budget: Budget) -> Bool {
  @is_leg_clear(approach.from, approach.bend, edit budget)
    and @is_leg_clear(approach.bend, approach.end, edit budget)
}

fn Planner.is_leg_clear(self, from: Point, to: Point, edit budget: Budget) -> Bool {
  @scene.clear_until(@move(from, to.pose), from.time, to.time, margin, edit budget) >= to.time
}
