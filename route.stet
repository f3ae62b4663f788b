// Chooses a mirror's next step toward its goal. Every step should leave the mirror a way out, which
// is one move to a pose where it could rest, with its beam off the tower for the next half hour.

import ./heliostat
import ./mount { Limits, Motors, Pose, Travel }
import ./optics { Direction }
import ./sun
import ./sweep { Budget, Move, Scene }

pub data Planner {
  scene: Scene,
  limits: Limits,
  motors: Motors,
  goal: Pose,
  // The way to the receiver, if the goal is to light it. Such a goal moves with the sun.
  target: Direction?,
}

// How many seconds a way out has to last.
const foresight = 1800.0

// The room that a plan leaves, in radians. A step needs much less to be called clear, so a way out
// that was only just good enough in one call is still there in the next.
const margin = F64(0.02).to_radians()

// The looks that each search may take.
const looks_for_goal = 6000
const looks_for_route = 30_000
const looks_for_escape = 12_000

// Aiming takes as long as this many looks.
const goal_cost = 8

// `has_way` says whether the step is on a clear way to the goal.
pub data Step { end: Pose, has_way: Bool, is_clear: Bool }

// The searches only propose a step. It's judged here, whatever they think of it.
pub fn Planner.next_step(self) -> Step {
  (toward, has_way) = @propose()
  end = @step_to(toward)
  if @scene.is_clear(@motors, end) { return Step { end, has_way, is_clear: true } }

  can_rest = @scene.is_clear(@motors, @motors.angles)
  Step { end: if can_rest { @motors.angles } else { end }, has_way: false, is_clear: can_rest }
}

// Returns a pose to drive toward, and whether that's on a clear way to the goal.
fn Planner.propose(self) -> (Pose, Bool) {
  // On most calls the mirror can be at its goal, or can drive straight there.
  var budget = Budget { looks: looks_for_goal }
  can_arrive = @step_to(@goal) == @goal and @scene.is_clear(@motors, @goal)
  if can_arrive and @leaves_way_out(@goal, edit budget) { return (@goal, true) }

  straight = @plan(@start(), :straight, edit budget)
  is_worth_going = @can_follow_goal(straight.end.time, edit budget)
  if is_worth_going and @is_route_clear(straight, edit budget) {
    step = @step_to(straight.end.pose)
    if @leaves_way_out(step, edit budget) { return (step, true) }
  }

  // A mirror that has no way out has none to lose.
  (end, clear_for) = @escape()
  has_way_out = clear_for >= foresight
  if can_arrive and not has_way_out { return (@goal, true) }
  if is_worth_going and @find_route(has_way_out) is some(step) { return (step, true) }

  (if clear_for < @scene.tick { @way_off() } else { end }, false)
}

// Where a mirror is at the start of a tick.
data Point { pose: Pose, time: F64 }

// How a route comes to the goal: with both motors at once, or with one and then the other.
type Finish = straight | turn_first | tilt_first

// Two legs that lead to the goal. A straight route is all in the first.
data Route { from: Point, bend: Point, end: Point }

fn Planner.start(self) -> Point { Point { pose: @motors.angles, time: 0.0 } }

// Returns the first step of the quickest clear way that it finds, which is a move to a stop and
// then a route. What's left of such a way is one too, so the next call finds it again, or a quicker
// one.
fn Planner.find_route(self, needs_way_out: Bool) -> Pose? {
  var best: Pose? = none, soonest = F64.infinity(), budget = Budget { looks: looks_for_route }
  for index in 0..stop_count {
    end = stop(@motors.angles, @limits, index) else continue
    corner = if index == 0 { @start() } else { @leg(@start(), end) }
    if corner.time >= soonest or not @is_leg_clear(@start(), corner, edit budget) { continue }

    for finish in [Finish.straight, :turn_first, :tilt_first] {
      route = @plan(corner, finish, edit budget)
      if route.end.time >= soonest or not @is_route_clear(route, edit budget) { continue }

      step = @step_to(if index == 0 { route.bend.pose } else { end })
      if needs_way_out and not @leaves_way_out(step, edit budget) { continue }
      (best, soonest) = (step, route.end.time)
    }
  }

  best
}

// Returns a route to where the goal will be when the route's last tick begins. The present goal
// wouldn't do: it's just above the tower, so the sun may soon carry its beam onto the tower.
fn Planner.plan(self, from: Point, finish: Finish, edit budget: Budget) -> Route {
  _ = budget.spend(goal_cost)
  var goal_time = from.time, route = @route(from, finish, @goal_at(goal_time) else @goal)
  for _ in 0..8 {
    time = route.end.time - @scene.tick
    if goal_time - @scene.tick <= time <= goal_time or not budget.spend(goal_cost) { break }

    goal = @goal_at(time) else break
    (route, goal_time) = (@route(from, finish, goal), time)
  }

  route
}

fn Planner.route(self, from: Point, finish: Finish, goal: Pose) -> Route {
  bend = @leg(from, match finish {
    :straight => goal
    :turn_first => Pose { ..from.pose, azimuth: goal.azimuth }
    :tilt_first => Pose { ..from.pose, elevation: goal.elevation }
  })

  Route { from, bend, end: if finish is :straight { bend } else { @leg(bend, goal) } }
}

// It's no use arriving if the very next step has to be away from the goal.
fn Planner.can_follow_goal(self, time: F64, edit budget: Budget) -> Bool {
  arrival = Point { pose: @goal_at(time - @scene.tick) else @goal, time }
  next = Point { pose: @goal_at(time) else arrival.pose, time: time + @scene.tick }
  @is_leg_clear(arrival, next, edit budget)
}

// Returns where a moving goal will be, or none if the mirror is to park now or then.
fn Planner.goal_at(self, time: F64) -> Pose? {
  target = try @target
  heliostat.tracking_pose(
    sun.position_at(@scene.now + time, @scene.site),
    target,
    @limits,
  ) catch _ {
    return none
  }
}

// A mirror only gets a new step at each tick, so a leg takes a whole number of them.
fn Planner.leg(self, from: Point, end: Pose) -> Point {
  seconds = Motors { ..@motors, angles: from.pose }.time_to(end)
  Point { pose: end, time: from.time + max(1.0, (seconds / @scene.tick).ceil()) * @scene.tick }
}

fn Planner.is_route_clear(self, route: Route, edit budget: Budget) -> Bool {
  @is_leg_clear(route.from, route.bend, edit budget)
    and @is_leg_clear(route.bend, route.end, edit budget)
}

fn Planner.is_leg_clear(self, from: Point, to: Point, edit budget: Budget) -> Bool {
  move = @move(from.pose, to.pose, from.time)
  @scene.clear_until(move, from.time, to.time, margin, edit budget) >= to.time
}

fn Planner.step_to(self, end: Pose) -> Pose { @motors.run(end, @scene.tick) }

fn Planner.move(self, from: Pose, end: Pose, start: F64) -> Move {
  Move { motors: Motors { ..@motors, angles: from }, end, start }
}

fn Planner.leaves_way_out(self, step: Pose, edit budget: Budget) -> Bool {
  (start, until) = (@scene.tick, @scene.tick + foresight)

  // A long move upward is the likeliest to do, and those come last.
  for index in reverse 0..stop_count {
    end = stop(step, @limits, index) else continue
    if @scene.clear_until(@move(step, end, start), start, until, margin, edit budget) >= until {
      return true
    }
  }

  false
}

// Returns the shortest way out, or else the move that stays clear for longest, and for how long.
fn Planner.escape(self) -> (Pose, F64) {
  var best = @motors.angles, longest = 0.0
  for room in [margin, sweep.min_room] {
    var budget = Budget { looks: looks_for_escape }
    for index in 0..stop_count {
      end = stop(@motors.angles, @limits, index) else continue
      time = @scene.clear_until(@move(@motors.angles, end, 0.0), 0.0, foresight, room, edit budget)
      if time >= foresight { return (end, time) }
      if time > longest { (best, longest) = (end, time) }
    }
  }

  (best, longest)
}

// Returns the move that gets a beam off the tower soonest, for a mirror that has no clear step.
fn Planner.way_off(self) -> Pose {
  var best = @motors.angles, soonest = foresight, budget = Budget { looks: looks_for_escape }
  for index in reverse 0..stop_count {
    end = stop(@motors.angles, @limits, index) else continue
    time = @time_off(@move(@motors.angles, end, 0.0), soonest, edit budget) else continue
    (best, soonest) = (end, time)
  }

  best
}

// Returns about when a move gets the beam off the tower for the next two ticks, if that's by
// `limit`.
fn Planner.time_off(self, move: Move, limit: F64, edit budget: Budget) -> F64? {
  var time = 0.0
  while time <= limit and budget.spend(1) {
    decreases budget.looks

    enough = time + 2.0 * @scene.tick
    lit = @scene.clear_until(move, time, enough, sweep.min_room, edit budget)
    if lit >= enough { return time }
    time = 1.25 * lit + 0.05
  }

  none
}

// The poses that a move may end at, nearest first. There's the present one, then some that turn one
// motor by ever more, and last the four corners of travel.
const rank_count = 14
const stop_count = 1 + 4 * rank_count + 4

fn stop(from: Pose, limits: Limits, index: Int) -> Pose? {
  proved require 0 <= index < stop_count

  if index == 0 { return from }
  (rank, side) = ((index - 1) / 4, (index - 1) % 4)
  sign = if side % 2 == 0 { 1.0 } else { -1.0 }
  if rank == rank_count {
    elevation = if side < 2 { limits.elevation.min } else { limits.elevation.max }
    Pose { azimuth: end_of(limits.azimuth, sign), elevation }
  } else if side < 2 {
    Pose { ..from, elevation: try mark(from.elevation, limits.elevation, sign, rank) }
  } else {
    Pose { ..from, azimuth: try mark(from.azimuth, limits.azimuth, sign, rank) }
  }
}

fn end_of(travel: Travel, sign: F64) -> F64 {
  if sign > 0.0 { travel.max } else { travel.min }
}

// Returns an angle to one side, about twice as far for each rank, and at last the end of travel.
// The library remembers no plan, so the next call has to find the same one again. That's why these
// are round numbers: an angle that's on offer stays so, at some rank, all the way there.
fn mark(from: F64, travel: Travel, sign: F64, rank: Int) -> F64? {
  proved require 0 <= rank < rank_count

  end = end_of(travel, sign)
  if rank == rank_count - 1 {
    return if end == from { none } else { end }
  }

  (spacing, count) = if rank == 0 { (0.125, 1.0) } else { (F64(1 << rank) / 16.0, 2.0) }
  angle = sign * spacing * ((sign * from / spacing).floor() + count)
  if travel.min < angle < travel.max { angle } else { none }
}
