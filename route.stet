// Chooses a mirror's next step toward its goal. Every step should leave the mirror a way out, which
// is one move to a pose where it could rest, with its beam off the tower for the next half hour.

import ./heliostat
import ./mount { Limits, Motors, Pose, Travel }
import ./optics { Direction }
import ./sun
import ./sweep { Budget, Move, Scene }

pub data Planner {
  scene: Scene,
  limits: Limits,
  motors: Motors,
  goal: Pose,
  // The way to the receiver, if the goal is to light it. Such a goal moves with the sun.
  target: Direction?,
}

// How many seconds a way out has to last.
const foresight = 1800.0

// The room that a plan leaves, in radians. A step needs much less to be called clear, so a way out
// that was only just good enough in one call is still there in the next.
const margin = F64(0.02).to_radians()

// The looks that each search may take.
const looks_for_goal = 6000
const looks_for_route = 40_000
const looks_for_escape = 12_000

// Returns the step, and whether it's on a clear way to the goal.
pub fn Planner.next_step(self) -> (Pose, Bool) {
  // On most calls the mirror can be at its goal, or can drive straight there.
  var budget = Budget { looks: looks_for_goal }
  can_arrive = @step_to(@goal) == @goal and @scene.is_clear(@motors, @goal)
  if can_arrive and @leaves_way_out(@goal, edit budget) { return (@goal, true) }
  if @find_route(1, true, edit budget) is some(step) { return (step, true) }

  // A mirror that has no way out has none to lose.
  (end, clear_for) = @escape()
  has_way_out = clear_for >= foresight
  if can_arrive and not has_way_out { return (@goal, true) }

  budget = Budget { looks: looks_for_route }
  if @find_route(stop_count, has_way_out, edit budget) is some(step) { return (step, true) }
  (@step_to(if clear_for < @scene.tick { @way_off() } else { end }), false)
}

// Where a mirror is, or its goal, at the start of a tick.
data Point { pose: Pose, time: F64 }

// Returns the first step of the quickest clear route that it finds. A route may go by a stop of the
// present pose and then by a stop of the goal, of which it tries the first `count` each. What's
// left of a route is such a route too, so the next call finds it again, or a quicker one.
fn Planner.find_route(self, count: Int, needs_way_out: Bool, edit budget: Budget) -> Pose? {
  proved require count <= stop_count

  start = Point { pose: @motors.angles, time: 0.0 }
  var best: Pose? = none, soonest = F64.infinity()
  for first in 0..count {
    corner = if first == 0 {
      start
    } else {
      @reach(start, stop(start.pose, @limits, first) else continue)
    }

    if corner.time >= soonest { continue }
    if first > 0 and not @is_leg_clear(start, corner, edit budget) { continue }

    (_, _, guess) =
      @meet(corner, 0, Point { pose: @goal, time: 0.0 }, soonest, edit budget) else continue
    for last in 0..count {
      (approach, end, _) = @meet(corner, last, guess, soonest, edit budget) else continue
      if not @is_leg_clear(corner, approach, edit budget) { continue }
      if last > 0 and not @is_leg_clear(approach, end, edit budget) { continue }

      step = @step_to(if first > 0 { corner.pose } else { approach.pose })
      if needs_way_out and not @leaves_way_out(step, edit budget) {
        if first > 0 { break } else { continue }
      }

      (best, soonest) = (step, end.time)
    }
  }

  best
}

// Works out when a mirror would catch up with its goal, going by one of the goal's stops. Returns
// that stop, the arrival and the goal that it's for, or none if it wouldn't arrive before `limit`.
fn Planner.meet(
  self,
  from: Point,
  last: Int,
  guess: Point,
  limit: F64,
  edit budget: Budget,
) -> (Point, Point, Point)? {
  proved require 0 <= last < stop_count

  var goal = guess
  for tries in 1..=6 {
    approach = @reach(from, try stop(goal.pose, @limits, last))
    end = if last == 0 { approach } else { @reach(approach, goal.pose) }
    if end.time >= limit { return none }

    time = end.time - @scene.tick
    if time <= goal.time or tries == 6 { return (approach, end, goal) }
    if not budget.spend(2 * sweep.sun_cost) { return none }
    goal = Point { pose: @goal_at(time) else return (approach, end, goal), time }
  }

  none
}

// Returns where a moving goal will be, or none if the mirror is to park now or then.
fn Planner.goal_at(self, time: F64) -> Pose? {
  target = try @target
  heliostat.tracking_pose(
    sun.position_at(@scene.now + time, @scene.site),
    target,
    @limits,
  ) catch _ {
    return none
  }
}

// A mirror only gets a new step at each tick, so a leg takes a whole number of them.
fn Planner.reach(self, from: Point, end: Pose) -> Point {
  seconds = Motors { ..@motors, angles: from.pose }.time_to(end)
  Point { pose: end, time: from.time + max(1.0, (seconds / @scene.tick).ceil()) * @scene.tick }
}

fn Planner.is_leg_clear(self, from: Point, to: Point, edit budget: Budget) -> Bool {
  move = @move(from.pose, to.pose, from.time)
  @scene.clear_until(move, from.time, to.time, margin, edit budget) >= to.time
}

fn Planner.step_to(self, end: Pose) -> Pose { @motors.run(end, @scene.tick) }

fn Planner.move(self, from: Pose, end: Pose, start: F64) -> Move {
  Move { motors: Motors { ..@motors, angles: from }, end, start }
}

fn Planner.leaves_way_out(self, step: Pose, edit budget: Budget) -> Bool {
  (start, until) = (@scene.tick, @scene.tick + foresight)

  // A long move is the likeliest to do.
  for index in reverse 0..stop_count {
    end = stop(step, @limits, index) else continue
    if @scene.clear_until(@move(step, end, start), start, until, margin, edit budget) >= until {
      return true
    }
  }

  false
}

// Returns the shortest way out, or else the move that stays clear for longest, and for how long.
fn Planner.escape(self) -> (Pose, F64) {
  var best = @motors.angles, longest = 0.0
  for room in [margin, sweep.min_room] {
    var budget = Budget { looks: looks_for_escape }
    for index in 0..stop_count {
      end = stop(@motors.angles, @limits, index) else continue
      time = @scene.clear_until(@move(@motors.angles, end, 0.0), 0.0, foresight, room, edit budget)
      if time >= foresight { return (end, time) }
      if time > longest { (best, longest) = (end, time) }
    }
  }

  (best, longest)
}

// Returns the move that gets a beam off the tower soonest, for a mirror that has no clear step.
fn Planner.way_off(self) -> Pose {
  var best = @motors.angles, soonest = foresight, budget = Budget { looks: looks_for_escape }
  for index in reverse 0..stop_count {
    end = stop(@motors.angles, @limits, index) else continue
    time = @time_off(@move(@motors.angles, end, 0.0), soonest, edit budget) else continue
    (best, soonest) = (end, time)
  }

  best
}

// Returns about when a move gets the beam off the tower for the next two ticks, if that's by
// `limit`.
fn Planner.time_off(self, move: Move, limit: F64, edit budget: Budget) -> F64? {
  var time = 0.0
  while time <= limit and budget.spend(1) {
    decreases budget.looks

    enough = time + 2.0 * @scene.tick
    lit = @scene.clear_until(move, time, enough, sweep.min_room, edit budget)
    if lit >= enough { return time }
    time = 1.25 * lit + 0.05
  }

  none
}

// The poses that a move may end at, nearest first. There's the present one, then some that turn one
// motor by ever more, and last the four corners of travel.
const rank_count = 14
const stop_count = 1 + 4 * rank_count + 4

fn stop(from: Pose, limits: Limits, index: Int) -> Pose? {
  proved require 0 <= index < stop_count

  if index == 0 { return from }
  (rank, side) = ((index - 1) / 4, (index - 1) % 4)
  sign = if side % 2 == 0 { 1.0 } else { -1.0 }
  if rank == rank_count {
    elevation = if side < 2 { limits.elevation.max } else { limits.elevation.min }
    Pose { azimuth: end_of(limits.azimuth, sign), elevation }
  } else if side < 2 {
    Pose { ..from, elevation: try mark(from.elevation, limits.elevation, sign, rank) }
  } else {
    Pose { ..from, azimuth: try mark(from.azimuth, limits.azimuth, sign, rank) }
  }
}

fn end_of(travel: Travel, sign: F64) -> F64 {
  if sign > 0.0 { travel.max } else { travel.min }
}

// Returns an angle to one side, about twice as far for each rank, and at last the end of travel.
// The library remembers no plan, so the next call has to find the same one again. That's why these
// are round numbers: an angle that's on offer stays so, at some rank, all the way there.
fn mark(from: F64, travel: Travel, sign: F64, rank: Int) -> F64? {
  proved require 0 <= rank < rank_count

  end = end_of(travel, sign)
  if rank == rank_count - 1 {
    return if end == from { none } else { end }
  }

  (spacing, count) = if rank == 0 { (0.125, 1.0) } else { (F64(1 << rank) / 16.0, 2.0) }
  angle = sign * spacing * ((sign * from / spacing).floor() + count)
  if travel.min < angle < travel.max { angle } else { none }
}
