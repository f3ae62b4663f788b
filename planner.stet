// Chooses a mirror's next step. Searches propose a pose to drive toward, and the step check in
// sweep.stet judges one tick's move toward it. So a search's mistake can lose time or miss a trap,
// but can't get a step called clear. `propose` fits the searches together:
//
// 1. route.stet looks for a *route*, which is a clear path to the goal. If the goal moves with the
//    sun, meeting.stet says where and when the route meets it.
// 2. way_out.stet looks for a *way out*, which leads away from any trap to a pose where the mirror
//    could rest for hours. A mirror follows its route if it would still have one. Otherwise it's
//    held, and takes the way out that it has now, which is often just to rest.
// 3. If even that wouldn't last for a tick, off_tower.stet looks for a quick move off the tower.
//
// Each search tries moves to the poses in stops.stet, and has its own budget of looks at the beam.
// The library remembers no plan, so each has to choose in a way that the next call will agree with,
// or the motors would go back and forth. Every time is in seconds after the start of this tick.

part route, meeting, way_out, off_tower

import ./heliostat
import ./mount { Limits, Motors, Pose }
import ./optics { Direction }
import ./rules { is_reachable }
import ./stops { Heading }
import ./sun
import ./sweep { Budget, Move, Scene }

pub data Planner {
  scene: Scene,
  limits: Limits,
  motors: Motors,
  goal: Pose,
  // The direction of the receiver, if the goal is to light it. Such a goal moves with the sun.
  target: Direction?,
}

pub spec fn Planner.is_valid(self) -> Bool {
  rules.are_good_limits(@limits)
    and @motors.is_valid(@limits, @scene.tick)
    and 1.0 <= @scene.tick <= 60.0
    and is_reachable(@goal, @limits)
}

// The room that a plan leaves, in radians. A step needs much less to be called clear, so a way out
// that was only just good enough in one call is still there in the next.
const margin = F64(0.02).to_radians()

// `is_turning` says whether the step moves along a route.
pub data Step { end: Pose, is_turning: Bool, is_clear: Bool }

// The searches only propose a step. It's judged here, whatever they think of it.
pub fn Planner.next_step(self) -> Step {
  claim if @is_valid() {
    is_reachable(result.end, @limits) and rules.is_within_speed(result.end, @motors, @scene.tick)
  }

  proposal = @propose()
  end = @step_toward(proposal.toward)
  if @scene.is_clear(@motors, end) {
    return Step { end, is_turning: proposal.is_on_route and end != @rest(), is_clear: true }
  }

  can_rest = @scene.is_clear(@motors, @rest())
  Step { end: if can_rest { @rest() } else { end }, is_turning: false, is_clear: can_rest }
}

// A pose to drive toward, which may be many ticks away, and whether that's to follow a route.
data Proposal { toward: Pose, is_on_route: Bool }

fn Planner.propose(self) -> Proposal {
  claim if @is_valid() { is_reachable(result.toward, @limits) }

  route = @find_route() else return @hold(@best_way_out())
  follow = Proposal { toward: route.toward, is_on_route: true }

  // Without a way out from the end too, a mirror would set off, be sent back, and set off again.
  var safe_until = @safe_until(@after(@step_toward(route.toward)))
  if route.end.time > @scene.tick { safe_until = min(safe_until, @safe_until(route.end)) }
  if safe_until >= foresight { return follow }

  // If the tower will catch the beam anyway, it's enough that going doesn't make that sooner.
  way_out = @best_way_out()
  if lasts_as_long(@start(), safe_until, way_out.safe_until) { follow } else { @hold(way_out) }
}

// Returns the proposal for a mirror that isn't going to its goal.
fn Planner.hold(self, way_out: WayOut) -> Proposal {
  claim if @is_valid() and is_reachable(way_out.toward, @limits) {
    is_reachable(result.toward, @limits)
  }

  toward = if way_out.safe_until < @scene.tick { @move_off_tower() } else { way_out.toward }
  Proposal { toward, is_on_route: false }
}

// Returns the least step there is. Each motor stays put, or goes back to a limit that it has
// coasted past. Poses to drive to are built on this, but a move always starts from the real angles.
fn Planner.rest(self) -> Pose { @limits.nearest(@motors.angles) }

// Returns where the motors would be after one tick of driving toward a pose.
fn Planner.step_toward(self, end: Pose) -> Pose {
  claim if @is_valid() and is_reachable(end, @limits) {
    is_reachable(result, @limits) and rules.is_within_speed(result, @motors, @scene.tick)
  }

  claim if @is_valid() and is_reachable(end, @limits) and is_reachable(@motors.angles, @limits) {
    identical(result, @motors.run(end, @scene.tick))
  }

  // A motor that only just gets back to its limit may be left outside it by rounding.
  @limits.nearest(@motors.run(end, @scene.tick))
}

// Where a mirror is at the start of a tick.
data Point { pose: Pose, time: F64 }

fn Planner.start(self) -> Point { Point { pose: @motors.angles, time: 0.0 } }

fn Planner.after(self, step: Pose) -> Point { Point { pose: step, time: @scene.tick } }

// Returns the end of a leg, which is one move in a plan. A mirror only gets a new step at each
// tick, so a leg takes a whole number of them.
fn Planner.leg(self, from: Point, end: Pose) -> Point {
  seconds = Motors { ..@motors, angles: from.pose }.time_to(end)
  Point { pose: end, time: from.time + max(1.0, (seconds / @scene.tick).ceil()) * @scene.tick }
}

fn Planner.move(self, from: Point, end: Pose) -> Move {
  Move { motors: Motors { ..@motors, angles: from.pose }, end, start: from.time }
}
