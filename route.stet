// Chooses a mirror's next step toward its goal. Every step should leave the mirror a way out, which
// is one move to a pose where it could rest, with its beam off the tower for the next half hour.

import ./mount { Limits, Motors, Pose, Travel }
import ./sweep { Budget, Move, Scene }

pub data Planner { scene: Scene, limits: Limits, motors: Motors, goal: Pose }

// How many seconds a way out has to last.
const foresight = 1800.0

// The room that a plan leaves, in radians. A step needs much less to be called clear, so a way out
// that was only just good enough in one call is still there in the next.
const margin = F64(0.02).to_radians()

// The looks that each search may take.
const looks_for_goal = 6000
const looks_for_escape = 12_000

// Returns the step, and whether it's on a clear way to the goal.
pub fn Planner.next_step(self) -> (Pose, Bool) {
  step = @step_to(@goal)
  var budget = Budget { looks: looks_for_goal }
  is_clear = @scene.is_clear(@motors, step)
  if is_clear and @leaves_way_out(step, edit budget) { return (step, true) }

  // A mirror that has no way out has none to lose.
  (end, clear_for) = @escape()
  if is_clear and clear_for < foresight { return (step, true) }
  (@step_to(if clear_for < @scene.tick { @way_off() } else { end }), false)
}

fn Planner.step_to(self, end: Pose) -> Pose { @motors.run(end, @scene.tick) }

fn Planner.move(self, from: Pose, end: Pose, start: F64) -> Move {
  Move { motors: Motors { ..@motors, angles: from }, end, start }
}

fn Planner.leaves_way_out(self, step: Pose, edit budget: Budget) -> Bool {
  (start, until) = (@scene.tick, @scene.tick + foresight)

  // A long move is the likeliest to do.
  for index in reverse 0..stop_count {
    end = stop(step, @limits, index) else continue
    if @scene.clear_until(@move(step, end, start), start, until, margin, edit budget) >= until {
      return true
    }
  }

  false
}

// Returns the shortest way out, or else the move that stays clear for longest, and for how long.
fn Planner.escape(self) -> (Pose, F64) {
  var best = @motors.angles, longest = 0.0
  for room in [margin, sweep.min_room] {
    var budget = Budget { looks: looks_for_escape }
    for index in 0..stop_count {
      end = stop(@motors.angles, @limits, index) else continue
      time = @scene.clear_until(@move(@motors.angles, end, 0.0), 0.0, foresight, room, edit budget)
      if time >= foresight { return (end, time) }
      if time > longest { (best, longest) = (end, time) }
    }
  }

  (best, longest)
}

// Returns the move that gets a beam off the tower soonest, for a mirror that has no clear step.
fn Planner.way_off(self) -> Pose {
  var best = @motors.angles, soonest = foresight, budget = Budget { looks: looks_for_escape }
  for index in reverse 0..stop_count {
    end = stop(@motors.angles, @limits, index) else continue
    time = @time_off(@move(@motors.angles, end, 0.0), soonest, edit budget) else continue
    (best, soonest) = (end, time)
  }

  best
}

// Returns about when a move gets the beam off the tower for the next two ticks, if that's by
// `limit`.
fn Planner.time_off(self, move: Move, limit: F64, edit budget: Budget) -> F64? {
  var time = 0.0
  while time <= limit and budget.spend(1) {
    decreases budget.looks

    enough = time + 2.0 * @scene.tick
    lit = @scene.clear_until(move, time, enough, sweep.min_room, edit budget)
    if lit >= enough { return time }
    time = 1.25 * lit + 0.05
  }

  none
}

// The poses that a move may end at, nearest first. There's the present one, then some that turn one
// motor by ever more, and last the four corners of travel.
const rank_count = 14
const stop_count = 1 + 4 * rank_count + 4

fn stop(from: Pose, limits: Limits, index: Int) -> Pose? {
  proved require 0 <= index < stop_count

  if index == 0 { return from }
  (rank, side) = ((index - 1) / 4, (index - 1) % 4)
  sign = if side % 2 == 0 { 1.0 } else { -1.0 }
  if rank == rank_count {
    elevation = if side < 2 { limits.elevation.max } else { limits.elevation.min }
    Pose { azimuth: end_of(limits.azimuth, sign), elevation }
  } else if side < 2 {
    Pose { ..from, elevation: try mark(from.elevation, limits.elevation, sign, rank) }
  } else {
    Pose { ..from, azimuth: try mark(from.azimuth, limits.azimuth, sign, rank) }
  }
}

fn end_of(travel: Travel, sign: F64) -> F64 {
  if sign > 0.0 { travel.max } else { travel.min }
}

// Returns an angle to one side, about twice as far for each rank, and at last the end of travel.
// The library remembers no plan, so the next call has to find the same one again. That's why these
// are round numbers: an angle that's on offer stays so, at some rank, all the way there.
fn mark(from: F64, travel: Travel, sign: F64, rank: Int) -> F64? {
  proved require 0 <= rank < rank_count

  end = end_of(travel, sign)
  if rank == rank_count - 1 {
    return if end == from { none } else { end }
  }

  (spacing, count) = if rank == 0 { (0.125, 1.0) } else { (F64(1 << rank) / 16.0, 2.0) }
  angle = sign * spacing * ((sign * from / spacing).floor() + count)
  if travel.min < angle < travel.max { angle } else { none }
}
