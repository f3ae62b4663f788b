// Gets a beam off the tower, for a mirror that has no clear step.

part of planner

const looks_for_move_off = 12_000

// How many seconds a beam should stay off the tower, once it has got off.
const respite = 1800.0

// Returns the pose to drive toward, to get the beam off the tower about as soon as it can be.
fn Planner.move_off_tower(self) -> Pose {
  claim if @is_valid() { is_reachable(result, @limits) }

  var best = @rest(), least = F64.infinity(), budget = Budget { looks: looks_for_move_off }
  for stop in reverse stops.nearest_first {
    end = stop.pose(@rest(), @limits) else continue
    move = @move(@start(), end)
    time = @time_off_tower(move, min(least, respite), edit budget) else continue

    until = time + respite
    stays_off = @scene.clear_until(move, time, until, sweep.min_room, edit budget) >= until
    cost = if stays_off { time } else { cost_if_caught_again(time) }
    if cost <= least { (best, least) = (end, cost) }
  }

  best
}

// A beam that the tower catches again has to get off again, so its time counts twice. The 5 s is
// for a beam at the tower's very edge, whose time is so near 0 that doubling it wouldn't put it off
// that side. Both numbers are a judgment of what a lasting move is worth, and aren't derived.
fn cost_if_caught_again(time: F64) -> F64 { 2.0 * time + 5.0 }

// Returns about when a move gets the beam off the tower for the next two ticks, if that's by
// `limit`.
fn Planner.time_off_tower(self, move: Move, limit: F64, edit budget: Budget) -> F64? {
  var time = 0.0
  while time <= limit and budget.spend(1) {
    decreases budget.looks

    enough = time + 2.0 * @scene.tick
    lit = @scene.clear_until(move, time, enough, sweep.min_room, edit budget)
    if lit >= enough { return time }
    time = next_try(lit)
  }

  none
}

// Returns when to look again at a beam that was on the tower at `lit`. A look can't tell how soon
// it will be off, so the tries are spread out: each is a quarter later than the last, and 0.05 s
// more to get going from 0. About 40 then cover all of `respite`, and a beam that gets off and
// stays off is seen to be off no more than that late.
fn next_try(lit: F64) -> F64 { 1.25 * lit + 0.05 }
