// Keeps a mirror out of traps, and gets its beam off the tower. A way out is one move to a pose
// where the mirror could rest, with its beam off the tower for the next half hour.

part of route

// How many seconds a way out has to last.
const foresight = 1800.0

const looks_for_escape = 12_000

fn Planner.leaves_way_out(self, step: Pose, edit budget: Budget) -> Bool {
  (start, until) = (@scene.tick, @scene.tick + foresight)

  // A long move upward is the likeliest to do, and those come last.
  for index in reverse 0..stop_count {
    end = stop(step, @limits, index) else continue
    if @scene.clear_until(@move(step, end, start), start, until, margin, edit budget) >= until {
      return true
    }
  }

  false
}

// Returns the shortest way out, or else the move that stays clear for longest, and for how long.
fn Planner.escape(self) -> (Pose, F64) {
  claim if @is_valid() { is_reachable(result.0, @limits) }

  var best = @rest(), longest = 0.0
  for room in [margin, sweep.min_room] {
    var budget = Budget { looks: looks_for_escape }
    for index in 0..stop_count {
      end = stop(@rest(), @limits, index) else continue
      time = @scene.clear_until(@move(@motors.angles, end, 0.0), 0.0, foresight, room, edit budget)
      if time >= foresight { return (end, time) }
      if time > longest { (best, longest) = (end, time) }
    }
  }

  (best, longest)
}

// Returns the move that gets a beam off the tower soonest, for a mirror that has no clear step.
fn Planner.way_off(self) -> Pose {
  claim if @is_valid() { is_reachable(result, @limits) }

  var best = @rest(), least = F64.infinity(), budget = Budget { looks: looks_for_escape }
  for index in reverse 0..stop_count {
    end = stop(@rest(), @limits, index) else continue
    move = @move(@motors.angles, end, 0.0)
    time = @time_off(move, min(least, foresight), edit budget) else continue

    // If the tower would catch the beam again, a somewhat slower move is better.
    until = time + foresight
    lasts = @scene.clear_until(move, time, until, sweep.min_room, edit budget) >= until
    cost = if lasts { time } else { 2.0 * time + 5.0 }
    if cost <= least { (best, least) = (end, cost) }
  }

  best
}

// Returns about when a move gets the beam off the tower for the next two ticks, if that's by
// `limit`.
fn Planner.time_off(self, move: Move, limit: F64, edit budget: Budget) -> F64? {
  var time = 0.0
  while time <= limit and budget.spend(1) {
    decreases budget.looks

    enough = time + 2.0 * @scene.tick
    lit = @scene.clear_until(move, time, enough, sweep.min_room, edit budget)
    if lit >= enough { return time }
    time = 1.25 * lit + 0.05
  }

  none
}
