// Keeps a mirror out of traps. A way out is one or two moves to a pose where the mirror could rest,
// with its beam off the tower for the next four hours.

part of planner

// How many seconds a way out has to last. A trap can close hours before the tower gets to the beam.
const foresight = 14_400.0

// The looks that each search may take.
const looks_for_way_out = 18_000

// Where to drive first, when the last move ends, and until when the beam stays off the tower. The
// beam is only followed until `foresight` after the first move begins.
data WayOut { toward: Pose, arrival: F64, safe_until: F64 }

// Returns until when the beam is known to stay off the tower, if the mirror gets to a point.
fn Planner.safe_until(self, from: Point) -> F64 { @first_way_out(from, margin).safe_until }

// Returns a way out from where the mirror is, which only cuts into the margin if it has to.
fn Planner.best_way_out(self) -> WayOut {
  claim if @is_valid() { is_reachable(result.toward, @limits) }

  roomy = @quickest_way_out()
  if roomy.safe_until >= foresight { return roomy }

  // This searches in the same order as `safe_until`, to find the way out that the last call saw.
  tight = @first_way_out(@start(), sweep.min_room)
  if lasts_as_long(@start(), roomy.safe_until, tight.safe_until) { roomy } else { tight }
}

// Searches only until a way out lasts. A long move upward is the likeliest to, so it starts with
// the farthest stops. `room` is how many radians the beam has to keep from the tower.
fn Planner.first_way_out(self, from: Point, room: F64) -> WayOut {
  claim if is_reachable(@limits.nearest(from.pose), @limits) {
    is_reachable(result.toward, @limits)
  }

  rest = @limits.nearest(from.pose)
  var findings = Findings(from, rest), budget = Budget { looks: looks_for_way_out }
  for stop in reverse stops.nearest_first {
    at_stop = @leg(from, stop.pose(rest, @limits) else continue)
    findings.add(@way_out_by(from, at_stop, room, edit budget))
    if findings.has_one_that_lasts() { break }
  }

  findings.way_out()
}

// Once a way out lasts, this goes on to try each stop that could lead to a quicker one.
fn Planner.quickest_way_out(self) -> WayOut {
  claim if @is_valid() { is_reachable(result.toward, @limits) }

  var findings = Findings(@start(), @rest()), budget = Budget { looks: looks_for_way_out }
  for stop in stops.nearest_first {
    invariant if @is_valid() { is_reachable(findings.best.toward, @limits) }

    at_stop = @leg(@start(), stop.pose(@rest(), @limits) else continue)
    if findings.has_one_that_lasts() and at_stop.time >= findings.best.arrival { continue }

    findings.add(@way_out_by(@start(), at_stop, margin, edit budget))
  }

  findings.way_out()
}

// Returns the best way out that begins with a move to a stop. It may take a second move. Turning a
// mirror that lies flat doesn't move its beam, for instance, but decides where tilting it will.
fn Planner.way_out_by(self, from: Point, at_stop: Point, room: F64, edit budget: Budget) -> WayOut {
  claim identical(result.toward, at_stop.pose)

  horizon = from.time + foresight
  first = @move(from, at_stop.pose)
  var safe_until = @scene.clear_until(first, from.time, horizon, room, edit budget)
  var arrival = at_stop.time
  for heading in Heading.all {
    if safe_until < at_stop.time or safe_until >= horizon { break }

    end = stops.onward(@limits.nearest(from.pose), at_stop.pose, @limits, heading) else continue
    later = @scene.clear_until(@move(at_stop, end), at_stop.time, horizon, room, edit budget)
    if not lasts_as_long(from, safe_until, later) {
      (arrival, safe_until) = (@leg(at_stop, end).time, later)
    }
  }

  WayOut { toward: at_stop.pose, arrival, safe_until }
}

// What a search from one point has found so far. `latest` is the latest that any way out is safe
// until, and `best` lasts about as long.
data Findings { from: Point, rest: Pose, best: WayOut, latest: F64 }

fn Findings.new(from: Point, rest: Pose) -> Findings {
  nothing = WayOut { toward: rest, arrival: F64.infinity(), safe_until: from.time }
  Findings { from, rest, best: nothing, latest: from.time }
}

// Of ways out that last about as long, resting is best, and then the one that arrives first.
fn Findings.add(edit self, found: WayOut) {
  @latest = max(@latest, found.safe_until)
  if not lasts_as_long(@from, found.safe_until, @latest) { return }

  is_quicker = found.arrival < @best.arrival or found.toward == @rest
  if is_quicker or not lasts_as_long(@from, @best.safe_until, @latest) { @best = found }
}

fn Findings.has_one_that_lasts(self) -> Bool { @latest >= @from.time + foresight }

// Returns the best way out, which is counted as lasting as long as any.
fn Findings.way_out(self) -> WayOut { WayOut { ..@best, safe_until: @latest } }

// Two ways out that end in the same trap differ by seconds, and if that chose between them, the
// motors would be sent back and forth. So this many seconds don't count.
const slack = 60.0

// Returns whether one way out from a point lasts about as long as another. Every second counts for
// one that's caught within `slack` of setting off.
fn lasts_as_long(from: Point, safe_until: F64, other: F64) -> Bool {
  safe_until >= max(other - slack, min(other, from.time + slack))
}
