// Keeps a mirror out of traps. A way out is one or two moves to a pose where the mirror could rest,
// with its beam off the tower for the next four hours.

part of planner

// How many seconds a way out has to last. A trap can close hours before the tower gets to the beam.
const foresight = 14_400.0

// The looks that each search may take.
const looks_for_way_out = 18_000

// Where to drive first, when the last move ends, and how many seconds the beam stays off the tower,
// up to `foresight`.
data WayOut { toward: Pose, arrival: F64, lasts: F64 }

// Which way out to look for, if several last.
type Choice = any | quickest

// Returns whether one way out lasts about as long as another. Two that end in the same trap differ
// by seconds, and if that chose between them, the motors would be sent back and forth.
fn is_as_long(lasts: F64, other: F64) -> Bool { lasts >= max(other - 60.0, min(other, 60.0)) }

// Returns how far from now the beam is known to stay off the tower, if the mirror gets to a point.
fn Planner.safe_until(self, from: Point) -> F64 { from.time + @way_out(from, margin, :any).lasts }

// Returns a way out from where the mirror is, which only cuts into the margin if it has to.
fn Planner.best_way_out(self) -> WayOut {
  claim if @is_valid() { is_reachable(result.toward, @limits) }

  roomy = @way_out(@start(), margin, :quickest)
  if roomy.lasts >= foresight { return roomy }

  // This searches in the same order as `safe_until`, to find the way out that the last call saw.
  tight = @way_out(@start(), sweep.min_room, :any)
  if is_as_long(roomy.lasts, tight.lasts) { roomy } else { tight }
}

// Returns a way out that lasts about as long as any. Its `lasts` is that of the longest.
fn Planner.way_out(self, from: Point, room: F64, choice: Choice) -> WayOut {
  claim if is_reachable(@limits.nearest(from.pose), @limits) {
    is_reachable(result.toward, @limits)
  }

  rest = @limits.nearest(from.pose)
  var best = WayOut { toward: rest, arrival: F64.infinity(), lasts: 0.0 }, longest = 0.0
  var budget = Budget { looks: looks_for_way_out }
  for tried in 0..stops.nearest_first.size {
    // A long move upward is the likeliest to do, and those come last.
    index = if choice is :any { stops.nearest_first.size - 1 - tried } else { tried }
    corner = @leg(from, stops.nearest_first[index].pose(rest, @limits) else continue)
    if longest >= foresight and corner.time >= best.arrival { continue }

    found = @way_out_by(from, corner, room, edit budget)
    longest = max(longest, found.lasts)
    if not is_as_long(found.lasts, longest) { continue }

    is_quicker = found.arrival < best.arrival or corner.pose == rest
    if is_quicker or not is_as_long(best.lasts, longest) { best = found }
    if longest >= foresight and choice is :any { break }
  }

  WayOut { ..best, lasts: longest }
}

// Returns the best way out that begins with a move to `corner`. It may take a second move. Turning
// a mirror that lies flat doesn't move its beam, for instance, but decides where tilting it will.
fn Planner.way_out_by(self, from: Point, corner: Point, room: F64, edit budget: Budget) -> WayOut {
  claim identical(result.toward, corner.pose)

  until = from.time + foresight
  first = @move(from, corner.pose)
  var lasts = @scene.clear_until(first, from.time, until, room, edit budget) - from.time
  var arrival = corner.time
  for heading in Heading.all {
    if from.time + lasts < corner.time or lasts >= foresight { break }

    end = stops.onward(@limits.nearest(from.pose), corner.pose, @limits, heading) else continue
    second = @move(corner, end)
    longer = @scene.clear_until(second, corner.time, until, room, edit budget) - from.time
    if not is_as_long(lasts, longer) { (arrival, lasts) = (@leg(corner, end).time, longer) }
  }

  WayOut { toward: corner.pose, arrival, lasts }
}
