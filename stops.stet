// The poses that steering's searches try moving to.

import ./mount { Limits, Pose, Travel }
import ./rules { is_reachable }

type Motor = azimuth | elevation

// A way to run one motor. The sign is that of the change in its angle.
pub table Heading  | motor: Motor | sign: F64 {
  up               | :elevation   | 1.0
  down             | :elevation   | -1.0
  clockwise        | :azimuth     | 1.0
  counterclockwise | :azimuth     | -1.0
}

// How far off a mark is. Each rank is about twice as far as the last.
const rank_count = 13
type Rank = Int where 0 <= it < rank_count

pub type Stop =
  | here                                  // Neither motor runs.
  | mark(Heading, Rank)                   // One runs to a round angle.
  | limit(Heading)                        // One runs to an end of its travel.
  | corner(turn: Heading, tilt: Heading)  // Each runs to an end of its travel.

// A search may end early, and keeps one of those that tie, so this order decides some answers.
pub const nearest_first: List<Stop> = list_stops()

fn list_stops() -> List<Stop> {
  var all: List<Stop> = [:here]
  for rank in 0..rank_count {
    for heading in Heading.all { all.push(:mark(heading, rank)) }
  }

  for heading in Heading.all { all.push(:limit(heading)) }
  for tilt in [Heading.down, :up] {
    for turn in [Heading.clockwise, :counterclockwise] { all.push(:corner(turn, tilt)) }
  }

  all
}

// Returns where this stop is for a mirror at `from`. Returns none for a mark that isn't inside the
// motor's travel, and for a limit that the motor is already at.
pub fn Stop.pose(self, from: Pose, limits: Limits) -> Pose? {
  claim if is_reachable(from, limits) and result is some(pose) { is_reachable(pose, limits) }

  match self {
    :here => from
    :mark(heading, rank) => {
      (angle, travel) = (mark(heading.angle(from), heading.sign, rank), heading.travel(limits))
      if travel.min < angle < travel.max { heading.moved(from, angle) } else { none }
    }
    :limit(heading) => {
      end = heading.limit(limits)
      if end == heading.angle(from) { none } else { heading.moved(from, end) }
    }
    :corner(turn, tilt) => tilt.moved(turn.moved(from, turn.limit(limits)), tilt.limit(limits))
  }
}

// Returns a pose to go on to after a move from `from` to `to`, by running one motor to an end of
// its travel. Returns none if the other motor didn't run, since a single move would then do.
pub fn onward(from: Pose, to: Pose, limits: Limits, heading: Heading) -> Pose? {
  has_other_run = match heading.motor {
    :azimuth => to.elevation != from.elevation
    :elevation => to.azimuth != from.azimuth
  }

  if has_other_run { Stop.limit(heading).pose(to, limits) } else { none }
}

// The library remembers no plan, so the next call has to find the same mark again. That's why these
// are round numbers: an angle that's on offer stays so, at some rank, all the way there.
fn mark(from: F64, sign: F64, rank: Rank) -> F64 {
  (spacing, count) = if rank == 0 { (0.125, 1.0) } else { (F64(1 << rank) / 16.0, 2.0) }
  sign * spacing * ((sign * from / spacing).floor() + count)
}

fn Heading.angle(self, pose: Pose) -> F64 {
  if @motor is :azimuth { pose.azimuth } else { pose.elevation }
}

fn Heading.travel(self, limits: Limits) -> Travel {
  if @motor is :azimuth { limits.azimuth } else { limits.elevation }
}

fn Heading.limit(self, limits: Limits) -> F64 {
  if @sign > 0.0 { @travel(limits).max } else { @travel(limits).min }
}

// Returns the pose with this heading's motor at another angle.
fn Heading.moved(self, pose: Pose, angle: F64) -> Pose {
  if @motor is :azimuth {
    Pose { ..pose, azimuth: angle }
  } else {
    Pose { ..pose, elevation: angle }
  }
}
