// The poses that steering tries moving to, nearest first. There's the present one, then some that
// turn one motor by ever more, and last the four corners of travel.

import ./mount { Limits, Pose, Travel }
import ./rules { is_reachable }

const rank_count = 14
pub const stop_count = 1 + 4 * rank_count + 4

// Returns none for one that's past a limit.
pub fn stop(from: Pose, limits: Limits, index: Int) -> Pose? {
  proved require 0 <= index < stop_count
  claim if is_reachable(from, limits) and result is some(pose) { is_reachable(pose, limits) }

  if index == 0 { return from }
  (rank, side) = ((index - 1) / 4, (index - 1) % 4)
  sign = if side % 2 == 0 { 1.0 } else { -1.0 }
  if rank == rank_count {
    elevation = if side < 2 { limits.elevation.min } else { limits.elevation.max }
    Pose { azimuth: end_of(limits.azimuth, sign), elevation }
  } else if side < 2 {
    Pose { ..from, elevation: try mark(from.elevation, limits.elevation, sign, rank) }
  } else {
    Pose { ..from, azimuth: try mark(from.azimuth, limits.azimuth, sign, rank) }
  }
}

// Returns a pose to go on to after a move from `from` to `corner`, by running one motor to an end
// of its travel. Returns none if the other motor didn't run, since a single move would then do.
pub fn onward(from: Pose, corner: Pose, limits: Limits, side: Int) -> Pose? {
  proved require 0 <= side < 4

  has_other_run = if side < 2 {
    corner.azimuth != from.azimuth
  } else {
    corner.elevation != from.elevation
  }

  if has_other_run { stop(corner, limits, 1 + 4 * (rank_count - 1) + side) } else { none }
}

fn end_of(travel: Travel, sign: F64) -> F64 {
  if sign > 0.0 { travel.max } else { travel.min }
}

// Returns an angle to one side, about twice as far for each rank, and at last the end of travel.
// The library remembers no plan, so the next call has to find the same one again. That's why these
// are round numbers: an angle that's on offer stays so, at some rank, all the way there.
fn mark(from: F64, travel: Travel, sign: F64, rank: Int) -> F64? {
  proved require 0 <= rank < rank_count

  end = end_of(travel, sign)
  if rank == rank_count - 1 {
    return if end == from { none } else { end }
  }

  (spacing, count) = if rank == 0 { (0.125, 1.0) } else { (F64(1 << rank) / 16.0, 2.0) }
  angle = sign * spacing * ((sign * from / spacing).floor() + count)
  if travel.min < angle < travel.max { angle } else { none }
}
