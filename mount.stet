// A mirror's two motors. One turns it about the vertical, and the other tilts it.

import ./optics { Direction }
import ./rules { is_reachable }

// The two motor angles in degrees, which are the way that the mirror faces. Azimuth is clockwise
// from true north. Elevation is 0 when it faces the horizon, 90 when it faces up, and more than
// that once it has tipped over backward.
pub data Pose { azimuth: F64, elevation: F64 }

// How far one motor can go, in degrees. Both ends are allowed.
pub data Travel { min: F64, max: F64 }

// Azimuth has to lie within -720 to 720, and elevation within -90 to 180. Travel that passes north
// is written like -100 to 100, or 260 to 460.
pub data Limits { azimuth: Travel, elevation: Travel }

pub fn Limits.is_valid(self) -> Bool {
  -720.0 <= @azimuth.min <= @azimuth.max <= 720.0
    and -90.0 <= @elevation.min <= @elevation.max <= 180.0
}

pub fn Pose.normal(self) -> Direction { optics.toward(@azimuth, @elevation) }

fn Travel.has(self, angle: F64) -> Bool { @min <= angle <= @max }

fn Travel.nearest(self, angle: F64) -> F64 {
  if angle < @min { @min } else if angle > @max { @max } else { angle }
}

// Returns the pose with any angle that's past a limit brought back to that limit.
pub fn Limits.nearest(self, pose: Pose) -> Pose {
  claim if is_reachable(pose, self) { identical(result, pose) }
  claim if rules.are_good_limits(self) { identical(result, rules.resting_pose(pose, self)) }

  Pose { azimuth: @azimuth.nearest(pose.azimuth), elevation: @elevation.nearest(pose.elevation) }
}

pub fn Travel.middle(self) -> F64 { (@min + @max) / 2.0 }

// Returns the same facing, reached by turning halfway round and tipping over backward.
fn Pose.tipped_over(self) -> Pose {
  Pose { azimuth: @azimuth + 180.0, elevation: 180.0 - @elevation }
}

// Three turns either way cover all valid travel, from any azimuth between -180 and 360.
const whole_turns = [-1080.0, -720.0, -360.0, 0.0, 360.0, 720.0, 1080.0]

// Returns a pose within the limits that faces the same way as `wanted`, or none if there isn't one.
// `bearing` is the receiver's azimuth. Both it and the wanted azimuth are from -180 to 180.
pub fn reach(wanted: Pose, limits: Limits, bearing: F64) -> Pose? {
  claim if result is some(pose) { is_reachable(pose, limits) }

  // It never settles for a pose that's only near, and never overlooks one that's right.
  claim if result is some(pose) { rules.faces_like(pose, wanted) }
  claim (result is not none) == rules.can_face(wanted, limits)
  claim if result is some(pose) { rules.is_best_fit(pose, wanted, limits, bearing) }

  turn_to(wanted, limits, bearing) else turn_to(wanted.tipped_over(), limits, bearing + 180.0)
}

// Adds whole turns to the azimuth, to bring a pose within the limits.
fn turn_to(wanted: Pose, limits: Limits, bearing: F64) -> Pose? {
  claim (result is not none) == rules.can_turn_to(wanted, limits)
  claim if result is some(pose) {
    is_reachable(pose, limits) and rules.is_nearest_turn(pose, wanted, limits, bearing)
  }

  if not limits.elevation.has(wanted.elevation) { return none }

  // A motor with more than a turn of travel may have a choice. A tracking mirror swings to either
  // side of the receiver's bearing, so staying near that saves it from unwinding during the day.
  home = bearing + 360.0 * ((limits.azimuth.middle() - bearing) / 360.0).round()

  var best: F64? = none
  for at, turn in whole_turns {
    invariant every done in 0..at {
      tried = wanted.azimuth + whole_turns[done]
      not limits.azimuth.has(tried)
        or best is some(kept) and not ((tried - home).abs() < (kept - home).abs())
    }

    azimuth = wanted.azimuth + turn
    if not limits.azimuth.has(azimuth) { continue }
    if best is some(other) and (other - home).abs() <= (azimuth - home).abs() { continue }
    best = azimuth
  }

  Pose { ..wanted, azimuth: try best }
}

// The motors' present angles, and each one's speed, which has to be from 0.01 to 10 degrees a
// second. An angle may be up to 0.1 degrees past its travel, if its motor can be back in one tick.
pub data Motors { angles: Pose, azimuth_speed: F64, elevation_speed: F64 }

// How far a motor may coast past a limit as it stops, in degrees.
const max_coast = 0.1

// Returns whether a motor that runs `most` degrees in a tick can be steered from this angle. One
// that can't be back in that time has no step that keeps to both its travel and its speed.
fn Travel.allows(self, angle: F64, most: F64) -> Bool {
  claim if -720.0 <= @min <= @max <= 720.0 {
    result
      == (rules.is_near_travel(angle, self, 0.1)
        and (rules.resting_angle(angle, self) - angle).abs() <= most)
  }

  past = (@nearest(angle) - angle).abs()
  past <= max_coast and past <= most
}

pub fn Motors.is_valid(self, limits: Limits, tick: F64) -> Bool {
  claim if rules.are_good_limits(limits) and 1.0 <= tick <= 60.0 {
    result == rules.are_good_motors(self, tick, limits)
  }

  limits.azimuth.allows(@angles.azimuth, @azimuth_speed * tick)
    and limits.elevation.allows(@angles.elevation, @elevation_speed * tick)
    and 0.01 <= @azimuth_speed <= 10.0
    and 0.01 <= @elevation_speed <= 10.0
}

// Returns where the motors are after running toward `end` for some seconds. Both start at once, run
// at full speed, and stop on arriving.
pub fn Motors.run(self, end: Pose, seconds: F64) -> Pose {
  Pose {
    azimuth: run_motor(@angles.azimuth, end.azimuth, @azimuth_speed * seconds),
    elevation: run_motor(@angles.elevation, end.elevation, @elevation_speed * seconds),
  }
}

fn run_motor(from: F64, to: F64, most: F64) -> F64 {
  claim if from.abs() <= 721.0 and to.abs() <= 720.0 and 0.01 <= most <= 600.0 {
    (result - from).abs() <= most and (from <= result <= to or to <= result <= from)
  }

  if (to - from).abs() <= most { return to }

  // The sum may round to an angle that's just out of reach.
  full = if to > from { min(from + most, to) } else { max(from - most, to) }
  if (full - from).abs() <= most { return full }
  if to > from { full - 1e-12 } else { full + 1e-12 }
}

// Returns the seconds until both motors have arrived.
pub fn Motors.time_to(self, end: Pose) -> F64 {
  max(
    (end.azimuth - @angles.azimuth).abs() / @azimuth_speed,
    (end.elevation - @angles.elevation).abs() / @elevation_speed,
  )
}
