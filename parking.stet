// Chooses a pose for a mirror that isn't tracking. It still reflects, so lying flat isn't always
// safe: a mirror that's parked because its aim is just past a limit could be shining just past the
// receiver.

part proofs/tower

import vectors { Vec2, vec2, vec3 }
import ./mount { Limits, Pose }
import ./optics { Direction }
import ./rules { is_reachable, is_unit, is_within }

// What's known of the sunlight.
pub type Light = dark | from(Direction) | unknown

// The cosine of 15°, which is how far a parked mirror's beam has to stay from the tower's center
// line. That leaves room for the tower's width, the beam's spread and the air near the horizon.
const max_closeness = 0.9659258262890683

// The poses to try, best first: the flattest, since that's best in wind, and then the least turn
// from the middle of travel. One that's past a limit stands for the pose at that limit.
const elevations = [90.0, 70.0, 110.0, 45.0, 135.0, 20.0, 160.0, 0.0, 180.0]
const swings = [0.0, 45.0, -45.0, 90.0, -90.0, 135.0, -135.0, 180.0, -180.0]

// Poses whose closeness differs by less than this are tied, and the earlier one wins. If rounding
// chose between them, the motors would be sent back and forth from one call to the next.
const min_gain = 1e-12

// Returns the usual parking pose, which is as nearly face up as the limits allow.
pub fn stow(limits: Limits) -> Pose {
  proved require rules.are_good_limits(limits)
  claim is_reachable(result, limits) and identical(result, rules.parking_pose(limits, 0))

  nearest_pose(limits, 0.0, 90.0)
}

// Returns the best pose that keeps the beam clear of the tower, and true. If it finds none, it
// returns the one that comes nearest to doing so, and false.
pub fn choose(limits: Limits, light: Light, receiver: Direction) -> (Pose, Bool) {
  proved require rules.are_good_limits(limits)
  claim is_reachable(result.0, limits)
  claim if result.1 { is_clear(result.0, light, receiver) }
  claim if result.1 and is_unit(receiver) { rules.spares_tower(result.0, light, receiver) }
  claim is_best(result.0, result.1, limits, light, receiver)
  claim if light is :unknown and is_unit(receiver) {
    rules.turns_away_if_it_can(result.0, limits, receiver)
  }

  claim if light is :dark { result.1 and result.0 == stow(limits) }

  var best = stow(limits)
  var least = closeness(best, light, receiver)
  proof clear_turns_away(best, limits, receiver)
  if least <= max_closeness { return (best, true) }

  // Two loops are twice as fast as one, since a whole row shares its elevation's sine and cosine.
  for row, elevation in elevations {
    invariant is_reachable(best, limits) and identical(least, closeness(best, light, receiver))

    for column, swing in swings {
      invariant is_best_so_far(best, row * 9 + column, limits, light, receiver)

      proof is_listed(limits, row, column)
      pose = nearest_pose(limits, swing, elevation)
      near = closeness(pose, light, receiver)
      if near <= max_closeness { return (pose, true) }
      if near < least - min_gain { (best, least) = (pose, near) }
    }
  }

  proof best_turns_away(best, limits, receiver)
  (best, false)
}

pub spec fn is_clear(pose: Pose, light: Light, receiver: Direction) -> Bool {
  closeness(pose, light, receiver) <= max_closeness
}

// It's the first parking pose that's clear. Or else none is, and none comes nearer to being so by
// more than rounding.
pub spec fn is_best(
  pose: Pose,
  is_safe: Bool,
  limits: Limits,
  light: Light,
  receiver: Direction,
) -> Bool {
  opaque
  any rank in 0..81 {
    identical(pose, rules.parking_pose(limits, rank))
      and every other in 0..(if is_safe { rank } else { 81 }) {
        rival = rules.parking_pose(limits, other)
        not is_clear(rival, light, receiver)
          and (is_safe
            or not (closeness(rival, light, receiver) < closeness(pose, light, receiver) - 1e-12))
      }
  }
}

// None of the first `count` poses is clear, or nearer to it than `best`.
spec fn is_best_so_far(
  best: Pose,
  count: Int,
  limits: Limits,
  light: Light,
  receiver: Direction,
) -> Bool {
  (any rank in 0..81 { identical(best, rules.parking_pose(limits, rank)) })
    and every tried in 0..count {
      near = closeness(rules.parking_pose(limits, tried), light, receiver)
      not (near <= max_closeness) and not (near < closeness(best, light, receiver) - min_gain)
    }
}

proof fn is_listed(limits: Limits, row: Int, column: Int) {
  require rules.are_good_limits(limits), 0 <= row < 9, 0 <= column < 9

  spec pose = nearest_pose(limits, swings[column], elevations[row])
  claim identical(pose, rules.parking_pose(limits, row * 9 + column)) and is_reachable(pose, limits)
}

fn nearest_pose(limits: Limits, swing: F64, elevation: F64) -> Pose {
  proved require rules.are_good_limits(limits)

  Pose {
    azimuth: (limits.azimuth.middle() + swing).clamp(limits.azimuth.min, limits.azimuth.max),
    elevation: elevation.clamp(limits.elevation.min, limits.elevation.max),
  }
}

const no_beam = -1.0

// The sine of 1°. Until the middle of the sun is that far behind the mirror, its edge may light the
// front, since it's half a degree wide and the air may lift it more than the library allows for.
const max_behind = 0.017452406437283512

// Returns the cosine of the least angle that there can be between the beam and the tower, which is
// taken to be a line straight down from the receiver. If the sun is unknown and that angle is 0, it
// adds the share of the mirror's face that the tower can see, so that such poses can be ranked too.
fn closeness(pose: Pose, light: Light, receiver: Direction) -> F64 {
  claim if is_unit(receiver) and result <= max_closeness {
    rules.spares_tower(pose, light, receiver)
  }

  match light {
    :dark => no_beam
    :from(sun) => {
      normal = pose.normal()
      if sun.dot(normal) <= -max_behind { return no_beam }
      proof clear_of_sun(sun, normal, receiver)
      beam_closeness(optics.mirrored(sun, normal), receiver)
    }
    :unknown => {
      proof clear_of_any_sun(pose.normal(), receiver)
      front_closeness(pose.normal(), receiver)
    }
  }
}

fn beam_closeness(beam: Direction, receiver: Direction) -> F64 {
  // How much of the beam goes along the ground toward the tower.
  forward = beam.xy().dot(receiver.xy().normalize_or_zero())

  is_beside_tower = forward > 0.0 and beam.z * receiver.xy().length() < forward * receiver.z
  if is_beside_tower { return (forward * forward + beam.z * beam.z).sqrt() }

  // Otherwise it's nearest to one end of the line.
  max(beam.dot(receiver), -beam.z)
}

// Wherever the sun is, a beam leaves by the mirror's front, so a tower that's behind it is safe.
fn front_closeness(normal: Direction, receiver: Direction) -> F64 {
  ahead = max(normal.dot(receiver), -normal.z)
  if ahead <= 0.0 { return (1.0 - ahead * ahead).sqrt() }

  // Some sun would light the tower, but more weakly the less squarely the mirror faces it.
  1.0 + max(ahead, beam_closeness(normal, receiver))
}
