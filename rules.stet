// The terms that the claims are written in. They come from README.md and NOTES.md, and none of them
// calls the library's code or uses its constants. Where one looks like that code, keep it a copy:
// if the two were merged, one slip would change both the answer and the claim that judges it.

import vectors { Vec3, vec3 }
import ./cylinder { Tower }
import ./heliostat { Reason }
import ./mount { Limits, Motors, Pose, Travel }
import ./optics { Direction, Position }
import ./parking { Light }
import ./sun { Site, SunPosition }

pub spec fn are_good_limits(limits: Limits) -> Bool {
  -720.0 <= limits.azimuth.min <= limits.azimuth.max <= 720.0
    and -90.0 <= limits.elevation.min <= limits.elevation.max <= 180.0
}

pub spec fn are_good_positions(mirror: Position, receiver: Position) -> Bool {
  is_on_site(mirror) and is_on_site(receiver) and gap(mirror, receiver).length() >= 0.001
}

spec fn is_on_site(point: Position) -> Bool {
  point.east.abs() <= 100e3 and point.north.abs() <= 100e3 and point.up.abs() <= 100e3
}

pub spec fn is_good_site(site: Site) -> Bool {
  site.latitude.abs() <= 90.0 and site.longitude.abs() <= 180.0
}

// The years 2000 to 2099 begin 10,957 days after 1970 does, and last for 36,525 days.
pub spec fn is_good_time(unix_seconds: Int) -> Bool {
  10_957 * 86_400 <= unix_seconds < (10_957 + 36_525) * 86_400
}

// The year 2020 begins 18,262 days after 1970 does.
pub spec fn is_before_2020(unix_seconds: Int) -> Bool { unix_seconds < 18_262 * 86_400 }

// Returns the meters east, north and up from one point to another.
pub spec fn gap(from: Position, to: Position) -> Vec3<F64> {
  vec3(to.east - from.east, to.north - from.north, to.up - from.up)
}

pub spec fn line(from: Position, to: Position) -> Direction {
  gap(from, to) / gap(from, to).length()
}

pub spec fn is_unit(v: Direction) -> Bool {
  is_within(v, vec3(0.0, 0.0, 0.0), 1.01) and (v.dot(v) - 1.0).abs() <= 1e-14
}

pub spec fn is_within(a: Vec3<F64>, b: Vec3<F64>, most: F64) -> Bool {
  (a.x - b.x).abs() <= most and (a.y - b.y).abs() <= most and (a.z - b.z).abs() <= most
}

pub spec fn to_sun(sun: SunPosition) -> Direction { ray(sun.azimuth, sun.elevation) }

pub spec fn front(pose: Pose) -> Direction { ray(pose.azimuth, pose.elevation) }

pub spec fn ray(azimuth: F64, elevation: F64) -> Direction {
  opaque
  level = elevation.to_radians().cos()
  east = azimuth.to_radians().sin() * level
  north = azimuth.to_radians().cos() * level
  vec3(east, north, elevation.to_radians().sin())
}

// The law of reflection.
pub spec fn beam(sun: Direction, normal: Direction) -> Direction {
  normal * (2.0 * sun.dot(normal)) - sun
}

// The sun is in front of the mirror, and along each axis its beam is within 1 mm of the receiver
// for each kilometer that it travels.
pub spec fn lights(pose: Pose, sun: SunPosition, receiver: Direction) -> Bool {
  to_sun(sun).dot(front(pose)) > 0.0 and is_within(beam(to_sun(sun), front(pose)), receiver, 1e-6)
}

// The tower is a line straight down from the receiver. As `share` goes from 0 to 1, this points at
// every part of it in turn, from the receiver to straight down.
pub spec fn tower_point(receiver: Direction, share: F64) -> Vec3<F64> {
  top = receiver * (1.0 - share)
  vec3(top.x, top.y, top.z - share)
}

// The beam is 15° from the point. The numbers are that angle's cosine, and room for rounding.
pub spec fn is_apart(light: Direction, point: Vec3<F64>) -> Bool {
  light.dot(point) <= 0.965927 * point.length() + 1e-6
}

pub spec fn misses_tower(light: Direction, receiver: Direction) -> Bool {
  every share: F64 {
    if 0.0 <= share <= 1.0 { is_apart(light, tower_point(receiver, share)) }
  }
}

// This sun is 1° behind the mirror, or else its beam misses the tower.
pub spec fn is_clear_of(sun: Direction, normal: Direction, receiver: Direction) -> Bool {
  sun.dot(normal) <= -0.017452406437283512 or misses_tower(beam(sun, normal), receiver)
}

pub spec fn is_clear_of_any_sun(normal: Direction, receiver: Direction) -> Bool {
  every sun: Direction {
    if is_unit(sun) and sun.dot(normal) >= 0.0 { misses_tower(beam(sun, normal), receiver) }
  }
}

// Sines and cosines aren't proved, so this takes it as given that `ray` is one unit long.
pub spec fn spares_tower(pose: Pose, light: Light, receiver: Direction) -> Bool {
  opaque
  not is_unit(front(pose)) or match light {
    :dark => true
    :from(sun) => not is_unit(sun) or is_clear_of(sun, front(pose), receiver)
    :unknown => is_clear_of_any_sun(front(pose), receiver)
  }
}

// Neither end of the tower is in front of the mirror by more than `slack`, which is a sine.
pub spec fn has_back_to_tower(normal: Direction, receiver: Direction, slack: F64) -> Bool {
  normal.dot(receiver) <= slack and -normal.z <= slack
}

// If any parking pose has its back to the tower, so does this one, less rounding. This too takes it
// as given that `ray` is one unit long, and that no sine is over 1.
pub spec fn turns_away_if_it_can(pose: Pose, limits: Limits, receiver: Direction) -> Bool {
  opaque
  not is_unit(front(pose))
    or has_back_to_tower(front(pose), receiver, 1e-9)
    or every rank in 0..81 {
      rival = front(parking_pose(limits, rank))
      not (is_unit(rival) and rival.z <= 1.0 and has_back_to_tower(rival, receiver, 0.0))
    }
}

// The sun counts until it's 3° below the horizon. Without a time and a site, it could be anywhere.
pub spec fn light_of(sun_now: SunPosition?) -> Light {
  sun = sun_now else return :unknown
  if sun.elevation < -3.0 { :dark } else { :from(to_sun(sun)) }
}

const elevations = [90.0, 70.0, 110.0, 45.0, 135.0, 20.0, 160.0, 0.0, 180.0]
const swings = [0.0, 45.0, -45.0, 90.0, -90.0, 135.0, -135.0, 180.0, -180.0]

// The 81 parking poses in NOTES.md, best first.
pub spec fn parking_pose(limits: Limits, rank: Int) -> Pose {
  opaque
  (turn, tilt) = (limits.azimuth, limits.elevation)
  (swing, elevation) = (swings[rank.floor_mod(9)], elevations[(rank / 9).floor_mod(9)])
  Pose {
    azimuth: ((turn.min + turn.max) / 2.0 + swing).clamp(turn.min, turn.max),
    elevation: elevation.clamp(tilt.min, tilt.max),
  }
}

// The sun and the receiver are within 2° of being opposite. The number is twice the sine of 1°.
pub spec fn is_grazing(sun: Direction, receiver: Direction) -> Bool {
  (sun + receiver).length() < 0.034904812874567024
}

pub spec fn halfway(a: Direction, b: Direction) -> Direction { (a + b) / (a + b).length() }

pub spec fn upright_pose(normal: Direction) -> Pose {
  opaque
  Pose {
    azimuth: normal.x.atan2(normal.y).to_degrees(),
    elevation: normal.z.atan2(normal.xy().length()).to_degrees(),
  }
}

// The upright pose that sends the sun's light to the receiver.
pub spec fn aiming_pose(sun: SunPosition, receiver: Direction) -> Pose {
  upright_pose(halfway(to_sun(sun), receiver))
}

pub spec fn is_reachable(pose: Pose, limits: Limits) -> Bool {
  limits.azimuth.min <= pose.azimuth <= limits.azimuth.max
    and limits.elevation.min <= pose.elevation <= limits.elevation.max
}

pub spec fn turned(pose: Pose, turns: Int) -> Pose {
  Pose { ..pose, azimuth: pose.azimuth + 360.0 * F64(turns) }
}

pub spec fn tipped(pose: Pose) -> Pose {
  Pose { azimuth: pose.azimuth + 180.0, elevation: 180.0 - pose.elevation }
}

pub spec fn is_turn_of(pose: Pose, wanted: Pose) -> Bool {
  any turns in -3..=3 { pose == turned(wanted, turns) }
}

pub spec fn can_turn_to(wanted: Pose, limits: Limits) -> Bool {
  any turns in -3..=3 { is_reachable(turned(wanted, turns), limits) }
}

// Those two look no further than three turns, since more would leave any valid travel.
pub proof fn three_turns_are_enough(wanted: Pose, limits: Limits, turns: i32) {
  require are_good_limits(limits), -180.0 <= wanted.azimuth <= 360.0

  claim if is_reachable(turned(wanted, turns), limits) { -3 <= turns <= 3 }
}

pub spec fn faces_like(pose: Pose, wanted: Pose) -> Bool {
  is_turn_of(pose, wanted) or is_turn_of(pose, tipped(wanted))
}

pub spec fn can_face(wanted: Pose, limits: Limits) -> Bool {
  can_turn_to(wanted, limits) or can_turn_to(tipped(wanted), limits)
}

// Of the ways to face like `wanted`, it's upright if it can be, and winds the motor up the least.
pub spec fn is_best_fit(pose: Pose, wanted: Pose, limits: Limits, bearing: F64) -> Bool {
  if can_turn_to(wanted, limits) {
    is_nearest_turn(pose, wanted, limits, bearing)
  } else {
    is_nearest_turn(pose, tipped(wanted), limits, bearing + 180.0)
  }
}

// No other turn is nearer to the bearing, taken on its own turn that's nearest the middle of
// travel.
pub spec fn is_nearest_turn(pose: Pose, wanted: Pose, limits: Limits, bearing: F64) -> Bool {
  middle = (limits.azimuth.min + limits.azimuth.max) / 2.0
  home = bearing + 360.0 * ((middle - bearing) / 360.0).round()
  is_turn_of(pose, wanted) and every turns in -3..=3 {
    not is_reachable(turned(wanted, turns), limits)
      or not ((turned(wanted, turns).azimuth - home).abs() < (pose.azimuth - home).abs())
  }
}

// Returns the first reason to park that the input gives, if any.
pub spec fn input_fault(
  unix_seconds: Int,
  site: Site,
  mirror: Position,
  receiver: Position,
  limits: Limits,
) -> Reason? {
  if not are_good_limits(limits) { return :bad_limits }
  if not are_good_positions(mirror, receiver) { return :bad_position }
  if not is_good_site(site) { return :bad_site }
  if is_before_2020(unix_seconds) or not is_good_time(unix_seconds) { return :bad_time }
  none
}

// Returns the first reason to park a mirror whose input is good, if any.
pub spec fn obstacle(sun: SunPosition, receiver: Direction, limits: Limits) -> Reason? {
  if sun.elevation <= 0.0 { return :sun_down }
  if not (sun.elevation >= 2.0) { return :sun_too_low }
  if is_grazing(to_sun(sun), receiver) { return :grazing_light }
  if not can_face(aiming_pose(sun, receiver), limits) { return :out_of_reach }
  none
}

// The aim's own angles miss the receiver, which would take a fault in the trigonometry.
pub spec fn is_aim_faulty(sun: SunPosition, receiver: Direction) -> Bool {
  any pose: Pose {
    faces_like(pose, aiming_pose(sun, receiver)) and not lights(pose, sun, receiver)
  }
}

// The meters along the ground from the mirror to the tower's axis.
spec fn range(mirror: Position, receiver: Position) -> F64 { gap(mirror, receiver).xy().length() }

pub spec fn is_good_tower(tower: Tower, mirror: Position, receiver: Position) -> Bool {
  tower.radius > 0.0
    and range(mirror, receiver) > 4.0 * tower.radius
    and tower.foot.abs() <= 100e3
    and tower.foot <= tower.top <= receiver.up
}

// The line to the receiver is no higher than the tower's top, either at its wall or at its axis.
pub spec fn hides_receiver(tower: Tower, mirror: Position, receiver: Position) -> Bool {
  at_wall = receiver.up - gap(mirror, receiver).z * (tower.radius / range(mirror, receiver))
  at_wall <= tower.top or receiver.up <= tower.top
}

// The angle is within its travel, or no more than `most` past one end of it.
pub spec fn is_near_travel(angle: F64, travel: Travel, most: F64) -> Bool {
  travel.min - angle <= most and travel.max - angle >= -most
}

// Each motor stays where it is, or goes back to the limit that it's past.
pub spec fn resting_pose(angles: Pose, limits: Limits) -> Pose {
  Pose {
    azimuth: resting_angle(angles.azimuth, limits.azimuth),
    elevation: resting_angle(angles.elevation, limits.elevation),
  }
}

pub spec fn resting_angle(angle: F64, travel: Travel) -> F64 {
  if angle > travel.max { travel.max } else if angle < travel.min { travel.min } else { angle }
}

// A motor may have coasted 0.1° past its travel, if it can be back within the tick.
pub spec fn are_good_motors(motors: Motors, seconds: F64, limits: Limits) -> Bool {
  is_near_travel(motors.angles.azimuth, limits.azimuth, 0.1)
    and is_near_travel(motors.angles.elevation, limits.elevation, 0.1)
    and is_within_speed(resting_pose(motors.angles, limits), motors, seconds)
    and 0.01 <= motors.azimuth_speed <= 10.0
    and 0.01 <= motors.elevation_speed <= 10.0
}

pub spec fn is_within_speed(step: Pose, motors: Motors, seconds: F64) -> Bool {
  (step.azimuth - motors.angles.azimuth).abs() <= motors.azimuth_speed * seconds
    and (step.elevation - motors.angles.elevation).abs() <= motors.elevation_speed * seconds
}

// Returns the first reason to park that steering's own input gives, if any.
pub spec fn steering_fault(
  mirror: Position,
  receiver: Position,
  limits: Limits,
  motors: Motors,
  tick_seconds: Int,
  tower: Tower,
) -> Reason? {
  if not is_good_tower(tower, mirror, receiver) { return :bad_tower }
  if not (1 <= tick_seconds <= 60 and are_good_motors(motors, F64(tick_seconds), limits)) {
    return :bad_motors
  }

  none
}
