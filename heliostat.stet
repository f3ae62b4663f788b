// Aims the mirrors of a solar tower plant. The firmware owns the clock and the motors.

part steering

import ./cylinder { Outline, Tower }
import ./mount { Limits, Motors, Pose }
import ./optics { Direction, Position }
import ./parking { Light }
import ./planner { Planner }
import ./rules { is_reachable }
import ./sun { Site, SunPosition, sun_position }
import ./sweep { Scene }

// A panic would stop the firmware with its mirror wherever it was. For the same reason, no export
// has a `require` or a ranged parameter, and bad input is answered by parking.
must not panic

// What to do with the mirror. It's on target once its motors are at the angles in `track`.
// `park` comes first, so that a command which C has only zeroed doesn't say to track.
pub type Command = park(Parking) | track(Pose)

pub data Parking {
  reason: Reason,
  // Where to send the motors. It's absent only for bad_limits, when no angle is known to be safe.
  pose: Pose?,
  // False if the library can't make sure that the parked mirror's light stays off the tower.
  is_beam_clear: Bool,
}

// Why to park. If several of these apply, the first is given, except that bad_tower and bad_motors
// rank just after bad_time. Only `steer` gives the last three.
pub type Reason =
  | bad_limits     // They're backward, out of range or not numbers.
  | bad_position   // One is out of range or not a number, or the two are the same.
  | bad_site       // The latitude or the longitude is out of range or not a number.
  | bad_time       // It's outside the years 2020 to 2099.
  | sun_down       // The middle of the sun isn't above the horizon.
  | sun_too_low    // It's under 2° high, where the air bends its light unpredictably.
  | grazing_light  // The mirror would have to be within 1° of edge-on to the sun.
  | out_of_reach   // The aim is beyond the motors' travel.
  // The angles didn't lead back to the receiver, which would be a fault in the library.
  | failed_check
  | bad_tower         // It's out of range or not a number, or the mirror is within four radii.
  | bad_motors        // Their angles, their speeds or the tick are out of range or not numbers.
  | tower_in_the_way  // The line from the mirror to the receiver's center meets the tower.

// The start of 2020, which is the earliest time that `aim` believes. A clock that was never set
// usually says 1970, and one whose battery has failed often starts again from 2000.
export const first_aim_time = 1_577_836_800

// The lowest that the sun can be tracked, in degrees.
const min_elevation = 2.0

// The sun is surely hidden once it's this low, even from high ground and through unusual air.
const dark_elevation = -3.0

// How far rounding may move the beam, along each axis, for each meter that it travels.
const max_drift = 1e-6

// Returns the motor angles that put the mirror's light on the receiver, or an instruction to park.
// The time is UTC, in seconds since 1970. Any input is safe to pass.
export fn aim(
  unix_seconds: Int,
  site: Site,
  mirror: Position,
  receiver: Position,
  limits: Limits,
) -> Command {
  spec sun_now = if rules.is_before_2020(unix_seconds) {
    none
  } else {
    sun_position(unix_seconds, site)
  }

  spec line = rules.line(mirror, receiver)

  // **On target.** The angles that are given send the light to the receiver.
  claim if result is :track(pose) { sun_now is some(sun) and rules.lights(pose, sun, line) }

  // **Sun down.** A mirror never tracks a sun that's down or low.
  claim if result is :track(_) { sun_now is some(sun) and sun.elevation >= 2.0 }

  // **Travel.** No answer sends a motor past a limit, and there's a pose if the limits make sense.
  claim match result {
    :track(pose) => rules.are_good_limits(limits) and is_reachable(pose, limits)
    :park(park) => if park.pose is some(pose) {
      is_reachable(pose, limits)
    } else {
      not rules.are_good_limits(limits)
    }
  }

  // **No unwinding.** It tips over only if it has to, and takes the turn nearest the receiver.
  claim if result is :track(pose) and sun_now is some(sun) {
    rules.is_best_fit(pose, rules.aiming_pose(sun, line), limits, rules.upright_pose(line).azimuth)
  }

  // **Parked light.** A beam that's called clear was judged by the library's sun, or for any sun,
  // and is 15° from every part of the tower.
  claim if result is :park(park) and park.is_beam_clear {
    park.pose is some(pose)
      and rules.are_good_positions(mirror, receiver)
      and parking.is_clear(pose, rules.light_of(sun_now), line)
      and rules.spares_tower(pose, rules.light_of(sun_now), line)
  }

  // **Parking pose.** It's the best one of the fixed set, or the usual one if there's no tower.
  claim if result is :park(park) and park.pose is some(pose) {
    if rules.are_good_positions(mirror, receiver) {
      parking.is_best(pose, park.is_beam_clear, limits, rules.light_of(sun_now), line)
    } else {
      identical(pose, rules.parking_pose(limits, 0))
    }
  }

  // **Lost sun.** If the sun could be anywhere, a mirror that can turn its back on the tower does.
  claim if sun_now is none and rules.are_good_positions(mirror, receiver) {
    if result is :park(park) and park.pose is some(pose) {
      rules.turns_away_if_it_can(pose, limits, line)
    }
  }

  // **Reset clock.** Before 2020 the real sun could be anywhere, so nothing may rely on one.
  claim if rules.is_before_2020(unix_seconds) {
    result is :park(park)
      and (not park.is_beam_clear
        or park.pose is some(pose) and rules.spares_tower(pose, :unknown, line))
  }

  // **First reason.** If there's any reason to park, the mirror parks and the first one is given.
  spec due = rules.input_fault(unix_seconds, site, mirror, receiver, limits)
    else if sun_now is some(sun) { rules.obstacle(sun, line, limits) } else { none }
  claim if due is some(reason) { result is :park(park) and park.reason == reason }

  // **No needless parking.** Otherwise it tracks, unless the right angles really fail their check.
  claim if due is none and result is :park(park) {
    park.reason == :failed_check and sun_now is some(sun) and rules.is_aim_faulty(sun, line)
  }

  claim terminates

  view = view_from(unix_seconds, site, mirror, receiver, limits) catch refused {
    return :park(refused)
  }

  pose = tracking_pose(view.sun, view.target, limits) catch reason {
    return :park(park(reason, light_of(view.sun), view.target, limits))
  }

  :track(pose)
}

// The sun and the direction of the receiver, as one mirror sees them.
data View { sun: SunPosition, target: Direction }

// Fails with how to park if any of this input is bad. As a call, it would add about 1% to `aim`.
inline fn view_from(
  unix_seconds: Int,
  site: Site,
  mirror: Position,
  receiver: Position,
  limits: Limits,
) -> View fails Parking {
  if not limits.is_valid() {
    fail Parking { reason: :bad_limits, pose: none, is_beam_clear: false }
  }

  target = optics.between(mirror, receiver)
    else fail Parking { reason: :bad_position, pose: parking.stow(limits), is_beam_clear: false }

  believed = if unix_seconds >= first_aim_time { sun_position(unix_seconds, site) } else { none }
  sun = believed
    else fail park(if site.is_valid() { :bad_time } else { :bad_site }, :unknown, target, limits)

  View { sun, target }
}

pub fn tracking_pose(sun: SunPosition, target: Direction, limits: Limits) -> Pose fails Reason {
  claim if succeeds {
    rules.lights(result, sun, target) and is_reachable(result, limits)
  }

  spec bearing = rules.upright_pose(target).azimuth
  claim if succeeds {
    rules.is_best_fit(result, rules.aiming_pose(sun, target), limits, bearing)
  }

  claim match rules.obstacle(sun, target, limits) {
    some(due) => fails reason and reason == due
    none => succeeds or fails :failed_check and rules.is_aim_faulty(sun, target)
  }

  if sun.elevation <= 0.0 { fail :sun_down }
  if not (sun.elevation >= min_elevation) { fail :sun_too_low }

  normal = optics.facing(direction_of(sun), target) else fail :grazing_light
  wanted = Pose { azimuth: optics.azimuth_of(normal), elevation: optics.elevation_of(normal) }
  pose = mount.reach(wanted, limits, optics.azimuth_of(target)) else fail :out_of_reach

  // The trigonometry between a direction and its angles isn't proved, so it's checked each time.
  if not is_on_target(pose, sun, target) { fail :failed_check }
  pose
}

fn is_on_target(pose: Pose, sun: SunPosition, target: Direction) -> Bool {
  claim result == rules.lights(pose, sun, target)

  beam = optics.reflection(direction_of(sun), pose.normal()) else return false
  drift = (beam - target).abs()
  prove identical(beam, rules.beam(rules.to_sun(sun), rules.front(pose)))
  proof is_a_number(rules.to_sun(sun), rules.front(pose), target)
  drift.x <= max_drift and drift.y <= max_drift and drift.z <= max_drift
}

// A NaN gets past the test for a sun that's behind the mirror, but then spoils the beam.
proof fn is_a_number(sun: Direction, normal: Direction, target: Direction) {
  claim if rules.is_within(rules.beam(sun, normal), target, 1e-6) { not sun.dot(normal).is_nan() }
}

fn direction_of(sun: SunPosition) -> Direction { optics.toward(sun.azimuth, sun.elevation) }

fn light_of(sun: SunPosition) -> Light {
  if sun.elevation < dark_elevation { :dark } else { :from(direction_of(sun)) }
}

fn park(reason: Reason, light: Light, target: Direction, limits: Limits) -> Parking {
  proved require rules.are_good_limits(limits)

  (pose, is_beam_clear) = parking.choose(limits, light, target)
  Parking { reason, pose, is_beam_clear }
}
