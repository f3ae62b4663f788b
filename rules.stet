// The terms that the claims are written in. They come from README.md and NOTES.md, and none of them
// calls the library's code or uses its constants. Where one looks like that code, keep it a copy:
// if the two were merged, one slip would change both the answer and the claim that judges it.

import vectors { Vec3, vec3 }
import ./mount { Limits, Pose }
import ./optics { Direction, Position }
import ./sun { Site, SunPosition }

pub spec fn are_good_limits(limits: Limits) -> Bool {
  -720.0 <= limits.azimuth.min <= limits.azimuth.max <= 720.0
    and -90.0 <= limits.elevation.min <= limits.elevation.max <= 180.0
}

pub spec fn are_good_positions(mirror: Position, receiver: Position) -> Bool {
  is_on_site(mirror) and is_on_site(receiver) and gap(mirror, receiver).length() >= 0.001
}

spec fn is_on_site(point: Position) -> Bool {
  point.east.abs() <= 100e3 and point.north.abs() <= 100e3 and point.up.abs() <= 100e3
}

pub spec fn is_good_site(site: Site) -> Bool {
  site.latitude.abs() <= 90.0 and site.longitude.abs() <= 180.0
}

// The years 2000 to 2099 begin 10,957 days after 1970 does, and last for 36,525 days.
pub spec fn is_good_time(unix_seconds: Int) -> Bool {
  10_957 * 86_400 <= unix_seconds < (10_957 + 36_525) * 86_400
}

// Returns the meters east, north and up from one point to another.
pub spec fn gap(from: Position, to: Position) -> Vec3<F64> {
  vec3(to.east - from.east, to.north - from.north, to.up - from.up)
}

pub spec fn line(from: Position, to: Position) -> Direction {
  gap(from, to) / gap(from, to).length()
}

pub spec fn is_unit(v: Direction) -> Bool {
  is_within(v, vec3(0.0, 0.0, 0.0), 1.01) and (v.dot(v) - 1.0).abs() <= 1e-14
}

pub spec fn is_within(a: Vec3<F64>, b: Vec3<F64>, most: F64) -> Bool {
  (a.x - b.x).abs() <= most and (a.y - b.y).abs() <= most and (a.z - b.z).abs() <= most
}

pub spec fn to_sun(sun: SunPosition) -> Direction { ray(sun.azimuth, sun.elevation) }

pub spec fn front(pose: Pose) -> Direction { ray(pose.azimuth, pose.elevation) }

pub spec fn ray(azimuth: F64, elevation: F64) -> Direction {
  opaque
  level = elevation.to_radians().cos()
  east = azimuth.to_radians().sin() * level
  north = azimuth.to_radians().cos() * level
  vec3(east, north, elevation.to_radians().sin())
}

// The law of reflection.
pub spec fn beam(sun: Direction, normal: Direction) -> Direction {
  normal * (2.0 * sun.dot(normal)) - sun
}

// The sun is in front of the mirror, and along each axis its beam is within 1 mm of the receiver
// for each kilometer that it travels.
pub spec fn lights(pose: Pose, sun: SunPosition, receiver: Direction) -> Bool {
  to_sun(sun).dot(front(pose)) > 0.0 and is_within(beam(to_sun(sun), front(pose)), receiver, 1e-6)
}
