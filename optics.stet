// The geometry of a beam. A direction is a unit vector whose x is east, y is north and z is up.

import vectors { Vec3, vec3 }
import ./rules { is_unit, is_within }

pub type Direction = Vec3<F64>

// A point in meters from the site's latitude and longitude, measured along true east, true north
// and the vertical there.
pub data Position { east: F64, north: F64, up: F64 }

// No plant is this wide. A larger number is probably on a map's grid, whose north isn't true north.
pub const max_coordinate = 100_000.0

// Two points that are closer than this, in meters, are taken to be the same.
const min_distance = 0.001

pub fn Position.is_valid(self) -> Bool {
  @east.abs() <= max_coordinate and @north.abs() <= max_coordinate and @up.abs() <= max_coordinate
}

// Returns the direction from one point to another, or none if either is invalid or they're the
// same.
pub fn between(from: Position, to: Position) -> Direction? {
  claim (result is not none) == rules.are_good_positions(from, to)
  claim if result is some(direction) {
    identical(direction, rules.line(from, to)) and is_unit(direction)
  }

  // Going that way for the distance between the points leads to the second one.
  spec gap = rules.gap(from, to)
  claim if result is some(direction) { is_within(direction * gap.length(), gap, 1e-9) }

  if not from.is_valid() or not to.is_valid() { return none }

  offset = vec3(to.east - from.east, to.north - from.north, to.up - from.up)
  distance = offset.length()
  if distance < min_distance { return none }
  offset / distance
}

// Returns the direction that's `azimuth` degrees clockwise from north, and `elevation` degrees up.
pub fn toward(azimuth: F64, elevation: F64) -> Direction {
  claim identical(result, rules.ray(azimuth, elevation))

  (around, up) = (azimuth.to_radians(), elevation.to_radians())
  vec3(around.sin() * up.cos(), around.cos() * up.cos(), up.sin())
}

// Returns a direction's azimuth, from -180 to 180 degrees.
pub fn azimuth_of(direction: Direction) -> F64 {
  claim identical(result, rules.upright_pose(direction).azimuth)

  direction.x.atan2(direction.y).to_degrees()
}

// Returns a direction's elevation, from -90 to 90 degrees.
pub fn elevation_of(direction: Direction) -> F64 {
  claim identical(result, rules.upright_pose(direction).elevation)

  direction.z.atan2(direction.xy().length()).to_degrees()
}

// The sine of 1°. Light that meets the mirror more shallowly than that can't be aimed, because the
// sun is half a degree wide and the mirror is nearly edge-on to it.
const min_glance = 0.017452406437283512

// Returns the way that a mirror has to face to send the sun's light to the receiver, which is
// halfway between the two. Returns none if they're so nearly opposite that the light would only
// graze it.
pub fn facing(sun: Direction, receiver: Direction) -> Direction? {
  claim (result is none) == rules.is_grazing(sun, receiver)
  claim if result is some(normal) { identical(normal, rules.halfway(sun, receiver)) }

  // The law of reflection sends the light to the receiver, whatever rounding does.
  claim if is_unit(sun) and is_unit(receiver) and result is some(normal) {
    is_within(rules.beam(sun, normal), receiver, 1e-9)
  }

  sum = sun + receiver
  length = sum.length()
  if length < 2.0 * min_glance { return none }

  normal = sum / length
  spec push = 2.0 * sun.dot(normal)
  prove if is_unit(sun) and is_unit(receiver) {
    0.03 <= length <= 4.0 and (push - length).abs() <= 1e-11
  }

  proof reflects_along_axis(sun.x, receiver.x, length, push)
  proof reflects_along_axis(sun.y, receiver.y, length, push)
  proof reflects_along_axis(sun.z, receiver.z, length, push)
  normal
}

// Reflection multiplies the normal by very nearly the length that it was divided by.
proof fn reflects_along_axis(sun: F64, receiver: F64, length: F64, push: F64) {
  claim if sun.abs() <= 1.01
      and receiver.abs() <= 1.01
      and 0.03 <= length <= 4.0
      and (push - length).abs() <= 1e-11 {
    ((sun + receiver) / length * push - sun - receiver).abs() <= 1e-9
  }
}

// Returns the way that light leaves a mirror which faces `normal`, or none if the sun is behind it.
pub fn reflection(sun: Direction, normal: Direction) -> Direction? {
  claim (result is none) == (sun.dot(normal) <= 0.0)
  claim if result is some(beam) { identical(beam, rules.beam(sun, normal)) }

  if sun.dot(normal) <= 0.0 { return none }
  mirrored(sun, normal)
}

// Applies the law of reflection, whichever side of the mirror the sun is on.
pub fn mirrored(sun: Direction, normal: Direction) -> Direction {
  claim identical(result, rules.beam(sun, normal))

  normal * (2.0 * sun.dot(normal)) - sun
}
