// A slow, plain model of light on the tower, which shares no geometry with the library.

import vectors { Vec3, vec3 }
import ./cylinder { Tower }
import ./mount { Motors, Pose }
import ./optics { Position }
import ./sun { Site, sun_position }

pub data Plant { mirror: Position, receiver: Position, tower: Tower }

// Returns the line from the mirror to a point on the tower's wall.
pub fn Plant.to_wall(self, around: F64, height: F64) -> Vec3<F64> {
  vec3(
    @receiver.east + @tower.radius * around.sin() - @mirror.east,
    @receiver.north + @tower.radius * around.cos() - @mirror.north,
    height - @mirror.up,
  )
}

// Follows the beam while it's between the heights of the foot and the top, to where it's nearest
// the axis.
pub fn Plant.is_lit_by(self, beam: Vec3<F64>) -> Bool {
  (a, b) = ((@tower.foot - @mirror.up) / beam.z, (@tower.top - @mirror.up) / beam.z)
  if max(a, b) < 0.0 { return false }

  (east, north) = (@receiver.east - @mirror.east, @receiver.north - @mirror.north)
  nearest = (east * beam.x + north * beam.y) / (beam.x * beam.x + beam.y * beam.y)
  length = min(max(nearest, max(min(a, b), 0.0)), max(a, b))
  (beam.x * length - east).hypot(beam.y * length - north) <= @tower.radius
}

// Returns the degrees between a beam and the tower. It tries 720 upright lines on the wall, so it
// may be a little over.
pub fn Plant.degrees_from(self, beam: Vec3<F64>) -> F64 {
  if @is_lit_by(beam) { return 0.0 }

  var least = 180.0
  for line in 0..720 {
    around = (F64(line) / 2.0).to_radians()
    (foot, top) = (@to_wall(around, @tower.foot), @to_wall(around, @tower.top))
    nearest = beam.z * top.xy().length_squared() / beam.xy().dot(top.xy())
    for point in [foot, top, Vec3.of(top.xy(), nearest.clamp(foot.z, top.z))] {
      least = min(least, beam.cross(point).length().atan2(beam.dot(point)).to_degrees())
    }
  }

  least
}

fn ray(azimuth: F64, elevation: F64) -> Vec3<F64> {
  (around, zenith) = (azimuth.to_radians(), (90.0 - elevation).to_radians())
  vec3(zenith.sin() * around.sin(), zenith.sin() * around.cos(), zenith.cos())
}

fn to_sun(time: Int, site: Site) -> Vec3<F64> {
  found = sun_position(time, site) else panic("the time and the site are in range")
  ray(found.azimuth, found.elevation)
}

// Returns the beam at each of `per_second` instants a second, from the start of a tick to its end,
// leaving out those with the sun behind the mirror or over 1° below the horizon. The sun goes
// straight from each second's place to the next's.
pub fn beams(
  time: Int,
  site: Site,
  motors: Motors,
  step: Pose,
  tick: Int,
  per_second: Int,
) -> List<Vec3<F64>> {
  var found = List<Vec3<F64>>()
  for second in 0..tick {
    (before, after) = (to_sun(time + second, site), to_sun(time + second + 1, site))
    for part in 0..=per_second {
      share = F64(part) / F64(per_second)
      (from, elapsed) = (motors.angles, F64(second) + share)
      (turn, tilt) = (motors.azimuth_speed * elapsed, motors.elevation_speed * elapsed)
      normal = ray(
        step.azimuth.clamp(from.azimuth - turn, from.azimuth + turn),
        step.elevation.clamp(from.elevation - tilt, from.elevation + tilt),
      )

      source = before.mix(after, share)
      facing = source.dot(normal)
      is_shining = source.z > -F64(1.0).to_radians().sin()
      if is_shining and facing > 0.0 { found.push(normal * (2.0 * facing) - source) }
    }
  }

  found
}
