// The tower as steering knows it, which is a solid cylinder, and how near a beam comes to it.

import vectors { Vec2, Vec3, vec2, vec3 }
import ./optics { Direction, Position }
import ./rules

// A solid upright cylinder under the receiver, in meters. `foot` and `top` are heights, like a
// position's `up`.
pub data Tower { radius: F64, foot: F64, top: F64 }

pub fn Tower.is_valid(self, mirror: Position, receiver: Position) -> Bool {
  claim result == rules.is_good_tower(self, mirror, receiver)

  0.0 < 4.0 * @radius < to_axis(mirror, receiver).length()
    and @foot.abs() <= optics.max_coordinate
    and @foot <= @top <= receiver.up
}

// Returns whether a valid tower meets the line from the mirror to the receiver's center.
pub fn Tower.is_in_the_way(self, mirror: Position, receiver: Position) -> Bool {
  claim result == rules.hides_receiver(self, mirror, receiver)

  // The line ends above the tower, so it's enough to know how low it gets within the tower's wall.
  share_inside = @radius / to_axis(mirror, receiver).length()
  receiver.up <= @top or receiver.up - (receiver.up - mirror.up) * share_inside <= @top
}

fn to_axis(mirror: Position, receiver: Position) -> Vec2<F64> {
  vec2(receiver.east - mirror.east, receiver.north - mirror.north)
}

// A tower as one mirror sees it. Its vectors have x toward the tower's axis, y to one side and z
// up, and its lengths are in units of the distance to that axis.
pub type Outline {
  bearing: Vec2<F64>,
  radius: F64,
  foot: F64,
  top: F64,

  // The outward unit normals of three planes through the mirror that just touch the tower.
  beside: Vec3<F64>,
  over: Vec3<F64>,
  under: Vec3<F64>,
}

// The tower has to be valid.
pub fn Outline.new(tower: Tower, mirror: Position, receiver: Position) -> Outline {
  distance = to_axis(mirror, receiver).length()
  radius = tower.radius / distance
  (foot, top) = ((tower.foot - mirror.up) / distance, (tower.top - mirror.up) / distance)
  (near, far) = (1.0 - radius, 1.0 + radius)
  Outline {
    bearing: to_axis(mirror, receiver) / distance,
    radius,
    foot,
    top,
    beside: vec3(-radius, (near * far).sqrt(), 0.0),
    over: vec3(-top, 0.0, if top > 0.0 { near } else { far }).normalize_or_zero(),
    under: vec3(foot, 0.0, if foot > 0.0 { -far } else { -near }).normalize_or_zero(),
  }
}

// Returns an angle in radians that the beam is at least that far from the tower. It's positive
// just when the beam misses, and near the tower it's over half of the true angle.
//
// A beam is at least as far from the tower as it is from any plane that has the tower behind it.
pub fn Outline.room(self, beam: Direction) -> F64 {
  ray = vec3(beam.xy().dot(@bearing), beam.xy().cross(@bearing).abs(), beam.z)

  // The first of these is for the upright plane that has the whole tower ahead of it.
  flat = max(max(-ray.x, ray.dot(@beside)), max(ray.dot(@over), ray.dot(@under)))
  max(flat, max(@past_rim(ray, @top, 1.0), @past_rim(ray, @foot, -1.0)))
}

// Returns how far the ray is beyond the plane that touches a rim where the ray passes it, or 0 if
// that plane cuts the tower. `outward` is 1 for the top's rim and -1 for the foot's.
fn Outline.past_rim(self, ray: Vec3<F64>, height: F64, outward: F64) -> F64 {
  // This points from the rim's center to where the ray reaches its height.
  sign = if height < 0.0 { -1.0 } else { 1.0 }
  offset = vec2(ray.x * height - ray.z, ray.y * height) * sign
  length = offset.length()
  if not (length > 1e-100) { return 0.0 }

  spoke = offset / length
  normal = Vec3.of(spoke * height.abs(), -sign * (spoke.x + @radius))
  if normal.z * outward > 0.0 { ray.dot(normal) / normal.length() } else { 0.0 }
}
