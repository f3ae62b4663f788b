// Shows that a pose whose closeness is small enough keeps its beam off every point of the tower,
// and that with the sun unknown, the pose that scores best turns away from the tower if any does.
// The small numbers are room for rounding.

part of parking

// The cosine of 15°, rounded up.
const limit = 0.965927

spec fn is_small(v: Vec2<F64>) -> Bool { v.x.abs() <= 2.0 and v.y.abs() <= 2.0 }

spec fn is_nearly_unit(v: Direction) -> Bool {
  is_within(v, vec3(0.0, 0.0, 0.0), 1.01) and (v.dot(v) - 1.0).abs() <= 1e-12
}

proof fn clear_of_sun(sun: Direction, normal: Direction, receiver: Direction) {
  spec beam = rules.beam(sun, normal)
  spec are_units = is_unit(sun) and is_unit(normal) and is_unit(receiver)
  claim if are_units and beam_closeness(beam, receiver) <= max_closeness {
    rules.misses_tower(beam, receiver)
  }

  if are_units and beam_closeness(beam, receiver) <= max_closeness {
    beam_is_unit(sun, normal)
    prove every share: F64 {
      if 0.0 <= share <= 1.0 { rules.is_apart(beam, rules.tower_point(receiver, share)) }
    } by {
      beam_misses(beam, receiver, share)
    }
  }
}

proof fn clear_of_any_sun(normal: Direction, receiver: Direction) {
  spec is_behind =
    is_unit(normal) and is_unit(receiver) and front_closeness(normal, receiver) <= max_closeness
  claim if is_behind { rules.is_clear_of_any_sun(normal, receiver) }

  if is_behind {
    prove every sun: Direction {
      if is_unit(sun) and sun.dot(normal) >= 0.0 {
        rules.misses_tower(rules.beam(sun, normal), receiver)
      }
    } by {
      beam = rules.beam(sun, normal)
      beam_is_unit(sun, normal)
      beam_leaves_as_steeply(sun, normal)
      prove every share: F64 {
        if 0.0 <= share <= 1.0 { rules.is_apart(beam, rules.tower_point(receiver, share)) }
      } by {
        front_misses(beam, normal, receiver, share)
      }
    }
  }
}

// With the sun unknown, a closeness of 1 divides the poses that have their back to the tower from
// those that don't.
proof fn back_is_nearer(normal: Direction, receiver: Direction) {
  require is_unit(normal), is_unit(receiver)

  spec near = front_closeness(normal, receiver)
  claim if normal.z <= 1.0 and rules.has_back_to_tower(normal, receiver, 0.0) { near <= 1.0 }
  claim if not rules.has_back_to_tower(normal, receiver, 1e-9) { near >= 1.0 + 1e-10 }

  ahead = max(normal.dot(receiver), -normal.z)
  prove -1.1 <= ahead <= 3.1
  if ahead <= 0.0 {
    prove if normal.z <= 1.0 { 0.0 <= ahead * ahead <= 1.0 }
  } else {
    prove not beam_closeness(normal, receiver).is_nan()
    prove max(ahead, beam_closeness(normal, receiver)) >= ahead
  }
}

proof fn pose_is_ranked(pose: Pose, receiver: Direction) {
  spec normal = rules.front(pose)
  spec near = closeness(pose, :unknown, receiver)
  claim if is_unit(normal) and is_unit(receiver) {
    (not (normal.z <= 1.0 and rules.has_back_to_tower(normal, receiver, 0.0)) or near <= 1.0)
      and (rules.has_back_to_tower(normal, receiver, 1e-9) or near >= 1.0 + 1e-10)
  }

  if is_unit(normal) and is_unit(receiver) { back_is_nearer(normal, receiver) }
}

proof fn clear_turns_away(pose: Pose, limits: Limits, receiver: Direction) {
  claim if is_unit(receiver) and is_clear(pose, :unknown, receiver) {
    rules.turns_away_if_it_can(pose, limits, receiver)
  }

  pose_is_ranked(pose, receiver)
}

proof fn best_turns_away(best: Pose, limits: Limits, receiver: Direction) {
  spec is_searched = is_unit(receiver) and is_best_so_far(best, 81, limits, :unknown, receiver)
  claim if is_searched { rules.turns_away_if_it_can(best, limits, receiver) }

  normal = rules.front(best)
  if is_searched and is_unit(normal) and not rules.has_back_to_tower(normal, receiver, 1e-9) {
    pose_is_ranked(best, receiver)
    prove closeness(best, :unknown, receiver) - min_gain > 1.0
    prove every rank in 0..81 {
      rival = rules.front(rules.parking_pose(limits, rank))
      not (is_unit(rival) and rival.z <= 1.0 and rules.has_back_to_tower(rival, receiver, 0.0))
    } by {
      other = rules.parking_pose(limits, rank)
      pose_is_ranked(other, receiver)
      prove not (closeness(other, :unknown, receiver) <= 1.0)
    }
  }
}

proof fn beam_leaves_as_steeply(sun: Direction, normal: Direction) {
  require is_unit(sun), is_unit(normal)

  claim rules.beam(sun, normal).dot(normal) >= sun.dot(normal) - 1e-12

  (beam, along) = (rules.beam(sun, normal), sun.dot(normal))
  stretch = along * (normal.dot(normal) - 1.0)
  prove stretch.abs() <= 1e-13
  prove (beam.dot(normal) - along - 2.0 * stretch).abs() <= 1e-13
  prove (beam.dot(normal) - along).abs() <= 5e-13
}

proof fn beam_is_unit(sun: Direction, normal: Direction) {
  require is_unit(sun), is_unit(normal)

  claim is_nearly_unit(rules.beam(sun, normal))

  (beam, along) = (rules.beam(sun, normal), sun.dot(normal))
  stretch = along * along * (normal.dot(normal) - 1.0)
  prove stretch.abs() <= 1.2e-13
  prove (beam.dot(beam) - sun.dot(sun) - 4.0 * stretch).abs() <= 4e-13
  prove (beam.dot(beam) - 1.0).abs() <= 1e-12
  prove is_within(beam, vec3(0.0, 0.0, 0.0), 8.0)
  parts_are_short(beam)
}

proof fn parts_are_short(v: Direction) {
  require is_within(v, vec3(0.0, 0.0, 0.0), 8.0), v.dot(v) <= 1.001

  claim is_within(v, vec3(0.0, 0.0, 0.0), 1.01)
}

// The beam is split into its part in the upright plane through the tower, and a part across that
// plane, which brings it no nearer to any point of the tower.
proof fn beam_misses(beam: Direction, receiver: Direction, share: F64) {
  require is_nearly_unit(beam), is_unit(receiver), 0.0 <= share <= 1.0
  require beam_closeness(beam, receiver) <= max_closeness

  claim rules.is_apart(beam, rules.tower_point(receiver, share))

  top = vec2(receiver.xy().length(), receiver.z)
  prove 0.0 <= top.x <= 1.5 and (top.dot(top) - 1.0).abs() <= 1e-13

  forward = beam.xy().dot(receiver.xy().normalize_or_zero())
  if top.x >= 1e-7 {
    prove (forward * top.x - beam.xy().dot(receiver.xy())).abs() <= 1e-13
    prove forward.abs() <= 2.1
    flat = vec2(forward, beam.z)
    prove (flat.dot(top) - beam.dot(receiver)).abs() <= 1e-12
    misses_in_plane(flat, top, share)
    misses_in_space(beam, receiver, flat, share)
  } else {
    // The tower is so nearly overhead or underfoot that it has no bearing to speak of.
    flat = vec2(0.0, beam.z)
    prove receiver.x.abs() <= 1.1e-7 and receiver.y.abs() <= 1.1e-7
    prove (flat.dot(top) - beam.dot(receiver)).abs() <= 3e-7
    prove if (forward * forward + beam.z * beam.z).sqrt() <= max_closeness {
      flat.length() <= limit
    }

    misses_in_plane(flat, top, share)
    misses_in_space(beam, receiver, flat, share)
  }
}

// This is `rules.tower_point` in that plane, where x is forward and y is up.
spec fn flat_point(top: Vec2<F64>, share: F64) -> Vec2<F64> {
  vec2(top.x * (1.0 - share), top.y * (1.0 - share) - share)
}

proof fn misses_in_space(beam: Direction, receiver: Direction, flat: Vec2<F64>, share: F64) {
  spec top = vec2(receiver.xy().length(), receiver.z)

  require is_nearly_unit(beam), is_unit(receiver), is_small(flat), 0.0 <= share <= 1.0
  require flat.y == beam.z, (flat.dot(top) - beam.dot(receiver)).abs() <= 3e-7
  require flat.dot(flat_point(top, share)) <= limit * flat_point(top, share).length() + 4e-7

  claim rules.is_apart(beam, rules.tower_point(receiver, share))

  point = rules.tower_point(receiver, share)
  prove beam.dot(point) <= flat.dot(flat_point(top, share)) + 3.1e-7
  prove flat_point(top, share).length() <= point.length() + 2e-7
}

proof fn misses_in_plane(beam: Vec2<F64>, top: Vec2<F64>, share: F64) {
  require is_small(beam), 0.0 <= share <= 1.0
  require 0.0 <= top.x <= 1.5, top.y.abs() <= 1.01, (top.dot(top) - 1.0).abs() <= 1e-13

  spec is_over_top = top.x >= 1e-7 and top.cross(beam) >= 0.0
  spec misses_ends = beam.dot(top) <= limit and -beam.y <= limit

  require beam.length() <= limit or (misses_ends and (beam.x <= 0.0 or is_over_top))

  claim beam.dot(flat_point(top, share)) <= limit * flat_point(top, share).length() + 4e-7

  point = flat_point(top, share)
  prove is_small(point) and point.x >= 0.0
  prove top.cross(point) <= 1e-13
  if beam.length() <= limit {
    // The beam is 15° from the whole plane.
    dot_is_bounded(beam, point)
    product_grows(beam.length(), limit, point.length())
  } else if beam.x <= 0.0 and (beam.y <= 0.0 or point.y <= 0.0) {
    // It leaves away from the tower, and is no nearer to this point than to straight down.
    prove point.y.abs() <= point.length() + 1e-7
    product_is_limited(-beam.y, -point.y, point.length())
  } else if beam.x <= 0.0 {
    prove top.y >= 0.0
    prove top.dot(point) >= -2e-8
    prove top.cross(beam) >= -1e-13
    passes_over(beam, top, point)
  } else if top.y <= 0.0 {
    prove top.dot(point) >= -2e-8
    passes_over(beam, top, point)
  } else {
    prove beam.y >= -1e-8
    prove beam.dot(top) >= -2e-8
    passes_over(beam, top, point)
  }
}

// A beam that passes over the receiver is no nearer to a point under it.
proof fn passes_over(beam: Vec2<F64>, top: Vec2<F64>, point: Vec2<F64>) {
  require is_small(beam), is_small(top), is_small(point), (top.dot(top) - 1.0).abs() <= 1e-13
  require top.cross(beam) >= -1e-13, top.cross(point) <= 1e-13, beam.dot(top) <= limit
  require beam.dot(top) >= -2e-8 or top.dot(point) >= -2e-8

  claim beam.dot(point) <= limit * point.length() + 4e-7

  (along, across) = (beam.dot(top) * top.dot(point), top.cross(beam) * top.cross(point))
  prove (beam.dot(point) * top.dot(top) - along - across).abs() <= 1e-12
  prove across <= 1e-11
  prove (beam.dot(point) * top.dot(top) - beam.dot(point)).abs() <= 1e-11
  dot_is_bounded(top, point)
  prove (top.length() - 1.0).abs() <= 1e-12
  prove top.dot(point) <= point.length() + 1.1e-7
  product_is_limited(beam.dot(top), top.dot(point), point.length())
}

proof fn dot_is_bounded(a: Vec2<F64>, b: Vec2<F64>) {
  require is_small(a), is_small(b)

  claim a.dot(b) <= a.length() * b.length() + 1e-7
}

proof fn product_is_limited(a: F64, b: F64, length: F64) {
  require -9.0 <= a <= limit, -9.0 <= b <= length + 1.1e-7, 0.0 <= length <= 3.0
  require a >= -2e-8 or b >= -2e-8

  claim a * b <= limit * length + 3e-7
}

proof fn product_grows(a: F64, most: F64, b: F64) {
  require -9.0 <= a <= most <= 9.0, 0.0 <= b <= 9.0

  claim a * b <= most * b + 1e-12
}

// The tower is 15° behind the mirror's plane, and the beam leaves by the front.
proof fn front_misses(beam: Direction, normal: Direction, receiver: Direction, share: F64) {
  require is_nearly_unit(beam), is_unit(normal), is_unit(receiver), 0.0 <= share <= 1.0
  require beam.dot(normal) >= -2e-12, front_closeness(normal, receiver) <= max_closeness

  claim rules.is_apart(beam, rules.tower_point(receiver, share))

  ahead = max(normal.dot(receiver), -normal.z)
  prove -3.1 <= ahead < 0.0
  prove ahead <= -0.258819

  point = rules.tower_point(receiver, share)
  product_grows(normal.dot(receiver), -0.258819, 1.0 - share)
  product_grows(-normal.z, -0.258819, share)
  prove normal.dot(point) <= -0.258818
  prove receiver.z >= -1.0 - 1e-13
  prove point.dot(point) <= 1.0 + 1e-12
  prove is_within(point, vec3(0.0, 0.0, 0.0), 2.1)
  parts_are_short(point)
  misses_behind(beam, normal, point)
}

proof fn misses_behind(beam: Direction, normal: Direction, point: Direction) {
  require is_nearly_unit(beam), is_unit(normal), is_within(point, vec3(0.0, 0.0, 0.0), 1.01)
  require beam.dot(normal) >= -2e-12, normal.dot(point) <= -0.258818
  require point.dot(point) <= 1.0 + 1e-12

  claim rules.is_apart(beam, point)

  // Only the part of the point that lies in the mirror's plane can be near the beam.
  depth = normal.dot(point)
  flat = point - normal * depth
  prove (beam.dot(point) - beam.dot(flat) - beam.dot(normal) * depth).abs() <= 1e-12
  prove beam.dot(normal) * depth <= 1e-11
  stretch = depth * depth * (normal.dot(normal) - 1.0)
  prove stretch.abs() <= 2e-13
  prove (flat.dot(flat) + depth * depth - stretch - point.dot(point)).abs() <= 1e-12
  prove (flat.dot(flat) + depth * depth - point.dot(point)).abs() <= 2e-12
  prove depth * depth >= 0.0669867
  prove flat.dot(flat) <= 0.933014 * point.dot(point)
  prove flat.length() <= limit * point.length() + 1e-7
  prove is_within(flat, vec3(0.0, 0.0, 0.0), 8.0)
  parts_are_short(flat)
  shadow_is_shorter(beam, flat)
  prove beam.dot(point) <= beam.dot(flat) + 1e-10
  prove beam.dot(point) <= flat.length() + 4e-7
  prove 0.0 <= point.length() <= 2.0 and 0.0 <= flat.length() <= 2.0
  gaps_add_up(beam.dot(point), flat.length(), point.length())
}

proof fn shadow_is_shorter(unit: Direction, v: Direction) {
  require is_nearly_unit(unit), is_within(v, vec3(0.0, 0.0, 0.0), 1.01)

  claim unit.dot(v) <= v.length() + 3e-7

  prove unit.dot(v) <= unit.length() * v.length() + 2e-7
}

proof fn gaps_add_up(a: F64, b: F64, length: F64) {
  require 0.0 <= b <= 2.0, 0.0 <= length <= 2.0, a <= b + 4e-7, b <= limit * length + 1e-7

  claim a <= limit * length + 1e-6
}
