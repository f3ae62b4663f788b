import random
import vectors { vec3 }
import ./fixtures { limits, whole_sky }
import ./optics { toward }

const face_up = Pose { azimuth: 180.0, elevation: 90.0 }

// Returns the least angle in degrees from the beam to points all down the tower, by trying each.
fn degrees_from_tower(pose: Pose, sun: Direction, receiver: Direction) -> F64 {
  beam = optics.reflection(sun, pose.normal()) else return 180.0
  var least = 180.0
  for step in 0..300 {
    point = receiver - vec3(0.0, 0.0, F64(step) / 100.0)
    least = min(least, beam.cross(point).length().atan2(beam.dot(point)).to_degrees())
  }

  least
}

// The same, for a tower with no foot, by sweeping from the receiver to straight down.
fn degrees_from_whole_tower(pose: Pose, sun: Direction, receiver: Direction) -> F64 {
  beam = optics.reflection(sun, pose.normal()) else return 180.0
  degrees_to_nearest_part(beam, receiver)
}

fn degrees_to_nearest_part(direction: Direction, receiver: Direction) -> F64 {
  (bearing, top) = (optics.azimuth_of(receiver), optics.elevation_of(receiver))
  var nearest = -1.0
  for step in 0..=180 {
    nearest = max(nearest, direction.dot(toward(bearing, top - (top + 90.0) * F64(step) / 180.0)))
  }

  nearest.acos().to_degrees()
}

test "a mirror parks face up, or as nearly as it can" {
  south = toward(180.0, 20.0)
  expect choose(whole_sky, each(Light.dark, Light.from(toward(180.0, 60.0))), south)
    == (face_up, true)
  expect stow(limits((-100.0, 40.0), (5.0, 80.0))) == Pose { azimuth: -30.0, elevation: 80.0 }
}

test "it tilts away if lying flat would light the receiver, or the tower under it" {
  (sun, receiver) = (toward(90.0, each(30.0, 10.0)), toward(270.0, 30.0))
  expect degrees_from_tower(face_up, sun, receiver) < 1.0

  (pose, is_clear) = choose(whole_sky, :from(sun), receiver)
  expect is_clear and degrees_from_tower(pose, sun, receiver) >= 15.0
}

test "the sun counts until it's 1° behind the mirror" {
  receiver = toward(270.0, 10.0)
  expect choose(whole_sky, :from(toward(90.0, -1.01)), receiver) == (face_up, true)

  (pose, is_clear) = choose(whole_sky, :from(toward(90.0, -0.99)), receiver)
  expect is_clear and pose != face_up
}

test "a receiver that's straight overhead is avoided too" {
  overhead = vec3(0.0, 0.0, 1.0)
  expect choose(whole_sky, :from(overhead), overhead) == (Pose { ..face_up, elevation: 70.0 }, true)
}

test "when the sun could be anywhere, the mirror turns its back on the tower" {
  receiver = toward(180.0, 20.0)
  (pose, is_clear) = choose(whole_sky, :unknown, receiver)
  expect is_clear and pose == Pose { azimuth: 360.0, elevation: 45.0 }

  // With less travel it stands edge-on to the tower, or lies flat if that shows less of its face.
  expect choose(limits((90.0, 270.0), (0.0, 90.0)), :unknown, receiver)
    == (Pose { azimuth: 270.0, elevation: 0.0 }, false)
  expect choose(limits((120.0, 240.0), (0.0, 90.0)), :unknown, receiver) == (face_up, false)
}

test "a mirror that can't turn tips over backward, as little as it can" {
  (height, elevation) = each((0.0, 110.0), (20.0, 135.0), (50.0, 160.0))
  expect choose(limits((180.0, 180.0), (0.0, 180.0)), :unknown, toward(180.0, height))
    == (Pose { azimuth: 180.0, elevation }, true)
}

test "as a last resort, it tips all the way over to hide from the sun" {
  (sun, receiver) = (toward(180.0, 80.0), toward(0.0, 20.0))
  expect choose(limits((180.0, 180.0), (160.0, 180.0)), :from(sun), receiver)
    == (Pose { azimuth: 180.0, elevation: 180.0 }, true)
}

test "tipping a little way back is better than standing nearly upright" {
  (sun, receiver) = (toward(90.0, 60.0), toward(270.0, 60.0))
  expect choose(limits((270.0, 270.0), (0.0, 180.0)), :from(sun), receiver)
    == (Pose { azimuth: 270.0, elevation: 110.0 }, true)
}

test "a mirror that can barely move does its best, and says that it isn't enough" {
  stuck = limits((90.0, 90.0), (86.0, 90.0))
  (pose, is_clear) = choose(stuck, :from(toward(90.0, 30.0)), toward(270.0, 30.0))
  expect not is_clear and pose.elevation == 86.0
}

// Poses often tie: a flat mirror is the same at any azimuth, and tilting straight at the tower
// moves the beam along it and not away. If rounding chose among them, the motors would never rest.
test "a sun that has barely moved doesn't change the parking pose" {
  var rng = random.new(11), unclear = 0
  for round in 0..10_000 {
    (bearing, height) = (rng.float() * 360.0, rng.float() * 85.0)
    receiver = toward(bearing, height)
    (azimuth, elevation) = (bearing + 165.0 + rng.float() * 30.0, rng.float() * (height + 5.0))

    middle = if round % 2 == 0 { bearing } else { rng.float() * 360.0 }
    swing = if round % 3 == 0 { 0.0 } else { rng.float() * 45.0 }
    tilt = (30.0 + rng.float() * 60.0, 90.0 + F64(rng.below(2)) * rng.float() * 30.0)
    travel = limits((middle - swing, middle + swing), tilt)

    before = choose(travel, :from(toward(azimuth, elevation)), receiver)
    expect choose(travel, :from(toward(azimuth + 1e-7, elevation + 1e-7)), receiver) == before
    if not before.1 { unclear += 1 }
  }

  expect unclear > 1000
}

test "a beam that's called clear is 15° from every part of the tower" {
  var rng = random.new(2), moved = 0
  for round in 0..4000 {
    sun = toward(rng.float() * 360.0, rng.float() * 90.0)
    receiver = toward(rng.float() * 360.0, rng.float() * 110.0 - 20.0)
    start = rng.float() * 360.0
    travel = limits((start, start + rng.float() * 360.0), (0.0, 10.0 + rng.float() * 170.0))

    (pose, is_clear) = choose(travel, if round % 2 == 0 { :from(sun) } else { :unknown }, receiver)
    if not is_clear { continue }
    expect degrees_from_tower(pose, sun, receiver) >= 15.0 - 1e-9
    if pose != stow(travel) { moved += 1 }
  }

  expect moved > 500
}

// A mirror that's stuck has one pose, so this shows the check alone, and that it isn't too wary.
test "a beam that's over 15° from the tower is called clear" {
  var rng = random.new(9), near_misses = 0
  for _ in 0..4000 {
    sun = toward(rng.float() * 360.0, rng.float() * 90.0)
    receiver = toward(rng.float() * 360.0, rng.float() * 170.0 - 85.0)
    pose = Pose { azimuth: rng.float() * 360.0, elevation: rng.float() * 270.0 - 90.0 }
    if -0.0175 < sun.dot(pose.normal()) <= 0.0 { continue }  // Only the sun's edge may light it.

    stuck = limits((pose.azimuth, pose.azimuth), (pose.elevation, pose.elevation))
    degrees = degrees_from_whole_tower(pose, sun, receiver)
    if (degrees - 15.0).abs() < 0.05 { continue }
    expect choose(stuck, :from(sun), receiver) == (pose, degrees > 15.0)
    if 15.0 < degrees < 16.0 { near_misses += 1 }
  }

  expect near_misses > 10
}

test "when the sun could be anywhere, the whole tower has to be 15° behind the mirror" {
  (elevation, height, is_clear) =
    each((45.0, 29.9, true), (45.0, 30.1, false), (15.1, 0.0, true), (14.9, 0.0, false))
  stuck = limits((0.0, 0.0), (elevation, elevation))
  expect choose(stuck, :unknown, toward(180.0, height)).1 == is_clear
}

// If the sun could be anywhere, the most light that the tower can get depends on how squarely the
// mirror faces it.
fn safety(pose: Pose, light: Light, receiver: Direction) -> F64 {
  :from(sun) = light else return degrees_to_nearest_part(pose.normal(), receiver)

  // The sun counts until it's 1° behind the mirror.
  if sun.dot(pose.normal()).asin().to_degrees() <= -1.0 { return 180.0 }
  degrees_to_nearest_part(optics.mirrored(sun, pose.normal()), receiver)
}

// The claims rank poses by `closeness`, so this ranks them without it.
test "if no pose is clear, none is safer than the one that's given" {
  var rng = random.new(12), unclear = 0
  for round in 0..600 {
    (bearing, height) = (rng.float() * 360.0, rng.float() * 105.0 - 20.0)
    receiver = toward(bearing, height)
    sun = toward(bearing + 165.0 + rng.float() * 30.0, 2.0 + rng.float() * (height.abs() + 3.0))
    light: Light = if round % 2 == 0 { :from(sun) } else { :unknown }

    reach = if light is :unknown { 1.0 } else { 0.15 }
    start = rng.float() * 360.0
    travel = limits(
      (start, start + rng.float() * 360.0 * reach),
      (90.0 - rng.float() * 110.0 * reach, 90.0 + F64(rng.below(2)) * rng.float() * 30.0 * reach),
    )

    (pose, is_clear) = choose(travel, light, receiver)
    if is_clear { continue }

    // The sweep's steps are under 1° apart, so it may be out by half of that.
    given = safety(pose, light, receiver)
    for elevation in elevations {
      for swing in swings {
        expect safety(nearest_pose(travel, swing, elevation), light, receiver) < given + 0.5
      }
    }

    unclear += 1
  }

  expect unclear > 300
}

test "a mirror that can turn a quarter circle and tilt fully always finds a clear pose" {
  var rng = random.new(3)
  for _ in 0..20_000 {
    sun = toward(rng.float() * 360.0, rng.float() * 90.0)
    receiver = toward(rng.float() * 360.0, rng.float() * 90.0)
    expect choose(limits((0.0, 90.0), (0.0, 90.0)), :from(sun), receiver).1
  }
}
