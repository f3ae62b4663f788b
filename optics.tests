import random

const origin = Position { east: 0.0, north: 0.0, up: 0.0 }
const straight_up = vec3(0.0, 0.0, 1.0)

fn is_same(a: Direction?, b: Direction) -> Bool {
  a is some(found) and (found - b).length() < 1e-12
}

test "azimuth runs clockwise from north, and elevation up from the horizon" {
  expect is_same(toward(0.0, 0.0), vec3(0.0, 1.0, 0.0))
  expect is_same(toward(90.0, 0.0), vec3(1.0, 0.0, 0.0))
  expect is_same(toward(123.0, 90.0), straight_up)
}

test "a direction's angles lead back to it" {
  direction = toward(F64(each(-4..=4)) * 50.0, F64(each(-3..=6)) * 30.0)
  expect is_same(toward(azimuth_of(direction), elevation_of(direction)), direction)
}

// The proofs about parked beams take this as given.
test "any angles within the motors' range give a direction that's one unit long" {
  var rng = random.new(8)
  for _ in 0..100_000 {
    direction = toward(rng.float() * 1440.0 - 720.0, rng.float() * 270.0 - 90.0)
    expect (direction.dot(direction) - 1.0).abs() <= 1e-15
  }
}

test "the direction between two points" {
  mirror = Position { east: 10.0, north: 40.0, up: 2.0 }
  receiver = Position { east: 10.0, north: 0.0, up: 32.0 }
  expect is_same(between(mirror, receiver), vec3(0.0, -0.8, 0.6))
  expect between(mirror, mirror) is none
}

test "there's no direction to or from a point that's out of range" {
  bad = each(100_001.0, -100_001.0, F64.nan(), F64.infinity())
  point = each(
    Position { ..origin, east: bad },
    Position { ..origin, north: bad },
    Position { ..origin, up: bad },
  )
  expect between(origin, point) is none and between(point, origin) is none
}

test "a mirror faces halfway between the sun and the receiver" {
  expect is_same(facing(straight_up, toward(180.0, 0.0)), toward(180.0, 45.0))
  expect is_same(facing(toward(90.0, 30.0), toward(270.0, 30.0)), straight_up)
  expect is_same(facing(toward(10.0, 20.0), toward(10.0, 20.0)), toward(10.0, 20.0))
}

test "light that would meet the mirror at under 1° can't be aimed" {
  sun = toward(90.0, 5.0)
  expect facing(sun, toward(270.0, each(-5.0, -3.01))) is none
  expect facing(sun, toward(270.0, -2.99)) is not none
}

test "light leaves the front of a mirror as steeply as it came, and the back reflects none" {
  expect is_same(reflection(toward(90.0, 30.0), straight_up), toward(270.0, 30.0))
  expect reflection(toward(90.0, -30.0), straight_up) is none
}
