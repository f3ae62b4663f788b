// Tries the rules in NOTES.md on plants all over the world. The sun comes from the reference, and
// the rays are traced here, so that a mistake in the library's own geometry can't hide itself.

import random { Rng }
import vectors { Vec3, vec3 }
import /draws { uniform }
import /fixtures { nevada, receiver }
import /heliostat { Command, aim, first_aim_time }
import /mount { Limits, Pose, Travel }
import /optics { Position }
import /reference
import /sun { Site, first_time }

// All that aiming is told, but for the limits.
data Setting { time: Int, site: Site, mirror: Position, receiver: Position }

// Some of the mirrors are on slopes above the receiver.
fn any_position(edit rng: Rng, reach: F64) -> Position {
  Position {
    east: uniform(edit rng, -reach, reach),
    north: uniform(edit rng, -reach, reach),
    up: uniform(edit rng, 0.0, 250.0),
  }
}

fn any_setting(edit rng: Rng) -> Setting {
  Setting {
    time: first_aim_time + rng.below(29_220) * 86_400 + rng.below(86_400),
    site: Site {
      latitude: uniform(edit rng, -90.0, 90.0),
      longitude: uniform(edit rng, -180.0, 180.0),
    },
    mirror: any_position(edit rng, if rng.below(2) == 0 { 100.0 } else { 1500.0 }),
    receiver: any_position(edit rng, 50.0),
  }
}

fn any_travel_within(edit rng: Rng, low: F64, high: F64) -> Travel {
  (a, b) = (uniform(edit rng, low, high), uniform(edit rng, low, high))
  Travel { min: min(a, b), max: max(a, b) }
}

fn any_limits(edit rng: Rng) -> Limits {
  Limits {
    azimuth: any_travel_within(edit rng, -720.0, 720.0),
    elevation: any_travel_within(edit rng, -90.0, 180.0),
  }
}

const unlimited = Limits {
  azimuth: Travel { min: 0.0, max: 360.0 },
  elevation: Travel { min: -90.0, max: 90.0 },
}

fn Setting.command(self, limits: Limits) -> Command {
  aim(@time, @site, @mirror, @receiver, limits)
}

fn Setting.sun(self) -> (F64, F64) { reference.sun(@time, @site.latitude, @site.longitude) }

// These vectors are north, east and down, unlike the library's.
fn ray(angles: (F64, F64)) -> Vec3<F64> {
  (azimuth, zenith) = (angles.0.to_radians(), (90.0 - angles.1).to_radians())
  vec3(zenith.sin() * azimuth.cos(), zenith.sin() * azimuth.sin(), -zenith.cos())
}

fn degrees_between(a: Vec3<F64>, b: Vec3<F64>) -> F64 {
  a.cross(b).length().atan2(a.dot(b)).to_degrees()
}

// Returns the line from the mirror to the tower, `depth` meters under the receiver.
fn Setting.to_tower(self, depth: F64) -> Vec3<F64> {
  vec3(
    @receiver.north - @mirror.north,
    @receiver.east - @mirror.east,
    @mirror.up - @receiver.up + depth,
  )
}

// Returns the degrees by which the beam misses that point, or 180 if the mirror's front is unlit.
fn Setting.miss(self, pose: Pose, depth: F64) -> F64 { @miss_from(@sun(), pose, depth) }

fn Setting.miss_from(self, source: (F64, F64), pose: Pose, depth: F64) -> F64 {
  (falling, normal) = (-ray(source), ray((pose.azimuth, pose.elevation)))
  if falling.dot(normal) >= 0.0 { return 180.0 }
  degrees_between(falling - normal * (2.0 * falling.dot(normal)), @to_tower(depth))
}

fn can_face(limits: Limits, azimuth: F64, elevation: F64) -> Bool {
  limits.elevation.min <= elevation <= limits.elevation.max
    and (azimuth - limits.azimuth.min).floor_mod(360.0) <= limits.azimuth.max - limits.azimuth.min
}

test "a mirror that's on target lights the receiver, in either hemisphere and any season" {
  var rng = random.new(4), tracked = Map<(Bool, Int), Int>()
  for _ in 0..60_000 {
    setting = any_setting(edit rng)
    :track(pose) = setting.command(any_limits(edit rng)) else continue
    expect setting.sun().1 > 1.988 and setting.miss(pose, 0.0) < 0.012

    month = (setting.time - first_aim_time) / 2_629_746 % 12
    tracked.increment((setting.site.latitude > 0.0, month))
  }

  expect tracked.size == 24 and tracked.all((_, count) => count > 100)
}

test "with free motors, only a low or grazing sun parks a mirror" {
  var rng = random.new(5)
  for _ in 0..60_000 {
    setting = any_setting(edit rng)
    :park(park) = setting.command(unlimited) else continue
    expect match park.reason {
      :sun_down => setting.sun().1 < 0.012
      :sun_too_low => -0.012 < setting.sun().1 < 2.012
      :grazing_light => degrees_between(ray(setting.sun()), setting.to_tower(0.0)) > 177.988
      else => false
    }
  }
}

test "limits park a mirror exactly when it can't face the right way" {
  var rng = random.new(6)
  for _ in 0..60_000 {
    (setting, limits) = (any_setting(edit rng), any_limits(edit rng))
    :track(wanted) = setting.command(unlimited) else continue
    can_reach = can_face(limits, wanted.azimuth, wanted.elevation)
      or can_face(limits, wanted.azimuth - 180.0, 180.0 - wanted.elevation)

    match setting.command(limits) {
      :track(_) => expect can_reach
      :park(park) => expect park.reason == :out_of_reach and not can_reach
    }
  }
}

test "a parked mirror that's called clear doesn't light the tower, even if the clock is lost" {
  var rng = random.new(7), checked = 0
  for _ in 0..20_000 {
    (setting, limits) = (any_setting(edit rng), any_limits(edit rng))
    if setting.sun().1 < -0.5 { continue }

    for told in [setting, Setting { ..setting, time: 0 }] {
      :park(park) = told.command(limits) else continue
      if not park.is_beam_clear { continue }
      pose = park.pose else panic("the limits are valid")
      for depth in [0.0, 10.0, 50.0, 100.0, 250.0] { expect setting.miss(pose, depth) > 14.98 }
      checked += 1
    }
  }

  expect checked > 5000
}

// A clock that has reset runs on from 2000, so it may say any time in the years that follow.
test "a clock that says 2000 to 2019 is treated like one that was never set" {
  var rng = random.new(11), called_clear = 0
  for _ in 0..20_000 {
    (setting, limits) = (any_setting(edit rng), any_limits(edit rng))
    told = Setting { ..setting, time: first_time + rng.below(7305 * 86_400) }
    expect told.command(limits) == Setting { ..setting, time: 0 }.command(limits)

    :park(park) = told.command(limits) else panic("it should park")
    expect park.reason == :bad_time
    if not park.is_beam_clear { continue }

    // The light comes from the real sun, and not from the one that the clock implies.
    pose = park.pose else panic("the limits are valid")
    for depth in [0.0, 10.0, 50.0, 100.0, 250.0] { expect setting.miss(pose, depth) > 14.98 }
    called_clear += 1
  }

  expect called_clear > 5000
}

// So close in, no pose has all of the tower 15° behind it. Lying flat would light the receiver.
test "a mirror at the foot of the tower turns its back on it when the clock is lost" {
  setting = Setting {
    time: 1_813_607_478,  // Solar noon on 2027-06-21.
    site: nevada,
    mirror: Position { east: 0.0, north: -40.0, up: 0.0 },
    receiver,
  }

  :park(park) = Setting { ..setting, time: 0 }.command(unlimited) else panic("it should park")
  pose = park.pose else panic("the limits are valid")
  expect setting.miss(pose, 0.0) > 15.0
  expect pose == Pose { azimuth: 180.0, elevation: 0.0 } and not park.is_beam_clear
}

// The sun is 0.53° wide, so its upper edge lights a flat mirror while its middle is still down.
test "at sunrise, a parked mirror that's called clear doesn't light the tower with the sun's edge" {
  var checked = 0
  for second in 0..1800 by 10 {
    setting = Setting {
      time: 1_805_521_800 + second,  // From 2027-03-20 05:50 UTC.
      site: Site { latitude: 0.0, longitude: 0.0 },
      mirror: Position { east: 900.0, north: 0.0, up: 3.0 },
      receiver,
    }

    edge = (setting.sun().0, setting.sun().1 + 0.26)
    :park(park) = setting.command(unlimited) else continue
    if edge.1 <= 0.0 { continue }

    pose = park.pose else panic("the limits are valid")
    expect park.is_beam_clear and setting.miss_from(edge, pose, 147.0) > 14.7
    if setting.sun().1 < 0.0 { checked += 1 }
  }

  expect checked >= 5
}

test "one wild number among good ones never gives a false aim" (wild: F64, field: u8, seed: u16) {
  var rng = random.new(seed), setting = any_setting(edit rng), limits = unlimited
  match field % 8 {
    0 => setting.site.latitude = wild
    1 => setting.site.longitude = wild
    2 => setting.mirror.east = wild
    3 => setting.receiver.up = wild
    4 => limits.azimuth.min = wild
    5 => limits.azimuth.max = wild
    6 => limits.elevation.min = wild
    else => limits.elevation.max = wild
  }

  match setting.command(limits) {
    :track(pose) => expect setting.miss(pose, 0.0) < 0.012
    :park(park) => expect park.reason != :failed_check
  }
}
