// Tries steering on random plants, with motors of every speed and ticks of every length.

import random { Rng }
import /cylinder { Tower }
import /draws { any_plant, any_scale, uniform }
import /fixtures { receiver }
import /heliostat { first_aim_time }
import /mount { Limits, Motors, Pose, Travel }
import /optics { Position }
import /sun { Site, sun_position }
import /tracer { Plant }
import ./rig { Rig }

const two_turns = Limits {
  azimuth: Travel { min: -360.0, max: 360.0 },
  elevation: Travel { min: -90.0, max: 90.0 },
}

fn any_travel_around(edit rng: Rng, angle: F64, low: F64, high: F64) -> Travel {
  (below, above) = (any_scale(edit rng, 0.01, 1000.0), any_scale(edit rng, 0.01, 1000.0))
  Travel { min: max(angle - below, low), max: min(angle + above, high) }
}

// Returns a mirror that has the sun high enough for the next hour, and its beam on or near the
// tower.
fn any_rig(edit rng: Rng, plant: Plant, slowest: F64) -> Rig {
  loop {
    time = first_aim_time + rng.below(29_000) * 86_400 + rng.below(86_400)
    site = Site { latitude: uniform(edit rng, -90.0, 90.0), longitude: 0.0 }
    if not (sun_position(time, site) is some(now) and now.elevation > 20.0) { continue }

    spread = 3.0 * plant.tower.radius
    spot = Position {
      east: plant.receiver.east + uniform(edit rng, -spread, spread),
      north: plant.receiver.north + uniform(edit rng, -spread, spread),
      up: uniform(edit rng, plant.tower.foot - spread, plant.tower.top + spread),
    }

    :track(angles) = heliostat.aim(time, site, plant.mirror, spot, two_turns) else continue
    motors = Motors {
      angles,
      azimuth_speed: any_scale(edit rng, slowest, 10.0),
      elevation_speed: any_scale(edit rng, slowest, 10.0),
    }

    return Rig {
      time,
      site,
      plant,
      limits: two_turns,
      motors,
      tick: [1, 2, 5, 13, 60][rng.below(5)],
    }
  }
}

// `advance` checks each step's travel and speed, its state, and that a clear one misses the tower.
test "every step keeps its promises, whatever the tower and however tight the travel" {
  var rng = random.new(21), clear = 0, unclear = 0
  for _ in 0..300 {
    var rig = any_rig(edit rng, any_plant(edit rng), 0.01)
    rig.limits = Limits {
      azimuth: any_travel_around(edit rng, rig.motors.angles.azimuth, -720.0, 720.0),
      elevation: any_travel_around(edit rng, rig.motors.angles.elevation, -90.0, 180.0),
    }

    for _ in 0..8 {
      if rig.advance(20).is_clear { clear += 1 } else { unclear += 1 }
    }
  }

  expect clear > 1000 and unclear > 100
}

// Returns travel that the angle is just past, and whose ends may be equal.
fn overrun_travel(edit rng: Rng, angle: F64, past: F64, low: F64, high: F64) -> Travel {
  length = [0.0, any_scale(edit rng, 0.01, 1000.0)][rng.below(2)]
  if rng.below(2) == 0 and angle - past >= low {
    Travel { min: max(angle - past - length, low), max: angle - past }
  } else {
    Travel { min: angle + past, max: min(angle + past + length, high) }
  }
}

test "a motor that has coasted keeps the same promises, if it's near and quick enough to get back" {
  var rng = random.new(23), clear = 0, unclear = 0, too_far = 0, too_slow = 0
  for _ in 0..2000 {
    var rig = any_rig(edit rng, any_plant(edit rng), 0.01)
    (angles, which) = (rig.motors.angles, rng.below(3))
    turn = if which == 0 { 0.0 } else { uniform(edit rng, 0.0, 0.12) }
    tilt = if which == 1 { 0.0 } else { uniform(edit rng, 0.0, 0.12) }
    rig.limits = Limits {
      azimuth: overrun_travel(edit rng, angles.azimuth, turn, -720.0, 720.0),
      elevation: overrun_travel(edit rng, angles.elevation, tilt, -90.0, 180.0),
    }

    is_far = max(turn, tilt) > 0.1
    seconds_back = max(turn / rig.motors.azimuth_speed, tilt / rig.motors.elevation_speed)
    if is_far or seconds_back > F64(rig.tick) {
      expect rig.steer().reason == :bad_motors and rig.steer().step is none
      if is_far { too_far += 1 } else { too_slow += 1 }
      continue
    }

    // The goal and the reason don't depend on where the motors are.
    var settled = copy rig
    answer = rig.advance(20)
    settled.motors.angles = rig.motors.angles
    expect answer.goal == settled.steer().goal and answer.reason == settled.steer().reason
    if answer.is_clear { clear += 1 } else { unclear += 1 }
  }

  expect clear > 500 and unclear > 100 and too_far > 100 and too_slow > 100
}

// The receiver is high enough above the tower that a minute's drift can't bring the beam down to
// it.
fn any_open_plant(edit rng: Rng) -> Plant {
  (range, around) = (uniform(edit rng, 150.0, 1500.0), uniform(edit rng, 0.0, 6.3))
  Plant {
    mirror: Position { east: range * around.sin(), north: range * around.cos(), up: 3.0 },
    receiver,
    tower: Tower { radius: any_scale(edit rng, 1.0, 20.0), foot: 0.0, top: 120.0 },
  }
}

test "with free motors, a beam gets off the tower, stays off, and reaches the receiver" {
  var rng = random.new(22), began_lit = 0
  for _ in 0..300 {
    var rig = any_rig(edit rng, any_open_plant(edit rng), 0.25)
    start = rig.time
    var answer = rig.advance(20)
    if not answer.is_clear { began_lit += 1 }

    // The widest tower is 15° across, and the slowest beam moves by 0.5° a second or a little less.
    while not answer.is_clear {
      expect rig.time - start <= 30 + rig.tick
      answer = rig.advance(20)
    }

    while answer.state != :on_target {
      expect rig.time - start < 1800
      answer = rig.advance(20)
      expect answer.is_clear
    }
  }

  expect began_lit > 50
}

test "one wild number among good ones never gives a bad step" (wild: F64, field: u8, seed: u16) {
  var rng = random.new(seed), rig = any_rig(edit rng, any_open_plant(edit rng), 0.01)
  match field % 9 {
    0 => rig.motors.angles.azimuth = wild
    1 => rig.motors.angles.elevation = wild
    2 => rig.motors.azimuth_speed = wild
    3 => rig.motors.elevation_speed = wild
    4 => rig.plant.tower.radius = wild
    5 => rig.plant.tower.foot = wild
    6 => rig.plant.tower.top = wild
    7 => rig.plant.mirror.up = wild
    else => rig.plant.receiver.east = wild
  }

  if rig.steer().step is not none { _ = rig.advance(20) }
}
