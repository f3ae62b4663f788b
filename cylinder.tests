import random { Rng }
import ./draws { any_plant, any_scale, uniform }
import ./fixtures { receiver, usual_tower }
import ./tracer { Plant }

fn north(meters: F64, up: F64) -> Position { Position { east: 0.0, north: meters, up } }

test "a tower is valid up to the ends of its ranges, and no further" {
  (mirror, nan) = (north(400.0, 3.0), F64.nan())
  expect Tower { ..usual_tower, radius: each(1e-300, 99.999) }.is_valid(mirror, receiver)
  expect Tower { ..usual_tower, foot: each(-100_000.0, 146.0) }.is_valid(mirror, receiver)
  expect Tower { ..usual_tower, top: 150.0 }.is_valid(mirror, receiver)

  expect not Tower { ..usual_tower, radius: each(0.0, -5.0, 100.0, nan) }.is_valid(mirror, receiver)
  expect not Tower { ..usual_tower, foot: each(-100_001.0, 146.1, nan) }.is_valid(mirror, receiver)
  expect not Tower { ..usual_tower, top: each(-0.1, 150.1, nan) }.is_valid(mirror, receiver)

  // Only the distance along the ground counts.
  expect not usual_tower.is_valid(north(20.0, -1000.0), receiver)
}

test "a tower is in the way of a mirror that's too near to see over its rim" {
  expect usual_tower.is_in_the_way(north(183.7, 3.0), receiver)
  expect not usual_tower.is_in_the_way(north(183.8, 3.0), receiver)

  // The line ends at the receiver, so what's beyond doesn't count.
  expect not usual_tower.is_in_the_way(north(50.0, 300.0), receiver)
  expect Tower { ..usual_tower, top: 150.0 }.is_in_the_way(north(400.0, each(3.0, 300.0)), receiver)
}

test "from below, a tower is in the way just when a beam at the receiver meets it" {
  var rng = random.new(1), blocked = 0
  for _ in 0..20_000 {
    plant = any_plant(edit rng)
    line = optics.between(plant.mirror, plant.receiver) else continue
    if line.z <= 0.0 { continue }

    expect plant.tower.is_in_the_way(plant.mirror, plant.receiver) == plant.is_lit_by(line)
    if plant.is_lit_by(line) { blocked += 1 }
  }

  expect blocked > 1000
}

// Returns a beam that's within about `spread` radians of the wall, and most often of a rim.
fn any_beam(edit rng: Rng, plant: Plant, spread: F64) -> Direction {
  (foot, top) = (plant.tower.foot, plant.tower.top)
  height = [foot, top, uniform(edit rng, foot, top)][rng.below(3)]
  aim = plant.to_wall(uniform(edit rng, 0.0, 6.3), height).normalize_or_zero()
  nudge = optics.toward(uniform(edit rng, 0.0, 360.0), uniform(edit rng, -90.0, 90.0))
  (aim + nudge * spread).normalize_or_zero()
}

test "a beam has room just when it misses the tower" {
  var rng = random.new(2), lit = 0
  for _ in 0..100_000 {
    plant = any_plant(edit rng)
    beam = any_beam(edit rng, plant, any_scale(edit rng, 1e-6, 10.0))
    room = Outline(plant.tower, plant.mirror, plant.receiver).room(beam)
    expect (room <= 0.0) == plant.is_lit_by(beam)
    if room <= 0.0 { lit += 1 }
  }

  expect 20_000 < lit < 80_000
}

test "the room is never more than the true angle, and is over 0.05° if that's 0.1°" {
  var rng = random.new(3), near = 0
  for _ in 0..6000 {
    plant = any_plant(edit rng)
    beam = any_beam(
      edit rng,
      plant,
      if rng.below(3) == 0 { any_scale(edit rng, 0.001, 10.0) } else { 0.003 },
    )
    room = Outline(plant.tower, plant.mirror, plant.receiver).room(beam).to_degrees()
    angle = plant.degrees_from(beam)
    expect room <= angle + 1e-9
    if angle >= 0.1 { expect room > 0.05 }
    if 0.1 <= angle <= 0.2 { near += 1 }
  }

  expect near > 500
}
