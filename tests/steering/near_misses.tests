// What becomes of a mirror whose beam would only just miss the tower at its goal, or wouldn't.

import /fixtures { pose }
import /heliostat { Parking, Steering }
import /mount { Travel }
import /optics { Position }
import ../rig { Rig, fenced_in, is_near, lying_flat, parked_at, usual_rig }

// A mirror that's due north of the tower, on the night before the usual day.
fn north_of_tower(meters: F64) -> Rig {
  lying_flat(1_829_377_800, 0.0, meters, Travel { min: 0.0, max: 360.0 })
}

test "a mirror that can't see over the tower parks, though aiming tells it to track" {
  var rig = usual_rig(180.0, 90.0)
  rig.plant.mirror.north = 150.0
  flat = pose(180.0, 90.0)
  parked = Steering {
    state: :parked,
    step: flat,
    goal: flat,
    reason: :tower_in_the_way,
    is_clear: true,
  }

  expect rig.steer() == parked
  expect rig.aim() is :track(aimed) and is_near(aimed, 180.0, 36.39)

  rig.time += 12 * 3600
  expect rig.steer() == Steering { ..parked, reason: :sun_down }
}

test "a mirror that's just too near to see over the rim parks whenever aiming says to track" {
  var rig = north_of_tower(182.0), ticks_to_track = 0
  for _ in 0..24 * 3600 / rig.tick {
    should_track = rig.aim() is :track(_)
    answer = rig.advance(5)
    expect answer.is_clear and (answer.reason == :tower_in_the_way) == should_track
    if should_track { ticks_to_track += 1 }
  }

  expect F64(ticks_to_track * rig.tick) > 8.9 * 3600.0
}

test "a mirror whose aim only just clears the rim is held all day, with no reason and no alarm" {
  var rig = north_of_tower(186.0)
  answers = rig.run_safely(24)
  expect answers.all(answer => answer.reason != :tower_in_the_way and answer.state != :on_target)

  held = answers.count(answer => answer.state == :held and answer.reason is none)
  expect F64(held * rig.tick) > 8.9 * 3600.0
}

test "a mirror whose aim clears the rim by a little more is on target all day" {
  var rig = north_of_tower(192.0)
  answers = rig.run_safely(24)
  expect rig.hours_on_target(answers) > 8.9
}

test "a mirror that can just see over the tower is on target" {
  var rig = usual_rig(180.0, 29.4)
  rig.plant.mirror.north = 250.0
  expect rig.steer().state == :on_target and rig.steer().is_clear
}

// The sun is climbing, so the beam sinks by 0.15° in a minute. It has 0.04° above the tower's rim.
test "a mirror isn't sent to its target if the beam would drift onto the tower within the tick" {
  var rig = Rig { ..usual_rig(180.0, 90.0), tick: 60 }
  rig.time -= 3 * 3600
  rig.plant.mirror.north = 195.0
  answers = rig.run(600)
  expect answers.all(answer => answer.is_clear and answer.state == :held)
}

// From 45° above, the beam comes down to the roof 4 m past the receiver, which is inside the rim.
test "a mirror that looks steeply down on the receiver is held, since its beam goes on past it" {
  var rig = usual_rig(180.0, 0.0)
  rig.plant.mirror = Position { east: 0.0, north: 100.0, up: 250.0 }
  rig.limits.elevation.min = -90.0
  expect rig.run(120)
    .all(answer => answer.state == :held and answer.is_clear and answer.reason is none)

  rig.plant.mirror.up = 200.0
  expect rig.run(120).last()?.state == :on_target
}

test "steering calls a parked beam that's just beside the tower clear, though aiming doesn't" {
  var rig = fenced_in(180.5)
  rig.limits.azimuth = Travel { min: 180.5, max: 180.5 }
  stuck = pose(180.5, 20.0)
  expect rig.steer() == parked_at(stuck, :out_of_reach)
  expect rig.aim() == :park(Parking { reason: :out_of_reach, pose: stuck, is_beam_clear: false })
}
