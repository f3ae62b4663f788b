// A mirror gets to its goal, by a route that doesn't cross the tower, or is held.

import /fixtures { pose }
import /heliostat { Steering }
import /sun { last_time }
import /tracer
import ../rig { Rig, fenced_in, is_near, southwest, usual_rig }

test "a mirror that's within a step of its aim goes exactly there" {
  rig = usual_rig(180.0, 24.3)
  :track(aimed) = rig.aim() else panic("it should track")
  expect rig.steer()
    == Steering { state: :on_target, step: aimed, goal: aimed, reason: none, is_clear: true }
  expect is_near(aimed, 180.0, 24.27)
}

test "a mirror that's lying flat turns to its target" {
  var rig = usual_rig(180.0, 90.0)
  answers = rig.run(300)
  expect answers[0].state == :turning and answers.all(answer => answer.is_clear)
  expect answers.last()?.state == :on_target
}

test "a beam that's on the ground goes round the tower to its target" {
  var rig = usual_rig(180.0, 5.0)
  straight = tracer.beams(rig.time, rig.site, rig.motors, pose(180.0, 24.27), 80, 100)
  expect (F64(straight.count(beam => rig.plant.is_lit_by(beam))) / 101.0).round() == 41.0

  answers = rig.run(180)
  expect answers.all(answer => answer.is_clear and answer.state != :held)
  expect answers.last()?.state == :on_target
}

test "a mirror is held if the only way to its goal crosses the tower" {
  var rig = fenced_in(150.0)
  answers = rig.run(600)
  for answer in answers {
    expect answer.is_clear and answer.reason == :out_of_reach and answer.state != :parked
    expect answer.goal == pose(195.0, 20.0)
  }

  expect answers.last()?.state == :held
  expect fenced_in(194.0).steer().state == :parked and fenced_in(194.0).steer().is_clear
}

// Its aim passes the end of travel at about 23:02 UTC on 2027-12-21. A whole turn takes 24 minutes.
test "a mirror that has to unwind sets off at once, and passes below the tower" {
  var rig = southwest(1_829_429_700)
  answers = rig.run(2100)
  expect answers.all(answer => answer.is_clear and answer.state != :held)
  expect 20 * 60 < answers.count(answer => answer.state == :turning) * rig.tick < 26 * 60
  expect answers.last()?.state == :on_target
}

test "a mirror leaves its target to unwind, though its travel would let it carry on" {
  var one_turn = Rig { ..usual_rig(170.0, 88.93), time: 1_829_418_400 }
  one_turn.plant.mirror.north = -250.0
  var two_turns = copy one_turn
  two_turns.limits.azimuth.min = -360.0
  expect one_turn.run_safely(1).all(answer => answer.state == :on_target)

  answers = two_turns.run_safely(1)
  expect answers[0].state == :on_target
  expect 40.0 < two_turns.hours_on_target(answers) * 60.0 < 42.0
}

test "a tick may run past the end of 2099" {
  answer = Rig { ..usual_rig(180.0, 90.0), time: last_time, tick: 60 }.steer()
  expect answer.state == :turning and answer.is_clear
}
