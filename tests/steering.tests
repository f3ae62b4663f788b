// Tries steering on the usual plant, with its beams traced by the separate model.

import /cylinder { Tower }
import /fixtures { atacama, nevada, night, noon, pose, usual_plant, usual_tower, wide_tower }
import /heliostat { Parking, Reason, State, Steering }
import /mount { Limits, Motors, Pose, Travel }
import /optics { Position }
import /sun { Site, last_time }
import /tracer
import ./rig { Rig }

// Noon in Nevada on 2027-12-21, with the mirror 400 m north of the tower.
fn usual(azimuth: F64, elevation: F64) -> Rig {
  Rig {
    time: noon,
    site: nevada,
    plant: usual_plant,
    limits: fixtures.limits((0.0, 360.0), (5.0, 90.0)),
    motors: Motors { angles: pose(azimuth, elevation), azimuth_speed: 0.25, elevation_speed: 0.25 },
    tick: 5,
  }
}

fn is_near(found: Pose?, azimuth: F64, elevation: F64) -> Bool {
  found is some(angles)
    and angles.azimuth.is_near(azimuth, 0.005)
    and angles.elevation.is_near(elevation, 0.005)
}

fn refusal(reason: Reason, goal: Pose?) -> Steering {
  Steering { state: :parked, step: none, goal, reason, is_clear: false }
}

test "a mirror that's within a step of its aim goes exactly there" {
  rig = usual(180.0, 24.3)
  :track(aimed) = rig.aim() else panic("it should track")
  expect rig.steer()
    == Steering { state: :on_target, step: aimed, goal: aimed, reason: none, is_clear: true }
  expect is_near(aimed, 180.0, 24.27)
}

test "a mirror that's lying flat turns to its target" {
  var rig = usual(180.0, 90.0)
  answers = rig.run(300)
  expect answers[0].state == :turning and answers.all(answer => answer.is_clear)
  expect answers.last()?.state == :on_target
}

test "a mirror that can't see over the tower parks, though aiming tells it to track" {
  var rig = usual(180.0, 90.0)
  rig.plant.mirror.north = 150.0
  flat = pose(180.0, 90.0)
  parked = Steering {
    state: :parked,
    step: flat,
    goal: flat,
    reason: :tower_in_the_way,
    is_clear: true,
  }

  expect rig.steer() == parked
  expect rig.aim() is :track(aimed) and is_near(aimed, 180.0, 36.39)

  rig.time += 12 * 3600
  expect rig.steer() == Steering { ..parked, reason: :sun_down }
}

test "a mirror that can just see over the tower is on target" {
  var rig = usual(180.0, 29.4)
  rig.plant.mirror.north = 250.0
  expect rig.steer().state == :on_target and rig.steer().is_clear
}

// From 45° above, the beam comes down to the roof 4 m past the receiver, which is inside the rim.
test "a mirror that looks steeply down on the receiver is held, since its beam goes on past it" {
  var rig = usual(180.0, 0.0)
  rig.plant.mirror = Position { east: 0.0, north: 100.0, up: 250.0 }
  rig.limits.elevation.min = -90.0
  expect rig.run(120)
    .all(answer => answer.state == :held and answer.is_clear and answer.reason is none)

  rig.plant.mirror.up = 200.0
  expect rig.run(120).last()?.state == :on_target
}

test "bad motors, a bad tower and a bad time each outrank the last, and give no step" {
  var rig = usual(180.0, 24.3)
  match each(0..5) {
    0 => rig.motors.azimuth_speed = 0.0
    1 => rig.motors.elevation_speed = 0.0
    2 => rig.tick = each(61, 0, Int.min_value(), Int.max_value())
    3 => rig.motors.angles.elevation = 90.5
    else => rig.motors.angles.azimuth = F64.nan()
  }

  expect rig.steer() == refusal(:bad_motors, pose(180.0, 90.0))
  expect Rig { ..rig, time: rig.time + 12 * 3600 }.steer()
    == refusal(:bad_motors, pose(180.0, 90.0))

  if each(true, false) { rig.plant.tower.radius = 101.0 } else { rig.plant.tower.top = 151.0 }
  expect rig.steer() == refusal(:bad_tower, pose(180.0, 90.0))

  rig.time = 946_684_800
  expect rig.steer() == refusal(:bad_time, pose(360.0, 45.0))

  rig.site.latitude = 91.0
  expect rig.steer() == refusal(:bad_site, pose(360.0, 45.0))

  rig.plant.mirror = rig.plant.receiver
  expect rig.steer() == refusal(:bad_position, pose(180.0, 90.0))

  rig.limits.azimuth.min = 361.0
  expect rig.steer() == refusal(:bad_limits, none)
}

test "a tick may run past the end of 2099" {
  answer = Rig { ..usual(180.0, 90.0), time: last_time, tick: 60 }.steer()
  expect answer.state == :turning and answer.is_clear
}

test "a beam that's on the tower gets off it" {
  var rig = usual(180.0, 20.0)
  answers = rig.run(120)
  expect not answers[0].is_clear and answers[0].state == :held
  expect answers[2..].all(answer => answer.is_clear)
  expect answers.last()?.state == :on_target
}

test "a beam gets off the tower by whichever motor is quicker" {
  var rig = usual(180.0, 20.0)
  rig.motors = Motors { ..rig.motors, azimuth_speed: 0.01, elevation_speed: 10.0 }
  expect rig.run(60)[1..].all(answer => answer.is_clear)
}

test "a mirror that can't move says that its beam isn't clear" {
  var rig = usual(180.0, 20.0)
  rig.limits = Limits {
    azimuth: Travel { min: 180.0, max: 180.0 },
    elevation: Travel { min: 20.0, max: 20.0 },
  }

  expect rig.run(10).all(answer => answer.state == :parked and not answer.is_clear)
}

fn fenced_in(azimuth: F64) -> Rig {
  limits = Limits {
    azimuth: Travel { min: 120.0, max: 270.0 },
    elevation: Travel { min: 20.0, max: 20.0 },
  }

  Rig { ..usual(azimuth, 20.0), limits }
}

test "a mirror is held if the only way to its goal crosses the tower" {
  var rig = fenced_in(150.0)
  answers = rig.run(600)
  for answer in answers {
    expect answer.is_clear and answer.reason == :out_of_reach and answer.state != :parked
    expect answer.goal == pose(195.0, 20.0)
  }

  expect answers.last()?.state == :held
  expect fenced_in(194.0).steer().state == :parked and fenced_in(194.0).steer().is_clear
}

test "a held mirror moves aside as the sun brings its beam toward the tower" {
  var rig = Rig { ..fenced_in(181.0), tick: 30 }
  rig.limits.azimuth = Travel { min: 100.0, max: 200.0 }
  answers = rig.run(1800)
  expect answers.all(answer => answer.is_clear and answer.state != :parked)
  expect answers.last()?.state == :held and rig.motors.angles.azimuth > 184.0
}

// The sun is climbing, so the beam sinks by 0.15° in a minute. It has 0.04° above the tower's rim.
test "a mirror isn't sent to its target if the beam would drift onto the tower within the tick" {
  var rig = Rig { ..usual(180.0, 90.0), tick: 60 }
  rig.time -= 3 * 3600
  rig.plant.mirror.north = 195.0
  answers = rig.run(600)
  expect answers.all(answer => answer.is_clear and answer.state == :held)
}

test "a beam that's on the ground goes round the tower to its target" {
  var rig = usual(180.0, 5.0)
  straight = tracer.beams(rig.time, rig.site, rig.motors, pose(180.0, 24.27), 80, 100)
  expect (F64(straight.count(beam => rig.plant.is_lit_by(beam))) / 101.0).round() == 41.0

  answers = rig.run(180)
  expect answers.all(answer => answer.is_clear and answer.state != :held)
  expect answers.last()?.state == :on_target
}

// The demo's southwest mirror, on its target at some time.
fn southwest(time: Int) -> Rig {
  var rig = Rig { ..usual(0.0, 90.0), time }
  rig.plant.mirror = Position { east: -177.0, north: -177.0, up: 3.0 }
  rig.limits.azimuth = Travel { min: -135.0, max: 225.0 }
  :track(aimed) = rig.aim() else panic("it should track")
  rig.motors.angles = aimed
  rig
}

// Its aim passes straight up at about 22:08 UTC on 2027-10-17.
test "a mirror leaves its target before it's trapped, and comes back" {
  var rig = southwest(1_823_810_400)
  answers = rig.run(1500)
  expect answers.all(answer => answer.is_clear)
  expect answers[0].state == :on_target and answers.last()?.state == :on_target
}

// Its aim passes the end of travel at about 23:02 UTC on 2027-12-21. A whole turn takes 24 minutes.
test "a mirror that has to unwind sets off at once, and passes below the tower" {
  var rig = southwest(1_829_429_700)
  answers = rig.run(2100)
  expect answers.all(answer => answer.is_clear and answer.state != :held)
  expect 20 * 60 < answers.count(answer => answer.state == :turning) * rig.tick < 26 * 60
  expect answers.last()?.state == :on_target
}

// The tower's near edge is a little closer, but the sun is carrying it toward the end of travel.
test "a beam doesn't get off the tower into a trap, if the other side is nearly as close" {
  var rig = fenced_in(180.05)
  rig.limits.azimuth.max = 181.0
  expect rig.run(600)[2..].all(answer => answer.is_clear)
}

fn parked_at(goal: Pose, reason: Reason) -> Steering {
  Steering { state: :parked, step: goal, goal, reason, is_clear: true }
}

test "a parked motor that has coasted past its limit is brought back to it" {
  expect Rig { ..usual(180.0, 90.02), time: night }.steer()
    == parked_at(pose(180.0, 90.0), :sun_down)
}

test "a mirror goes to work though one motor or both have coasted" {
  (azimuth, elevation, seconds) = each((180.0, 90.09, 300), (360.09, 90.05, 780))
  var rig = usual(azimuth, elevation)
  answers = rig.run(seconds)
  expect answers[0].state == :turning and answers[0].reason is none
  expect answers.all(answer => answer.is_clear) and answers.last()?.state == :on_target
}

test "a motor whose limits are equal may coast to either side" {
  var rig = fenced_in(194.0)
  rig.motors.angles.elevation = each(20.03, 19.97)
  expect rig.steer() == parked_at(pose(195.0, 20.0), :out_of_reach)
}

test "a motor may coast past the edge of the allowed range, but a limit may not be there" {
  var rig = Rig { ..usual(720.05, 90.0), time: night }
  rig.limits.azimuth = Travel { min: 720.0, max: 720.0 }
  expect rig.steer() == parked_at(pose(720.0, 90.0), :sun_down)

  rig.limits.azimuth.max = 720.05
  expect rig.steer() == refusal(:bad_limits, none)
}

test "an angle that's over 0.1° past its travel, or isn't a number, gets no step" {
  (azimuth, elevation) = each(
    (180.0, 90.11),
    (180.0, 4.89),
    (-0.11, 90.0),
    (360.11, 90.0),
    (180.0, F64.nan()),
    (F64.infinity(), 90.0),
  )
  expect usual(azimuth, elevation).steer() == refusal(:bad_motors, pose(180.0, 90.0))
}

test "coasting doesn't excuse other bad input" {
  var rig = usual(180.0, 90.02)
  expect Rig { ..rig, tick: 61 }.steer() == refusal(:bad_motors, pose(180.0, 90.0))

  rig.plant.tower.radius = 101.0
  expect rig.steer() == refusal(:bad_tower, pose(180.0, 90.0))
}

test "a motor that has coasted gets no step if it can't be back within the tick" {
  var rig = each(usual(180.0, 90.085), usual(-0.085, 90.0))
  rig.motors = Motors { ..rig.motors, azimuth_speed: 0.01, elevation_speed: 0.01 }
  expect Rig { ..rig, tick: 8 }.steer() == refusal(:bad_motors, pose(180.0, 90.0))

  rig.tick = 9
  expect rig.advance(100).state == :turning
}

// In floating point, 0.07 - 0.05 is just over 0.02.
test "rounding doesn't leave a motor outside a limit that it only just gets back to" {
  var rig = usual(0.07, 90.0)
  rig.limits.azimuth = Travel { min: -360.0, max: 0.02 }
  rig.motors.azimuth_speed = 0.01
  expect rig.advance(100).step?.azimuth == 0.02
}

// The tower's edge is at about 179.62, and the sun is carrying the beam away from it.
test "a beam is judged from the angle that's read, and not from the limit" {
  var rig = fenced_in(179.58)
  rig.limits.azimuth.max = 179.58
  expect rig.steer().is_clear

  rig.motors.angles.azimuth = 179.67
  expect not rig.advance(100).is_clear
  expect rig.advance(100).is_clear
}

test "a motor whose way back lights the tower is still brought back, but that isn't called clear" {
  var rig = fenced_in(179.58)
  rig.limits.azimuth.min = 179.67
  answers = rig.run(60)
  expect answers[0].state == :held
    and not answers[0].is_clear
    and answers[0].reason == :out_of_reach
  expect answers[2..].all(answer => answer.is_clear)
}

test "a held mirror's motor goes back to its limit" {
  var rig = fenced_in(150.0)
  rig.motors.angles.elevation = each(20.09, 19.91)
  answer = rig.advance(100)
  expect answer.state == :held and answer.is_clear and answer.step == pose(150.0, 20.0)
}

test "a beam goes round the tower from a motor that has coasted" {
  var rig = usual(180.0, 4.91)
  answers = rig.run(180)
  expect answers.all(answer => answer.is_clear and answer.state != :held)
  expect answers.last()?.state == :on_target
}

// A mirror that's lying flat, in the middle of its azimuth travel.
fn lying_flat(time: Int, east: F64, north: F64, azimuth: Travel) -> Rig {
  var rig = Rig { ..usual(azimuth.middle(), 90.0), time }
  rig.plant.mirror = Position { east, north, up: 3.0 }
  rig.limits.azimuth = azimuth
  rig
}

// Returns the answers for a run in which every step has to be clear.
fn Rig.run_safely(edit self, hours: Int) -> List<Steering> {
  answers = @run(hours * 3600, per_second: 5)
  expect answers.count(answer => not answer.is_clear) == 0
  answers
}

fn Rig.hours_on_target(self, answers: [Steering]) -> F64 {
  F64(answers.count(answer => answer.state == :on_target) * @tick) / 3600.0
}

fn facing_sunset(time: Int) -> Rig {
  lying_flat(time, -370.0, -90.0, Travel { min: -180.0, max: 180.0 })
}

test "a beam on the tower isn't clear with the sun 0.03° down, but is with it 1.2° down" {
  var rig = facing_sunset(1_803_346_450)
  rig.motors.angles = pose(-19.17, 70.0)
  expect not rig.steer().is_clear
  expect Rig { ..rig, time: 1_803_346_840 }.steer().is_clear
}

test "a mirror that parks at sunset doesn't take its beam across the tower" {
  var rig = facing_sunset(1_803_283_200)
  answers = rig.run_safely(24)
  expect rig.hours_on_target(answers) >= 9.5
  expect answers.last() == parked_at(pose(0.0, 90.0), :sun_down)
}

// In each of these, the aim passes near straight up.
test "a mirror with narrow travel leaves its target before it's trapped lying flat" {
  var rig = lying_flat(1_829_278_800, -260.0, -70.0, Travel { min: 40.0, max: 110.0 })
  rig.site = atacama
  answers = rig.run_safely(24)
  expect rig.hours_on_target(answers) >= 10.0
}

test "a slow mirror beside a wide tower leaves its target before it's trapped" {
  var rig = lying_flat(1_825_822_800, -70.0, 10.0, Travel { min: -82.0, max: 278.0 })
  rig.site = atacama
  rig.motors = Motors { ..rig.motors, azimuth_speed: 0.1, elevation_speed: 0.1 }
  rig.plant.tower = wide_tower
  answers = rig.run_safely(24)
  expect rig.hours_on_target(answers) >= 11.0
}

test "a mirror leaves its target before it's trapped by a low sun" {
  var rig = lying_flat(1_812_430_800, -380.0, 90.0, Travel { min: 43.0, max: 163.0 })
  answers = rig.run_safely(24)
  expect rig.hours_on_target(answers) >= 11.5
}

test "a held mirror that's lying flat moves before the sun carries its beam onto the tower" {
  var rig = lying_flat(1_828_651_321, -151.0, -107.0, Travel { min: 0.0, max: 360.0 })
  rig.limits.elevation.min = 0.0
  expect rig.run_safely(4).last() == parked_at(pose(180.0, 90.0), :sun_down)
}

// Returns how many times a motor changes direction as it runs through these angles.
fn reversals(angles: [F64]) -> Int {
  var count = 0, last = 0.0
  for i in 1..angles.size {
    change = angles[i] - angles[i - 1]
    if change * last < 0.0 { count += 1 }
    if change != 0.0 { last = change }
  }

  count
}

fn path(start: Pose, answers: [Steering]) -> List<Pose> {
  [start] + answers.filter_map(answer => answer.step)
}

// Returns how many steps take the motors back to where they were before the previous one.
fn steps_undone(poses: [Pose]) -> Int {
  var count = 0
  for i in 2..poses.size {
    is_back = poses[i].azimuth.is_near(poses[i - 2].azimuth, 1e-6)
      and poses[i].elevation.is_near(poses[i - 2].elevation, 1e-6)
    if is_back and poses[i] != poses[i - 1] { count += 1 }
  }

  count
}

// The aim is at 354° when the mirror sets off, and goes past 360° to 0° before it could get there.
test "a mirror keeps on its way to a target that's about to jump by a whole turn" {
  var rig = Rig { ..usual(180.0, 70.0), time: 1_809_435_795 }
  rig.plant.mirror = Position { east: 870.0, north: 240.0, up: 3.0 }
  answers = rig.run(900)
  expect answers.all(answer => answer.is_clear)

  arrival = answers.find_where(answer => answer.state == :on_target) else panic("it should arrive")
  poses = path(pose(180.0, 70.0), answers[..arrival + 1])
  expect reversals(poses.map(angles => angles.azimuth)) <= 4
  expect reversals(poses.map(angles => angles.elevation)) <= 4
}

test "a mirror that has to pass close to the tower isn't sent back after each step" {
  var rig = lying_flat(1_802_332_800, 240.0, -110.0, Travel { min: -245.0, max: 115.0 })
  answers = rig.run_safely(24)
  expect rig.hours_on_target(answers) >= 9.0

  expect steps_undone(path(pose(-65.0, 90.0), answers)) <= 5
}

test "a mirror that has left its target doesn't turn back until it could stay there" {
  var rig = lying_flat(1_811_975_000, -218.8, 93.8, Travel { min: 78.0, max: 148.0 })
  rig.site.latitude = 4.457
  rig.tick = 2
  rig.motors = Motors { angles: pose(94.0, 81.0), azimuth_speed: 1.0, elevation_speed: 0.1 }
  rig.plant.tower = wide_tower
  expect steps_undone(path(pose(94.0, 81.0), rig.run_safely(2))) <= 1
}

// It's lying flat while the tower's side passes the way down to its parking pose.
test "a mirror rests until the tower is out of its way, and doesn't pass the time by turning" {
  var rig = lying_flat(1_805_323_000, -225.3, -125.1, Travel { min: 1.0, max: 121.0 })
  rig.motors.angles = pose(120.0, 84.0)
  answers = rig.run_safely(1)
  expect steps_undone(path(pose(120.0, 84.0), answers)) <= 1
  expect answers.last() == parked_at(pose(61.0, 45.0), :out_of_reach)
}

// Runs the mirror that's 900 m east for a day, with a clock that's 90 s fast and this tower.
// Returns the answers for the ticks whose beam, traced from the sun at the true time, meets the
// usual tower.
fn lit_with_fast_clock(tower: Tower) -> List<Steering> {
  var rig = lying_flat(1_829_377_800 + 90, 900.0, 0.0, Travel { min: 0.0, max: 360.0 })
  real = rig.plant
  rig.plant.tower = tower

  var lit = List<Steering>()
  for _ in 0..24 * 3600 / rig.tick {
    before = copy rig
    answer = rig.advance(1)
    if tower.top == 150.0 and before.aim() is :track(_) {
      expect answer.reason == :tower_in_the_way
    }

    beams = tracer.beams(before.time - 90, rig.site, before.motors, rig.motors.angles, rig.tick, 5)
    if beams.any(beam => real.is_lit_by(beam)) { lit.push(answer) }
  }

  lit
}

test "a clock that's 90 s fast lights the tower for hours unawares, unless it's padded for that" {
  lit = lit_with_fast_clock(usual_tower)
  expect lit.count(answer => answer.state == :on_target and answer.is_clear) * 5 > 3 * 3600

  // README.md's padding for 90 s at 912 m is 6.6 m, and the top stops at the receiver.
  expect lit_with_fast_clock(Tower { radius: 11.6, foot: -6.6, top: 150.0 }).is_empty()
}

// It can reach its target in one step, but the step after that would clip the tower.
test "a mirror doesn't go on and off a target that it can't follow" {
  var rig = lying_flat(1_816_123_020, -229.54, 34.52, Travel { min: 0.0, max: 360.0 })
  rig.site = Site { latitude: 27.972, longitude: -69.48 }
  rig.tick = 60
  rig.limits.elevation = Travel { min: 10.0, max: 80.0 }
  rig.motors = Motors { angles: pose(225.0, 70.0), azimuth_speed: 3.0, elevation_speed: 0.05 }
  poses = path(pose(225.0, 70.0), rig.run_safely(1))
  expect reversals(poses.map(angles => angles.elevation)) <= 4
}

// Returns the minutes until the sun would bring the beam to the tower, if the motors rested.
fn Rig.minutes_at_rest(self) -> Int? {
  for minute in 0..24 * 60 {
    beams = tracer.beams(@time + minute * 60, @site, @motors, @motors.angles, 60, 1)
    if beams.any(beam => @plant.is_lit_by(beam)) { return minute }
  }

  none
}

test "a held mirror moves if resting wouldn't last four hours, and otherwise stays" {
  (azimuth, minutes, end) = each((194.0, 230, 195.0), (196.0, 250, 196.0))
  var rig = Rig { ..fenced_in(azimuth), time: 1_829_411_255 }
  rig.limits.azimuth.min = 30.0
  expect rig.minutes_at_rest() is some(found) and (found - minutes).abs() <= 5
  expect rig.steer() == Steering {
    state: :held,
    step: pose(end, 20.0),
    goal: pose(150.0, 20.0),
    reason: :out_of_reach,
    is_clear: true,
  }
}

// If `meeting` didn't round the ticks that it tries, there would be 12 reversals.
test "a mirror whose target comes within reach more than once keeps heading for the same meeting" {
  var rig = lying_flat(1_828_771_200, 601.0, -254.5, Travel { min: -127.0, max: -7.0 })
  rig.site.latitude = -3.7
  rig.tick = 30
  rig.limits.elevation = Travel { min: 10.0, max: 180.0 }
  rig.motors = Motors { ..rig.motors, azimuth_speed: 0.1, elevation_speed: 3.0 }
  rig.plant.tower = wide_tower
  poses = path(pose(-67.0, 90.0), rig.run_safely(24))
  expect reversals(poses.map(angles => angles.azimuth)) <= 8
}

// A mirror that's due north of the tower, on the night before the usual day.
fn north_of_tower(meters: F64) -> Rig {
  lying_flat(1_829_377_800, 0.0, meters, Travel { min: 0.0, max: 360.0 })
}

test "a mirror that's just too near to see over the rim parks whenever aiming says to track" {
  var rig = north_of_tower(182.0), ticks_to_track = 0
  for _ in 0..24 * 3600 / rig.tick {
    should_track = rig.aim() is :track(_)
    answer = rig.advance(5)
    expect answer.is_clear and (answer.reason == :tower_in_the_way) == should_track
    if should_track { ticks_to_track += 1 }
  }

  expect F64(ticks_to_track * rig.tick) > 8.9 * 3600.0
}

test "a mirror whose aim only just clears the rim is held all day, with no reason and no alarm" {
  var rig = north_of_tower(186.0)
  answers = rig.run_safely(24)
  expect answers.all(answer => answer.reason != :tower_in_the_way and answer.state != :on_target)

  held = answers.count(answer => answer.state == :held and answer.reason is none)
  expect F64(held * rig.tick) > 8.9 * 3600.0
}

test "a mirror whose aim clears the rim by a little more is on target all day" {
  var rig = north_of_tower(192.0)
  answers = rig.run_safely(24)
  expect rig.hours_on_target(answers) > 8.9
}

test "a mirror leaves its target to unwind, though its travel would let it carry on" {
  var one_turn = Rig { ..usual(170.0, 88.93), time: 1_829_418_400 }
  one_turn.plant.mirror.north = -250.0
  var two_turns = copy one_turn
  two_turns.limits.azimuth.min = -360.0
  expect one_turn.run_safely(1).all(answer => answer.state == :on_target)

  answers = two_turns.run_safely(1)
  expect answers[0].state == :on_target
  expect 40.0 < two_turns.hours_on_target(answers) * 60.0 < 42.0
}

test "steering calls a parked beam that's just beside the tower clear, though aiming doesn't" {
  var rig = fenced_in(180.5)
  rig.limits.azimuth = Travel { min: 180.5, max: 180.5 }
  stuck = pose(180.5, 20.0)
  expect rig.steer() == parked_at(stuck, :out_of_reach)
  expect rig.aim() == :park(Parking { reason: :out_of_reach, pose: stuck, is_beam_clear: false })
}
