// Follows a beam as the sun and the motors move, to find how long it stays off the tower. It looks
// at the beam, works out how soon that could reach the tower at its fastest, and looks again then.
// So no instant is missed, and a beam that's far away takes few looks.

import ./cylinder { Outline }
import ./mount { Motors, Pose }
import ./optics { Direction }
import ./sun { Site }

// One mirror's surroundings. Times are in seconds after `now`, and `tick` is the length of a step.
pub data Scene { now: F64, tick: F64, site: Site, outline: Outline }

// The motors set off for `end` at the time `start`, and stay there once they arrive.
pub data Move { motors: Motors, end: Pose, start: F64 }

// How much work is left, counted in looks at the beam. This is what limits a call's time.
pub data Budget { looks: u32 }

// Finding the sun takes as long as this many looks.
pub const sun_cost = 4

// Returns false if there wasn't that much left.
pub fn Budget.spend(edit self, looks: u32) -> Bool {
  claim if result { @looks == old @looks - looks } else { @looks == 0 }

  can_afford = @looks >= looks
  @looks = if can_afford { @looks - looks } else { 0 }
  can_afford
}

// A beam that's 0.1° from the tower has 0.05° of room, of which the sun's drift takes an eighth.
// The fastest moves 1,700° in the longest tick, so this many looks are enough for it.
const looks_per_step = 40_000

// These are in radians. A beam that's nearer than `min_room` is taken to be on the tower.
pub const min_room = 2e-6
const rounding = 1e-7
const sun_speed = sun.max_speed.to_radians()

// The sine of -1°. A beam counts until the middle of the sun is that low, since its top still
// shines for a while after its middle has set.
const lowest_sun = -0.017452406437283512

// Returns whether the beam misses the tower at every instant of the tick that begins now.
pub fn Scene.is_clear(self, motors: Motors, step: Pose) -> Bool {
  var budget = Budget { looks: looks_per_step }
  @clear_until(Move { motors, end: step, start: 0.0 }, 0.0, @tick, min_room, edit budget) >= @tick
}

// Returns the time between `from` and `until` up to which the beam surely misses the tower. It
// stops early if a look finds less room than `margin` radians, or if the budget runs out.
pub fn Scene.clear_until(
  self,
  move: Move,
  from: F64,
  until: F64,
  margin: F64,
  edit budget: Budget,
) -> F64 {
  if not budget.spend(sun_cost) { return from }

  var time = from, sun_time = time, light = @sun_at(time)
  while time < until and budget.spend(1) {
    decreases budget.looks

    pose = move.pose_at(time)
    room = @room(pose, light)

    // The sun is only found again once its drift matters.
    drift = sun_speed * (time - sun_time)
    if drift > 0.0 and room < max(margin, 8.0 * drift) {
      if not budget.spend(sun_cost) { break }
      (sun_time, light) = (time, @sun_at(time))
      continue
    }

    speed = 2.0 * move.turning_speed(pose) + sun_speed
    to_tower = if room >= margin { (room - drift - rounding) / speed } else { 0.0 }
    depth = lowest_sun - light.z
    to_dawn = if depth >= min_room { (depth - drift - rounding) / sun_speed } else { 0.0 }
    stride = max(to_tower, to_dawn)
    if not (stride > 0.0) { break }
    time += stride
  }

  min(time, until)
}

fn Scene.sun_at(self, time: F64) -> Direction {
  position = sun.position_at(@now + time, @site)
  optics.toward(position.azimuth, position.elevation)
}

// Returns an angle in radians that the beam has to move to meet the tower, or that the sun has to
// move to get in front of the mirror.
fn Scene.room(self, pose: Pose, light: Direction) -> F64 {
  normal = pose.normal()
  max(@outline.room(optics.mirrored(light, normal)), -light.dot(normal))
}

fn Move.pose_at(self, time: F64) -> Pose { @motors.run(@end, time - @start) }

// Returns the fastest that the mirror's facing turns, in radians a second, from this pose on. The
// beam turns up to twice as fast.
fn Move.turning_speed(self, pose: Pose) -> F64 {
  tilt_left = (@end.elevation - pose.elevation).abs()
  tilting = if tilt_left == 0.0 { 0.0 } else { @motors.elevation_speed }

  // Turning in azimuth hardly moves a mirror that faces nearly straight up.
  leverage = min(1.0, ((pose.elevation - 90.0).abs() + tilt_left).to_radians())
  turning = if pose.azimuth == @end.azimuth { 0.0 } else { @motors.azimuth_speed * leverage }
  (turning * turning + tilting * tilting).sqrt().to_radians()
}
