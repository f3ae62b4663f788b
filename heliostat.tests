import ./fixtures { atacama, nevada, night, noon, receiver, utc, whole_sky }
import ./mount { Travel }

const north_mirror = Position { east: 0.0, north: 400.0, up: 0.0 }

fn reason(command: Command) -> Reason? {
  if command is :park(park) { park.reason } else { none }
}

test "at noon, a mirror north of the tower faces south, between the sun and the receiver" {
  :track(pose) = aim(noon, nevada, north_mirror, receiver, whole_sky) else panic("it should track")
  expect pose.azimuth.is_near(180.0, 0.05)
  expect pose.elevation.is_near((28.35 + 20.56) / 2.0, 0.05)
}

test "in the southern hemisphere, a mirror south of the tower faces north" {
  mirror = Position { ..north_mirror, north: -400.0 }
  limits = Limits { ..whole_sky, azimuth: Travel { min: -90.0, max: 90.0 } }
  command = aim(utc("2027-06-21T16:39:45Z"), atacama, mirror, receiver, limits)
  :track(pose) = command else panic("it should track")
  expect pose.azimuth.is_near(0.0, 0.05)
  expect pose.elevation.is_near((43.81 + 20.56) / 2.0, 0.05)
}

test "at night it parks face up" {
  pose = Pose { azimuth: 180.0, elevation: 90.0 }
  expect aim(night, nevada, north_mirror, receiver, whole_sky)
    == :park(Parking { reason: :sun_down, pose, is_beam_clear: true })
}

test "a day goes from down to low to tracking, and back" {
  var seen = List<Reason?>()
  for minute in -720..720 {
    seen.push(reason(aim(noon + minute * 60, nevada, north_mirror, receiver, whole_sky)))
  }

  seen.dedup()
  expect seen == [:sun_down, :sun_too_low, none, :sun_too_low, :sun_down]
}

test "it tracks the midnight sun, and stays parked through the polar night" {
  arctic = Site { latitude: 78.2, longitude: 15.6 }
  offset = each(0..24) * 3600
  expect aim(utc("2027-06-21T00:00:00Z") + offset, arctic, north_mirror, receiver, whole_sky)
    is :track(_)
  expect reason(aim(noon + offset, arctic, north_mirror, receiver, whole_sky)) == :sun_down
}

test "with a turn and a half of travel, no mirror around the tower unwinds all day" {
  around = (F64(each(0..24)) * 15.0 + 1.0).to_radians()
  mirror = Position { east: 400.0 * around.sin(), north: 400.0 * around.cos(), up: 0.0 }
  (start, lowest) = (each(-270.0, 0.0, 180.0), each(0.0, 90.0))
  limits = Limits {
    azimuth: Travel { min: start, max: start + 540.0 },
    elevation: Travel { min: lowest, max: lowest + 90.0 },
  }

  // From the Arctic in April the sun stays low, so no mirror has to pass near facing straight up.
  site = Site { latitude: 78.2, longitude: 0.0 }
  midnight = utc("2027-04-01T00:00:00Z")
  bearing = around.to_degrees() + 180.0
  var last: F64? = none, steps = 0
  for minute in 0..1440 by 5 {
    :track(pose) = aim(midnight + minute * 60, site, mirror, receiver, limits) else continue

    // There's a quarter turn to spare on each side of the receiver's bearing.
    facing = if pose.elevation > 90.0 { pose.azimuth + 180.0 } else { pose.azimuth }
    is_near_bearing = (facing - bearing).to_radians().cos() > 0.0
    if is_near_bearing and last is some(before) {
      expect (pose.azimuth - before).abs() < 30.0
      steps += 1
    }

    last = if is_near_bearing { pose.azimuth } else { none }
  }

  expect steps > 100
}

test "an aim that's a hair past a limit parks far from that limit" {
  :track(wanted) =
    aim(noon, nevada, north_mirror, receiver, whole_sky) else panic("it should track")
  exact = Limits { ..whole_sky, elevation: Travel { min: 0.0, max: wanted.elevation } }
  expect aim(noon, nevada, north_mirror, receiver, exact) == :track(wanted)

  short = Limits { ..whole_sky, elevation: Travel { min: 0.0, max: wanted.elevation - 1e-9 } }
  :park(park) = aim(noon, nevada, north_mirror, receiver, short) else panic("it should park")
  expect park.reason == :out_of_reach and park.is_beam_clear
  expect park.pose is some(pose) and (pose.azimuth - wanted.azimuth).abs() >= 40.0
}

test "a mirror that does best lying flat doesn't swivel, though its beam isn't clear" {
  mirror = Position { east: 40.0, north: -170.0, up: 0.0 }
  narrow = Limits {
    azimuth: Travel { min: 30.0, max: 50.0 },
    elevation: Travel { min: 60.0, max: 90.0 },
  }

  pose = Pose { azimuth: 40.0, elevation: 90.0 }
  expect aim(utc("2028-01-17T18:05:00Z") + each(0..12) * 5, nevada, mirror, receiver, narrow)
    == :park(Parking { reason: :out_of_reach, pose, is_beam_clear: false })
}

test "a receiver that's directly away from the sun can't be lit" {
  downhill = Position { east: 0.0, north: 400.0 + 88.0, up: -47.5 }
  expect reason(aim(noon, nevada, north_mirror, downhill, whole_sky)) == :grazing_light
}

test "each kind of bad input parks with its own reason" {
  nan = F64.nan()
  backward = Limits { ..whole_sky, azimuth: Travel { min: 270.0, max: 90.0 } }
  expect aim(noon, nevada, north_mirror, receiver, backward)
    == :park(Parking { reason: :bad_limits, pose: none, is_beam_clear: false })

  expect aim(noon, nevada, each(receiver, Position { ..receiver, east: nan }), receiver, whole_sky)
    == :park(Parking { reason: :bad_position, pose: parking.stow(whole_sky), is_beam_clear: false })

  swapped = Site { latitude: nevada.longitude, longitude: nevada.latitude }
  expect reason(aim(noon, swapped, north_mirror, receiver, whole_sky)) == :bad_site
  expect reason(aim(each(0, noon * 1000), nevada, north_mirror, receiver, whole_sky)) == :bad_time
}

// The times are the start of 2000, a day in 2003, and the site's midnight and the last second on
// the last day of 2019.
test "a clock that has reset to 2000 parks the mirror with its back to the tower" {
  when = each(946_684_800, 1_066_419_030, 1_577_779_200, 1_577_836_799)
  pose = Pose { azimuth: 360.0, elevation: 45.0 }
  expect aim(when, nevada, north_mirror, receiver, whole_sky)
    == :park(Parking { reason: :bad_time, pose, is_beam_clear: true })

  expect reason(aim(when, Site { ..nevada, latitude: 91.0 }, north_mirror, receiver, whole_sky))
    == :bad_site
}

test "a mirror tracks in the first second of 2020" {
  command = aim(1_577_836_800, nevada, north_mirror, receiver, whole_sky)
  :track(pose) = command else panic("it should track")
  expect pose.azimuth.is_near(208.21, 0.005) and pose.elevation.is_near(14.75, 0.005)
}

test "if several reasons to park apply, the first is given" {
  nowhere = Site { ..nevada, latitude: 91.0 }
  backward = Limits { ..whole_sky, azimuth: Travel { min: 270.0, max: 90.0 } }
  expect reason(aim(0, nowhere, receiver, receiver, backward)) == :bad_limits
  expect reason(aim(each(0, night), nowhere, receiver, receiver, whole_sky)) == :bad_position
  expect reason(aim(each(0, night), nowhere, north_mirror, receiver, whole_sky)) == :bad_site

  // This mirror can reach nothing, and its receiver is directly away from the sun.
  stuck = Limits { ..whole_sky, elevation: Travel { min: -90.0, max: -90.0 } }
  (elevation, first) = each((0.0, Reason.sun_down), (1.99, :sun_too_low), (2.0, :grazing_light))
  sun = SunPosition { azimuth: 180.0, elevation }
  expect tracking_pose(sun, -direction_of(sun), stuck) fails found and found == first
}

// C sees these as numbers, so new ones go at the end.
test "the reasons keep their order" {
  expect Reason.all == [
    :bad_limits,
    :bad_position,
    :bad_site,
    :bad_time,
    :sun_down,
    :sun_too_low,
    :grazing_light,
    :out_of_reach,
    :failed_check,
    :bad_tower,
    :bad_motors,
    :tower_in_the_way,
  ]
}

test "a mirror tracks at the far corners of the site, and 1 mm from the receiver" {
  far = each(-100_000.0, 100_000.0)
  corner = Position { east: far, north: far, up: -100_000.0 }
  opposite = Position { east: -far, north: -far, up: 100_000.0 }
  expect aim(noon, nevada, corner, opposite, whole_sky) is :track(_)

  ground = Position { ..receiver, up: 0.0 }
  expect aim(noon, nevada, ground, Position { ..receiver, up: 0.001 }, whole_sky) is :track(_)
  expect reason(aim(noon, nevada, ground, Position { ..receiver, up: 0.000999 }, whole_sky))
    == :bad_position
}

test "a mirror tracks on the date line and at the poles, with the widest limits" {
  widest = Limits {
    azimuth: Travel { min: -720.0, max: 720.0 },
    elevation: Travel { min: -90.0, max: 180.0 },
  }

  (latitude, when) = each((90.0, "2027-06-21T00:00:00Z"), (-90.0, "2027-12-21T00:00:00Z"))
  site = Site { latitude: each(latitude, 0.0), longitude: each(-180.0, 180.0) }
  expect aim(utc(when), site, north_mirror, receiver, widest) is :track(_)
}

test "the last check refuses a pose that's a thousandth of a degree out" {
  (sun, target) = (SunPosition { azimuth: 180.0, elevation: 60.0 }, optics.toward(180.0, 20.0))
  expect is_on_target(Pose { azimuth: 180.0, elevation: 40.0 }, sun, target)
  expect not is_on_target(Pose { azimuth: 180.0, elevation: each(40.001, F64.nan()) }, sun, target)
  expect not is_on_target(Pose { azimuth: 0.0, elevation: -40.0 }, sun, target)
}
