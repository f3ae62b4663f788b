import random
import ./fixtures { atacama, nevada, utc }
import ./optics
import ./reference { Air }

const greenwich = Site { latitude: 51.4769, longitude: 0.0 }
const north_pole = Site { latitude: 90.0, longitude: 0.0 }

fn sun_at(when: Str, site: Site) -> SunPosition {
  sun_position(utc(when), site) else panic("the time and the site are in range")
}

// Reda and Andreas, Solar Position Algorithm for Solar Radiation Applications, appendix A.5.
test "agrees with NREL's worked example" {
  sun = sun_at("2003-10-17T19:30:30Z", Site { latitude: 39.742476, longitude: -105.1786 })
  expect sun.azimuth.is_near(194.34024, 0.01)
  expect sun.elevation.is_near(90.0 - 50.11162, 0.01)
}

test "from the pole, the sun is as high as the Earth's tilt at each solstice" {
  expect sun_at("2024-06-20T20:51:00Z", north_pole).elevation.is_near(23.438 + 0.036, 0.002)
  south_pole = Site { latitude: -90.0, longitude: 0.0 }
  expect sun_at("2024-12-21T09:21:00Z", south_pole).elevation.is_near(23.438 + 0.036, 0.002)
}

test "the noon sun is in the south from Nevada, and in the north from the Atacama" {
  in_nevada = sun_at("2027-12-21T19:48:00Z", nevada)
  expect in_nevada.azimuth.is_near(180.0, 0.5) and in_nevada.elevation.is_near(28.3, 0.1)

  in_atacama = sun_at("2027-06-21T16:38:00Z", atacama)
  expect in_atacama.azimuth.is_near(0.5, 0.5) and in_atacama.elevation.is_near(43.8, 0.1)
}

test "the sun rises in the east and sets in the west" {
  expect sun_at("2027-03-20T06:07:00Z", greenwich).azimuth.is_near(90.0, 1.0)
  expect sun_at("2027-03-20T18:07:00Z", greenwich).azimuth.is_near(270.0, 1.0)
}

test "air lifts the sun by half a degree at the horizon, and not at all overhead" {
  expect refraction(0.0).is_near(0.483, 0.001) and refraction(10.0).is_near(0.090, 0.001)
  expect refraction(90.0).is_near(0.0, 1e-8) and refraction(90.0) <= 0.0
  expect refraction(-5.11) == refraction(-1.0)
}

test "the supported times are the years 2000 to 2099" {
  expect first_time == utc("2000-01-01T00:00:00Z")
  expect last_time == utc("2099-12-31T23:59:59Z")
  expect sun_position(each(first_time, last_time), greenwich) is not none
  expect sun_position(each(0, first_time - 1, last_time + 1, Int.min_value()), greenwich) is none
}

test "a site that isn't on Earth has no sun" {
  bad = each(180.001, -180.001, F64.nan(), F64.infinity())
  expect sun_position(first_time, Site { latitude: bad / 2.0, longitude: 0.0 }) is none
  expect sun_position(first_time, Site { latitude: 0.0, longitude: bad }) is none
}

// Parking stops looking at the beam once the sun is 3° down, so a sun that's put too low is unsafe.
test "a sun that's down is never put too low, nor lifted by more than the air can" {
  var rng = random.new(10), at_twilight = 0
  for _ in 0..50_000 {
    when = first_time + rng.below(36_525) * 86_400 + rng.below(86_400)
    site = Site { latitude: rng.float() * 180.0 - 90.0, longitude: rng.float() * 360.0 - 180.0 }
    (azimuth, elevation) = reference.sun(when, site.latitude, site.longitude)
    if elevation > 0.0 { continue }

    sun = sun_position(when, site) else panic("the time and the site are in range")
    expect -0.012 < sun.elevation - elevation < 0.66
    expect reference.separation((sun.azimuth, elevation), (azimuth, elevation)) < 0.012
    if elevation > -4.0 { at_twilight += 1 }
  }

  expect at_twilight > 1000
}

// Returns the largest error in degrees, over many times and places that have the sun at least
// `lowest` degrees up.
fn worst_error(lowest: F64, air: Air) -> F64 {
  var rng = random.new(1), worst = 0.0
  for _ in 0..50_000 {
    when = first_time + rng.below(36_525) * 86_400 + rng.below(86_400)
    site = Site { latitude: rng.float() * 180.0 - 90.0, longitude: rng.float() * 360.0 - 180.0 }
    sun = sun_position(when, site) else panic("the time and the site are in range")
    if sun.elevation < lowest { continue }

    actual = reference.sun(when, site.latitude, site.longitude, air)
    error = reference.separation((sun.azimuth, sun.elevation), actual)
    expect error.is_finite()
    worst = max(worst, error)
  }

  worst
}

// This is the source of the first row in the README's table of accuracy.
test "in standard air, the sun is within 0.012° of the reference at any time and place" {
  expect worst_error(0.0, Air {}) < 0.012
}

test "the weather matters less as the sun climbs" {
  air = each(
    Air { hectopascals: 750.0, celsius: 45.0 },
    Air { hectopascals: 1040.0, celsius: -10.0 },
  )
  expect worst_error(2.0, air) < 0.12
  expect worst_error(10.0, air) < 0.04
  expect worst_error(30.0, air) < 0.02
}

// Returns a site from which the sun is very nearly `height` degrees up. `around` says which one.
fn site_under(when: Int, height: F64, around: F64) -> Site {
  days = F64(when - noon_of_2000) / seconds_per_day
  seen = airless_direction(days, Site { latitude: 0.0, longitude: 0.0 })

  // These have x toward latitude and longitude 0, and z toward the north pole.
  sun = vec3(seen.z, seen.x, seen.y)
  west = sun.cross(vec3(0.0, 0.0, 1.0)).normalize_or_zero()
  aside = west * cos(around) + west.cross(sun) * sin(around)

  airless = height - refraction(height) + parallax
  up = sun * sin(airless) + aside * cos(airless)
  Site { latitude: up.z.asin().to_degrees(), longitude: up.y.atan2(up.x).to_degrees() }
}

// This is the source of the rest of the table. The error is largest at the bottom of each row, with
// the sun's path through the stars running straight up or down, which random places seldom meet.
test "on every day of the century, the README's bounds hold at the lowest sun of each row" {
  (height, bound) = each((2.0, 0.12), (10.0, 0.042), (30.0, 0.021))
  air = each(
    Air { hectopascals: 750.0, celsius: 45.0 },
    Air { hectopascals: 1040.0, celsius: -10.0 },
  )

  for day in 0..36_525 {
    when = first_time + day * 86_400 + 43_200
    for around in [-20.0, 0.0, 20.0, 160.0, 180.0, 200.0] {
      site = site_under(when, height, around)
      sun = sun_position(when, site) else panic("the time and the site are in range")
      expect height <= sun.elevation < height + 0.03

      actual = reference.sun(when, site.latitude, site.longitude, air)
      expect reference.separation((sun.azimuth, sun.elevation), actual) < bound
    }
  }
}

test "the sun is never faster than `max_speed`, over a moment or an hour" {
  var rng = random.new(12)
  for _ in 0..50_000 {
    site = Site { latitude: rng.float() * 180.0 - 90.0, longitude: rng.float() * 360.0 - 180.0 }
    start = F64(first_time) + rng.float() * F64(last_time - first_time)
    span = [0.01, 1.0, 60.0, 3600.0][rng.below(4)]
    (a, b) = (position_at(start, site), position_at(start + span, site))
    if max(a.elevation, b.elevation) < -30.0 { continue }

    chord = optics.toward(a.azimuth, a.elevation) - optics.toward(b.azimuth, b.elevation)
    expect chord.length().to_degrees() < max_speed * span
  }
}
