// Finds the sun from the time and the place. The series are from Jean Meeus, Astronomical
// Algorithms, 2nd edition, chapters 12, 16, 22 and 25. Angles are in degrees.

import vectors { Vec3, vec3 }
import ./rules

// Where the plant is, in degrees. North and east are positive.
pub data Site { latitude: F64, longitude: F64 }

// Where the middle of the sun appears, in degrees. Azimuth is clockwise from true north, from 0 to
// 360, and elevation is above the horizon.
pub data SunPosition { azimuth: F64, elevation: F64 }

// The accuracy is only known from the start of 2000 to the end of 2099.
export const first_time = 946_684_800
export const last_time = 4_102_444_799

fn is_supported_time(unix_seconds: Int) -> Bool { first_time <= unix_seconds <= last_time }

pub fn Site.is_valid(self) -> Bool { -90.0 <= @latitude <= 90.0 and -180.0 <= @longitude <= 180.0 }

// Returns where the sun appears, or none if the time or the site is out of range. The time is UTC,
// in seconds since 1970.
export fn sun_position(unix_seconds: Int, site: Site) -> SunPosition? {
  claim (result is not none) == (rules.is_good_time(unix_seconds) and rules.is_good_site(site))

  if not is_supported_time(unix_seconds) or not site.is_valid() { return none }

  position_at(F64(unix_seconds), site)
}

// The sun never appears to move faster than this, in degrees a second, unless it's far below the
// horizon. The Earth turns at 0.00418.
pub const max_speed = 0.0043

// The same sun at any instant, including those between whole seconds and just after `last_time`.
pub fn position_at(unix_seconds: F64, site: Site) -> SunPosition {
  direction = airless_direction((unix_seconds - F64(noon_of_2000)) / seconds_per_day, site)
  level = direction.xy().length()
  elevation = direction.z.atan2(level).to_degrees() - parallax * level
  SunPosition {
    azimuth: direction.x.atan2(direction.y).to_degrees().floor_mod(360.0),
    elevation: elevation + refraction(elevation),
  }
}

// The series count time from noon on 1 January 2000.
const noon_of_2000 = 946_728_000
const seconds_per_day = 86_400.0
const days_per_century = 36_525.0

// How far the orbit's time scale is ahead of UTC. Each minute that this drifts costs 0.0007°.
const terrestrial_time_lead = 69.0 / seconds_per_day

// How much lower the sun is on the horizon than it would be from the Earth's center.
const parallax = 0.00244

// Returns the unit vector to the sun from the Earth's center, along the site's east, north and up.
fn airless_direction(days: F64, site: Site) -> Vec3<F64> {
  centuries = (days + terrestrial_time_lead) / days_per_century

  // The moon makes the Earth's axis nod, once for each turn of its orbit's node.
  node = 125.04 - 1934.136 * centuries
  nutation = -0.00478 * sin(node)
  tilt = 23.439291 - 0.0130042 * centuries + 0.00256 * cos(node)

  aberration = -0.00569
  longitude = true_longitude(centuries) + aberration + nutation

  // The sun's direction against the stars, with x toward the equinox and z toward the north pole.
  sky = vec3(cos(longitude), sin(longitude) * cos(tilt), sin(longitude) * sin(tilt))

  sidereal = 280.46061837 + 360.98564736629 * days + nutation * cos(tilt) + site.longitude
  outward = sky.x * cos(sidereal) + sky.y * sin(sidereal)
  vec3(
    sky.y * cos(sidereal) - sky.x * sin(sidereal),
    sky.z * cos(site.latitude) - outward * sin(site.latitude),
    sky.z * sin(site.latitude) + outward * cos(site.latitude),
  )
}

// Returns how far the sun is along the ecliptic from the March equinox.
fn true_longitude(centuries: F64) -> F64 {
  mean = 280.46646 + (36_000.76983 + 0.0003032 * centuries) * centuries
  anomaly = 357.52911 + (35_999.05029 - 0.0001537 * centuries) * centuries
  mean
    + (1.914602 - 0.004817 * centuries) * sin(anomaly)
    + (0.019993 - 0.000101 * centuries) * sin(2.0 * anomaly)
    + 0.000289 * sin(3.0 * anomaly)
}

// Returns how far air at 1010 hPa and 10 °C lifts the sun, by Sæmundsson's formula.
fn refraction(elevation: F64) -> F64 {
  // The formula only holds from just under the horizon, and has a pole at -5.11°. Below that the
  // sun can't be seen, so the lift is held steady, which keeps the elevation from jumping.
  height = max(elevation, -1.0)

  // The last term makes the lift zero overhead, so that no elevation is over 90°.
  (1.02 / (height + 10.3 / (height + 5.11)).to_radians().tan() + 0.0019279) / 60.0
}

fn sin(degrees: F64) -> F64 { degrees.to_radians().sin() }
fn cos(degrees: F64) -> F64 { degrees.to_radians().cos() }
