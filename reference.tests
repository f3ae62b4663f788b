// A second, more exact way to find the sun, for tests to compare with. It follows NREL's Solar
// Position Algorithm, with the larger terms of its VSOP87 series, and calls nothing of the
// library's.

// Each term is an amplitude in 1e-8 radians, a phase, and a rate in radians a millennium.
const constant_terms: List<(F64, F64, F64)> = [
  (175347046.0, 0.0, 0.0),
  (3341656.0, 4.6692568, 6283.07585),
  (34894.0, 4.6261, 12566.1517),
  (3497.0, 2.7441, 5753.3849),
  (3418.0, 2.8289, 3.5231),
  (3136.0, 3.6277, 77713.7715),
  (2676.0, 4.4181, 7860.4194),
  (2343.0, 6.1352, 3930.2097),
  (1324.0, 0.7425, 11506.7698),
  (1273.0, 2.0371, 529.691),
  (1199.0, 1.1096, 1577.3435),
  (990.0, 5.233, 5884.927),
  (902.0, 2.045, 26.298),
  (857.0, 3.508, 398.149),
  (780.0, 1.179, 5223.694),
  (753.0, 2.533, 5507.553),
  (505.0, 4.583, 18849.228),
  (492.0, 4.205, 775.523),
  (357.0, 2.92, 0.067),
  (317.0, 5.849, 11790.629),
  (284.0, 1.899, 796.298),
  (271.0, 0.315, 10977.079),
  (243.0, 0.345, 5486.778),
  (206.0, 4.806, 2544.314),
  (205.0, 1.869, 5573.143),
  (202.0, 2.458, 6069.777),
  (156.0, 0.833, 213.299),
]

const linear_terms: List<(F64, F64, F64)> = [
  (628331966747.0, 0.0, 0.0),
  (206059.0, 2.678235, 6283.07585),
  (4303.0, 2.6351, 12566.1517),
  (425.0, 1.59, 3.523),
]

const square_terms: List<(F64, F64, F64)> = [
  (52919.0, 0.0, 0.0),
  (8720.0, 1.0721, 6283.0758),
  (309.0, 0.867, 12566.152),
]

fn series(terms: [(F64, F64, F64)], millennia: F64) -> F64 {
  var total = 0.0
  for (amplitude, phase, rate) in terms { total += amplitude * (phase + rate * millennia).cos() }
  total / 1e8
}

fn arcseconds(count: F64) -> F64 { (count / 3600.0).to_radians() }

pub data Air { hectopascals: F64 = 1010.0, celsius: F64 = 10.0 }

// Returns the sun's azimuth and its apparent elevation, in degrees.
pub fn sun(unix_seconds: Int, latitude: F64, longitude: F64, air: Air = Air {}) -> (F64, F64) {
  days = F64(unix_seconds) / 86400.0 + 2440587.5 - 2451545.0
  centuries = (days + 67.0 / 86400.0) / 36525.0
  millennia = centuries / 10.0

  earth = series(constant_terms, millennia)
    + series(linear_terms, millennia) * millennia
    + series(square_terms, millennia) * millennia * millennia
  distance = 1.00013989 + 0.016707 * (3.0984635 + 6283.07585 * millennia).cos()

  node = (125.04452 - 1934.136261 * centuries).to_radians()
  twice_sun = 2.0 * (280.4665 + 36000.7698 * centuries).to_radians()
  twice_moon = 2.0 * (218.3165 + 481267.8813 * centuries).to_radians()
  nutation = arcseconds(-17.2 * node.sin() - 1.32 * twice_sun.sin() - 0.23 * twice_moon.sin())
  tilt = arcseconds(84381.448 - 46.815 * centuries + 9.2 * node.cos() + 0.57 * twice_sun.cos())

  ecliptic = earth + 180.0.to_radians() + nutation - arcseconds(20.4898) / distance
  right_ascension = (ecliptic.sin() * tilt.cos()).atan2(ecliptic.cos())
  declination = (tilt.sin() * ecliptic.sin()).asin()

  sidereal = 280.46061837 + 360.98564736629 * days + 0.000387933 * centuries * centuries
  hour = (sidereal + longitude).to_radians() + nutation * tilt.cos() - right_ascension
  place = latitude.to_radians()

  central = (place.sin() * declination.sin() + place.cos() * declination.cos() * hour.cos()).asin()
  airless = (central - arcseconds(8.794) / distance * central.cos()).to_degrees()
  from_south = hour.sin().atan2(hour.cos() * place.sin() - declination.tan() * place.cos())

  density = air.hectopascals / 1010.0 * 283.0 / (273.0 + air.celsius)
  lift = density * 1.02 / (60.0 * (airless + 10.3 / (airless + 5.11)).to_radians().tan())
  (from_south.to_degrees() + 180.0, if airless >= -0.83337 { airless + lift } else { airless })
}

// Returns the angle between two directions that are each an azimuth and an elevation, in degrees.
pub fn separation(a: (F64, F64), b: (F64, F64)) -> F64 {
  across = ((a.0 - b.0) / 2.0).to_radians().sin()
  up = ((a.1 - b.1) / 2.0).to_radians().sin()
  haversine = up * up + a.1.to_radians().cos() * b.1.to_radians().cos() * across * across
  2.0 * haversine.sqrt().asin().to_degrees()
}

// This ties the reference to a published answer, thirty times more closely than the library is.
test "the reference gives NREL's worked example" {
  found = sun(1_066_419_030, 39.742476, -105.1786, Air { hectopascals: 820.0, celsius: 11.0 })
  expect separation(found, (194.34024, 90.0 - 50.11162)) < 0.0003
}
